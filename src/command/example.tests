// Runs the command on the survey in example/.
import codec
import sha256
import server/scenarios { CommandResult, run_command, write_file }
import ../main { inputs, with_tool, write_files }
import ./fixtures { expect_night_table, mark, table_of }

const example_sightings: [u8] = embed "../../example/sightings.csv"
const example_sun: [u8] = embed "../../example/sun.csv"
const example_cameras: [u8] = embed "../../example/cameras.csv"
const example_seasons: [u8] = embed "../../example/seasons.csv"

fn write_example() {
  write_files(example_sightings, example_sun, example_cameras)
  write_file("seasons.csv", example_seasons)
}

test "the example survey has no warnings" with scenarios {
  with_tool(() => {
    write_example()
    result = run_command(inputs)
    expect (result.exit_code, result.stderr) == (0, "") and not result.stdout.contains(mark)
  })
}

// These digests catch any change to what's written. Only renew one for a change that's meant.
test "the example's charts keep their digests" with scenarios {
  with_tool(() => {
    write_example()
    digests = ["", " --species lion --species leopard --min-visits 5"].map(
      options => codec.hex(sha256.sha256(run_command(inputs + options).stdout))
    )
    expect digests == [
      "cc4773c980b4a4adb5f54dd4df7c5929122a763e1ca37fc247a527e0083973da",
      "62ba9d3f28b7cc1e0568f1d80c7afe1b2c84a8f1d43a61f8407fa37fa7c70b1f",
    ]
  })
}

test "the example's tables and its seasons' chart keep their digests" with scenarios {
  with_tool(() => {
    write_example()
    digests = ["--table", "--parts seasons.csv", "--parts seasons.csv --table"].map(
      options => codec.hex(sha256.sha256(run_command("{inputs} {options}").stdout))
    )
    expect digests == [
      "48df36aaf92784ed1ce39fb7ecbff721dbc01f23731a75927ee75c943af88a36",
      "712386e5a38b0d0d0d26f98d8f8250ec2b7e7333cd6012f03b356a2bd3571ef0",
      "3c56737d651bc4c405305518f2d1c64f21bc310d98bf6fd3bb71b5e8779e0e0a",
    ]
  })
}

test "the example's two seasons are compared" with scenarios {
  with_tool(() => {
    write_example()
    rows = """
      Cool,Elephant,,,43,3402.8,18:05,,no
      Cool,Lion,,,41,3402.8,06:00,,no
      Cool,Elephant,Cool,Lion,,,,32,no
      Hot,Elephant,,,36,2642.3,19:15,,no
      Hot,Lion,,,23,2642.3,20:35,,no
      Hot,Elephant,Hot,Lion,,,,36,no
      Cool,Elephant,Hot,Elephant,,,,72,no
      Cool,Lion,Hot,Lion,,,,82,no
      """
    expect run_command("{inputs} --parts seasons.csv --species elephant --species lion --table")
      == CommandResult { stdout: table_of(rows) }
  })
}

// README.md quotes this table.
test "the example's two seasons have their shares by night" with scenarios {
  with_tool(() => {
    write_example()
    rows = """
      Cool,Elephant,,,43,3402.8,18:05,,no,37
      Cool,Lion,,,41,3402.8,06:00,,no,84
      Cool,Elephant,Cool,Lion,,,,32,no,
      Hot,Elephant,,,36,2642.3,19:15,,no,30
      Hot,Lion,,,23,2642.3,20:35,,no,74
      Hot,Elephant,Hot,Lion,,,,36,no,
      Cool,Elephant,Hot,Elephant,,,,72,no,
      Cool,Lion,Hot,Lion,,,,82,no,
      """
    expect_night_table(rows, "--parts seasons.csv --species elephant --species lion")
  })
}
