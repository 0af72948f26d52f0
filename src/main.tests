// These tests run the real main on a simulated machine, for its options, its saving and its exit
// codes. Those in command/ do the same for each other subject.
import server/scenarios { CommandResult, check_all_or_nothing, read_file, run_command, write_file }
import ./helpers { all_june, daily, june_sun, paths_of }
import ./command/fixtures { even_days, from_july, pan_for_a_day, write_survey }

pub const inputs = "seen.csv --sun sun.csv --cameras cameras.csv"

pub fn sightings() -> Text {
  "camera,species,time\n"
    + daily("Zebra", "12:00", 20)
    + daily("Zebra", "12:20", 20)
    + daily("Lion", "00:00", 3)
}

pub fn write_files(seen: [u8], sun: [u8], cameras: [u8]) {
  write_file("seen.csv", seen)
  write_file("sun.csv", sun)
  write_file("cameras.csv", cameras)
}

pub fn with_tool(scene: fn()) {
  scenarios.run(main, autostart: false, () => {
    write_files(sightings(), june_sun(shift: 1), all_june)
    scene()
  })
}

test "the chart is printed, or saved with --out" with scenarios {
  with_tool(() => {
    printed = run_command(inputs)
    expect (printed.exit_code, printed.stderr) == (0, "")
    expect printed.stdout.starts_with("<svg ") and printed.stdout.ends_with("</svg>\n")
    expect run_command("{inputs} -o clocks.svg") == CommandResult {}
    expect read_file("clocks.svg") == printed.stdout
  })
}

test "each option changes the chart" with scenarios {
  with_tool(() => {
    plain = run_command(inputs).stdout
    expect plain.contains("43 pictures  ·  23 visits") and plain.contains("peak: 35 per")
    expect run_command("{inputs} --gap 19").stdout.contains("43 pictures  ·  43 visits")
    expect run_command("{inputs} --smoothing 90").stdout.contains("peak: 17 per")
    expect paths_of(plain, "curve").size == 2
    expect paths_of(run_command("{inputs} --min-visits 21").stdout, "curve").size == 1
  })
}

test "--species chooses the clocks, and refuses a name that isn't there" with scenarios {
  with_tool(() => {
    lions = run_command("{inputs} --species lion").stdout
    expect lions.contains(">Lion<") and not lions.contains(">Zebra<")
    expect lions.contains("43 pictures  ·  23 visits")
    expect run_command("{inputs} --species Lion --species Zebra") == run_command(inputs)
    expect run_command("{inputs} --species Lino") == CommandResult {
      exit_code: 1,
      stderr: "waterhole: seen.csv: there's no species named \"Lino\"\n",
    }
  })
}

test "a flag may be given twice, since it has no value" with scenarios {
  with_tool(() => {
    once = run_command("{inputs} --table --night")
    expect once.exit_code == 0 and run_command("{inputs} --table --night --night --table") == once
  })
}

test "no other option takes a value twice, even the same one, and nothing is written"
    with scenarios {
  with_tool(() => {
    write_file("a.csv", "part,camera,from,to\nAll,,,\n")
    once = "{inputs} --parts a.csv --gap 30 --smoothing 45 --min-visits 20 -o clocks.svg"
    for (option, value) in [
      ("--sun", "sun.csv"),
      ("--cameras", "cameras.csv"),
      ("--parts", "a.csv"),
      ("--gap", "30"),
      ("--smoothing", "45"),
      ("--min-visits", "20"),
      ("--out", "clocks.svg"),
    ] {
      expect run_command("{once} {option} {value}") == CommandResult {
        exit_code: 2,
        stderr: "waterhole: {option} was given twice (see --help)\n",
      }
    }

    expect read_file("clocks.svg") is none
    expect run_command(once) == CommandResult {}
  })
}

const wet = "part,camera,from,to\nWet,,,2026-07-01\n"

test "--parts can't be given twice, so its first file can't be overwritten" with scenarios {
  with_tool(() => {
    write_survey(from_july("Pan,Kudu,DATE 12:00", 2))
    write_file("a.csv", wet)
    write_file("b.csv", "part,camera,from,to\nDry,,2026-07-02,\n")
    result = run_command("{inputs} --parts a.csv --parts b.csv --table {each("-o a.csv", "")}")
    expect read_file("a.csv") == wet
    expect (result.exit_code, result.stdout) == (2, "") and result.stderr.contains("--parts")
  })
}

test "a wrong command line exits with 2, and a chart that can't be saved with 3" with scenarios {
  with_tool(() => {
    expect run_command("x --sun sun.csv --cameras cameras.csv")
      == CommandResult { exit_code: 2, stderr: "waterhole: \"x\": no such file or folder\n" }
    for input in ["seen.csv", "./sun.csv", "cameras.csv"] {
      expect run_command("{inputs} -o {input}")
        == CommandResult { exit_code: 2, stderr: "waterhole: --out is one of the input files\n" }
    }

    for option in ["--gap -1", "--smoothing 0", "--min-visits 0"] {
      expect run_command("{inputs} {option}").exit_code == 2
    }

    expect run_command("{inputs} -o missing/clocks.svg").exit_code == 3
  })
}

test "a chart that can't be saved exits with 3, even if its path can't be looked at"
    with scenarios {
  with_tool(() => {
    expect run_command("{inputs} -o {"a".repeat(300)}.svg").exit_code == 3
  })
}

test "a table that can't be saved exits with 3, and isn't called a chart" with scenarios {
  with_tool(() => {
    write_survey("Pan,Kudu,2026-07-01 12:00:00\n", even_days(1), pan_for_a_day)
    result = run_command("{inputs} --table -o missing/figures.csv")
    expect (result.exit_code, result.stdout) == (3, "")
    expect result.stderr.starts_with("waterhole: couldn't write the table: ")
  })
}

test "whatever fails, the saved chart is the old one or the new one" with scenarios {
  with_tool(() => {
    write_file("clocks.svg", "<svg/>")
    check_all_or_nothing("{inputs} -o clocks.svg")
  })
}
