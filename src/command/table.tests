// Runs the command with --table, for its rows, its visits and its peaks.
import server/scenarios { CommandResult, read_file, run_command }
import ../main { inputs, with_tool }
import ./fixtures { even_days, from_july, no_peak_for, table_of, write_survey }

test "--table writes a row for each species and each pair" with scenarios {
  with_tool(() => {
    seen = """
      Pan,Kudu,2026-07-01 08:10
      Pan,Kudu,2026-07-01 08:25
      Pan,Kudu,2026-07-01 17:00
      Pan,Kudu,2026-07-02 08:40
      Pan,Kudu,2026-07-03 08:20
      Pan,Lion,2026-07-01 21:00
      Pan,Lion,2026-07-02 07:30
      Pan,Lion,2026-07-02 21:30
      Pan,"Hyena, spotted",2026-07-03 02:00
      """
    write_survey(seen, cameras: "Pan,2026-07-01 00:00,2026-07-03 22:15\n")
    rows = """
      ,Kudu,,,4,70.3,08:25,,no
      ,Lion,,,3,70.3,21:20,,no
      ,"Hyena, spotted",,,1,70.3,,,no
      ,Kudu,,Lion,,,,26,no
      """
    expect run_command("{inputs} --min-visits 3 --table")
      == CommandResult { stdout: table_of(rows) }
    expect run_command("{inputs} --min-visits 3 --table -o figures.csv") == CommandResult {}
    expect read_file("figures.csv") == table_of(rows)
  })
}

test "a pause of just the gap doesn't end a visit, and nor does a break in the camera's hours"
    with scenarios {
  with_tool(() => {
    seen = """
      Pan,Kudu,2026-07-01 08:00:00
      Pan,Kudu,2026-07-01 08:10:00
      Pan,Kudu,2026-07-01 08:20:01
      Pan,Elephant,2026-07-01 11:55:00
      Pan,Elephant,2026-07-01 12:03:00
      Pan,Elephant,2026-07-01 12:11:00
      Pan,Elephant,2026-07-01 12:19:00
      Dam,Kudu,2026-07-01 08:05:00
      """
    cameras = """
      Pan,2026-07-01 00:00:00,2026-07-01 12:00:00
      Pan,2026-07-01 12:15:00,2026-07-02 00:00:00
      Dam,2026-07-01 00:00:00,2026-07-02 00:00:00
      """
    write_survey(seen, even_days(1), cameras)
    expect run_command("{inputs} --gap 10 --table") == CommandResult {
      stdout: table_of(",Kudu,,,3,47.8,,,no\n,Elephant,,,1,47.8,,,no"),
      stderr: "waterhole: Left out: 2 pictures from outside the cameras' working hours\n",
    }
  })
}

test "a peak that ties is given at its earliest slot, counting from midnight" with scenarios {
  with_tool(() => {
    seen = """
      Pan,Kudu,2026-07-01 09:02:00
      Pan,Kudu,2026-07-02 09:07:00
      Pan,Lion,2026-07-01 23:57:00
      Pan,Lion,2026-07-01 00:02:00
      """
    write_survey(seen, even_days(2), "Pan,2026-07-01 00:00,2026-07-03 00:00")
    rows = """
      ,Kudu,,,2,48.0,09:00,,no
      ,Lion,,,2,48.0,00:00,,no
      ,Kudu,,Lion,,,,0,no
      """
    expect run_command("{inputs} --min-visits 2 --table")
      == CommandResult { stdout: table_of(rows) }
  })
}

fn write_six_nights() {
  seen = from_july("Pan,Lion,DATE 18:36", 6)
    + from_july("Pan,Hyena,DATE 18:57", 5)
    + from_july("Pan,Jackal,DATE 19:02", 2)
    + "Pan,Jackal,2026-07-03 18:57\nPan,Jackal,2026-07-04 18:57\n"
    + "Pan,Civet,2026-07-02 05:02\nPan,Civet,2026-07-03 05:02\nPan,Civet,2026-07-04 05:02\n"
  nights = List.filled_by(6, index => "Pan,2026-07-0{index + 1} 18:00,2026-07-0{index + 2} 06:00\n")
  write_survey(seen, even_days(7), nights.join(""))
}

test "a peak that has slid toward the unwatched hours isn't given" with scenarios {
  with_tool(() => {
    write_six_nights()
    rows = """
      ,Lion,,,6,72.0,,,no
      ,Hyena,,,5,72.0,,,no
      ,Jackal,,,4,72.0,18:45,,no
      ,Civet,,,3,72.0,,,no
      ,Hyena,,Jackal,,,,98,no
      ,Lion,,Hyena,,,,86,no
      ,Lion,,Jackal,,,,84,no
      ,Jackal,,Civet,,,,0,no
      ,Hyena,,Civet,,,,0,no
      ,Lion,,Civet,,,,0,no
      """
    stderr = no_peak_for("Lion") + no_peak_for("Hyena") + no_peak_for("Civet")
    expect run_command("{inputs} --min-visits 3 --table")
      == CommandResult { stdout: table_of(rows), stderr }

    drawn = run_command("{inputs} --min-visits 3")
    expect (drawn.exit_code, drawn.stderr) == (0, stderr)
    expect drawn.stdout.count(">peak: ") == 4 and not drawn.stdout.contains("too near")
  })
}

test "only the peak of a curve that's drawn is warned of" with scenarios {
  with_tool(() => {
    write_six_nights()
    expect run_command("{inputs} --min-visits 5 --species hyena --species civet -o clocks.svg")
      == CommandResult { stderr: no_peak_for("Hyena") }
  })
}
