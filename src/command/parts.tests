// Runs the command with --parts.
import server/scenarios { CommandResult, read_file, run_command, write_file }
import ../helpers { paths_of }
import ../main { inputs, with_tool }
import ./fixtures {
  by_day, dam_all_day, dam_by_night, doubt_of, even_days, pan_all_day, run_pan_and_dam, run_parts,
  seen_at, table_of, write_parts, write_survey,
}

test "--parts refuses an unknown camera, and a part in which no camera worked" with scenarios {
  with_tool(() => {
    seen = "Pan,Kudu,2026-07-01 08:00\n"
    cameras = "Pan,2026-07-01 00:00,2026-07-02 00:00\n"
    expect run_parts(seen, cameras, "North,Pan,,\nSouth,Dam,,\n", "") == CommandResult {
      exit_code: 1,
      stderr: "waterhole: parts.csv, line 3: camera \"Dam\" has no working hours\n",
    }

    expect run_parts(seen, cameras, "Dry,,,2026-07-01\nWet,,2026-07-02,\n") == CommandResult {
      exit_code: 1,
      stderr: "waterhole: parts.csv: no camera worked in part \"Wet\"\n",
    }
  })
}

test "the parts file has to be there, and is never overwritten" with scenarios {
  with_tool(() => {
    expect run_command("{inputs} --parts parts.csv").exit_code == 2
    expect run_parts("", pan_all_day, "All,,,\n", "--table -o ./parts.csv")
      == CommandResult { exit_code: 2, stderr: "waterhole: --out is one of the input files\n" }
  })
}

test "each part has rows for its species and its pairs" with scenarios {
  with_tool(() => {
    seen = seen_at("Pan", "Kudu", ["08:00"]) + seen_at("Pan", "Lion", ["08:00", "20:00"])
    rows = """
      "Pan, all",Lion,,,6,72.0,08:00,,no
      "Pan, all",Kudu,,,3,72.0,08:00,,no
      "Pan, all",Lion,"Pan, all",Kudu,,,,50,no
      Dam,Kudu,,,0,24.0,,,no
      Dam,Lion,,,0,24.0,,,no
      """
    expect run_parts(seen, pan_all_day + dam_by_night, "\"Pan, all\",Pan,,\nDam,Dam,,\n")
      == CommandResult { stdout: table_of(rows) }
  })
}

test "two seasons share their sunrise mark, and a visit across their midnight" with scenarios {
  with_tool(() => {
    seen = """
      Pan,Kudu,2026-07-01 07:25
      Pan,Kudu,2026-07-01 16:00
      Pan,Kudu,2026-07-02 07:50
      Pan,Kudu,2026-07-02 23:50
      Pan,Kudu,2026-07-03 00:10
      Pan,Kudu,2026-07-03 00:35
      Pan,Kudu,2026-07-03 05:35
      Pan,Kudu,2026-07-03 12:00
      Pan,Kudu,2026-07-04 06:10
      """
    sun = """
      2026-07-01,07:00,17:00
      2026-07-02,07:00,17:00
      2026-07-03,05:00,19:00
      2026-07-04,05:00,19:00
      """
    write_survey(seen, sun, "Pan,2026-07-01 00:00,2026-07-04 12:00\n")
    write_parts("Dry,,,2026-07-02\nWet,,2026-07-03,\n")
    rows = """
      Dry,Kudu,,,4,48.0,06:50,,no
      Wet,Kudu,,,3,36.0,06:40,,no
      Dry,Kudu,Wet,Kudu,,,,53,no
      """
    expect run_command("{inputs} --min-visits 3 --table --parts parts.csv")
      == CommandResult { stdout: table_of(rows) }
  })
}

test "two waterholes are compared over the hours that both watched" with scenarios {
  with_tool(() => {
    rows = """
      Pan,Kudu,,,3,36.0,10:10,,no
      Pan,Lion,,,3,36.0,07:05,,no
      Pan,Kudu,Pan,Lion,,,,7,no
      Dam,Kudu,,,7,72.0,23:20,,no
      Dam,Lion,,,4,72.0,21:10,,no
      Dam,Kudu,Dam,Lion,,,,10,no
      Pan,Kudu,Dam,Kudu,,,,100,no
      """
    expect run_pan_and_dam("--table") == CommandResult { stdout: table_of(rows) }
  })
}

test "their chart has one comparison, whose night is hatched" with scenarios {
  with_tool(() => {
    expect run_pan_and_dam("-o clocks.svg") == CommandResult {}
    svg = read_file("clocks.svg") else panic("it was saved")
    last = svg.cut_text(">Between the parts<").1 else panic("it has that section")
    expect paths_of(last, "shared").size == 1 and last.contains(">100% overlap<")
    expect last.contains(`<use href="#face-2"/>`)
      and last.contains(">Pan<")
      and last.contains(">Dam<")

    // The faces are Pan's, Dam's and the comparison's.
    night = "M108,0A108,108 0 0 1 0,108A108,108 0 0 1 -108,0L0,0Z"
    expect paths_of(svg, "unwatched") == [night, "", night]
  })
}

test "a comparison is doubtful if its species is in either part" with scenarios {
  with_tool(() => {
    seen = """
      Pan,Kudu,2026-07-01 08:00
      Pan,Kudu,2026-07-01 12:00
      Pan,Kudu,2026-07-02 08:20
      Pan,Kudu,2026-07-02 16:00
      Pan,Kudu,2026-07-03 09:00
      Dam,Lion,2026-07-01 21:00
      """
    rows = """
      Both,Kudu,,,5,108.0,08:25,,yes
      Both,Lion,,,1,108.0,,,no
      Pan,Kudu,,,5,36.0,08:25,,no
      Pan,Lion,,,0,36.0,,,no
      Both,Kudu,Pan,Kudu,,,,99,yes
      """
    expect run_parts(seen, dam_all_day + by_day("Pan"), "Both,,,\nPan,Pan,,\n")
      == CommandResult { stdout: table_of(rows), stderr: doubt_of("Both: Kudu") }
  })
}

test "parts may overlap, and --species applies to the comparisons too" with scenarios {
  with_tool(() => {
    seen = """
      Pan,Kudu,2026-07-01 08:00
      Pan,Kudu,2026-07-02 08:20
      Pan,Kudu,2026-07-03 09:00
      Pan,Kudu,2026-07-04 00:00
      Pan,Kudu,2026-07-04 15:00
      Dam,Kudu,2026-07-01 09:00
      Dam,Kudu,2026-07-02 15:20
      Dam,Kudu,2026-07-03 15:00
      Dam,Kudu,2026-07-04 16:10
      Dam,Kudu,2026-07-05 01:00
      Dam,Lion,2026-07-01 21:00
      Dam,Lion,2026-07-02 21:20
      Dam,Lion,2026-07-03 04:00
      """
    cameras = "Dam,2026-07-01 00:00,2026-07-05 00:00\nPan,2026-07-01 00:00,2026-07-05 00:00\n"
    write_survey(seen, even_days(4), cameras)
    write_file(
      "parts.csv",
      """
        to;from;camera;part
        2026-07-02;2026-07-01;pan;West
        ;;Dam;East
        ;;;
        2026-07-03;2026-07-02;PAN;west
        2026-07-04;2026-07-04;;Last day
        """,
    )
    rows = """
      West,Kudu,,,3,72.0,08:25,,no
      East,Kudu,,,4,96.0,15:25,,no
      Last day,Kudu,,,3,48.0,15:35,,no
      West,Kudu,East,Kudu,,,,25,no
      West,Kudu,Last day,Kudu,,,,0,no
      East,Kudu,Last day,Kudu,,,,65,no
      """
    expect run_command("{inputs} --min-visits 3 --table --parts parts.csv --species kudu")
      == CommandResult {
        stdout: table_of(rows),
        stderr: "waterhole: Left out: 1 picture from outside the cameras' working hours\n",
      }
  })
}
