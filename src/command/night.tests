// Runs the command with --night.
import server/scenarios { CommandResult, read_file, run_command }
import ../helpers { at, clock, stamp }
import ../local_time { day }
import ../main { inputs, with_tool }
import ./fixtures {
  even_days, expect_night_table, from_july, night_table_of, no_share_for, run_pan_and_dam,
  write_parts, write_survey,
}

const lion_kudu_and_hyena = """
  Pan,Lion,2026-07-01 02:10:00
  Pan,Lion,2026-07-01 20:30:00
  Pan,Lion,2026-07-01 23:40:00
  Pan,Lion,2026-07-02 07:15:00
  Pan,Lion,2026-07-02 21:00:00
  Pan,Lion,2026-07-03 04:45:00
  Pan,Lion,2026-07-03 16:20:00
  Pan,Lion,2026-07-03 20:50:00
  Pan,Kudu,2026-07-01 08:10:00
  Pan,Kudu,2026-07-01 17:00:00
  Pan,Kudu,2026-07-02 08:40:00
  Pan,Kudu,2026-07-03 08:20:00
  Pan,Hyena,2026-07-02 01:30:00
  Pan,Hyena,2026-07-03 02:00:00
  """

test "--night adds a column, which is blank for pairs and for too few visits" with scenarios {
  with_tool(() => {
    write_survey(lion_kudu_and_hyena)
    rows = """
      ,Lion,,,8,72.0,20:45,,no,75
      ,Kudu,,,4,72.0,08:25,,no,0
      ,Hyena,,,2,72.0,,,no,
      ,Lion,,Kudu,,,,22,no,
      """
    expect_night_table(rows)
  })
}

test "--night adds a line to the cards of species that have curves" with scenarios {
  with_tool(() => {
    write_survey(lion_kudu_and_hyena)
    expect run_command("{inputs} --min-visits 3 --night -o night.svg") == CommandResult {}
    svg = read_file("night.svg") else panic("it was saved")

    // The cards are the hours watched, the lion, the kudu, the hyena and one pair.
    cards = svg.split_text(`<use href="#face"/>`).list()[1..]
    expect cards.map(card => card.count("by night")) == [0, 1, 1, 0, 0]
    expect cards[1].contains(">75% by night<") and cards[2].contains(">0% by night<")
  })
}

test "night includes sunset and not sunrise, to the second, at any smoothing" with scenarios {
  with_tool(() => {
    seen = """
      Pan,Lion,2026-07-01 06:02:29
      Pan,Lion,2026-07-01 17:57:30
      Pan,Lion,2026-07-02 17:57:30
      Pan,Lion,2026-07-03 00:00:00
      Pan,Kudu,2026-07-01 06:02:30
      Pan,Kudu,2026-07-01 17:57:29
      Pan,Kudu,2026-07-02 17:57:29
      Pan,Kudu,2026-07-03 12:00:00
      """
    write_survey(seen, from_july("DATE,06:02:30,17:57:30"))
    rows = """
      ,Kudu,,,4,72.0,17:55,,no,0
      ,Lion,,,4,72.0,17:55,,no,100
      ,Kudu,,Lion,,,,75,no,
      """
    expect_night_table(rows)

    smoother = """
      ,Kudu,,,4,72.0,16:15,,no,0
      ,Lion,,,4,72.0,19:30,,no,100
      ,Kudu,,Lion,,,,91,no,
      """
    expect_night_table(smoother, "--smoothing 300")
  })
}

test "a visit is by day or by night as it begins, however long it lasts" with scenarios {
  with_tool(() => {
    seen = """
      Pan,Elephant,2026-07-01 11:00:00
      Pan,Elephant,2026-07-01 17:50:00
      Pan,Elephant,2026-07-01 18:10:00
      Pan,Elephant,2026-07-01 18:35:00
      Pan,Elephant,2026-07-01 19:00:00
      Pan,Elephant,2026-07-02 05:50:00
      Pan,Elephant,2026-07-02 06:10:00
      Pan,Elephant,2026-07-02 06:30:00
      Pan,Elephant,2026-07-02 12:30:00
      Pan,Elephant,2026-07-02 17:40:00
      Pan,Elephant,2026-07-02 18:05:00
      Pan,Elephant,2026-07-03 10:15:00
      Pan,Elephant,2026-07-03 13:00:00
      Pan,Elephant,2026-07-03 16:45:00
      Pan,Jackal,2026-07-01 22:00:00
      Pan,Jackal,2026-07-02 22:30:00
      Pan,Jackal,2026-07-03 07:00:00
      """
    write_survey(seen)
    rows = """
      ,Elephant,,,8,72.0,17:30,,no,13
      ,Jackal,,,3,72.0,22:15,,no,67
      ,Elephant,,Jackal,,,,9,no,
      """
    expect_night_table(rows)
  })
}

test "night goes by each date's own sun" with scenarios {
  with_tool(() => {
    seen = """
      Pan,Lion,2026-07-01 06:30:00
      Pan,Lion,2026-07-01 17:30:00
      Pan,Lion,2026-07-02 18:40:00
      Pan,Lion,2026-07-03 19:20:00
      Pan,Kudu,2026-07-02 17:30:00
      Pan,Kudu,2026-07-03 05:30:00
      Pan,Kudu,2026-07-03 18:30:00
      """
    write_survey(seen, "2026-07-01,07:00,17:00\n2026-07-02,06:00,18:00\n2026-07-03,05:00,19:00\n")
    rows = """
      ,Lion,,,4,72.0,18:30,,no,100
      ,Kudu,,,3,72.0,17:30,,no,0
      ,Lion,,Kudu,,,,52,no,
      """
    expect_night_table(rows)
  })
}

fn write_four_days(part_rows: Str) {
  seen = """
    Pan,Kudu,2026-07-01 08:10:00
    Pan,Kudu,2026-07-01 20:00:00
    Pan,Kudu,2026-07-02 08:45:00
    Pan,Kudu,2026-07-03 21:10:00
    Pan,Kudu,2026-07-03 23:50:00
    Pan,Kudu,2026-07-04 00:10:00
    Pan,Kudu,2026-07-04 21:35:00
    Dam,Kudu,2026-07-02 09:20:00
    Dam,Kudu,2026-07-03 10:00:00
    Dam,Kudu,2026-07-04 03:30:00
    Dam,Lion,2026-07-01 22:00:00
    Dam,Lion,2026-07-02 03:00:00
    Dam,Lion,2026-07-02 22:20:00
    Dam,Lion,2026-07-04 05:00:00
    """
  write_survey(
    seen,
    even_days(4),
    "Pan,2026-07-01 00:00,2026-07-05 00:00\nDam,2026-07-01 00:00,2026-07-05 00:00",
  )
  write_parts(part_rows)
}

test "a species has its own share by night in each season" with scenarios {
  with_tool(() => {
    write_four_days("Wet,,,2026-07-02\nDry,,2026-07-03,\n")
    rows = """
      Wet,Kudu,,,4,96.0,08:45,,no,25
      Wet,Lion,,,3,96.0,22:10,,no,100
      Wet,Kudu,Wet,Lion,,,,6,no,
      Dry,Kudu,,,5,96.0,21:25,,no,80
      Dry,Lion,,,1,96.0,,,no,
      Wet,Kudu,Dry,Kudu,,,,28,no,
      """
    expect_night_table(rows, "--parts parts.csv")
  })
}

test "a chosen species has its own share by night at each waterhole" with scenarios {
  with_tool(() => {
    write_four_days("Pan,Pan,,\nDam,Dam,,\n")
    rows = """
      Pan,Kudu,,,6,96.0,21:10,,no,67
      Dam,Kudu,,,3,96.0,09:40,,no,33
      Pan,Kudu,Dam,Kudu,,,,21,no,
      """
    expect_night_table(rows, "--parts parts.csv --species kudu")
  })
}

test "a waterhole that's only watched by day has no share, and standard error says why"
    with scenarios {
  with_tool(() => {
    result = run_pan_and_dam("--table --night")
    expect result.stderr
      == "waterhole: Pan: Some hours were never watched, so no night share is given\n"
    expect result.stdout.lines().map(line => line.cut_last(',').1 else "?")
      == ["night", "", "", "", "57", "75", "", ""]
  })
}

// Pan is off from 12:00 to 12:15 for a change of card, except on its first few dates.
fn write_card_changes(seen: Str, days: Int, unbroken: Int) {
  cameras = from_july("Pan,DATE 00:00,DATE 12:00", days)
    + from_july("Pan,DATE 12:00,DATE 12:15", unbroken)
    + List
      .filled_by(days, index => {
        midnight = at("2026-07-01 00:00") + index * day
        "Pan,{stamp(midnight + clock("12:15"))},{stamp(midnight + day)}\n"
      })
      .join("")
  write_survey(seen, even_days(days), cameras)
}

fn write_lion_at_noon() {
  seen = from_july("Pan,Lion,DATE 22:02", 30)
    + "Pan,Lion,2026-07-01 12:06\n"
    + from_july("Pan,Kudu,DATE 09:02", 15)
    + from_july("Pan,Kudu,DATE 19:02", 5)
  write_card_changes(seen, days: 60, unbroken: 1)
}

test "one visit in a barely watched slot doesn't make a lion diurnal" with scenarios {
  with_tool(() => {
    write_lion_at_noon()
    rows = """
      ,Lion,,,31,1425.3,22:00,,no,
      ,Kudu,,,20,1425.3,09:00,,no,25
      ,Lion,,Kudu,,,,3,no,
      """
    expect run_command("{inputs} --night --table")
      == CommandResult { stdout: night_table_of(rows), stderr: no_share_for("Lion") }

    drawn = run_command("{inputs} --night")
    expect (drawn.exit_code, drawn.stderr) == (0, no_share_for("Lion"))
    expect drawn.stdout.count("by night") == 1 and drawn.stdout.contains(">25% by night<")
    expect not drawn.stdout.contains("one visit") and not drawn.stdout.contains("no night share")
  })
}

test "only a share that would have been shown is warned of" with scenarios {
  with_tool(() => {
    write_lion_at_noon()
    for options in ["", "--night --species kudu", "--night --min-visits 32"] {
      expect run_command("{inputs} -o clocks.svg {options}") == CommandResult {}
    }
  })
}

test "the correction may add exactly ten points to a visit's part, and no more" with scenarios {
  with_tool(() => {
    // A visit at 12:06 counts for 9/4. That takes the lion's from 10% to 20%.
    seen = from_july("Pan,Lion,DATE 22:02", 9)
      + from_july("Pan,Hyena,DATE 23:02", 8)
      + "Pan,Lion,2026-07-01 12:06\nPan,Hyena,2026-07-02 12:06\n"
    write_card_changes(seen, days: 9, unbroken: 4)
    rows = """
      ,Lion,,,10,214.8,22:00,,no,80
      ,Hyena,,,9,214.8,23:00,,no,
      ,Lion,,Hyena,,,,56,no,
      """
    expect run_command("{inputs} --min-visits 5 --night --table")
      == CommandResult { stdout: night_table_of(rows), stderr: no_share_for("Hyena") }
  })
}

test "a share that's missing is warned of by its own reason, part by part" with scenarios {
  with_tool(() => {
    seen = from_july("Pan,Lion,DATE 22:02", 4)
      + "Pan,Lion,2026-07-01 12:06\n"
      + from_july("Pan,Kudu,DATE 09:02", 3)
      + "Pan,Kudu,2026-07-02 20:02\nPan,Civet,2026-07-03 01:02\n"
      + from_july("Dam,Kudu,DATE 10:02", 3)
    at_pan = """
      Pan,2026-07-01 00:00,2026-07-01 12:15
      Pan,2026-07-01 12:15,2026-07-02 12:00
      Pan,2026-07-02 12:15,2026-07-03 12:00
      Pan,2026-07-03 12:15,2026-07-04 12:00
      Pan,2026-07-04 12:15,2026-07-05 00:00
      """
    cameras = from_july("Dam,DATE 06:00,DATE 18:00", 4) + at_pan
    write_survey(seen, even_days(4), cameras)
    write_parts("Pan,Pan,,\nDam,Dam,,\n")
    rows = """
      Pan,Lion,,,5,95.3,22:00,,no,
      Pan,Kudu,,,4,95.3,09:00,,no,25
      Pan,Civet,,,1,95.3,,,no,
      Pan,Lion,Pan,Kudu,,,,9,no,
      Dam,Kudu,,,3,48.0,10:00,,no,
      Dam,Civet,,,0,48.0,,,no,
      Dam,Lion,,,0,48.0,,,no,
      Pan,Kudu,Dam,Kudu,,,,51,no,
      """
    expect run_command("{inputs} --min-visits 3 --parts parts.csv --night --table")
      == CommandResult {
        stdout: night_table_of(rows),
        stderr: no_share_for("Pan: Lion")
          + "waterhole: Dam: Some hours were never watched, so no night share is given\n",
      }
  })
}
