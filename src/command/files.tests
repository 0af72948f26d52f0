// Runs the command on files that are unusual, or have mistakes.
import server/scenarios { CommandResult, read_file, run_command, write_file }
import ../activity { Settings }
import ../chart
import ../helpers { all_june, clock, june_sun }
import ../main { inputs, sightings, with_tool, write_files }
import ../rows { Problem, Source }
import ../sun { SunTime }
import ../survey
import ./fixtures {
  even_days, expect_night_table, from_july, pan_for_a_day, table_of, write_survey,
}

test "a mistake in a file is reported with its name and line, and nothing is saved" with scenarios {
  with_tool(() => {
    write_file("sun.csv", "date,sunrise,sunset\n2026-06-01,18:00,06:00\n")
    expect run_command("{inputs} -o clocks.svg") == CommandResult {
      exit_code: 1,
      stderr: "waterhole: sun.csv, line 2: sunset has to come after sunrise: "
        + "times need a 24-hour clock\n",
    }

    expect read_file("clocks.svg") is none
  })
}

test "a spreadsheet's empty rows are skipped, in all three files" with scenarios {
  with_tool(() => {
    write_files(
      ",,\ncamera,species,time\nPan,Lion,2026-07-01 05:00\n,,\n , ,\nPan,Lion,2026-07-01 21:00\n,,,,\n   \n",
      ";;\r\ndate;sunrise;sunset\r\n;;\r\n2026-07-01;06:00;18:00\r\n;;\r\n",
      "camera,start,end\nPan,2026-07-01 00:00,2026-07-01 20:00\n\"\",\"\",\"\"\n,\n",
    )
    result = run_command(inputs)
    expect result.stderr
      == "waterhole: Left out: 1 picture from outside the cameras' working hours\n"
    expect result.exit_code == 0 and result.stdout.contains("2 pictures  ·  1 visit<")
  })
}

test "two ditto marks get the file refused, and don't lose the rows between them" with scenarios {
  with_tool(() => {
    write_survey("", even_days(24), "Pan,2026-07-01 00:00,2026-07-25 00:00")
    seen = from_july("Pan,Lion,DATE 22:00,", 24)
      .replace("01 22:00,", "01 22:00,male")
      .replace("02 22:00,", "02 22:00,\"")
      .replace("23 22:00,", "23 22:00,cub")
      .replace("24 22:00,", "24 22:00,\"")
    write_file("seen.csv", "camera,species,time,note\n{seen}")
    expect run_command("{inputs} --table") == CommandResult {
      exit_code: 1,
      stderr: "waterhole: seen.csv, line 3: a quoted cell seems to hold other rows: "
        + "look for a stray quote, such as a ditto mark\n",
    }
  })
}

test "a note may have a line break, or many separators, or a quote" with scenarios {
  with_tool(() => {
    write_survey("", even_days(4), "Pan,2026-07-01 00:00,2026-07-05 00:00")
    write_file(
      "seen.csv",
      """
        camera,species,time,note
        Pan,Lion,2026-07-01 22:00,"male, old,
        lame"
        Pan,Lion,2026-07-02 22:00,"one, two, three, four, five"
        Pan,Lion,2026-07-03 22:00,"5"" cut"
        Pan,Lion,2026-07-04 22:00,
        """,
    )
    expect run_command("{inputs} --table")
      == CommandResult { stdout: table_of(",Lion,,,4,96.0,,,no") }
  })
}

test "sun times from a 12-hour clock are refused" with scenarios {
  with_tool(() => {
    write_survey(from_july("Pan,Kudu,DATE 12:00"), from_july("DATE,5:42,6:15"))
    expect run_command("{inputs} --min-visits 3 --night --table") == CommandResult {
      exit_code: 1,
      stderr: "waterhole: sun.csv, line 2: sunset is before noon and less than six hours after "
        + "sunrise: times need a 24-hour clock\n",
    }
  })
}

test "a sunset may be at noon, or earlier if it's six hours after sunrise" with scenarios {
  with_tool(() => {
    write_survey(
      from_july("Pan,Kudu,DATE 11:00") + "Pan,Kudu,2026-07-01 15:00\n",
      "2026-07-01,05:30,11:30\n2026-07-02,10:00,12:00\n2026-07-03,00:30,11:50\n",
    )
    expect_night_table(",Kudu,,,4,72.0,11:15,,no,25")
  })
}

test "a sunset before its sunrise is only blamed on the clock if it's before noon" with scenarios {
  with_tool(() => {
    (times, hint) = each(("7:24,5:56", ": times need a 24-hour clock"), ("18:00,12:30", ""))
    sun = "2026-07-01,06:00:00,18:00:00\n2026-07-02,{times}\n"
    write_survey("Pan,Kudu,2026-07-01 12:00:00\n", sun, pan_for_a_day)
    expect run_command("{inputs} --table") == CommandResult {
      exit_code: 1,
      stderr: "waterhole: sun.csv, line 3: sunset has to come after sunrise{hint}\n",
    }
  })
}

test "a damaged file gives a chart or a message" (source: Source, position: u16, byte: u8?) {
  part_rows = "part,camera,from,to\nEarly,,,2026-06-20\nAll,North,2026-06-01,\n"
  var files =
    [sightings(), june_sun(shift: 1), "{all_june}", part_rows].map(text => copy text.bytes)
  edit damaged = files[Int(source)]
  index = Int(position) % damaged.size
  if byte is some(new) { damaged[index] = new } else { damaged.truncate(index) }

  texts = files.map(bytes => bytes.utf8_lossy())
  for has_parts in [false, true] {
    given: Str? = if has_parts { texts[3] } else { none }
    read = survey.read_csv(texts[0], texts[1], texts[2], given) catch Problem(_) { return }
    svg = chart.draw(activity.analyze(read, Settings {}))
    expect not svg.contains("NaN") and not svg.contains("Infinity")
  }
}

// What a reader can't see, in or around a name.
table Unseen       | text: Str {
  zero_width_space | "\u{200b}"
  soft_hyphen      | "\u{ad}"
  direction_mark   | "\u{200e}"
  byte_order_mark  | "\u{feff}"
}

table Space   | text: Str {
  plain       | " "
  no_break    | "\u{a0}"
  thin        | "\u{2009}"
  ideographic | "\u{3000}"
}

data Disguise { space: Space, more_spaces: List<Space>, unseen: List<Unseen> }

fn Disguise.apply(self, name: Str) -> Text {
  unseen = @unseen.map(one => one.text).join("")
  spaces = @space.text + unseen + @more_spaces.map(one => one.text).join("")
  spaces + name.replace(" ", spaces).replace("e", "e{unseen}") + spaces
}

fn visits_with(heading: Str, camera: Str, species: Str, option: Str) -> List<List<SunTime>> {
  source = survey.read_csv(
    """
      camera,{heading},time
      Red Pan,Sea eagle,2026-06-01 10:00
      {camera},{species},2026-06-01 10:01
      Red Pan,Seaeagle,2026-06-01 10:02
      """,
    june_sun(),
    all_june.replace("North", "Red Pan"),
  )
  var findings = activity.analyze(source, Settings {})
  findings.keep_only([option])
  expect findings.visit_count == 2
  findings.whole.species.map(one => one.visits)
}

test "what can't be seen in a name changes nothing, wherever it's typed" (
  disguises: [Disguise; 4],
) {
  [a, b, c, d] = disguises
  expect visits_with(
    a.apply("species"),
    b.apply("Red Pan"),
    c.apply("Sea eagle"),
    d.apply("Sea eagle"),
  ) == [[clock("10:00")]]
  expect visits_with("species", "Red Pan", a.apply(""), "Sea eagle") fails Problem {
    message: "the species is blank",
    ..,
  }
}

// README.md gives the apostrophes as a limit.
test "case and spacing don't make a new species, but another kind of apostrophe does"
    with scenarios {
  with_tool(() => {
    seen = """
      camera\tspecies\ttime
      Pan\tbrown hyena\t2026-07-01T02:00:00
      PAN\tBrown hyena\t2026-07-01T21:00:00
      pan\tbrown  Hyena\t2026-07-01T23:00:00
      Pan\tGrant's gazelle\t2026-07-01T09:00:00
      Pan\tGrant's gazelle\t2026-07-01T15:00:00
      Pan\tGrant’s gazelle\t2026-07-01T11:00:00
      """
    sun = "date|sunrise|sunset\n2026-07-01|06:00:00|18:00:00\n"
    write_files(seen, sun, "camera,start,end\n{pan_for_a_day}")
    rows = """
      ,Brown hyena,,,3,24.0,,,no
      ,Grant's gazelle,,,2,24.0,,,no
      ,Grant’s gazelle,,,1,24.0,,,no
      """
    expect run_command("{inputs} --table") == CommandResult { stdout: table_of(rows) }
  })
}
