// These tests run the real main on a simulated machine.
import server/scenarios { CommandResult, check_all_or_nothing, read_file, run_command, write_file }
import ./helpers { all_june, clock, daily, june_sun, paths_of }
import ./sun { SunTime }

const inputs = "seen.csv --sun sun.csv --cameras cameras.csv"

fn sightings() -> Text {
  "camera,species,time\n"
    + daily("Zebra", "12:00", 20)
    + daily("Zebra", "12:20", 20)
    + daily("Lion", "00:00", 3)
}

fn with_tool(scene: fn()) {
  scenarios.run(main, autostart: false, () => {
    write_file("seen.csv", sightings())
    write_file("sun.csv", june_sun(shift: 1))
    write_file("cameras.csv", all_june)
    scene()
  })
}

test "the chart is printed, or saved with --out" with scenarios {
  with_tool(() => {
    printed = run_command(inputs)
    expect (printed.exit_code, printed.stderr) == (0, "")
    expect printed.stdout.starts_with("<svg ") and printed.stdout.ends_with("</svg>\n")
    expect run_command("{inputs} -o clocks.svg") == CommandResult {}
    expect read_file("clocks.svg") == printed.stdout
  })
}

test "each option changes the chart" with scenarios {
  with_tool(() => {
    plain = run_command(inputs).stdout
    expect plain.contains("43 pictures  ·  23 visits") and plain.contains("peak: 35 per")
    expect run_command("{inputs} --gap 19").stdout.contains("43 pictures  ·  43 visits")
    expect run_command("{inputs} --smoothing 90").stdout.contains("peak: 17 per")
    expect paths_of(plain, "curve").size == 2
    expect paths_of(run_command("{inputs} --min-visits 21").stdout, "curve").size == 1
  })
}

test "--species chooses the clocks, and refuses a name that isn't there" with scenarios {
  with_tool(() => {
    lions = run_command("{inputs} --species lion").stdout
    expect lions.contains(">Lion<") and not lions.contains(">Zebra<")
    expect lions.contains("43 pictures  ·  23 visits")
    expect run_command("{inputs} --species Lion --species Zebra") == run_command(inputs)
    expect run_command("{inputs} --species Lino") == CommandResult {
      exit_code: 1,
      stderr: "waterhole: seen.csv: there's no species named \"Lino\"\n",
    }
  })
}

test "pictures that are left out are reported" with scenarios {
  with_tool(() => {
    write_file("seen.csv", sightings() + "North,Lion,2026-05-31 23:59\n")
    expect run_command("{inputs} -o clocks.svg") == CommandResult {
      stderr: "waterhole: Left out: 1 picture from outside the cameras' working hours\n",
    }
  })
}

test "a mistake in a file is reported with its name and line, and nothing is saved" with scenarios {
  with_tool(() => {
    write_file("sun.csv", "date,sunrise,sunset\n2026-06-01,18:00,06:00\n")
    expect run_command("{inputs} -o clocks.svg") == CommandResult {
      exit_code: 1,
      stderr: "waterhole: sun.csv, line 2: sunset has to come after sunrise\n",
    }

    expect read_file("clocks.svg") is none
  })
}

test "a spreadsheet's empty rows are skipped, in all three files" with scenarios {
  with_tool(() => {
    write_file(
      "seen.csv",
      ",,\ncamera,species,time\nPan,Lion,2026-07-01 05:00\n,,\n , ,\nPan,Lion,2026-07-01 21:00\n,,,,\n   \n",
    )
    write_file("sun.csv", ";;\r\ndate;sunrise;sunset\r\n;;\r\n2026-07-01;06:00;18:00\r\n;;\r\n")
    write_file(
      "cameras.csv",
      "camera,start,end\nPan,2026-07-01 00:00,2026-07-01 20:00\n\"\",\"\",\"\"\n,\n",
    )
    result = run_command(inputs)
    expect result.stderr
      == "waterhole: Left out: 1 picture from outside the cameras' working hours\n"
    expect result.exit_code == 0 and result.stdout.contains("2 pictures  ·  1 visit<")
  })
}

test "a wrong command line exits with 2, and a chart that can't be saved with 3" with scenarios {
  with_tool(() => {
    expect run_command("x --sun sun.csv --cameras cameras.csv")
      == CommandResult { exit_code: 2, stderr: "waterhole: \"x\": no such file or folder\n" }
    for input in ["seen.csv", "./sun.csv", "cameras.csv"] {
      expect run_command("{inputs} -o {input}")
        == CommandResult { exit_code: 2, stderr: "waterhole: --out is one of the input files\n" }
    }

    for option in ["--gap -1", "--smoothing 0", "--min-visits 0"] {
      expect run_command("{inputs} {option}").exit_code == 2
    }

    expect run_command("{inputs} -o missing/clocks.svg").exit_code == 3
  })
}

test "a chart that can't be saved exits with 3, even if its path can't be looked at"
    with scenarios {
  with_tool(() => {
    expect run_command("{inputs} -o {"a".repeat(300)}.svg").exit_code == 3
  })
}

test "whatever fails, the saved chart is the old one or the new one" with scenarios {
  with_tool(() => {
    write_file("clocks.svg", "<svg/>")
    check_all_or_nothing("{inputs} -o clocks.svg")
  })
}

test "a damaged file gives a chart or a message" (source: Source, position: u16, byte: u8?) {
  var files = [sightings(), june_sun(shift: 1), "{all_june}"].map(text => copy text.bytes)
  edit damaged = files[Int(source)]
  index = Int(position) % damaged.size
  if byte is some(new) { damaged[index] = new } else { damaged.truncate(index) }

  texts = files.map(bytes => bytes.utf8_lossy())
  read = survey.read_csv(texts[0], texts[1], texts[2]) catch Problem(_) { return }
  svg = chart.draw(activity.analyze(read, Settings {}))
  expect not svg.contains("NaN") and not svg.contains("Infinity")
}

// What a reader can't see, in or around a name.
table Unseen       | text: Str {
  zero_width_space | "\u{200b}"
  soft_hyphen      | "\u{ad}"
  direction_mark   | "\u{200e}"
  byte_order_mark  | "\u{feff}"
}

table Space   | text: Str {
  plain       | " "
  no_break    | "\u{a0}"
  thin        | "\u{2009}"
  ideographic | "\u{3000}"
}

data Disguise { space: Space, more_spaces: List<Space>, unseen: List<Unseen> }

fn Disguise.apply(self, name: Str) -> Text {
  unseen = @unseen.map(one => one.text).join("")
  spaces = @space.text + unseen + @more_spaces.map(one => one.text).join("")
  spaces + name.replace(" ", spaces).replace("e", "e{unseen}") + spaces
}

fn visits_with(heading: Str, camera: Str, species: Str, option: Str) -> List<List<SunTime>> {
  source = survey.read_csv(
    """
      camera,{heading},time
      Red Pan,Sea eagle,2026-06-01 10:00
      {camera},{species},2026-06-01 10:01
      Red Pan,Seaeagle,2026-06-01 10:02
      """,
    june_sun(),
    all_june.replace("North", "Red Pan"),
  )
  var findings = activity.analyze(source, Settings {})
  findings.keep_only([option])
  expect findings.visit_count == 2
  findings.species.map(one => one.visits)
}

test "what can't be seen in a name changes nothing, wherever it's typed" (
  disguises: [Disguise; 4],
) {
  [a, b, c, d] = disguises
  expect visits_with(
    a.apply("species"),
    b.apply("Red Pan"),
    c.apply("Sea eagle"),
    d.apply("Sea eagle"),
  ) == [[clock("10:00")]]
  expect visits_with("species", "Red Pan", a.apply(""), "Sea eagle") fails Problem {
    message: "the species is blank",
    ..,
  }
}
