import csv
import ./helpers { SunRow, at, clock, stamp, sun_file, with_seconds }
import ./local_time { TimeOfDay, hour }

const no_sightings = "camera,species,time\n"
const two_dates = "date,sunrise,sunset\n2026-06-01,06:00,18:00\n2026-06-02,06:10,17:40\n"
const one_day = "camera,start,end\nNorth,2026-06-01 00:00,2026-06-02 00:00\n"

fn problem_in(
  sightings: Str = no_sightings,
  sun: Str = two_dates,
  cameras: Str = one_day,
  part_rows: Str? = none,
) -> Text {
  _ = read_csv(sightings, sun, cameras, part_rows) catch e {
    return "{e.source.name} {e.line else 0}: {e.message}"
  }

  "none"
}

test "a spreadsheet's export is read, with columns in any order and case" {
  sightings = "\u{feff}Time;Notes;Species; Camera\r\n2026-06-01 5:00;\"a;b\"; Lion ;north\r\n"
  survey = read_csv(sightings, two_dates, one_day)
  expect survey.species.spellings == ["Lion"]
  expect survey.pictures == [Picture { species: 0, camera: 0, time: at("2026-06-01 05:00") }]
}

test "columns that aren't used are ignored, even with one name twice or other separators" {
  sightings = each(
    "camera,species,time,Notes,notes\nNorth,Lion,2026-06-01 05:00,a,b",
    "camera;species;time;age, sex, count, drinking, notes\nNorth;Lion;2026-06-01 05:00;adult, male",
  )
  expect problem_in(sightings) == "none"
}

test "only the dates that were watched set the anchors" {
  survey = read_csv(no_sightings, two_dates, one_day)
  expect "{survey.dates}" == "[2026-06-01]"
  expect survey.almanac.anchors == Daylight { sunrise: clock("06:00"), sunset: clock("18:00") }

  longer = read_csv(no_sightings, two_dates, one_day + "South,2026-06-02 00:00,2026-06-02 00:01")
  expect longer.almanac.anchors == Daylight { sunrise: clock("06:05"), sunset: clock("17:50") }
}

test "mistakes in the sightings" {
  expect problem_in(sightings: "") == `sightings 0: there's no column named "camera"`
  expect problem_in(sightings: no_sightings + "Nort,Lion,2026-06-01 05:00")
    == `sightings 2: camera "Nort" has no working hours`
  expect problem_in(sightings: no_sightings + "North, ,2026-06-01 05:00")
    == "sightings 2: the species is blank"
  expect problem_in(sightings: no_sightings + "\nNorth,Lion,1/6/26 05:00")
    == `sightings 3: can't read the time "1/6/26 05:00": expected one like 2026-06-01 05:42`
  expect problem_in(sightings: no_sightings + "North,Lion").starts_with("sightings 2: ")
  expect problem_in(sightings: no_sightings + "North,Lion,2026-06-01 05:00,male")
    == "sightings 2: a row has a different number of cells than the header"
  expect problem_in(sightings: "camera,species,time,Time\n")
    == "sightings 1: two columns have the same name"
}

test "an empty row still has a line number, and a row with only a note isn't empty" {
  expect problem_in(
    ",,\n{no_sightings},,\nNorth,Lion,2026-06-01 05:00\n,,\nNorth,,2026-06-01 07:00"
  ) == "sightings 6: the species is blank"
  expect problem_in("camera,species,time,notes\nNorth,Lion,2026-06-01 05:00,\n,,,\n,,,card was wet")
    == "sightings 4: the camera is blank"
}

test "mistakes in the sun's times" {
  expect problem_in(sun: "date,sunrise\n") == `sun 0: there's no column named "sunset"`
  expect problem_in(sun: two_dates + "2026-06-03,06:00,06:00")
    == "sun 4: sunset has to come after sunrise: times need a 24-hour clock"
  expect problem_in(sun: two_dates + "2026-06-03,12:00,12:00")
    == "sun 4: sunset has to come after sunrise"
  expect problem_in(sun: two_dates + "2026-06-01,06:01,18:00")
    == "sun 4: 2026-06-01 is already listed with other times"
  expect problem_in(sun: two_dates + "2026-06-01,06:00,18:00") == "none"
}

type Morning = Int where hour <= it < 12 * hour
type Afternoon = Int where 13 * hour <= it < day

// The date that's added is one on which no camera worked.
fn problem_with(sunrise: TimeOfDay, sunset: TimeOfDay) -> Text {
  problem_in(sun: two_dates + "2026-06-03,{with_seconds(sunrise)},{with_seconds(sunset)}")
}

test "any day of under 18 hours is read from a 24-hour clock, and refused from a 12-hour one" (
  sunrise: Morning,
  sunset: Afternoon,
) {
  expect problem_with(sunrise, sunset) == "none"
  if sunset - sunrise < 18 * hour {
    problem = problem_with(sunrise, sunset - 12 * hour)
    expect problem.starts_with("sun 4: ") and problem.ends_with("times need a 24-hour clock")
  }
}

test "both limits on an early sunset are to the second" {
  (sunrise, sunset, is_refused) = each(
    ("05:30:00", "11:30:00", false),
    ("05:30:01", "11:30:00", true),
    ("11:00:00", "12:00:00", false),
    ("11:00:00", "11:59:59", true),
  )
  problem = problem_with(clock(sunrise), clock(sunset))
  expect if is_refused { problem.contains("24-hour clock") } else { problem == "none" }
}

test "the average day may be one that a row couldn't have" {
  sun = "date,sunrise,sunset\n2026-06-01,00:00,06:00\n2026-06-02,10:00,12:00"
  survey = read_csv(no_sightings, sun, one_day + "South,2026-06-02 00:00,2026-06-02 00:01")
  expect survey.almanac.anchors == Daylight { sunrise: clock("05:00"), sunset: clock("09:00") }
}

test "mistakes in the cameras' hours" {
  expect problem_in(cameras: "camera,start,end\n") == "cameras 0: no camera is listed"
  expect problem_in(cameras: one_day + "South,2026-06-01 08:00,2026-06-01 08:00")
    == "cameras 3: the end has to come after the start"
  expect problem_in(cameras: one_day + "South,2026-06-01 08:00,2126-06-01 08:00")
    == "sun 0: there's no row for 2026-06-03, when a camera was working"
}

test "a night ends at the listed sunrise, even if no camera worked on that date" {
  almanac = read_csv(no_sightings, two_dates, one_day).almanac
  expect almanac.stretch_at(at("2026-06-01 23:00")).end == at("2026-06-02 06:10")
}

type Name = pan | dam | spring
type Second = Int where 0 <= it < 3 * day

test "a survey reads back as it was written" (
  days: [SunRow; 3],
  more_periods: List<(Name, Second, Second)>,
  seen: List<(Name, Name, Second)>,
) {
  // A row of hours is a camera, with its first and last second in either order.
  listed = more_periods + Name.all.map(name => (name, 0, 0))
  cameras = listed.map(((name, a, b)) => "{name},{stamp(min(a, b))},{stamp(max(a, b) + 1)}\n")
  sightings = seen.map(((camera, species, time)) => "{camera},{species},{stamp(time)}\n")
  survey = read_csv(
    no_sightings + sightings.join(""),
    sun_file(days),
    "camera,start,end\n" + cameras.join(""),
  )

  names = Set.of(listed.map(row => row.0)).keys()
  expect survey.pictures.map(
    one => (names[one.camera], survey.species.spellings[one.species], one.time)
  ) == seen.map(((camera, species, time)) => (camera, "{species}", LocalTime(time)))

  expect survey.schedules.size == names.size
  for camera, name in names {
    own = listed
      .filter(row => row.0 == name)
      .map(((_, a, b)) => Period { start: min(a, b), end: max(a, b) + 1 })
    expect survey.schedules[camera].periods == Schedule(own).periods
  }

  var worked = List<Daylight>()
  for index, daylight in days {
    expect survey.almanac.dates.get(local_time.date_of(index * day)) == daylight
    if listed.any(((_, a, b)) => min(a, b) / day <= index <= max(a, b) / day) {
      worked.push(daylight)
    }
  }

  expect survey.almanac.anchors.sunrise == worked.sum(each => each.sunrise) / worked.size
  expect survey.almanac.anchors.sunset == worked.sum(each => each.sunset) / worked.size
}

table Separator | byte: csv.Separator {
  comma         | ','
  semicolon     | ';'
  tab           | '\t'
  bar           | '|'
}

// What a column that isn't used may hold, or be called.
table Spare  | text: Str {
  blank      | ""
  notes      | "Notes"
  commas     | "a, b, c, d, e, f, g"
  semicolons | "a;b;c;d;e;f;g"
  tabs       | "a\tb\tc\td\te\tf\tg"
  bars       | "a|b|c|d|e|f|g"
  quoted     | "a \"b\"\nc"
}

// Writes a file again with more columns. Each has a position, a heading and a cell for every row.
fn with_spares(file: Str, spares: [(u8, Spare, Spare)], separator: Separator) -> Text {
  var writer = csv.Writer.for_programs(separator.byte)
  for index, line in file.lines() {
    var cells = line.split(',').map(cell => "{cell}")
    for (position, heading, cell) in spares {
      cells.insert(
        Int(position) % (cells.size + 1),
        if index == 0 { heading.text } else { cell.text },
      )
    }

    writer.write_row(cells)
  }

  writer.take_text()
}

test "other columns change nothing, whatever they hold and whatever separates them" (
  spares: List<(u8, Spare, Spare)>,
  separator: Separator,
) {
  sightings = no_sightings + "North,Lion,2026-06-01 05:00\n"
  files = [sightings, two_dates, one_day].map(file => with_spares(file, spares, separator))
  expect read_csv(files[0], files[1], files[2]) == read_csv(sightings, two_dates, one_day)
}

// The ways to write a cell that shows nothing.
table Blank  | text: Str {
  empty      | ""
  spaces     | "  "
  tab        | "\t"
  no_break   | "\u{a0}"
  unseen     | "\u{200b}"
  quoted     | "\"\""
  line_break | "\" \n\""
}

// Rows in a run, which all have the same cells.
data EmptyRows { position: u8, count: u8, first: Blank, others: List<Blank> }

fn with_empty_rows(file: Str, runs: [EmptyRows], separator: Separator) -> Text {
  between = "{Char(separator.byte)}"
  var lines = file.replace(",", between).lines().map(line => "{line}\n")
  for run in runs {
    row = ([run.first] + run.others).map(cell => cell.text).join(between)
    lines.insert(Int(run.position) % (lines.size + 1), "{row}\n".repeat(1 + Int(run.count) % 30))
  }

  lines.join("")
}

test "empty rows change nothing, wherever they are and however many cells they have" (
  runs: List<EmptyRows>,
  separator: Separator,
) {
  sightings = no_sightings + "North,Lion,2026-06-01 05:00\nNorth,Kudu,2026-06-01 09:00\n"
  files = [sightings, two_dates, one_day].map(file => with_empty_rows(file, runs, separator))
  expect read_csv(files[0], files[1], files[2]) == read_csv(sightings, two_dates, one_day)
}

test "empty rows change nothing about a mistake but its line" (
  runs: List<EmptyRows>,
  separator: Separator,
) {
  no_sunset = with_empty_rows("date,sunrise\n2026-06-01,06:00\n", runs, separator)
  expect problem_in(sun: no_sunset) == `sun 0: there's no column named "sunset"`

  no_species = with_empty_rows(no_sightings + "North,,2026-06-01 05:00\n", runs, separator)
  line = 1 + no_species.cut_text("North").0.count("\n")
  expect problem_in(no_species) == "sightings {line}: the species is blank"
}

const no_parts = "part,camera,from,to\n"

test "a part is all the rows with its name, and parts are in the order of their first rows" {
  cameras = one_day + "South,2026-06-02 00:00,2026-06-03 00:00\n"
  part_rows = """
    To;from;Notes;camera;part
    ;2026-06-02;; ;wet  season
    ;;;;
    2026-06-01;\u{200b};;;Dry
    2026-06-02;2026-06-02;moved;SOUTH;Wet season
    """
  (first, second) = (time.Date.of(2026, 6, 1), time.Date.of(2026, 6, 2))
  expect read_csv(no_sightings, two_dates, cameras, part_rows).parts == [
    Part {
      name: "Wet season",
      scopes: [
        Scope { camera: none, from: second, to: none },
        Scope { camera: 1, from: second, to: second },
      ],
    },
    Part { name: "Dry", scopes: [Scope { camera: none, from: none, to: first }] },
  ]
}

test "mistakes in the parts" {
  (part_rows, problem) = each(
    ("", "parts 0: no part is listed"),
    (",,,", "parts 0: no part is listed"),
    ("A,,,\nB,South,,", `parts 3: camera "South" has no working hours`),
    (" ,North,,", "parts 2: the part is blank"),
    ("A,,1/6/26,", `parts 2: can't read the date "1/6/26": expected one like 2026-06-01`),
    ("A,,,2026-06-31", `parts 2: can't read the date "2026-06-31": expected one like 2026-06-01`),
    ("A,,2026-06-02,2026-06-01", `parts 2: "to" can't come before "from"`),
    ("Dry,,,\nWet,,2026-06-02,", `parts 0: no camera worked in part "Wet"`),
    ("Wet,,2026-06-02,\nWet,North,2026-06-01,2026-06-01", "none"),
  )
  expect problem_in(part_rows: no_parts + part_rows) == problem
  expect problem_in(part_rows: "part,camera,from\n") == `parts 0: there's no column named "to"`
}

test "empty rows and other columns change nothing about the parts" (
  runs: List<EmptyRows>,
  spares: List<(u8, Spare, Spare)>,
  separator: Separator,
) {
  plain = no_parts + "All,,,\nDry,North,2026-06-01,\n"
  for file in [with_empty_rows(plain, runs, separator), with_spares(plain, spares, separator)] {
    expect read_csv(no_sightings, two_dates, one_day, file)
      == read_csv(no_sightings, two_dates, one_day, plain)
  }
}
