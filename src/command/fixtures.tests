// Small surveys in July, and the output to expect, which several of the command's tests share.
import server/scenarios { CommandResult, run_command, write_file }
import ../helpers { at }
import ../local_time { date_of, day }
import ../main { inputs, write_files }

pub const dam_all_day = "Dam,2026-07-01 00:00,2026-07-04 00:00\n"
pub const pan_all_day = "Pan,2026-07-01 00:00,2026-07-04 00:00\n"

pub const dam_by_night =
  "Dam,2026-07-01 18:00,2026-07-02 06:00\nDam,2026-07-02 18:00,2026-07-03 06:00\n"

pub const pan_for_a_day = "Pan,2026-07-01 00:00:00,2026-07-02 00:00:00\n"

// Writes a row for each of so many dates from the first of July, which stand in for DATE.
pub fn from_july(row: Str, days: Int = 3) -> Text {
  dates = List.filled_by(days, index => date_of(at("2026-07-01 00:00") + index * day))
  dates.map(date => row.replace("DATE", "{date}") + "\n").join("")
}

pub fn even_days(days: Int = 3) -> Text { from_july("DATE,06:00,18:00", days) }

pub fn by_day(camera: Str) -> Text { from_july("{camera},DATE 06:00,DATE 18:00") }

pub fn seen_at(camera: Str, species: Str, times: [Str]) -> Text {
  times.map(time => from_july("{camera},{species},DATE {time}")).join("")
}

pub fn by_day_at_pan(species: Str) -> Text { seen_at("Pan", species, ["08:00", "12:00", "16:00"]) }

pub fn kudu_and_lion() -> Text {
  by_day_at_pan("Kudu")
    + seen_at("Dam", "Lion", ["04:00", "20:00"])
    + seen_at("Pan", "Lion", ["07:00"])
}

// Takes each file's rows, without its header.
pub fn write_survey(seen: Str, sun: Str = even_days(), cameras: Str = pan_all_day) {
  write_files(
    "camera,species,time\n{seen}",
    "date,sunrise,sunset\n{sun}",
    "camera,start,end\n{cameras}",
  )
}

pub fn write_parts(rows: Str) { write_file("parts.csv", "part,camera,from,to\n{rows}") }

pub fn run_july(seen: Str, cameras: Str, options: Str = "--min-visits 5") -> CommandResult {
  write_survey(seen, cameras: cameras)
  result = run_command("{inputs} {options}")
  expect result.exit_code == 0 and result.stdout.ends_with("</svg>\n")
  expect result.stdout.contains(mark) == result.stderr.contains(mark)
  result
}

pub fn run_parts(
  seen: Str,
  cameras: Str,
  part_rows: Str,
  options: Str = "--table",
) -> CommandResult {
  write_survey(seen, cameras: cameras)
  write_parts(part_rows)
  run_command("{inputs} --min-visits 3 --parts parts.csv {options}")
}

// Pan only works by day, when the kudu keeps the same hours at both waterholes.
pub fn run_pan_and_dam(options: Str) -> CommandResult {
  seen = """
    Pan,Kudu,2026-07-01 10:00
    Pan,Kudu,2026-07-02 10:20
    Pan,Kudu,2026-07-03 14:00
    Dam,Kudu,2026-07-01 10:00
    Dam,Kudu,2026-07-02 10:20
    Dam,Kudu,2026-07-03 14:00
    Dam,Kudu,2026-07-01 23:00
    Dam,Kudu,2026-07-02 23:10
    Dam,Kudu,2026-07-02 00:00
    Dam,Kudu,2026-07-03 23:20
    Pan,Lion,2026-07-01 07:00
    Pan,Lion,2026-07-02 07:20
    Pan,Lion,2026-07-03 16:30
    Dam,Lion,2026-07-01 21:00
    Dam,Lion,2026-07-02 21:20
    Dam,Lion,2026-07-03 07:00
    Dam,Lion,2026-07-03 04:00
    """
  run_parts(seen, dam_all_day + by_day("Pan"), "Pan,Pan,,\nDam,Dam,,\n", options)
}

const table_header = "part,species,other_part,other_species,visits,hours,peak,overlap,doubtful\n"

pub fn table_of(rows: Str) -> Text { "{table_header}{rows}\n" }

pub fn night_table_of(rows: Str) -> Text { "{table_header.replace("\n", ",night\n")}{rows}\n" }

pub fn expect_night_table(rows: Str, options: Str = "") {
  expect run_command("{inputs} --min-visits 3 --night --table {options}")
    == CommandResult { stdout: night_table_of(rows) }
}

pub const mark = "may reflect the cameras' hours"

pub fn doubt_of(name: Str) -> Text {
  "waterhole: {name}'s curve may reflect the cameras' hours, and not its habits\n"
}

pub fn no_share_for(name: Str) -> Text {
  "waterhole: {name}'s night share rests too much on one visit, so it isn't given\n"
}

pub fn no_peak_for(name: Str) -> Text {
  "waterhole: {name}'s peak is too near unwatched hours to be timed\n"
}
