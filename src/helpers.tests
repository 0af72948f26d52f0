// Shorthand for the tests' times and surveys.
import time
import ./activity { Findings, Settings }
import ./local_time { LocalTime, TimeOfDay, day, hour }
import ./sun { Almanac, Daylight }
import ./survey

pub fn at(text: Str) -> LocalTime { local_time.parse(text) else panic("that's a time") }

pub fn clock(text: Str) -> TimeOfDay {
  local_time.parse_time_of_day(text) else panic("that's a time of day")
}

pub fn with_seconds(moment: TimeOfDay) -> Text {
  "{local_time.hours_and_minutes(moment)}:{(moment % 60).zero_pad(2)}"
}

// Writes a time as the files do.
pub fn stamp(moment: LocalTime) -> Text {
  "{local_time.date_of(moment)} {with_seconds(moment.floor_mod(day))}"
}

// A day that a sun file may have. Any other is taken for one from a 12-hour clock, and refused.
pub type SunRow = Daylight where it.sunset >= 12 * hour or it.sunset - it.sunrise >= 6 * hour

// The text of a sun file whose dates begin at 1970-01-01, which is where LocalTime is 0.
pub fn sun_file(days: [SunRow]) -> Text {
  var text = "date,sunrise,sunset\n"
  for index, Daylight { sunrise, sunset } in days {
    text.add("{local_time.date_of(index * day)},{with_seconds(sunrise)},{with_seconds(sunset)}\n")
  }

  text
}

// Takes a sunrise and a sunset for each date from 2026-06-01 on.
pub fn june(times: [(Str, Str)]) -> Almanac {
  var dates = Map<time.Date, Daylight>()
  for index, (sunrise, sunset) in times {
    date = time.Date.of(2026, 6, index + 1) else panic("that's a date")
    dates[date] = Daylight { sunrise: clock(sunrise), sunset: clock(sunset) }
  }

  Almanac { anchors: sun.average(dates.values()), dates }
}

// The text of a sun file for June 2026, in which the sun rises `shift` minutes earlier each day and
// sets as much later, starting from 06:00 and 18:00.
pub fn june_sun(shift: Int = 0) -> Text {
  var text = "date,sunrise,sunset\n"
  for index in 0..30 {
    sunrise = local_time.hours_and_minutes((6 * 60 - index * shift) * 60)
    sunset = local_time.hours_and_minutes((18 * 60 + index * shift) * 60)
    text.add("2026-06-{(index + 1).zero_pad(2)},{sunrise},{sunset}\n")
  }

  text
}

pub const all_june = "camera,start,end\nNorth,2026-06-01 00:00,2026-07-01 00:00\n"

// Rows of sightings at the North camera, at one time on each of June's first days.
pub fn daily(species: Str, time_of_day: Str, days: Int) -> Text {
  List
    .filled_by(days, index => "North,{species},2026-06-{(index + 1).zero_pad(2)} {time_of_day}\n")
    .join("")
}

pub fn findings_of(
  sightings: Str,
  cameras: Str = all_june,
  shift: Int = 0,
  settings: Settings = Settings {},
  parts: Str? = none,
) -> Findings {
  part_rows = parts.map(listed => "part,camera,from,to\n{listed}")
  source = survey.read_csv("camera,species,time\n{sightings}", june_sun(shift), cameras, part_rows)
  activity.analyze(source, settings)
}

// The area inside an SVG path that's made of polygons, by the shoelace formula.
pub fn area_of(path: Str) -> F64 {
  var twice = 0.0
  for polygon in path.replace("Z", "").split('M') {
    corners = polygon.words().map(word => {
      (x, some(y)) = word.cut(',') else panic("a corner has two numbers")
      (x.to_float() else panic("x is a number"), y.to_float() else panic("y is a number"))
    })

    for index, (x, y) in corners {
      next = corners[(index + 1) % corners.size]
      twice += x * next.1 - next.0 * y
    }
  }

  twice / 2.0
}

// The data of each SVG path that has this class, in order.
pub fn paths_of(svg: Str, class: Str) -> List<Text> {
  pieces = svg.split_text("<path class=\"{class}\" d=\"").list()
  pieces[1..].map(piece => "{piece.cut('"').0}")
}
