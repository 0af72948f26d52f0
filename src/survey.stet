// Reads the rangers' files, and checks that they fit together.
import time
import ./bursts { Picture }
import ./effort { Period, Schedule }
import ./local_time { LocalTime, day, hour }
import ./names { Names }
import ./parts { Part, Scope }
import ./rows { Problem, Row }
import ./sun { Almanac, Daylight }

pub type Survey {
  pub readonly species: Names,
  pub readonly pictures: List<Picture>,
  pub readonly schedules: List<Schedule>,  // There's one for each camera.
  pub readonly dates: List<time.Date>,     // These are the dates on which any worked, in order.
  pub readonly almanac: Almanac,
  pub readonly parts: List<Part>,  // This is empty if there's no parts file.
}
  claim every picture in @pictures {
    picture.camera < @schedules.size and picture.species < @species.spellings.size
  }
  // The sun's times are known for every second in which a camera worked.
  claim every schedule in @schedules { is_known(schedule.periods, @almanac) }

pub spec fn is_known(periods: [Period], almanac: Almanac) -> Bool {
  every period in periods { almanac.knows_all(period.start, period.end) }
}

spec fn is_listed(periods: [Period], daylights: Map<time.Date, Daylight>) -> Bool {
  every moment: LocalTime {
    if effort.covers(periods, moment) {
      daylights.has(time.date_of_epoch_day(moment.floor_div(day)))
    }
  }
}

pub fn read_csv(
  sightings: Str,
  sun_times: Str,
  camera_hours: Str,
  part_rows: Str? = none,
) -> Survey {
  (cameras, schedules) = read_cameras(camera_hours)
  daylights = read_sun(sun_times)
  watched = watched_dates(schedules, daylights)
  almanac = Almanac { dates: daylights, anchors: sun.average(watched.values()) }
  (species, pictures) = read_sightings(sightings, cameras)
  listed = if part_rows is some(text) { read_parts(text, cameras, schedules) } else { [] }
  Survey { species, pictures, schedules, dates: watched.keys(), almanac, parts: listed }
}

fn read_cameras(text: Str) -> (Names, List<Schedule>) {
  claim if succeeds { result.0.spellings.size == result.1.size }

  var cameras = Names(), periods = List<List<Period>>()
  rows.each_row(:cameras, text, ["camera", "start", "end"], row => {
    invariant cameras.spellings.size == periods.size

    camera = cameras.add(row.text("camera"))
    (start, end) = (row.local_time("start"), row.local_time("end"))
    if end <= start { fail row.problem("the end has to come after the start") }
    periods.grow_to(camera + 1, [])
    periods[camera].push(Period { start, end })
  })

  if periods.is_empty() {
    fail Problem { source: :cameras, message: "no camera is listed" }
  }

  (cameras, periods.map(listed => Schedule(listed)))
}

fn read_sun(text: Str) -> Map<time.Date, Daylight> {
  var daylights = Map<time.Date, Daylight>()
  rows.each_row(:sun, text, ["date", "sunrise", "sunset"], row => {
    date = row.date("date")
    daylight = read_daylight(row)
    if daylights.get_or_insert(date, daylight) != daylight {
      fail row.problem("{date} is already listed with other times")
    }
  })

  daylights
}

fn read_daylight(row: Row) -> Daylight {
  (sunrise, sunset) = (row.time_of_day("sunrise"), row.time_of_day("sunset"))
  seems_12_hour = sunset < 12 * hour and sunset - sunrise < 6 * hour
  hint = if seems_12_hour { ": times need a 24-hour clock" } else { "" }
  if sunset <= sunrise { fail row.problem("sunset has to come after sunrise{hint}") }
  if seems_12_hour {
    fail row.problem("sunset is before noon and less than six hours after sunrise{hint}")
  }

  Daylight { sunrise, sunset }
}

// Returns the sunrise and sunset of each date on which a camera worked, in order.
fn watched_dates(
  schedules: [Schedule],
  daylights: Map<time.Date, Daylight>,
) -> Map<time.Date, Daylight> {
  claim if succeeds {
    every schedule in schedules { is_listed(schedule.periods, daylights) }
  }

  var watched = Map<time.Date, Daylight>()
  any_camera = Schedule(schedules.flat_map(schedule => schedule.periods))
  for at, period in any_camera.periods {
    invariant is_listed(any_camera.periods[..at], daylights)

    dates = local_time.date_of(period.start).through(local_time.date_of(period.end - 1))
    for date in dates {
      watched[date] = daylights.get(date) else fail Problem {
        source: :sun,
        message: "there's no row for {date}, when a camera was working",
      }
    }

    prove every moment in period.start..period.end {
      dates.has(time.date_of_epoch_day(moment.floor_div(day)))
    }
  }

  watched
}

fn read_sightings(text: Str, cameras: Names) -> (Names, List<Picture>) {
  claim if succeeds {
    every picture in result.1 {
      picture.camera < cameras.spellings.size and picture.species < result.0.spellings.size
    }
  }

  var species = Names(), pictures = List<Picture>()
  rows.each_row(:sightings, text, ["camera", "species", "time"], row => {
    camera = camera_in(row, cameras)
    kind = species.add(row.text("species"))
    pictures.push(Picture { species: kind, camera, time: row.local_time("time") })
  })

  (species, pictures)
}

fn camera_in(row: Row, cameras: Names) -> Size {
  name = row.text("camera")
  cameras.find(name) else fail row.problem("camera \"{name}\" has no working hours")
}

// Returns the parts in the order in which they first appear.
fn read_parts(text: Str, cameras: Names, schedules: [Schedule]) -> List<Part> {
  var part_names = Names(), scopes = List<List<Scope>>()
  rows.each_row(:parts, text, ["part", "camera", "from", "to"], row => {
    index = part_names.add(row.text("part"))
    scopes.grow_to(index + 1, [])
    scopes[index].push(read_scope(row, cameras))
  })

  if scopes.is_empty() {
    fail Problem { source: :parts, message: "no part is listed" }
  }

  var found = List<Part>()
  for index, name in part_names.spellings {
    one = Part { name, scopes: scopes[index] }
    if one.cut(schedules).all(schedule => schedule.periods.is_empty()) {
      fail Problem { source: :parts, message: "no camera worked in part \"{name}\"" }
    }

    found.push(one)
  }

  found
}

fn read_scope(row: Row, cameras: Names) -> Scope {
  scope = Scope {
    camera: if row.has("camera") { camera_in(row, cameras) } else { none },
    from: if row.has("from") { row.date("from") } else { none },
    to: if row.has("to") { row.date("to") } else { none },
  }

  if scope.from is some(from) and scope.to is some(to) and to < from {
    fail row.problem("\"to\" can't come before \"from\"")
  }

  scope
}
