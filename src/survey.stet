// Reads the rangers' three files, and checks that they fit together.
import time
import ./bursts { Picture }
import ./effort { Period, Schedule }
import ./local_time
import ./names { Names }
import ./rows { Problem }
import ./sun { Almanac, Daylight }

pub type Survey {
  pub readonly species: Names,
  pub readonly pictures: List<Picture>,
  pub readonly schedules: List<Schedule>,  // There's one for each camera.
  pub readonly dates: List<time.Date>,     // These are the dates on which any worked, in order.
  pub readonly almanac: Almanac,           // It has every one of those dates.
}

pub fn read_csv(sightings: Str, sun_times: Str, camera_hours: Str) -> Survey {
  (cameras, schedules) = read_cameras(camera_hours)
  daylights = read_sun(sun_times)
  watched = watched_dates(schedules, daylights)
  almanac = Almanac { dates: daylights, anchors: sun.average(watched.values()) }
  (species, pictures) = read_sightings(sightings, cameras)
  Survey { species, pictures, schedules, dates: watched.keys(), almanac }
}

fn read_cameras(text: Str) -> (Names, List<Schedule>) {
  var cameras = Names(), periods = List<List<Period>>()
  rows.each_row(:cameras, text, ["camera", "start", "end"], row => {
    camera = cameras.add(row.text("camera"))
    (start, end) = (row.local_time("start"), row.local_time("end"))
    if end <= start { fail row.problem("the end has to come after the start") }
    periods.grow_to(camera + 1, [])
    periods[camera].push(Period { start, end })
  })

  if periods.is_empty() {
    fail Problem { source: :cameras, message: "no camera is listed" }
  }

  (cameras, periods.map(listed => Schedule(listed)))
}

fn read_sun(text: Str) -> Map<time.Date, Daylight> {
  var daylights = Map<time.Date, Daylight>()
  rows.each_row(:sun, text, ["date", "sunrise", "sunset"], row => {
    date = row.date("date")
    (sunrise, sunset) = (row.time_of_day("sunrise"), row.time_of_day("sunset"))
    if sunset <= sunrise { fail row.problem("sunset has to come after sunrise") }
    daylight = Daylight { sunrise, sunset }
    if daylights.get_or_insert(date, daylight) != daylight {
      fail row.problem("{date} is already listed with other times")
    }
  })

  daylights
}

// Returns the sunrise and sunset of each date on which a camera worked, in order.
fn watched_dates(
  schedules: [Schedule],
  daylights: Map<time.Date, Daylight>,
) -> Map<time.Date, Daylight> {
  var watched = Map<time.Date, Daylight>()
  for period in Schedule(schedules.flat_map(schedule => schedule.periods)).periods {
    for date in local_time.date_of(period.start).through(local_time.date_of(period.end - 1)) {
      watched[date] = daylights.get(date) else fail Problem {
        source: :sun,
        message: "there's no row for {date}, when a camera was working",
      }
    }
  }

  watched
}

fn read_sightings(text: Str, cameras: Names) -> (Names, List<Picture>) {
  var species = Names(), pictures = List<Picture>()
  rows.each_row(:sightings, text, ["camera", "species", "time"], row => {
    name = row.text("camera")
    camera = cameras.find(name) else fail row.problem("camera \"{name}\" has no working hours")
    kind = species.add(row.text("species"))
    pictures.push(Picture { species: kind, camera, time: row.local_time("time") })
  })

  (species, pictures)
}
