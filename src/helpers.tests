// Shorthand for the tests' dates and times.
import time
import ./local_time { LocalTime, TimeOfDay }
import ./sun { Almanac, Daylight }

pub fn at(text: Str) -> LocalTime { local_time.parse(text) else panic("that's a time") }

pub fn clock(text: Str) -> TimeOfDay {
  local_time.parse_time_of_day(text) else panic("that's a time of day")
}

// Takes a sunrise and a sunset for each date from 2026-06-01 on.
pub fn june(times: [(Str, Str)]) -> Almanac {
  var dates = Map<time.Date, Daylight>()
  for index, (sunrise, sunset) in times {
    date = time.Date.of(2026, 6, index + 1) else panic("that's a date")
    dates[date] = Daylight { sunrise: clock(sunrise), sunset: clock(sunset) }
  }

  Almanac { anchors: sun.average(dates.values()), dates }
}
