// Stretches each day and each night, so that all sunrises line up and so do all sunsets.
import time
import ./local_time { LocalTime, TimeOfDay, day }

pub data Daylight { sunrise: TimeOfDay, sunset: TimeOfDay }
  where sunrise < sunset, "sunset has to come after sunrise"

// A place on the stretched clock, in seconds from its midnight.
pub type SunTime = Int where 0 <= it < day

// One real day or night, from `start` until `end`, and the arc of the clock that it's fitted to.
// A night's arc runs on past 24:00.
pub data Stretch { start: Int, end: Int, arc_start: TimeOfDay, arc_length: Int }
  where start < end, end - start <= 2 * day, 0 < arc_length < day

// Returns how far around the clock a moment is, without going back to 0 at midnight.
pub fn Stretch.unwound(self, moment: Int) -> Int {
  require @start <= moment < @end
  claim @arc_start <= result < @arc_start + @arc_length
  claim if moment == @start { result == @arc_start }

  @arc_start + (moment - @start) * @arc_length / (@end - @start)
}

// Returns the first moment that's at least this far around the clock.
pub fn Stretch.first_moment_at(self, unwound: Int) -> Int {
  @start + ((unwound - @arc_start) * (@end - @start)).ceil_div(@arc_length)
}

// Each date's sunrise and sunset, and the `anchors` at which all of them are drawn.
pub data Almanac { dates: Map<time.Date, Daylight>, anchors: Daylight }

pub fn average(days: [Daylight]) -> Daylight {
  require days.size > 0

  Daylight {
    sunrise: days.sum(daylight => daylight.sunrise) / days.size,
    sunset: days.sum(daylight => daylight.sunset) / days.size,
  }
}

pub fn Almanac.stretch_at(self, moment: LocalTime) -> Stretch {
  claim result.start <= moment < result.end

  date = local_time.date_of(moment)
  today = @dates.get(date) else panic("every date that was watched has its sunrise and sunset")
  midnight = moment - moment.floor_mod(day)
  if moment < midnight + today.sunrise {
    @night(midnight - day + @beside(date, -1, today).sunset, midnight + today.sunrise)
  } else if moment < midnight + today.sunset {
    Stretch {
      start: midnight + today.sunrise,
      end: midnight + today.sunset,
      arc_start: @anchors.sunrise,
      arc_length: @anchors.sunset - @anchors.sunrise,
    }
  } else {
    @night(midnight + today.sunset, midnight + day + @beside(date, 1, today).sunrise)
  }
}

// A survey's first and last nights reach into dates that aren't listed, which borrow today's times.
fn Almanac.beside(self, date: time.Date, days: Int, today: Daylight) -> Daylight {
  other = date.plus_days(days) else return today
  @dates.get(other) else today
}

fn Almanac.night(self, start: Int, end: Int) -> Stretch {
  arc_length = day - (@anchors.sunset - @anchors.sunrise)
  Stretch { start, end, arc_start: @anchors.sunset, arc_length }
}

spec fn is_light(daylight: Daylight, time_of_day: Int) -> Bool {
  daylight.sunrise <= time_of_day < daylight.sunset
}

pub fn Almanac.sun_time(self, moment: LocalTime) -> SunTime {
  claim if @dates.get(local_time.date_of(moment)) is some(today) {
    // Sunrises line up, and so do sunsets.
    (if moment.floor_mod(day) == today.sunrise { result == @anchors.sunrise })
      and (if moment.floor_mod(day) == today.sunset { result == @anchors.sunset })
  }

  // Nothing that happened by day is shown in the night, nor the other way round.
  claim if @dates.get(local_time.date_of(moment)) is some(today) {
    is_light(@anchors, result) == is_light(today, moment.floor_mod(day))
  }

  @stretch_at(moment).unwound(moment) % day
}
