// Stretches each day and each night, so that all sunrises line up and so do all sunsets.
import time
import ./local_time { LocalTime, TimeOfDay, day }

pub data Daylight { sunrise: TimeOfDay, sunset: TimeOfDay }
  where sunrise < sunset, "sunset has to come after sunrise"

// A place on the stretched clock, in seconds from its midnight.
pub type SunTime = Int where 0 <= it < day

// One real day or night, from `start` until `end`, and the arc of the clock that it's fitted to.
// A night's arc runs on past 24:00.
pub data Stretch { start: Int, end: Int, arc_start: TimeOfDay, arc_length: Int }
  where start < end, end - start <= 2 * day, 0 < arc_length < day

// Returns how far around the clock a moment is, without going back to 0 at midnight.
pub fn Stretch.unwound(self, moment: Int) -> Int {
  require @start <= moment < @end
  claim @arc_start <= result < @arc_start + @arc_length
  claim if moment == @start { result == @arc_start }

  @arc_start + (moment - @start) * @arc_length / (@end - @start)
}

// Returns the first moment that's at least this far around the clock.
pub fn Stretch.first_moment_at(self, unwound: Int) -> Int {
  @start + ((unwound - @arc_start) * (@end - @start)).ceil_div(@arc_length)
}

// Each date's sunrise and sunset, and the `anchors` at which all of them are drawn.
pub data Almanac { dates: Map<time.Date, Daylight>, anchors: Daylight }

pub fn average(days: [Daylight]) -> Daylight {
  require days.size > 0

  Daylight {
    sunrise: days.sum(daylight => daylight.sunrise) / days.size,
    sunset: days.sum(daylight => daylight.sunset) / days.size,
  }
}

pub fn Almanac.stretch_at(self, moment: LocalTime) -> Stretch {
  claim result.start <= moment < result.end
  claim @knows(moment) and result.span() == @span_at(moment)

  date = local_time.date_of(moment)
  today = @dates.get(date) else panic("every date that was watched has its sunrise and sunset")
  midnight = moment - moment.floor_mod(day)
  if moment < midnight + today.sunrise {
    @night(midnight - day + @beside(date, -1, today).sunset, midnight + today.sunrise)
  } else if moment < midnight + today.sunset {
    Stretch {
      start: midnight + today.sunrise,
      end: midnight + today.sunset,
      arc_start: @anchors.sunrise,
      arc_length: @anchors.sunset - @anchors.sunrise,
    }
  } else {
    @night(midnight + today.sunset, midnight + day + @beside(date, 1, today).sunrise)
  }
}

// A survey's first and last nights reach into dates that aren't listed, which borrow today's times.
fn Almanac.beside(self, date: time.Date, days: Int, today: Daylight) -> Daylight {
  other = date.plus_days(days) else return today
  @dates.get(other) else today
}

fn Almanac.night(self, start: Int, end: Int) -> Stretch {
  arc_length = day - (@anchors.sunset - @anchors.sunrise)
  Stretch { start, end, arc_start: @anchors.sunset, arc_length }
}

pub spec fn is_light(daylight: Daylight, time_of_day: Int) -> Bool {
  daylight.sunrise <= time_of_day < daylight.sunset
}

pub fn Almanac.sun_time(self, moment: LocalTime) -> SunTime {
  claim if @dates.get(local_time.date_of(moment)) is some(today) {
    // Sunrises line up, and so do sunsets.
    (if moment.floor_mod(day) == today.sunrise { result == @anchors.sunrise })
      and (if moment.floor_mod(day) == today.sunset { result == @anchors.sunset })
  }

  // Every other moment is as far through the clock's day or night as it was through the real one.
  claim result == @place_of(moment)

  // Nothing that happened by day is shown in the night, nor the other way round.
  claim if @dates.get(local_time.date_of(moment)) is some(today) {
    is_light(@anchors, result) == is_light(today, moment.floor_mod(day))
  }

  @stretch_at(moment).unwound(moment) % day
}

// The sun file's row for the date that's this many days into 1970.
spec fn Almanac.row(self, date: Int) -> Daylight? {
  if -719_528 <= date <= 2_932_896 { @dates.get(time.date_of_epoch_day(date)) } else { none }
}

pub spec fn Almanac.knows(self, moment: Int) -> Bool { @row(moment.floor_div(day)) is not none }

pub spec fn Almanac.knows_all(self, start: Int, end: Int) -> Bool {
  every moment in start..end { @knows(moment) }
}

// A Stretch for proofs, whose numbers have no limits.
pub spec data Span { start: Int, end: Int, arc_start: Int, arc_length: Int }

pub spec fn Stretch.span(self) -> Span {
  Span { start: @start, end: @end, arc_start: @arc_start, arc_length: @arc_length }
}

// The day or night that a moment is in. It only means something if the almanac knows the moment.
pub spec fn Almanac.span_at(self, moment: Int) -> Span {
  claim result.start <= moment < result.end

  date = moment.floor_div(day)
  today = @row(date) else @anchors
  (dawn, dusk) = (date * day + today.sunrise, date * day + today.sunset)
  light = @anchors.sunset - @anchors.sunrise
  if dawn <= moment < dusk {
    return Span { start: dawn, end: dusk, arc_start: @anchors.sunrise, arc_length: light }
  }

  evening = if moment < dawn { date - 1 } else { date }
  Span {
    start: evening * day + (@row(evening) else today).sunset,
    end: (evening + 1) * day + (@row(evening + 1) else today).sunrise,
    arc_start: @anchors.sunset,
    arc_length: day - light,
  }
}

pub spec fn Span.unwound(self, moment: Int) -> Int {
  if @end <= @start { return @arc_start }
  @arc_start + (moment - @start) * @arc_length / (@end - @start)
}

// Where a moment belongs on the clock.
pub spec fn Almanac.place_of(self, moment: Int) -> Int { @span_at(moment).unwound(moment) % day }

// Says that `real` out of `real_whole` seconds are shown as the same share of `shown_whole`, to
// within a second of the clock.
spec fn is_to_scale(shown: Int, shown_whole: Int, real: Int, real_whole: Int) -> Bool {
  (shown - 1) * real_whole < real * shown_whole < (shown + 1) * real_whole
}

// Two moments of one day keep their order, and the distance between them is to scale.
pub proof fn days_are_even(
  almanac: Almanac,
  date: Int,
  today: Daylight,
  a: LocalTime,
  b: LocalTime,
) {
  require almanac.row(date) == today
  require date * day + today.sunrise <= a <= b < date * day + today.sunset
  claim almanac.sun_time(a) <= almanac.sun_time(b)
  claim is_to_scale(
    almanac.sun_time(b) - almanac.sun_time(a),
    almanac.anchors.sunset - almanac.anchors.sunrise,
    b - a,
    today.sunset - today.sunrise,
  )

  prove almanac.span_at(a) == almanac.span_at(b)

  spans_are_even(almanac.span_at(a), a, b)
}

spec fn Almanac.past_sunset(self, place: Int) -> Int { (place - @anchors.sunset).floor_mod(day) }

// So do two moments of one night, whichever side of the real midnight or the clock's they're on.
pub proof fn nights_are_even(
  almanac: Almanac,
  date: Int,
  today: Daylight,
  tomorrow: Daylight,
  a: LocalTime,
  b: LocalTime,
) {
  require almanac.row(date) == today, almanac.row(date + 1) == tomorrow
  require date * day + today.sunset <= a <= b < (date + 1) * day + tomorrow.sunrise
  claim almanac.past_sunset(almanac.sun_time(a)) <= almanac.past_sunset(almanac.sun_time(b))
  claim is_to_scale(
    almanac.past_sunset(almanac.sun_time(b)) - almanac.past_sunset(almanac.sun_time(a)),
    day + almanac.anchors.sunrise - almanac.anchors.sunset,
    b - a,
    day + tomorrow.sunrise - today.sunset,
  )

  prove almanac.span_at(a) == almanac.span_at(b)

  spans_are_even(almanac.span_at(a), a, b)
}

proof fn spans_are_even(span: Span, a: Int, b: Int) {
  require span.start <= a <= b < span.end, span.arc_length > 0
  claim span.arc_start <= span.unwound(a) <= span.unwound(b) < span.arc_start + span.arc_length
  claim is_to_scale(
    span.unwound(b) - span.unwound(a),
    span.arc_length,
    b - a,
    span.end - span.start,
  )
}
