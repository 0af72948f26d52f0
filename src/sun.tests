import ./helpers { at, clock, june }

fn long_then_short() -> Almanac { june([("04:00", "20:00"), ("08:00", "16:00")]) }

test "sunrises and sunsets are averaged" {
  expect long_then_short().anchors == Daylight { sunrise: clock("06:00"), sunset: clock("18:00") }
}

test "each day and each night is stretched evenly between the anchors" {
  (moment, shown) = each(
    ("2026-06-01 04:00", "06:00"),
    ("2026-06-01 08:00", "09:00"),
    ("2026-06-01 20:00", "18:00"),
    ("2026-06-02 00:00", "22:00"),
    ("2026-06-02 02:00", "00:00"),
    ("2026-06-02 08:00", "06:00"),
    ("2026-06-02 10:00", "09:00"),
    ("2026-06-02 16:00", "18:00"),
  )
  expect long_then_short().sun_time(at(moment)) == clock(shown)
}

test "the first and last nights borrow their own date's times" {
  expect long_then_short().sun_time(at("2026-06-01 02:00")) == clock("03:00")
  expect long_then_short().sun_time(at("2026-06-02 20:00")) == clock("21:00")
}

test "nothing moves if every date has the same times" (time_of_day: TimeOfDay) {
  almanac = june([("05:17", "19:41"), ("05:17", "19:41")])
  expect almanac.sun_time(at(each("2026-06-01 00:00", "2026-06-02 00:00")) + time_of_day)
    == time_of_day
}

test "both sides of midnight belong to one night, unless the sun rises then" (
  first: Daylight,
  second: Daylight,
) {
  dates = Map.of_pairs([(local_time.date_of(-1), first), (local_time.date_of(0), second)])
  almanac = Almanac { dates, anchors: average([first, second]) }
  expect (almanac.stretch_at(-1) == almanac.stretch_at(0)) == (second.sunrise > 0)
}

test "the calendar's first and last seconds have a place on the clock" {
  moment = at(each("0000-01-01 00:00", "9999-12-31 23:59:59"))
  daylight = Daylight { sunrise: clock("06:00"), sunset: clock("18:00") }
  almanac = Almanac {
    dates: Map.of_pairs([(local_time.date_of(moment), daylight)]),
    anchors: daylight,
  }

  expect almanac.sun_time(moment) == moment.floor_mod(day)
}
