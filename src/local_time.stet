// Times as the cameras' clocks show them. They have no time zone, so every day is 24 hours long.
import time

pub const minute = 60
pub const hour = 3600
pub const day = 86_400

pub const first_moment = -62_167_219_200
pub const last_moment = 253_402_300_799

// Seconds since the start of 1970, in the years 0 to 9999.
pub type LocalTime = Int where first_moment <= it <= last_moment

// Seconds since midnight.
pub type TimeOfDay = Int where 0 <= it < day

// Reads 5:42, 05:42 or 05:42:10.
pub fn parse_time_of_day(text: Str) -> TimeOfDay? {
  has_short_hour = text.find(':') == 1
  parsed = try time.TimeOfDay.parse(if has_short_hour { "0{text}" } else { text })
  parsed.hour * hour + parsed.minute * minute + parsed.second
}

// Reads a date such as 2026-06-01, then a space or a T, and then a time of day.
pub fn parse(text: Str) -> LocalTime? {
  (date_text, time_text) = text.cut(if text.has('T') { 'T' } else { ' ' })
  date = try time.Date.parse(date_text)
  date.day_number() * day + try parse_time_of_day(try time_text)
}

pub fn date_of(moment: LocalTime) -> time.Date { time.Date.from_day_number(moment.floor_div(day)) }

pub fn hours_and_minutes(moment: TimeOfDay) -> Text {
  "{(moment / hour).zero_pad(2)}:{(moment % hour / minute).zero_pad(2)}"
}

expect parse("1970-01-02 00:01") == 86_460
expect parse("1970-01-01T5:00:07") == 18_007
expect parse("1969-12-31 23:59:59") == -1
expect "{date_of(-1)}" == "1969-12-31"
expect hours_and_minutes(20_579) == "05:42"

test "a time that's incomplete, impossible or in a time zone is refused" {
  text = each(
    "",
    "2026-06-01",
    "2026-02-30 10:00",
    "2026-06-01 24:00",
    "2026-06-01 5:42 PM",
    "2026-06-01T05:42:00Z",
    "2026-06-01T05:42:00+02:00",
  )
  expect parse(text) is none
}
