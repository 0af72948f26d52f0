import ./helpers { at, clock, june }
import ./sun { Daylight }

fn period(start: LocalTime, end: LocalTime) -> Period { Period { start, end } }

test "periods that overlap, touch or repeat are joined" {
  listed = [period(50, 60), period(0, 20), period(5, 10), period(20, 30), period(50, 60)]
  expect Schedule(listed).periods == [period(0, 30), period(50, 60)]
}

test "a camera works from the start of a period until just before its end" {
  schedule = Schedule([period(10, 20), period(30, 40)])
  expect [9, 10, 19, 20, 29, 30, 39, 40].filter(moment => schedule.is_working(moment))
    == [10, 19, 30, 39]
}

test "a period that ends at midnight doesn't reach the next date" {
  schedule =
    Schedule([period(-5, -4), period(5, 10), period(20, day), period(2 * day, 2 * day + 1)])
  expect schedule.whole_dates().periods == [period(-day, day), period(2 * day, 3 * day)]
}

test "a long day's slots hold more watching time than its night's" {
  var effort = Effort {}
  effort.add(
    period(at("2026-06-01 00:00"), at("2026-06-01 12:00")),
    june([("04:00", "20:00"), ("08:00", "16:00")]),
  )
  expect effort.seconds[slot_of(clock("03:00"))] == 200
  expect effort.seconds[slot_of(clock("09:00"))] == 400
  expect not effort.is_watched(slot_of(clock("12:00")))
  expect effort.total() == 12 * 3600
}

type Offset = Int where 0 <= it < day

test "each second is counted where a visit at that second would be" (
  first: Daylight,
  second: Daylight,
  from: Offset,
  to: Offset,
) {
  set_time_limit(120s)
  dates = Map.of_pairs([(local_time.date_of(-1), first), (local_time.date_of(0), second)])
  almanac = Almanac { dates, anchors: sun.average([first, second]) }
  var effort = Effort {}, expected = Effort {}
  effort.add(period(from - day, to + 1), almanac)
  for moment in (from - day)..=to { expected.seconds[slot_of(almanac.sun_time(moment))] += 1 }
  expect effort == expected
}
