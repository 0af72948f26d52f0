import math { pi }
import ./curves { Smoothing }
import ./effort { Effort }
import ./helpers { area_of, clock }

fn flat(is_watched: fn(Int) -> Bool) -> Curve {
  var values: [F64?; slot_count] = [none; slot_count]
  for slot in 0..slot_count {
    if is_watched(slot) { values[slot] = 1.0 }
  }

  Curve { values }
}

test "noon is at the top, and morning on the left" {
  expect ["00:00", "06:00", "12:00", "18:00"].map(text => "{point(clock(text), 10.0)}")
    == ["0,10", "-10,0", "0,-10", "10,0"]
}

test "each minute with a visit has one tick mark, or two if the sun rose between its visits" {
  visits: List<SunTime> = [clock("06:00"), clock("12:00"), clock("06:00:30")]
  anchors = Daylight { sunrise: clock("05:00"), sunset: clock("18:00") }
  expect tick_marks(visits, anchors, 1.0, 2.0) == "M-1,0L-2,0M0,-1L0,-2"
  expect tick_places(visits, Daylight { ..anchors, sunrise: clock("06:00:30") }) == visits
}

test "a run that crosses midnight is one run" {
  expect runs(slot => slot < 10 or slot >= 280 or slot == 50)
    == [Run { start: 50, end: 51 }, Run { start: 280, end: 298 }]
  expect runs(_ => true) == [Run { start: 0, end: 288 }]
  expect runs(_ => false) == []
}

test "a curve that was watched all day is one closed line" {
  drawn = petals(flat(_ => true), 4.0, 100.0)
  expect drawn.line.count("M") == 1 and drawn.line.ends_with("Z")
  expect area_of(drawn.area).is_near(pi * 100.0 * 100.0 / 4.0, 2.0)
}

test "a curve that was watched at night is unbroken at midnight, and doesn't fall at its ends" {
  drawn = petals(flat(slot => slot < 72 or slot >= 216), 1.0, 100.0)
  expect drawn.line.count("M") == 1
  expect drawn.line.starts_with("M100,0 ") and drawn.line.ends_with(" -100,0")
  expect area_of(drawn.area).is_near(pi * 100.0 * 100.0 / 2.0, 2.0)
}

test "the overlap is the shaded share of each species' area, to within a percentage point" (
  first: List<SunTime>,
  second: List<SunTime>,
  hours_watched: [u8; 6],
  smoothing: Smoothing,
) {
  var watched = Effort {}
  for slot in 0..slot_count {
    watched.seconds[slot] = Int(hours_watched[slot / 48] % 4) * 3600
  }

  (first_visits, second_visits) = (first + [0], second + [900])
  for visit in first_visits + second_visits { watched.seconds[effort.slot_of(visit)] += 3600 }

  overlap = curves.overlap(
    curves.smooth(first_visits, watched, smoothing),
    curves.smooth(second_visits, watched, smoothing),
  )
  peak = max(overlap.first.peak(), overlap.second.peak())
  shaded = area_of(petals(overlap.common, peak, 100.0).area)
  for whole in [overlap.first, overlap.second] {
    expect (shaded / area_of(petals(whole, peak, 100.0).area)).is_near(overlap.coefficient(), 0.01)
  }
}

test "a narrow peak is drawn with all its area" {
  var curve = flat(_ => true)
  curve.values[each(0, 100, slot_count - 1)] = 289.0
  expect (
    area_of(petals(curve, 289.0, 100.0).area) / area_of(petals(flat(_ => true), 289.0, 100.0).area)
  ).is_near(2.0, 0.01)
}
