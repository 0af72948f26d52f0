import ./helpers { clock }
import ./effort { slot_length, slot_of }

fn watched_for(seconds: fn(Int) -> Int) -> Effort {
  var watched = Effort {}
  for slot in 0..slot_count { watched.seconds[slot] = seconds(slot) }
  watched
}

fn evenly() -> Effort { watched_for(_ => hour) }

fn Curve.at(self, time_of_day: Str) -> F64 {
  @values[slot_of(clock(time_of_day))] else panic("that hour was watched")
}

test "a steady animal has a flat curve, however unevenly it was watched" (
  hours_watched: [u8; 6],
  smoothing: Smoothing,
) {
  hours_in = List.filled_by(slot_count, slot => Int(hours_watched[slot * 6 / slot_count] % 4))
  var visits = List<SunTime>()
  for slot, hours in hours_in { visits.grow_by(2 * hours, slot * slot_length) }
  curve = smooth(visits, watched_for(slot => hours_in[slot] * hour), smoothing)
  expect curve.known_values().size == hours_in.count(hours => hours > 0)
  expect curve.known_values().all(rate => rate.is_near(2.0, 1e-9))
}

test "midnight is like any other hour: turning the visits turns the curve" (
  visits: List<SunTime>,
  turn: Slot,
  smoothing: Smoothing,
) {
  curve = smooth(visits, watched_for(slot => slot % 100), smoothing)
  turned = smooth(
    visits.map(visit => (visit + turn * slot_length) % day),
    watched_for(slot => (slot - turn).floor_mod(slot_count) % 100),
    smoothing,
  )
  for slot, value in curve.values { expect turned.values[(slot + turn) % slot_count] == value }
}

test "a visit just before midnight spreads equally to both sides" {
  curve = smooth([clock("23:55")], evenly(), 45)
  expect curve.at("23:55") == curve.peak()
  expect curve.at("00:40").is_near(curve.at("23:10"), 1e-12)

  // One standard deviation from its middle, a bell has fallen to 61%.
  expect (curve.at("00:40") / curve.peak()).is_near(0.607, 0.002)
}

test "a lucky visit in a barely watched slot doesn't become a spike" {
  watched = watched_for(slot => if slot == slot_of(clock("12:00")) { 1 } else { hour })
  curve = smooth([clock("12:00"), clock("00:00")], watched, 45)
  expect curve.at("12:00") < 1.1 * curve.at("00:00")
}

fn coefficient_of(first: [Str], second: [Str]) -> F64 {
  overlap(
    smooth(first.map(text => clock(text)), evenly(), 30),
    smooth(second.map(text => clock(text)), evenly(), 30),
  ).coefficient()
}

test "overlap compares habits, and not numbers" {
  expect coefficient_of(["06:00"], ["06:00", "06:00", "06:00"]).is_near(1.0, 1e-9)
  expect coefficient_of(["06:00"], ["06:00", "18:00"]).is_near(0.5, 1e-9)
  expect coefficient_of(["06:00"], ["18:00"]).is_near(0.0, 1e-9)
}

test "two bells that are two standard deviations apart share 32%, across midnight too" {
  expect coefficient_of(["23:30"], ["00:30"]).is_near(0.317, 0.003)
}

test "overlap is from 0 to 1, whichever species comes first" (
  first: List<SunTime>,
  second: List<SunTime>,
  smoothing: Smoothing,
) {
  a = smooth(first + [0], evenly(), smoothing)
  b = smooth(second + [hour], evenly(), smoothing)
  expect 0.0 <= overlap(a, b).coefficient() <= 1.0 + 1e-9
  expect overlap(a, b).coefficient() == overlap(b, a).coefficient()
}
