import ./helpers { clock }
import ./effort { slot_length, slot_of }

fn watched_for(seconds: fn(Int) -> Int) -> Effort {
  var watched = Effort {}
  for slot in 0..slot_count { watched.seconds[slot] = seconds(slot) }
  watched
}

fn evenly() -> Effort { watched_for(_ => hour) }

fn Curve.at(self, time_of_day: Str) -> F64 {
  @values[slot_of(clock(time_of_day))] else panic("that hour was watched")
}

test "a steady animal has a flat curve, however unevenly it was watched" (
  hours_watched: [u8; 6],
  smoothing: Smoothing,
) {
  hours_in = List.filled_by(slot_count, slot => Int(hours_watched[slot * 6 / slot_count] % 4))
  var visits = List<SunTime>()
  for slot, hours in hours_in { visits.grow_by(2 * hours, slot * slot_length) }
  curve = smooth(visits, watched_for(slot => hours_in[slot] * hour), smoothing)
  expect curve.known_values().size == hours_in.count(hours => hours > 0)
  expect curve.known_values().all(rate => rate.is_near(2.0, 1e-9))
}

test "midnight is like any other hour: turning the visits turns the curve" (
  visits: List<SunTime>,
  turn: Slot,
  smoothing: Smoothing,
) {
  curve = smooth(visits, watched_for(slot => slot % 100), smoothing)
  turned = smooth(
    visits.map(visit => (visit + turn * slot_length) % day),
    watched_for(slot => (slot - turn).floor_mod(slot_count) % 100),
    smoothing,
  )
  for slot, value in curve.values { expect turned.values[(slot + turn) % slot_count] == value }
}

// The bell's height between two slots, the short way around the clock.
fn plain_weight(a: Int, b: Int, smoothing: Smoothing) -> F64 {
  minutes_apart = 5 * min((a - b).abs(), slot_count - (a - b).abs())
  sharpness = (1440.0 / (tau * F64(smoothing))).powi(2)
  (sharpness * ((tau * F64(minutes_apart) / 1440.0).cos() - 1.0)).exp()
}

test "the curve agrees with a bell for each visit, on both sides of midnight" (
  visits: List<SunTime>,
  seconds_watched: [u16; 7],
  smoothing: Smoothing,
  anywhere: Slot,
) {
  watched = watched_for(slot => Int(seconds_watched[slot * 7 / slot_count]))
  curve = smooth(visits, watched, smoothing)
  for slot in [slot_count - 1, 0, anywhere] {
    rate = curve.values[slot] else continue
    var seen = 0.0, hours = 0.0
    for visit in visits { seen += plain_weight(slot, visit / 300, smoothing) }
    for other, seconds in watched.seconds {
      hours += plain_weight(slot, other, smoothing) * F64(seconds) / 3600.0
    }

    expect rate.is_near(seen / hours, 1e-9 * (1.0 + rate))
  }
}

test "a second camera that works and sees the same doesn't make any hour busier" (
  visits: List<SunTime>,
  seconds_watched: [u16; 7],
  smoothing: Smoothing,
) {
  one = watched_for(slot => Int(seconds_watched[slot * 7 / slot_count]))
  both = smooth(visits + visits, watched_for(slot => 2 * one.seconds[slot]), smoothing)
  for slot, value in smooth(visits, one, smoothing).values {
    rate = value else continue
    expect both.values[slot] is some(same) and same.is_near(rate, 1e-9 * (1.0 + rate))
  }
}

test "a visit just before midnight spreads equally to both sides" {
  curve = smooth([clock("23:55")], evenly(), 45)
  expect curve.at("23:55") == curve.peak()
  expect curve.at("00:40").is_near(curve.at("23:10"), 1e-12)

  // One standard deviation from its middle, a bell has fallen to 61%.
  expect (curve.at("00:40") / curve.peak()).is_near(0.607, 0.002)
}

test "a lucky visit in a barely watched slot doesn't become a spike" {
  watched = watched_for(slot => if slot == slot_of(clock("12:00")) { 1 } else { hour })
  curve = smooth([clock("12:00"), clock("00:00")], watched, 45)
  expect curve.at("12:00") < 1.1 * curve.at("00:00")
}

fn coefficient_of(first: [Str], second: [Str]) -> F64 {
  overlap(
    smooth(first.map(text => clock(text)), evenly(), 30),
    smooth(second.map(text => clock(text)), evenly(), 30),
  ).coefficient()
}

test "overlap compares habits, and not numbers" {
  expect coefficient_of(["06:00"], ["06:00", "06:00", "06:00"]).is_near(1.0, 1e-9)
  expect coefficient_of(["06:00"], ["06:00", "18:00"]).is_near(0.5, 1e-9)
  expect coefficient_of(["06:00"], ["18:00"]).is_near(0.0, 1e-9)
}

test "two bells that are two standard deviations apart share 32%, across midnight too" {
  expect coefficient_of(["23:30"], ["00:30"]).is_near(0.317, 0.003)
}

test "overlap is from 0 to 1, whichever species comes first" (
  first: List<SunTime>,
  second: List<SunTime>,
  smoothing: Smoothing,
) {
  a = smooth(first + [0], evenly(), smoothing)
  b = smooth(second + [hour], evenly(), smoothing)
  expect 0.0 <= overlap(a, b).coefficient() <= 1.0 + 1e-9
  expect overlap(a, b).coefficient() == overlap(b, a).coefficient()
}

test "hours are thin if they were watched less than a tenth as long as the best" {
  (seconds, is_thin) = each((99, true), (101, false))
  expect has_thin_hours(watched_for(slot => if slot < 144 { 1000 } else { seconds }), 45) == is_thin
}
