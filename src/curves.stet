// Smooths visits around the clock, and measures what two species have in common.
import math { tau }
import ./effort { Effort, Slot, slot_count }
import ./local_time { day, hour, minute }
import ./sun { SunTime }

// The standard deviation of the bell that each visit is spread into, in minutes. A narrower one
// than a slot would do nothing, and a bell wider than half the clock has no meaning on it.
pub type Smoothing = Int where 5 <= it <= 720

// A value for each slot of the clock, or none where no camera ever watched.
pub data Curve { values: [F64?; slot_count] }

// Returns the visits per camera-hour around the clock.
//
// The visits and the hours watched are smoothed with the same bell, and then divided. So a slot
// that wasn't watched adds to neither, and can't pull its neighbors down. Dividing first would
// turn one lucky visit in a barely watched slot into a spike.
pub fn smooth(visits: [SunTime], watched: Effort, smoothing: Smoothing) -> Curve {
  // An hour that wasn't watched has no value, not even zero, and every other hour has one.
  claim every slot in 0..slot_count {
    (result.values[slot] is none) == (watched.seconds[slot] <= 0)
  }

  var counts = [0; slot_count]
  for visit in visits { counts[effort.slot_of(visit)] += 1 }

  weights = bell(smoothing)
  var values: [F64?; slot_count] = [none; slot_count]
  for slot in 0..slot_count {
    if not watched.is_watched(slot) { continue }
    hours = sum_around(slot, watched.seconds, weights) / F64(hour)
    values[slot] = sum_around(slot, counts, weights) / hours
  }

  Curve { values }
}

// Returns true if some part of each curve rests on less than a tenth of the watching that its best
// part does. A thin slot beside well watched ones doesn't count, since smoothing steadies it.
pub fn has_thin_hours(watched: Effort, smoothing: Smoothing) -> Bool {
  weights = bell(smoothing)
  var least = F64.infinity(), most = 0.0
  for slot in 0..slot_count {
    if not watched.is_watched(slot) { continue }
    seconds = sum_around(slot, watched.seconds, weights)
    least = min(least, seconds)
    most = max(most, seconds)
  }

  least < most / 10.0
}

// Returns a weight for each distance clockwise, in slots. This is the von Mises bell, which is made
// for circles and has no seam.
fn bell(smoothing: Smoothing) -> [F64; slot_count] {
  width = tau * F64(smoothing * minute) / F64(day)
  var weights = [0.0; slot_count]
  for distance in 0..slot_count {
    angle = tau * F64(distance) / F64(slot_count)
    weights[distance] = ((angle.cos() - 1.0) / (width * width)).exp()
  }

  weights
}

fn sum_around(slot: Slot, amounts: [Int; slot_count], weights: [F64; slot_count]) -> F64 {
  var sum = 0.0
  for distance, weight in weights { sum += weight * F64(amounts[(slot + distance) % slot_count]) }
  sum
}

pub fn Curve.known_values(self) -> List<F64> { @values.filter_map(value => value) }

pub fn Curve.peak(self) -> F64 { @known_values().max() else panic("some slot was watched") }

pub fn Curve.peak_slot(self) -> Slot {
  @values.find(@peak()) else panic("the peak is one of the values")
}

fn Curve.total(self) -> F64 { @known_values().sum() }

// Scales the curve to add up to 1, so that a rare species can be compared with a common one.
pub fn Curve.shares(self) -> Curve {
  // Scaling gives no value to an hour that wasn't watched, and takes none away.
  claim every slot in 0..slot_count { (result.values[slot] is none) == (@values[slot] is none) }

  total = @total()
  var shares = copy self
  for edit value in shares.values {
    if value is some(rate) { value = rate / total }
  }

  shares
}

// Two species' shares of their activity, and the part of it that they have in common.
pub data Overlap { first: Curve, second: Curve, common: Curve }

pub fn overlap(first_rates: Curve, second_rates: Curve) -> Overlap {
  claim identical(result.first, first_rates.shares())
  claim identical(result.second, second_rates.shares())

  // What's in common is the lower of the two curves, and has no value in an hour that either lacks.
  claim every slot in 0..slot_count {
    if result.first.values[slot] is some(a) and result.second.values[slot] is some(b) {
      result.common.values[slot] is some(both) and identical(both, min(a, b))
    } else {
      result.common.values[slot] is none
    }
  }

  (first, second) = (first_rates.shares(), second_rates.shares())
  var values: [F64?; slot_count] = [none; slot_count]
  for slot in 0..slot_count {
    if first.values[slot] is some(a) and second.values[slot] is some(b) { values[slot] = min(a, b) }
  }

  Overlap { first, second, common: Curve { values } }
}

// The coefficient of overlap, from 0 for no hours in common to 1 for the same habits.
pub fn Overlap.coefficient(self) -> F64 { @common.total() }
