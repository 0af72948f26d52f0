// Smooths visits around the clock, and measures what two species have in common.
part proofs/curves

import math { tau }
import ./effort { Effort, Slot, slot_count, slot_length }
import ./local_time { day, hour, minute }
import ./sun { SunTime }

// The width of the bell that each visit is spread into, in minutes. For a narrow bell, that's its
// standard deviation. A narrower one than a slot would do nothing, and a bell wider than half the
// clock has no meaning on it.
pub type Smoothing = Int where 5 <= it <= 720

// A value for each slot of the clock, or none where no camera ever watched.
pub data Curve { values: [F64?; slot_count] }

// Returns the visits per camera-hour around the clock.
pub fn smooth(visits: [SunTime], watched: Effort, smoothing: Smoothing) -> Curve {
  // An hour that wasn't watched has no value, not even zero, and every other hour has one.
  claim every slot in 0..slot_count {
    (result.values[slot] is none) == (watched.seconds[slot] <= 0)
  }

  claim result.is_rate_of(visits, watched, smoothing)

  var counts = [0; slot_count]
  for visit in visits { counts[effort.slot_of(visit)] += 1 }

  prove counts[..] == visits_by_slot(visits)

  per_hour_watched(to_floats(counts), watched, smoothing)
}

// Makes a curve from each slot's number of visits, which needn't be whole.
//
// The visits and the hours watched are smoothed with the same bell, and then divided. So a slot
// that wasn't watched adds to neither, and can't pull its neighbors down. Dividing first would
// turn one lucky visit in a barely watched slot into a spike.
pub fn per_hour_watched(counts: [F64; slot_count], watched: Effort, smoothing: Smoothing) -> Curve {
  claim every slot in 0..slot_count {
    identical(result.values[slot], rate_at(slot, counts, watched.seconds, bell(smoothing)))
  }

  (seconds, weights) = (to_floats(watched.seconds), bell(smoothing))
  var values: [F64?; slot_count] = [none; slot_count]
  for slot in 0..slot_count {
    if not watched.is_watched(slot) { continue }
    hours = sum_around(slot, seconds, weights) / F64(hour)
    values[slot] = sum_around(slot, counts, weights) / hours
  }

  Curve { values }
}

fn to_floats(amounts: [Int; slot_count]) -> [F64; slot_count] {
  claim identical(result[..], as_floats(amounts))

  var floats = [0.0; slot_count]
  for slot, amount in amounts { floats[slot] = F64(amount) }

  floats
}

spec fn as_floats(amounts: [Int]) -> [F64] { amounts.map(amount => F64(Int.of(amount) else 0)) }

spec fn visits_in(slot: Int, visits: [SunTime]) -> Int {
  visits.count(visit => effort.is_in_slot(visit, slot))
}

spec fn visits_by_slot(visits: [SunTime]) -> [Int] {
  range_list(0, slot_count).map(slot => visits_in(slot, visits))
}

// Weighs the first `distances` slots clockwise from this one, going on past midnight.
spec fn weighed(slot: Int, amounts: [F64], weights: [F64], distances: Int) -> F64 {
  if distances <= 0 { return 0.0 }
  last = distances - 1
  amount = amounts.get((slot + last) % slot_count) else 0.0
  weighed(slot, amounts, weights, last) + (weights.get(last) else 0.0) * amount
}

spec fn rate_at(slot: Int, counts: [F64], seconds: [Int], weights: [F64]) -> F64? {
  if (seconds.get(slot) else 0) <= 0 { return none }
  hours = weighed(slot, as_floats(seconds), weights, slot_count) / F64(hour)
  weighed(slot, counts, weights, slot_count) / hours
}

// Each value is the smoothed visits divided by the smoothed hours watched.
pub spec fn Curve.is_rate_of(
  self,
  visits: [SunTime],
  watched: Effort,
  smoothing: Smoothing,
) -> Bool {
  every slot in 0..slot_count {
    identical(
      @values[slot],
      rate_at(slot, as_floats(visits_by_slot(visits)), watched.seconds, bell(smoothing)),
    )
  }
}

// The curve has no seam. Turn the visits and the watching by any number of slots, so that midnight
// falls elsewhere among them, and the curve turns with them and changes in no other way.
pub proof fn midnight_is_like_any_hour(
  visits: [SunTime],
  watched: Effort,
  turned_visits: [SunTime],
  turned_watched: Effort,
  turn: Slot,
  smoothing: Smoothing,
) {
  require turned_visits.size == visits.size
  require every index, visit in visits {
    turned_visits[index] == (visit + turn * slot_length) % day
  }

  require is_turned(watched.seconds, turned_watched.seconds, turn)
  claim every slot in 0..slot_count {
    identical(
      smooth(turned_visits, turned_watched, smoothing).values[(slot + turn) % slot_count],
      smooth(visits, watched, smoothing).values[slot],
    )
  }

  prove every slot in 0..slot_count {
    visits_in((slot + turn) % slot_count, turned_visits) == visits_in(slot, visits)
  }

  prove every slot in 0..slot_count {
    identical(
      rate_at(
        (slot + turn) % slot_count,
        as_floats(visits_by_slot(turned_visits)),
        turned_watched.seconds,
        bell(smoothing),
      ),
      rate_at(slot, as_floats(visits_by_slot(visits)), watched.seconds, bell(smoothing)),
    )
  } by {
    sums_turn(
      visits_by_slot(visits),
      visits_by_slot(turned_visits),
      turn,
      slot,
      bell(smoothing),
      slot_count,
    )
    sums_turn(watched.seconds, turned_watched.seconds, turn, slot, bell(smoothing), slot_count)
  }
}

spec fn is_turned(amounts: [Int], turned: [Int], turn: Slot) -> Bool {
  amounts.size == slot_count
    and turned.size == slot_count
    and every slot in 0..slot_count { turned[(slot + turn) % slot_count] == amounts[slot] }
}

// Returns true if some part of each curve rests on less than a tenth of the watching that its best
// part does. A thin slot beside well watched ones doesn't count, since smoothing steadies it.
pub fn has_thin_hours(watched: Effort, smoothing: Smoothing) -> Bool {
  (amounts, weights) = (to_floats(watched.seconds), bell(smoothing))
  var least = F64.infinity(), most = 0.0
  for slot in 0..slot_count {
    if not watched.is_watched(slot) { continue }
    seconds = sum_around(slot, amounts, weights)
    least = min(least, seconds)
    most = max(most, seconds)
  }

  least < most / 10.0
}

// Returns a weight for each distance clockwise, in slots. This is the von Mises bell, which is made
// for circles and has no seam.
fn bell(smoothing: Smoothing) -> [F64; slot_count] {
  width = tau * F64(smoothing * minute) / F64(day)
  var weights = [0.0; slot_count]
  for distance in 0..slot_count {
    angle = tau * F64(distance) / F64(slot_count)
    weights[distance] = ((angle.cos() - 1.0) / (width * width)).exp()
  }

  weights
}

fn sum_around(slot: Slot, amounts: [F64; slot_count], weights: [F64; slot_count]) -> F64 {
  claim identical(result, weighed(slot, amounts, weights, slot_count))

  var sum = 0.0
  for distance, weight in weights { sum += weight * amounts[(slot + distance) % slot_count] }

  sum
}

pub fn Curve.known_values(self) -> List<F64> { @values.filter_map(value => value) }

pub fn Curve.peak(self) -> F64 { @known_values().max() else panic("some slot was watched") }

pub fn Curve.lowest(self) -> F64 { @known_values().min() else panic("some slot was watched") }

// Returns the first of the slots that tie for the peak. Rounding can leave equal values a little
// apart, so those count as tied too.
pub fn Curve.earliest_peak_slot(self) -> Slot {
  least = @peak() * (1.0 - 1e-12)
  @values.find_where(value => value is some(rate) and rate >= least)
    else panic("the peak is one of the values")
}

// Returns the slot for the table's `peak`, unless it's within the smoothing of one that wasn't
// watched. There the smoothed hours fall away faster than the smoothed visits, and the peak slides
// toward the edge.
pub fn Curve.timed_peak_slot(self, smoothing: Smoothing) -> Slot? {
  peak = @earliest_peak_slot()
  reach = smoothing * minute / slot_length
  for slot in peak - reach..=peak + reach {
    if @values[slot.floor_mod(slot_count)] is none { return none }
  }

  peak
}

fn Curve.total(self) -> F64 { @known_values().sum() }

// Drops the values of the slots that `watched` lacks.
pub fn Curve.cut_to(self, watched: Effort) -> Curve {
  claim every slot in 0..slot_count {
    identical(result.values[slot], if watched.seconds[slot] > 0 { @values[slot] } else { none })
  }

  var cut = copy self
  for slot in 0..slot_count {
    if not watched.is_watched(slot) { cut.values[slot] = none }
  }

  cut
}

// Scales the curve to add up to 1, so that a rare species can be compared with a common one.
pub fn Curve.shares(self) -> Curve {
  // Scaling gives no value to an hour that wasn't watched, and takes none away.
  claim every slot in 0..slot_count { (result.values[slot] is none) == (@values[slot] is none) }
  claim every slot in 0..slot_count {
    if @values[slot] is some(rate) {
      result.values[slot] is some(share) and identical(share, rate / @total())
    }
  }

  total = @total()
  var shares = copy self
  for edit value in shares.values {
    if value is some(rate) { value = rate / total }
  }

  shares
}

// Two species' shares of their activity, and the part of it that they have in common.
pub data Overlap { first: Curve, second: Curve, common: Curve }

pub fn overlap(first_rates: Curve, second_rates: Curve) -> Overlap {
  claim identical(result.first, first_rates.shares())
  claim identical(result.second, second_rates.shares())

  // What's in common is the lower of the two curves, and has no value in an hour that either lacks.
  claim every slot in 0..slot_count {
    if result.first.values[slot] is some(a) and result.second.values[slot] is some(b) {
      result.common.values[slot] is some(both) and identical(both, min(a, b))
    } else {
      result.common.values[slot] is none
    }
  }

  (first, second) = (first_rates.shares(), second_rates.shares())
  var values: [F64?; slot_count] = [none; slot_count]
  for slot in 0..slot_count {
    if first.values[slot] is some(a) and second.values[slot] is some(b) { values[slot] = min(a, b) }
  }

  Overlap { first, second, common: Curve { values } }
}

// The coefficient of overlap, from 0 for no hours in common to 1 for the same habits.
pub fn Overlap.coefficient(self) -> F64 { @common.total() }

// Returns the slot for a card's "most in common around". It's the very highest, so where rounding
// has split a tie it may be later than `earliest_peak_slot`. Using that would change some charts.
pub fn Overlap.most_in_common_slot(self) -> Slot {
  @common.values.find(@common.peak()) else panic("the peak is one of the values")
}

// The figure that's printed, on a card and in the table.
pub fn Overlap.percentage(self) -> Text { (100.0 * @coefficient()).to_fixed(0) }
