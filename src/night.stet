// Finds how much of a species' activity is by night, corrected for the hours watched.
part proofs/night

import big { Integer }
import ./effort { Effort, slot_count, slot_length, slot_of }
import ./sun { Daylight, SunTime }

// A species' share by night, or the reason that it has none. If several apply, it's the first.
pub type Share =
  | not_asked_for
  | too_few_visits
  | hours_unwatched     // Any figure would take those hours for quiet.
  | rests_on_one_visit  // The correction gave one visit too much weight.
  | percent(Int)

pub fn Share.percentage(self) -> Int? {
  if self is :percent(amount) { amount } else { none }
}

// What a visit in each slot counts for. Only the ratios matter, and they're exact, so that a share
// that's on a half is always rounded up.
pub type Weights { by_slot: List<Integer>, anchors: Daylight }

// `possible` is the watching that there would have been if each camera had worked the whole of its
// dates. A slot that had half of that counts double. Going by `watched` alone would discount a
// season's long nights, whose slots hold more seconds without having been watched any better.
//
// Returns none if some hours were never watched, since any share would take those for quiet.
pub fn weigh(watched: Effort, possible: Effort, anchors: Daylight) -> Weights? {
  claim (result is none) == has_gap(watched, possible)
  claim if result is some(weights) { weights.are_for(watched, possible, anchors) }

  var scale = Integer.from_int(1)
  for slot in 0..slot_count {
    invariant scale.value() == product(watched.seconds[..slot])

    if watched.is_watched(slot) {
      scale = scale.mul_int(watched.seconds[slot])
    } else if possible.is_watched(slot) {
      return none
    }
  }

  var by_slot = List<Integer>()
  for slot in 0..slot_count {
    invariant by_slot.size == slot
    invariant every done, weight in by_slot {
      if watched.seconds[done] > 0 { weight.value() == weight_of(done, watched, possible) }
    }

    // There's no division for a slot that never came round, and it has no visits to weigh.
    division = scale.div_rem_floor(Integer.from_int(watched.seconds[slot]))
    by_slot.push(
      if division is some(exact) {
        exact.quotient.mul_int(possible.seconds[slot])
      } else {
        Integer.from_int(0)
      }
    )
  }

  Weights { by_slot, anchors }
}

// Returns a whole percentage, with halves rounded up, unless it would rest too much on one visit.
pub fn Weights.share(self, visits: [SunTime]) -> Share {
  claim @give(result, visits)

  var by_night = Integer.from_int(0), total = Integer.from_int(0)
  for done, visit in visits {
    invariant total.value() == visits[..done].sum(one => @at(one))
    invariant by_night.value() == by_night_of(visits[..done], @anchors).sum(one => @at(one))

    weight = @by_slot[slot_of(visit)]
    total = total.add(weight)
    if not @anchors.sunrise <= visit < @anchors.sunset { by_night = by_night.add(weight) }
  }

  // Unweighted, each of n visits is 1/n of the total. None may be raised above 1/n + 1/10.
  limit = total.mul_int(10 + visits.size)
  if visits.any(visit => @by_slot[slot_of(visit)].mul_int(10 * visits.size).compare(limit) > 0) {
    return :rests_on_one_visit
  }

  percent = by_night.mul_int(100).div_rounded(total, :half_up) else panic("some visit has weight")
  :percent(percent.to_int() else panic("it's at most 100"))
}

// Some hours came round on the cameras' dates, and were never watched.
pub spec fn has_gap(watched: Effort, possible: Effort) -> Bool {
  any slot in 0..slot_count { possible.seconds[slot] > 0 and watched.seconds[slot] <= 0 }
}

spec fn product(amounts: [Int]) -> Int {
  claim result > 0

  last = amounts.last() else return 1
  product(amounts[..amounts.size - 1]) * max(last, 1)
}

// This is `possible` over `watched`, times a number that makes it whole in every slot.
spec fn weight_of(slot: Int, watched: Effort, possible: Effort) -> Int {
  product(watched.seconds) / max(watched.seconds.get(slot) else 1, 1)
    * (possible.seconds.get(slot) else 0)
}

spec fn Weights.at(self, visit: Int) -> Int {
  if @by_slot.get(visit / slot_length) is some(weight) { weight.value() } else { 0 }
}

pub spec fn Weights.are_for(self, watched: Effort, possible: Effort, anchors: Daylight) -> Bool {
  @anchors == anchors and @by_slot.size == slot_count and every slot, weight in @by_slot {
    if watched.seconds[slot] > 0 { weight.value() == weight_of(slot, watched, possible) }
  }
}

pub spec fn Weights.give(self, share: Share, visits: [SunTime]) -> Bool {
  total = visits.sum(visit => @at(visit))
  if any visit in visits { gains_too_much(@at(visit), total, visits.size) } {
    return share is :rests_on_one_visit
  }

  share is :percent(percent)
    and is_percentage(percent, by_night_of(visits, @anchors).sum(visit => @at(visit)), total)
}

spec fn by_night_of(visits: [SunTime], anchors: Daylight) -> [SunTime] {
  visits.filter(visit => not sun.is_light(anchors, visit))
}

// Says that `some_of` is this percentage of `total`, with halves rounded up.
spec fn is_percentage(percent: Int, some_of: Int, total: Int) -> Bool {
  if total > 0 and some_of >= 0 {
    (2 * percent - 1) * total <= 200 * some_of < (2 * percent + 1) * total
  }
}

// Says that weighing takes a visit's part of the total more than ten points above 1 / `count`.
spec fn gains_too_much(weight: Int, total: Int, count: Int) -> Bool {
  100 * (weight * count - total) > 10 * total * count
}

spec fn rests_on_one_visit(visits: [SunTime], watched: Effort, possible: Effort) -> Bool {
  total = visits.sum(visit => weight_of(visit / slot_length, watched, possible))
  any visit in visits {
    gains_too_much(weight_of(visit / slot_length, watched, possible), total, visits.size)
  }
}

// Says that a share is right for these visits and hours, or is withheld for the right reason.
pub spec fn is_share(
  share: Share,
  visits: [SunTime],
  watched: Effort,
  possible: Effort,
  anchors: Daylight,
) -> Bool {
  if has_gap(watched, possible) { return share is :hours_unwatched }
  if rests_on_one_visit(visits, watched, possible) { return share is :rests_on_one_visit }

  share is :percent(percent)
    and is_percentage(
      percent,
      by_night_of(visits, anchors).sum(visit => weight_of(visit / slot_length, watched, possible)),
      visits.sum(visit => weight_of(visit / slot_length, watched, possible)),
    )
}

// Hours with more cameras never count as busier: all of a slot's watching weighs the same multiple
// of its possible watching, however much or little of it there was.
pub proof fn weights_undo_watching(slot: Int, watched: Effort, possible: Effort) {
  require 0 <= slot < slot_count, watched.seconds[slot] > 0
  claim weight_of(slot, watched, possible) * watched.seconds[slot]
    == product(watched.seconds) * possible.seconds[slot]

  product_divides(watched.seconds, slot)
}

// When all the possible watching was done, the share is a plain count of visits.
pub proof fn full_watching_counts(
  share: Share,
  visits: [SunTime],
  watched: Effort,
  possible: Effort,
  anchors: Daylight,
) {
  require is_share(share, visits, watched, possible, anchors)
  require every slot in 0..slot_count { possible.seconds[slot] == watched.seconds[slot] }
  require every visit in visits { watched.seconds[visit / slot_length] > 0 }
  claim is_count(share, visits, anchors)

  scale = product(watched.seconds)
  prove every visit in visits { weight_of(visit / slot_length, watched, possible) == scale } by {
    product_divides(watched.seconds, visit / slot_length)
  }

  sum_of_equals(visits, visit => weight_of(visit / slot_length, watched, possible), scale)
  sum_of_equals(
    by_night_of(visits, anchors),
    visit => weight_of(visit / slot_length, watched, possible),
    scale,
  )
}

pub spec fn is_count(share: Share, visits: [SunTime], anchors: Daylight) -> Bool {
  share is :percent(percent)
    and is_percentage(percent, by_night_of(visits, anchors).size, visits.size)
}
