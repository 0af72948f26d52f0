// The lemmas behind the claims on the share by night.
part of night

proof fn product_divides(amounts: [Int], index: Int) {
  require 0 <= index < amounts.size, amounts[index] > 0
  claim product(amounts) / amounts[index] * amounts[index] == product(amounts)

  before = amounts[..amounts.size - 1]
  if index < before.size { product_divides(before, index) }
}

proof fn sum_of_equals(visits: [SunTime], f: fn(SunTime) -> Int, amount: Int) {
  require every visit in visits { f(visit) == amount }
  claim visits.sum(f) == visits.size * amount

  if visits.size > 0 { sum_of_equals(visits[..visits.size - 1], f, amount) }
}

pub proof fn weights_give_share(
  share: Int?,
  visits: [SunTime],
  weights: Weights,
  watched: Effort,
  possible: Effort,
  anchors: Daylight,
) {
  require weights.are_for(watched, possible, anchors), not has_gap(watched, possible)
  require weights.give(share, visits)
  require every visit in visits { watched.seconds[visit / slot_length] > 0 }
  claim is_share(share, visits, watched, possible, anchors)

  prove every visit in visits {
    weights.at(visit) == weight_of(visit / slot_length, watched, possible)
  }

  prove visits.sum(visit => weights.at(visit))
    == visits.sum(visit => weight_of(visit / slot_length, watched, possible))
}
