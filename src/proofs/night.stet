// The lemmas behind the claims on the share by night.
part of night

proof fn product_divides(amounts: [Int], index: Int) {
  require 0 <= index < amounts.size, amounts[index] > 0
  claim product(amounts) / amounts[index] * amounts[index] == product(amounts)

  before = amounts[..amounts.size - 1]
  if index < before.size { product_divides(before, index) }
}

proof fn sum_of_equals(visits: [SunTime], f: fn(SunTime) -> Int, amount: Int) {
  require every visit in visits { f(visit) == amount }
  claim visits.sum(f) == visits.size * amount

  if visits.size > 0 { sum_of_equals(visits[..visits.size - 1], f, amount) }
}
