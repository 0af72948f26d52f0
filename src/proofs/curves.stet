// Why turning the clock turns the counts and the sums that a curve is made from.
part of curves

proof fn counts_turn(visits: [SunTime], turned: [SunTime], turn: Slot, slot: Slot) {
  require turned.size == visits.size
  require every index, visit in visits { turned[index] == (visit + turn * slot_length) % day }
  claim visits_in((slot + turn) % slot_count, turned) == visits_in(slot, visits)

  if visits.size > 0 {
    counts_turn(visits[..visits.size - 1], turned[..visits.size - 1], turn, slot)
  }
}

proof fn sums_turn(
  amounts: [Int],
  turned: [Int],
  turn: Slot,
  slot: Slot,
  weights: [F64],
  distances: Int,
) {
  require is_turned(amounts, turned, turn)
  claim identical(
    weighed((slot + turn) % slot_count, turned, weights, distances),
    weighed(slot, amounts, weights, distances),
  )

  if distances > 0 {
    sums_turn(amounts, turned, turn, slot, weights, distances - 1)
    spec at = (slot + distances - 1) % slot_count
    prove turned[(at + turn) % slot_count] == amounts[at]
    prove (at + turn) % slot_count == ((slot + turn) % slot_count + distances - 1) % slot_count
  }
}
