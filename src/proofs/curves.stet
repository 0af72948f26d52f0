// Why turning the clock turns the sums that a curve is made from.
part of curves

proof fn sums_turn(
  amounts: [Int],
  turned: [Int],
  turn: Slot,
  slot: Slot,
  weights: [F64],
  distances: Int,
) {
  require is_turned(amounts, turned, turn)
  claim identical(
    weighed((slot + turn) % slot_count, as_floats(turned), weights, distances),
    weighed(slot, as_floats(amounts), weights, distances),
  )

  if distances > 0 {
    sums_turn(amounts, turned, turn, slot, weights, distances - 1)
  }
}
