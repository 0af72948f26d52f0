// Finds how much of a species' activity is by night, corrected for the hours watched.
import big { Integer }
import ./effort { Effort, slot_count, slot_of }
import ./sun { Daylight, SunTime }

// What a visit in each slot counts for. Only the ratios matter, and they're exact, so that a share
// that's on a half is always rounded up.
pub type Weights { by_slot: List<Integer>, anchors: Daylight }

// `possible` is the watching that there would have been if each camera had worked the whole of its
// dates. A slot that had half of that counts double. Going by `watched` alone would discount a
// season's long nights, whose slots hold more seconds without having been watched any better.
//
// Returns none if some hours were never watched, since any share would take those for quiet.
pub fn weigh(watched: Effort, possible: Effort, anchors: Daylight) -> Weights? {
  var scale = Integer.from_int(1)
  for slot in 0..slot_count {
    if watched.is_watched(slot) {
      scale = scale.mul_int(watched.seconds[slot])
    } else if possible.is_watched(slot) {
      return none
    }
  }

  var by_slot = List<Integer>()
  for slot in 0..slot_count {
    // There's no division for a slot that never came round, and it has no visits to weigh.
    division = scale.div_rem_floor(Integer.from_int(watched.seconds[slot]))
    by_slot.push(
      if division is some(exact) {
        exact.quotient.mul_int(possible.seconds[slot])
      } else {
        Integer.from_int(0)
      }
    )
  }

  Weights { by_slot, anchors }
}

// Returns a whole percentage, with halves rounded up.
pub fn Weights.share(self, visits: [SunTime]) -> Int {
  var by_night = Integer.from_int(0), total = Integer.from_int(0)
  for visit in visits {
    weight = @by_slot[slot_of(visit)]
    total = total.add(weight)
    if not @anchors.sunrise <= visit < @anchors.sunset { by_night = by_night.add(weight) }
  }

  percent = by_night.mul_int(100).div_rounded(total, :half_up) else panic("some visit has weight")
  percent.to_int() else panic("it's at most 100")
}
