// Why adding a slot's worth of seconds at a time comes to the same as counting them one by one.
part of effort

// This is `seconds_in`, for seconds that are all in one day or night.
spec fn seconds_within(slot: Int, start: Int, end: Int, span: Span) -> Int {
  range_list(start, end).count(moment => is_in_slot(span.unwound(moment) % day, slot))
}

proof fn next_span_adds(period: Period, from: Int, until: Int, almanac: Almanac) {
  require period.start <= from < until <= period.end, until <= almanac.span_at(from).end
  claim if almanac.knows_all(period.start, period.end) {
    every slot in 0..slot_count {
      seconds_in(slot, period.start, until, almanac)
        == seconds_in(slot, period.start, from, almanac)
          + seconds_within(slot, from, until, almanac.span_at(from))
    }
  }

  if almanac.knows_all(period.start, period.end) {
    // A night is the same one, whether it's looked up from its evening or from its morning.
    prove every moment in from..until { almanac.span_at(moment) == almanac.span_at(from) }

    prove every slot in 0..slot_count {
      seconds_in(slot, from, until, almanac)
        == seconds_within(slot, from, until, almanac.span_at(from))
    } by {
      count_same(
        range_list(from, until),
        moment => is_in_slot(almanac.place_of(moment), slot),
        moment => is_in_slot(almanac.span_at(from).unwound(moment) % day, slot),
      )
    }
  }
}

// If the first and the last of some seconds are in one slot, so are those between.
proof fn next_slot_adds(slots_passed: Int, start: Int, from: Int, until: Int, span: Span) {
  require span.start <= start <= from < until <= span.end, span.arc_length > 0, slots_passed >= 0
  require is_in_slot(span.unwound(from), slots_passed),
    is_in_slot(span.unwound(until - 1), slots_passed)
  claim every slot in 0..slot_count {
    seconds_within(slot, start, until, span)
      == seconds_within(slot, start, from, span)
        + if slot == slots_passed % slot_count { until - from } else { 0 }
  }

  prove every slot in 0..slot_count {
    seconds_within(slot, from, until, span)
      == if slot == slots_passed % slot_count { until - from } else { 0 }
  } by {
    prove every moment in from..until {
      is_in_slot(span.unwound(moment) % day, slot) == (slot == slots_passed % slot_count)
    }
  }
}
