// The lemmas about the seconds that were watched.
part of watching

pub proof fn watching_shows(slot: Int, schedules: [Schedule], almanac: Almanac) {
  claim seconds_watched(slot, schedules, almanac) >= 0
  claim (seconds_watched(slot, schedules, almanac) > 0) == was_watched(slot, schedules, almanac)

  if schedules.last() is some(last) {
    watching_shows(slot, schedules[..schedules.size - 1], almanac)
    working_shows(slot, last.periods, almanac)
  }
}

proof fn working_shows(slot: Int, periods: [Period], almanac: Almanac) {
  claim seconds_worked(slot, periods, almanac) >= 0
  claim (seconds_worked(slot, periods, almanac) > 0) == any period in periods {
    any moment in period.start..period.end { effort.is_in_slot(almanac.place_of(moment), slot) }
  }

  if periods.last() is some(last) {
    working_shows(slot, periods[..periods.size - 1], almanac)
    seconds_show(slot, last.start, last.end, almanac)
  }
}

proof fn seconds_show(slot: Int, start: Int, end: Int, almanac: Almanac) {
  decreases end - start
  claim (effort.seconds_in(slot, start, end, almanac) > 0)
    == any moment in start..end { effort.is_in_slot(almanac.place_of(moment), slot) }

  if start < end { seconds_show(slot, start, end - 1, almanac) }
}

proof fn dates_are_known(periods: [Period], dates: [Period], almanac: Almanac) {
  require survey.is_known(periods, almanac)
  require every moment: Int {
    if effort.covers(dates, moment) { effort.is_on_dates(periods, moment) }
  }

  claim survey.is_known(dates, almanac)
}

pub proof fn all_is_watched(slot: Int, schedules: [Schedule], almanac: Almanac) {
  require are_whole_dates(schedules)
  claim schedules.sum(schedule => seconds_on_dates(slot, schedule.periods, almanac))
    == seconds_watched(slot, schedules, almanac)

  if schedules.last() is some(last) {
    all_is_watched(slot, schedules[..schedules.size - 1], almanac)
    periods_add_up(slot, last.periods, last_moment, almanac)
  }
}

// Counts the seconds of a slot, from `start` until `end`, that are in one of the periods.
pub spec fn seconds_covered(
  slot: Int,
  periods: [Period],
  start: Int,
  end: Int,
  almanac: Almanac,
) -> Int {
  range_list(start, end).count(
    moment => effort.covers(periods, moment) and effort.is_in_slot(almanac.place_of(moment), slot)
  )
}

// Periods are apart, so adding them up is the same as going through all time second by second.
pub proof fn periods_add_up(slot: Int, periods: [Period], end: Int, almanac: Almanac) {
  require effort.are_apart(periods), every period in periods { period.end <= end }
  claim seconds_worked(slot, periods, almanac)
    == seconds_covered(slot, periods, first_moment, end, almanac)

  if periods.last() is some(last) {
    before = periods[..periods.size - 1]
    periods_add_up(slot, before, last.start, almanac)
    range_list_join(first_moment, last.start, end)
    range_list_join(last.start, last.end, end)
    prove seconds_covered(slot, periods, first_moment, last.start, almanac)
      == seconds_covered(slot, before, first_moment, last.start, almanac)
    prove seconds_covered(slot, periods, last.start, last.end, almanac)
      == effort.seconds_in(slot, last.start, last.end, almanac)
    prove seconds_covered(slot, periods, last.end, end, almanac) == 0
  }
}
