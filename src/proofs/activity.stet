// The lemmas behind the claims on `analyze`.
part of activity

proof fn watching_shows(slot: Int, schedules: [Schedule], almanac: Almanac) {
  claim seconds_watched(slot, schedules, almanac) >= 0
  claim (seconds_watched(slot, schedules, almanac) > 0) == was_watched(slot, schedules, almanac)

  if schedules.last() is some(last) {
    watching_shows(slot, schedules[..schedules.size - 1], almanac)
    working_shows(slot, last.periods, almanac)
  }
}

proof fn working_shows(slot: Int, periods: [Period], almanac: Almanac) {
  claim seconds_worked(slot, periods, almanac) >= 0
  claim (seconds_worked(slot, periods, almanac) > 0) == any period in periods {
    any moment in period.start..period.end { effort.is_in_slot(almanac.place_of(moment), slot) }
  }

  if periods.last() is some(last) {
    working_shows(slot, periods[..periods.size - 1], almanac)
    seconds_show(slot, last.start, last.end, almanac)
  }
}

proof fn seconds_show(slot: Int, start: Int, end: Int, almanac: Almanac) {
  decreases end - start
  claim (effort.seconds_in(slot, start, end, almanac) > 0)
    == any moment in start..end { effort.is_in_slot(almanac.place_of(moment), slot) }

  if start < end { seconds_show(slot, start, end - 1, almanac) }
}

// A visit's own second was watched.
proof fn visits_are_watched(
  one: Activity,
  species: Int,
  firsts: [Picture],
  schedules: [Schedule],
  source: Survey,
  watched: Effort,
) {
  require one.is_clock_of(species, firsts, source)
  require every first in firsts { was_working(first, schedules) }
  require every slot in 0..slot_count {
    (watched.seconds[slot] > 0) == was_watched(slot, schedules, source.almanac)
  }

  claim are_watched(one.visits, watched)

  prove every visit in one.visits { was_watched(visit / slot_length, schedules, source.almanac) }
}

proof fn order_is_ignored(
  clocks: Clocks,
  firsts: [Picture],
  reordered: [Picture],
  schedules: [Schedule],
  source: Survey,
  settings: Settings,
) {
  require is_permutation(firsts, reordered), clocks.are_made_of(firsts, schedules, source, settings)
  claim clocks.are_made_of(reordered, schedules, source, settings)

  prove every species: Int {
    every place: SunTime {
      visits_at(place, species, firsts, source.almanac)
        == visits_at(place, species, reordered, source.almanac)
    }
  }

  prove every species: Int {
    every counts: VisitsByCamera {
      are_visits_of(counts, species, firsts) == are_visits_of(counts, species, reordered)
    }
  }
}
