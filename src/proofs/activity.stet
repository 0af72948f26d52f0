// The lemmas behind the claims on `analyze`.
part of activity

// A visit's own second was watched.
proof fn visits_are_watched(
  one: Activity,
  species: Int,
  firsts: [Picture],
  schedules: [Schedule],
  source: Survey,
  watched: Effort,
) {
  require one.is_clock_of(species, firsts, source)
  require every first in firsts { was_working(first, schedules) }
  require every slot in 0..slot_count {
    (watched.seconds[slot] > 0) == was_watched(slot, schedules, source.almanac)
  }

  claim are_watched(one.visits, watched)

  prove every visit in one.visits { was_watched(visit / slot_length, schedules, source.almanac) }
}

proof fn share_is_right(
  one: Activity,
  weights: Weights?,
  schedules: [Schedule],
  almanac: Almanac,
  watched: Effort,
  settings: Settings,
) {
  require one.is_weighed_by(weights, settings), are_watched(one.visits, watched)
  require if settings.wants_night_share {
    any possible: Effort {
      is_possible(possible, schedules, almanac)
        and (weights is none) == night.has_gap(watched, possible)
        and if weights is some(known) { known.are_for(watched, possible, almanac.anchors) }
    }
  } else {
    weights is none
  }

  claim one.has_right_share(schedules, almanac, watched, settings)

  if one.curve is not none and weights is some(known) {
    prove every possible: Effort {
      if known.are_for(watched, possible, almanac.anchors)
          and not night.has_gap(watched, possible) {
        night.is_share(one.night_share, one.visits, watched, possible, almanac.anchors)
      }
    }
  }
}

proof fn order_is_ignored(
  clocks: Clocks,
  firsts: [Picture],
  reordered: [Picture],
  schedules: [Schedule],
  source: Survey,
  settings: Settings,
) {
  require is_permutation(firsts, reordered), clocks.are_made_of(firsts, schedules, source, settings)
  claim clocks.are_made_of(reordered, schedules, source, settings)

  prove every species: Int {
    every place: SunTime {
      visits_at(place, species, firsts, source.almanac)
        == visits_at(place, species, reordered, source.almanac)
    }
  }

  prove every species: Int {
    every counts: VisitsByCamera {
      are_visits_of(counts, species, firsts) == are_visits_of(counts, species, reordered)
    }
  }
}

proof fn shares_are_counts(
  clocks: Clocks,
  firsts: [Picture],
  schedules: [Schedule],
  source: Survey,
  settings: Settings,
) {
  require settings.wants_night_share, are_whole_dates(schedules)
  require clocks.are_made_of(firsts, schedules, source, settings)
  claim clocks.have_counted_shares(source.almanac.anchors)

  anchors = source.almanac.anchors
  prove every possible: Effort {
    every slot in 0..slot_count {
      if is_possible(possible, schedules, source.almanac) {
        possible.seconds[slot] == clocks.watched.seconds[slot]
      }
    }
  } by {
    watching.all_is_watched(slot, schedules, source.almanac)
  }

  prove every one in clocks.species {
    every possible: Effort {
      if is_possible(possible, schedules, source.almanac)
          and night.is_share(one.night_share, one.visits, clocks.watched, possible, anchors) {
        night.is_count(one.night_share, one.visits, anchors)
      }
    }
  } by {
    night.full_watching_counts(one.night_share, one.visits, clocks.watched, possible, anchors)
  }
}

proof fn cuts_keep_whole_dates(one: Part, hours: [Schedule], schedules: [Schedule]) {
  require one.has_hours(hours, schedules), are_whole_dates(schedules)
  claim are_whole_dates(hours)
}

proof fn part_shares_are_counts(
  clocks: Clocks,
  one: Part,
  firsts: [Picture],
  source: Survey,
  settings: Settings,
) {
  require settings.wants_night_share, are_whole_dates(source.schedules)
  require clocks.are_of_part(one, firsts, source, settings)
  claim clocks.have_counted_shares(source.almanac.anchors)

  prove every hours: List<Schedule> {
    if one.has_hours(hours, source.schedules)
        and clocks.are_made_of(held_by(one, firsts), hours, source, settings) {
      clocks.have_counted_shares(source.almanac.anchors)
    }
  } by {
    cuts_keep_whole_dates(one, hours, source.schedules)
    shares_are_counts(clocks, held_by(one, firsts), hours, source, settings)
  }
}
