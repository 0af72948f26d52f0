// Why parts that divide a survey add up to it.
part of activity

// Counts those of a camera's seconds, until `end`, that the part holds.
spec fn seconds_held_at(
  slot: Int,
  one: Part,
  camera: Int,
  periods: [Period],
  end: Int,
  almanac: Almanac,
) -> Int {
  range_list(first_moment, end).count(moment => {
    effort.covers(periods, moment)
      and one.holds(camera, moment)
      and effort.is_in_slot(almanac.place_of(moment), slot)
  })
}

spec fn seconds_held(slot: Int, one: Part, schedules: [Schedule], almanac: Almanac) -> Int {
  last = schedules.last() else return 0
  camera = schedules.size - 1
  seconds_held(slot, one, schedules[..camera], almanac)
    + seconds_held_at(slot, one, camera, last.periods, last_moment, almanac)
}

proof fn cut_hours_are_held(
  slot: Int,
  one: Part,
  hours: [Schedule],
  schedules: [Schedule],
  almanac: Almanac,
) {
  require one.has_hours(hours, schedules)
  claim seconds_watched(slot, hours, almanac) == seconds_held(slot, one, schedules, almanac)

  if hours.last() is some(last) {
    camera = hours.size - 1
    cut_hours_are_held(slot, one, hours[..camera], schedules[..camera], almanac)
    watching.periods_add_up(slot, last.periods, last_moment, almanac)
  }
}

// If a second or a visit counts, it adds one to each part that holds it.
proof fn holders_gain_one(
  listed: [Part],
  before: fn(Part) -> Int,
  after: fn(Part) -> Int,
  counts: Bool,
  camera: Int,
  moment: Int,
) {
  require every one in listed {
    after(one) == before(one) + Int(counts and one.holds(camera, moment))
  }

  claim listed.sum(after)
    == listed.sum(before) + if counts { listed.count(one => one.holds(camera, moment)) } else { 0 }

  if listed.size > 0 {
    holders_gain_one(listed[..listed.size - 1], before, after, counts, camera, moment)
  }
}

proof fn camera_adds_up(
  slot: Int,
  listed: [Part],
  camera: Int,
  periods: [Period],
  end: Int,
  almanac: Almanac,
) {
  require every moment: Int {
    if effort.covers(periods, moment) { listed.count(one => one.holds(camera, moment)) == 1 }
  }

  decreases end - first_moment
  claim listed.sum(one => seconds_held_at(slot, one, camera, periods, end, almanac))
    == watching.seconds_covered(slot, periods, first_moment, end, almanac)

  if first_moment < end {
    moment = end - 1
    counts = effort.covers(periods, moment) and effort.is_in_slot(almanac.place_of(moment), slot)
    camera_adds_up(slot, listed, camera, periods, moment, almanac)
    holders_gain_one(
      listed,
      one => seconds_held_at(slot, one, camera, periods, moment, almanac),
      one => seconds_held_at(slot, one, camera, periods, end, almanac),
      counts,
      camera,
      moment,
    )
  }
}

proof fn hours_add_up(slot: Int, listed: [Part], schedules: [Schedule], almanac: Almanac) {
  require divide(listed, schedules)
  claim listed.sum(one => seconds_held(slot, one, schedules, almanac))
    == seconds_watched(slot, schedules, almanac)

  if schedules.last() is some(last) {
    camera = schedules.size - 1
    hours_add_up(slot, listed, schedules[..camera], almanac)
    camera_adds_up(slot, listed, camera, last.periods, last_moment, almanac)
    watching.periods_add_up(slot, last.periods, last_moment, almanac)
  }
}

spec fn held_by(one: Part, firsts: [Picture]) -> [Picture] {
  firsts.filter(first => one.holds(first.camera, first.time))
}

proof fn visits_add_up(
  place: Int,
  species: Int,
  listed: [Part],
  firsts: [Picture],
  almanac: Almanac,
) {
  require every first in firsts {
    listed.count(one => one.holds(first.camera, first.time)) == 1
  }

  claim listed.sum(one => visits_at(place, species, held_by(one, firsts), almanac))
    == visits_at(place, species, firsts, almanac)

  if firsts.last() is some(last) {
    before = firsts[..firsts.size - 1]
    counts = last.species == species and almanac.place_of(last.time) == place
    visits_add_up(place, species, listed, before, almanac)
    holders_gain_one(
      listed,
      one => visits_at(place, species, held_by(one, before), almanac),
      one => visits_at(place, species, held_by(one, firsts), almanac),
      counts,
      last.camera,
      last.time,
    )
  }
}

proof fn part_counts(
  clocks: Clocks,
  one: Part,
  firsts: [Picture],
  source: Survey,
  settings: Settings,
) {
  require clocks.are_of_part(one, firsts, source, settings)
  claim every slot in 0..slot_count {
    clocks.watched.seconds[slot] == seconds_held(slot, one, source.schedules, source.almanac)
  }

  claim every species, name in source.species.spellings {
    every place: SunTime {
      clocks.count_visits(name, place)
        == visits_at(place, species, held_by(one, firsts), source.almanac)
    }
  }

  prove every hours: List<Schedule> {
    every slot in 0..slot_count {
      if one.has_hours(hours, source.schedules) {
        seconds_watched(slot, hours, source.almanac)
          == seconds_held(slot, one, source.schedules, source.almanac)
      }
    }
  } by {
    if one.has_hours(hours, source.schedules) {
      cut_hours_are_held(slot, one, hours, source.schedules, source.almanac)
    }
  }
}

proof fn clocks_add_up(
  whole: Clocks,
  by_part: [Clocks],
  firsts: [Picture],
  source: Survey,
  settings: Settings,
) {
  require divide(source.parts, source.schedules)
  require every first in firsts { was_working(first, source.schedules) }
  require whole.are_made_of(firsts, source.schedules, source, settings)
  require by_part.size == source.parts.size
  require every index, clocks in by_part {
    clocks.are_of_part(source.parts[index], firsts, source, settings)
  }

  claim whole.are_sum_of(by_part, source.species.spellings)

  prove every slot in 0..slot_count {
    by_part.sum(clocks => clocks.watched.seconds[slot]) == whole.watched.seconds[slot]
  } by {
    hours_add_up(slot, source.parts, source.schedules, source.almanac)
    prove every index, clocks in by_part {
      clocks.watched.seconds[slot]
        == seconds_held(slot, source.parts[index], source.schedules, source.almanac)
    } by {
      part_counts(clocks, source.parts[index], firsts, source, settings)
    }

    sums_match(
      by_part,
      source.parts,
      clocks => clocks.watched.seconds.get(slot) else 0,
      one => seconds_held(slot, one, source.schedules, source.almanac),
    )
  }

  prove every species, name in source.species.spellings {
    every place: SunTime {
      by_part.sum(clocks => clocks.count_visits(name, place)) == whole.count_visits(name, place)
    }
  } by {
    visits_add_up(place, species, source.parts, firsts, source.almanac)

    sums_match(
      by_part,
      source.parts,
      clocks => clocks.count_visits(name, place),
      one => visits_at(place, species, held_by(one, firsts), source.almanac),
    )
  }
}

proof fn sums_match(by_part: [Clocks], listed: [Part], f: fn(Clocks) -> Int, g: fn(Part) -> Int) {
  require by_part.size == listed.size,
    every index, clocks in by_part { f(clocks) == g(listed[index]) }
  claim by_part.sum(f) == listed.sum(g)

  if listed.size > 0 {
    sums_match(by_part[..listed.size - 1], listed[..listed.size - 1], f, g)
  }
}
