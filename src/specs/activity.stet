// What the clocks have to show: the rules about a whole survey, and the terms that the claims in
// activity.stet use. None of it is built, and it's written apart from the code on purpose.
part of activity

// When parts divide the survey with nothing shared or left out, their visits and their time watched
// add up exactly to the whole survey's.
pub proof fn parts_add_up(source: Survey, settings: Settings) {
  require divide(source.parts, source.schedules)
  claim if analyze(source, settings) returns findings {
    findings.whole.are_sum_of(findings.parts, source.species.spellings)
  }

  firsts = first_pictures(source, Int(settings.gap) * minute)

  if analyze(source, settings) returns findings {
    clocks_add_up(findings.whole, findings.parts, firsts, source, settings)
  }
}

// When the cameras work whole dates, every species with a curve has a share by night, in the whole
// survey and in each part, and it's a plain count of its visits.
pub proof fn whole_dates_give_counts(source: Survey, settings: Settings) {
  require settings.wants_night_share, are_whole_dates(source.schedules)
  claim if analyze(source, settings) returns findings {
    findings.whole.have_counted_shares(findings.anchors)
      and every clocks in findings.parts { clocks.have_counted_shares(findings.anchors) }
  }

  firsts = first_pictures(source, Int(settings.gap) * minute)

  if analyze(source, settings) returns findings {
    shares_are_counts(findings.whole, firsts, source.schedules, source, settings)
    prove every index, clocks in findings.parts {
      clocks.have_counted_shares(findings.anchors)
    } by {
      part_shares_are_counts(clocks, source.parts[index], firsts, source, settings)
    }
  }
}

spec fn Clocks.have_counted_shares(self, anchors: Daylight) -> Bool {
  every one in @species {
    if one.curve is not none { night.is_count(one.night_share, one.visits, anchors) }
  }
}

// Each second that a camera worked is in exactly one part.
spec fn divide(listed: [Part], schedules: [Schedule]) -> Bool {
  every camera, schedule in schedules {
    every moment: Int {
      if effort.covers(schedule.periods, moment) {
        listed.count(one => one.holds(camera, moment)) == 1
      }
    }
  }
}

spec fn Clocks.count_visits(self, name: Text, place: SunTime) -> Int {
  if @species.first_where(one => one.name == name) is some(one) {
    one.visits.count_of(place)
  } else {
    0
  }
}

// The time adds up in each slot, and each species' visits at each second of the clock.
spec fn Clocks.are_sum_of(self, by_part: [Clocks], names: [Text]) -> Bool {
  (every slot in 0..slot_count {
    by_part.sum(clocks => clocks.watched.seconds[slot]) == @watched.seconds[slot]
  })
    and every name in names {
      every place: SunTime {
        by_part.sum(clocks => clocks.count_visits(name, place)) == @count_visits(name, place)
      }
    }
}

// Says that the clocks show exactly these visits and these hours.
spec fn Clocks.are_made_of(
  self,
  firsts: [Picture],
  schedules: [Schedule],
  source: Survey,
  settings: Settings,
) -> Bool {
  // Each slot has exactly the seconds for which the cameras watched it, so it's hatched exactly
  // when no camera ever worked in it.
  has_right_hours = every slot in 0..slot_count {
    @watched.seconds[slot] == seconds_watched(slot, schedules, source.almanac)
      and (@watched.seconds[slot] > 0) == was_watched(slot, schedules, source.almanac)
  }

  // Each species has one clock, which has each of its visits once and in its place, and no others.
  count = source.species.spellings.size
  has_right_visits = @species.size == count
    and (every index in 0..count {
      any one in @species { one.is_clock_of(index, firsts, source) }
    })
    and (every one in @species {
      any index in 0..count { one.is_clock_of(index, firsts, source) }
    })

  // Its doubt is judged by its own visits at each camera, and by each camera's own hours.
  has_right_doubts = every one in @species {
    any index in 0..count {
      one.is_judged_as(index, firsts, schedules, source, @watched, settings)
    }
  }

  has_right_shares = every one in @species {
    one.has_right_share(schedules, source.almanac, @watched, settings)
  }

  has_right_hours and has_right_visits and has_right_doubts and has_right_shares
}

// Says that the clocks show exactly the visits and the hours that the part holds.
spec fn Clocks.are_of_part(
  self,
  one: Part,
  firsts: [Picture],
  source: Survey,
  settings: Settings,
) -> Bool {
  own = firsts.filter(first => one.holds(first.camera, first.time))
  @part_name == one.name and any hours: List<Schedule> {
    one.has_hours(hours, source.schedules) and @are_made_of(own, hours, source, settings)
  }
}

spec fn Clocks.have_right_curves(self, settings: Settings) -> Bool {
  every one in @species { one.has_right_curve(@watched, settings) }
}

spec fn Clocks.are_chosen_from(self, all: Clocks, names: [Text]) -> Bool {
  @part_name == all.part_name
    and @watched == all.watched
    and identical(@species, all.species.filter(one => names.any(name => one.is_named(name))))
}

spec fn without_repeats(pictures: [Picture]) -> [Picture] {
  claim every picture: Picture { result.count_of(picture) == Int(pictures.has(picture)) }

  last = pictures.last() else return []
  before = pictures[..pictures.size - 1]
  if before.has(last) { without_repeats(before) } else { without_repeats(before) + [last] }
}

// One picture for each of the survey's visits.
spec fn first_pictures(source: Survey, gap: Int) -> [Picture] {
  without_repeats(
    source.pictures.filter(picture => starts_visit(picture, source.pictures, source.schedules, gap))
  )
}

spec fn visits_at(place: Int, species: Int, firsts: [Picture], almanac: Almanac) -> Int {
  firsts.count(first => first.species == species and almanac.place_of(first.time) == place)
}

spec fn Activity.is_clock_of(self, species: Int, firsts: [Picture], source: Survey) -> Bool {
  source.species.spellings.get(species) == @name and every place: SunTime {
    @visits.count_of(place) == visits_at(place, species, firsts, source.almanac)
  }
}

spec fn are_watched(visits: [SunTime], watched: Effort) -> Bool {
  every visit in visits { watched.seconds[visit / slot_length] > 0 }
}

// A species has a curve exactly when it has enough visits. That curve comes from its own visits,
// and has a value exactly in the hours that were watched.
spec fn Activity.has_right_curve(self, watched: Effort, settings: Settings) -> Bool {
  curve = @curve else return @visits.size < settings.min_visits
  @visits.size >= settings.min_visits
    and curve.is_rate_of(@visits, watched, settings.smoothing)
    and every slot in 0..slot_count { (curve.values[slot] is none) == (watched.seconds[slot] <= 0) }
}

spec fn are_visits_of(counts: VisitsByCamera, species: Int, firsts: [Picture]) -> Bool {
  every camera: Size {
    (counts.get(camera) else 0)
      == firsts.count(first => first.species == species and first.camera == camera)
  }
}

spec fn Activity.has_right_doubt(
  self,
  by_camera: VisitsByCamera,
  cameras: List<Effort>,
  watched: Effort,
  settings: Settings,
) -> Bool {
  @is_doubtful
    == (@curve is not none and doubt.is_doubtful(by_camera, cameras, watched, settings.smoothing))
}

spec fn Activity.is_judged_as(
  self,
  species: Int,
  firsts: [Picture],
  schedules: [Schedule],
  source: Survey,
  watched: Effort,
  settings: Settings,
) -> Bool {
  source.species.spellings.get(species) == @name and any by_camera: VisitsByCamera {
    are_visits_of(by_camera, species, firsts) and any cameras: List<Effort> {
      are_hours_of(cameras, schedules, source.almanac)
        and @has_right_doubt(by_camera, cameras, watched, settings)
    }
  }
}

spec fn Activity.is_weighed_by(self, weights: Weights?, settings: Settings) -> Bool {
  if not settings.wants_night_share { return @night_share is :not_asked_for }
  if @curve is none { return @night_share is :too_few_visits }
  known = weights else return @night_share is :hours_unwatched
  known.give(@night_share, @visits)
}

// A share goes by the species' own visits and the cameras' hours, and by no setting such as the
// smoothing. There's only one if it was asked for, and the species has a curve.
spec fn Activity.has_right_share(
  self,
  schedules: [Schedule],
  almanac: Almanac,
  watched: Effort,
  settings: Settings,
) -> Bool {
  if not settings.wants_night_share { return @night_share is :not_asked_for }
  if @curve is none { return @night_share is :too_few_visits }
  any possible: Effort {
    is_possible(possible, schedules, almanac)
      and night.is_share(@night_share, @visits, watched, possible, almanac.anchors)
  }
}
