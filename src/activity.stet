// Turns a survey into each species' visits and curve.
part proofs/activity, proofs/parts

import time
import ./bursts { Picture, starts_visit, was_working }
import ./curves { Curve, Smoothing }
import ./doubt { VisitsByCamera }
import ./effort { Effort, Period, Schedule, Slot, slot_count, slot_length }
import ./local_time { first_moment, last_moment, minute }
import ./names { key_of }
import ./night { Weights }
import ./parts { Part }
import ./rows { Problem }
import ./sun { Almanac, Daylight, SunTime }
import ./survey { Survey }
import ./watching { are_hours_of, are_whole_dates, is_possible, seconds_watched, was_watched }

pub type GapMinutes = u32
pub type MinVisits = Int where it >= 1

pub data Settings {
  gap: GapMinutes = 30,
  smoothing: Smoothing = 45,
  min_visits: MinVisits = 20,
  wants_night_share: Bool = false,
}

// One species' clock.
pub type Activity {
  pub readonly name: Text,
  pub readonly visits: List<SunTime>,
  pub readonly curve: Curve?,
  pub readonly is_doubtful: Bool,  // The curve may reflect the cameras' hours.
  pub readonly night_share: night.Share,
}
  // A species with only ticks is never doubtful.
  claim if @is_doubtful { @curve is not none }

pub fn Activity.new(
  name: Str,
  take visits: List<SunTime>,
  by_camera: VisitsByCamera,
  cameras: [Effort],
  watched: Effort,
  settings: Settings,
  weights: Weights? = none,
) -> Activity {
  // A species keeps all its visits for tick marks, and has a curve exactly when they're enough.
  claim result.visits == old visits
  claim result.has_right_curve(watched, settings)
  claim result.has_right_doubt(by_camera, cameras, watched, settings)
  claim result.is_weighed_by(weights, settings)

  night_share = night_share_of(visits, weights, settings)
  if visits.size < settings.min_visits {
    return Activity { name, visits, curve: none, is_doubtful: false, night_share }
  }

  curve = curves.smooth(visits, watched, settings.smoothing)
  is_doubtful = doubt.is_doubtful(by_camera, cameras, watched, settings.smoothing)
  Activity { name, visits, curve, is_doubtful, night_share }
}

// If a share is wanted, there are `weights` unless some hours were never watched.
fn night_share_of(visits: [SunTime], weights: Weights?, settings: Settings) -> night.Share {
  if not settings.wants_night_share { return :not_asked_for }
  if visits.size < settings.min_visits { return :too_few_visits }
  known = weights else return :hours_unwatched
  known.share(visits)
}

// Returns none if there's no curve, or its peak is too near unwatched hours to be timed.
pub fn Activity.peak_slot(self, settings: Settings) -> Slot? {
  (try @curve).timed_peak_slot(settings.smoothing)
}

fn Activity.is_named(self, name: Str) -> Bool { key_of(@name) == key_of(name) }

// What the cameras saw in the whole survey, or in one part of it.
pub type Clocks {
  pub readonly part_name: Text?,
  pub readonly watched: Effort,
  pub readonly species: List<Activity>,  // The most frequent visitors come first.
}
  // No tick mark stands in an hour that's hatched as never watched.
  claim every one in @species { are_watched(one.visits, @watched) }

// Takes one picture for each visit, and each camera's hours.
fn Clocks.new(
  part_name: Str?,
  firsts: [Picture],
  schedules: [Schedule],
  source: Survey,
  settings: Settings,
) -> Clocks {
  proved require every schedule in schedules { survey.is_known(schedule.periods, source.almanac) }
  proved require every first in firsts { was_working(first, schedules) }
  claim result.are_made_of(firsts, schedules, source, settings)
  claim result.have_right_curves(settings) and result.part_name == part_name

  cameras = schedules.map(schedule => watching.add_up(schedule, source.almanac))
  watched = effort.pool(cameras)
  prove every slot in 0..slot_count {
    (watched.seconds[slot] > 0) == was_watched(slot, schedules, source.almanac)
  } by {
    watching.watching_shows(slot, schedules, source.almanac)
  }

  weights = if settings.wants_night_share {
    possible = watching.add_up_whole_dates(schedules, source.almanac)
    night.weigh(watched, possible, source.almanac.anchors)
  } else {
    none
  }

  names = source.species.spellings
  visits = place_by_species(firsts, names.size, source.almanac)
  by_camera = count_by_camera(firsts, names.size)

  var species = List<Activity>()
  for index, name in names {
    invariant species.size == index
    invariant every one in species { one.has_right_curve(watched, settings) }
    invariant every done, one in species {
      one.is_judged_as(done, firsts, schedules, source, watched, settings)
    }

    invariant every one in species {
      one.has_right_share(schedules, source.almanac, watched, settings)
    }

    in_order = visits[index].sorted()
    species.push(Activity(name, in_order, by_camera[index], cameras, watched, settings, weights))
    proof visits_are_watched(species[index], index, firsts, schedules, source, watched)
    proof share_is_right(species[index], weights, schedules, source.almanac, watched, settings)
  }

  species.sort_by(one => (-one.visits.size, key_of(one.name)))
  Clocks { part_name, watched, species }
}

// Takes the whole survey's visits, so that a burst across the part's edge is still one visit.
fn Clocks.of_part(one: Part, firsts: [Picture], source: Survey, settings: Settings) -> Clocks {
  spec visits = first_pictures(source, Int(settings.gap) * minute)
  proved require is_permutation(firsts, visits)
  proved require every first in firsts { was_working(first, source.schedules) }
  claim result.are_of_part(one, visits, source, settings) and result.have_right_curves(settings)

  hours = one.cut(source.schedules)
  own = firsts.filter(first => hours[first.camera].is_working(first.time))
  clocks = Clocks(one.name, own, hours, source, settings)
  spec held = visits.filter(first => one.holds(first.camera, first.time))
  proof order_is_ignored(clocks, own, held, hours, source, settings)
  clocks
}

fn Clocks.keep_only(edit self, names: [Text]) {
  claim @are_chosen_from(old self, names)

  @species.retain(one => names.any(name => one.is_named(name)))
}

pub type Findings {
  pub readonly settings: Settings,
  pub readonly first_date: time.Date,
  pub readonly last_date: time.Date,
  pub readonly camera_count: Size,
  pub readonly picture_count: Size,
  pub readonly visit_count: Int,
  // This counts the pictures from outside their camera's working hours.
  pub readonly left_out: Int,
  pub readonly anchors: Daylight,
  pub readonly whole: Clocks,
  pub readonly parts: List<Clocks>,
}
  claim @whole.have_right_curves(@settings)
  claim every clocks in @parts { clocks.have_right_curves(@settings) }

pub fn Findings.part_name(self, index: Size) -> Str {
  @parts[index].part_name else panic("only the whole survey has no name")
}

// The clocks that get cards: each part's, or the whole survey's if it has no parts.
pub fn Findings.shown(self) -> List<read Clocks> {
  var shown = List<read Clocks>()
  for clocks in @parts { shown.push(clocks) }
  if @parts.is_empty() { shown.push(@whole) }
  shown
}

// Drops the clocks of all other species. The totals still describe the whole survey.
pub fn Findings.keep_only(edit self, names: [Text]) {
  claim fails == any name in names { not (old @whole).species.any(one => one.is_named(name)) }
  claim if succeeds { @whole.are_chosen_from(old @whole, names) }
  claim if succeeds {
    @parts.size == (old @parts).size
      and every index, clocks in @parts { clocks.are_chosen_from((old @parts)[index], names) }
  }

  claim @whole.watched == (old @whole).watched
  claim @anchors == old @anchors and @settings == old @settings

  for name in names {
    if not @whole.species.any(one => one.is_named(name)) {
      fail Problem { source: :sightings, message: "there's no species named \"{name}\"" }
    }
  }

  @whole.keep_only(names)
  for edit clocks in @parts { clocks.keep_only(names) }
}

pub fn analyze(source: Survey, settings: Settings) -> Findings {
  spec visits = first_pictures(source, Int(settings.gap) * minute)
  claim result.whole.are_made_of(visits, source.schedules, source, settings)
  claim result.parts.size == source.parts.size
  claim every index, clocks in result.parts {
    clocks.are_of_part(source.parts[index], visits, source, settings)
  }

  claim result.anchors == source.almanac.anchors and result.settings == settings
  claim result.left_out
    == source.pictures.count(picture => not was_working(picture, source.schedules))

  gap = Int(settings.gap) * minute
  firsts = bursts.visits(source.pictures, source.schedules, gap)
  prove is_permutation(firsts, visits) by {
    prove every picture: Picture { firsts.count_of(picture) == Int(firsts.has(picture)) }
  }

  whole = Clocks(none, firsts, source.schedules, source, settings)
  proof order_is_ignored(whole, firsts, visits, source.schedules, source, settings)

  var by_part = List<Clocks>()
  for index, one in source.parts {
    invariant by_part.size == index
    invariant every done, clocks in by_part {
      clocks.are_of_part(source.parts[done], visits, source, settings)
    }

    by_part.push(Clocks.of_part(one, firsts, source, settings))
  }

  Findings {
    settings,
    first_date: source.dates.first() else panic("some camera worked"),
    last_date: source.dates.last() else panic("some camera worked"),
    camera_count: source.schedules.size,
    picture_count: source.pictures.size,
    visit_count: whole.species.sum(one => one.visits.size),
    left_out: source.pictures.count(
      picture => not source.schedules[picture.camera].is_working(picture.time)
    ),
    anchors: source.almanac.anchors,
    whole,
    parts: by_part,
  }
}

// When parts divide the survey with nothing shared or left out, their visits and their time watched
// add up exactly to the whole survey's.
pub proof fn parts_add_up(source: Survey, settings: Settings) {
  require divide(source.parts, source.schedules)
  claim if analyze(source, settings) returns findings {
    findings.whole.are_sum_of(findings.parts, source.species.spellings)
  }

  firsts = first_pictures(source, Int(settings.gap) * minute)

  if analyze(source, settings) returns findings {
    clocks_add_up(findings.whole, findings.parts, firsts, source, settings)
  }
}

// When the cameras work whole dates, every species with a curve has a share by night, in the whole
// survey and in each part, and it's a plain count of its visits.
pub proof fn whole_dates_give_counts(source: Survey, settings: Settings) {
  require settings.wants_night_share, are_whole_dates(source.schedules)
  claim if analyze(source, settings) returns findings {
    findings.whole.have_counted_shares(findings.anchors)
      and every clocks in findings.parts { clocks.have_counted_shares(findings.anchors) }
  }

  firsts = first_pictures(source, Int(settings.gap) * minute)

  if analyze(source, settings) returns findings {
    shares_are_counts(findings.whole, firsts, source.schedules, source, settings)
    prove every index, clocks in findings.parts {
      clocks.have_counted_shares(findings.anchors)
    } by {
      part_shares_are_counts(clocks, source.parts[index], firsts, source, settings)
    }
  }
}

spec fn Clocks.have_counted_shares(self, anchors: Daylight) -> Bool {
  every one in @species {
    if one.curve is not none { night.is_count(one.night_share, one.visits, anchors) }
  }
}

// Each second that a camera worked is in exactly one part.
spec fn divide(listed: [Part], schedules: [Schedule]) -> Bool {
  every camera, schedule in schedules {
    every moment: Int {
      if effort.covers(schedule.periods, moment) {
        listed.count(one => one.holds(camera, moment)) == 1
      }
    }
  }
}

spec fn Clocks.count_visits(self, name: Text, place: SunTime) -> Int {
  if @species.first_where(one => one.name == name) is some(one) {
    one.visits.count_of(place)
  } else {
    0
  }
}

// The time adds up in each slot, and each species' visits at each second of the clock.
spec fn Clocks.are_sum_of(self, by_part: [Clocks], names: [Text]) -> Bool {
  (every slot in 0..slot_count {
    by_part.sum(clocks => clocks.watched.seconds[slot]) == @watched.seconds[slot]
  })
    and every name in names {
      every place: SunTime {
        by_part.sum(clocks => clocks.count_visits(name, place)) == @count_visits(name, place)
      }
    }
}

fn place_by_species(
  firsts: [Picture],
  species_count: Size,
  almanac: Almanac,
) -> List<List<SunTime>> {
  claim result.size == species_count
  claim every species, places in result {
    every place: SunTime {
      places.count_of(place) == visits_at(place, species, firsts, almanac)
    }
  }

  var visits = List.filled(species_count, List<SunTime>())
  for at, visit in firsts {
    invariant visits.size == species_count
    invariant every species, places in visits {
      every place: SunTime {
        places.count_of(place) == visits_at(place, species, firsts[..at], almanac)
      }
    }

    visits[visit.species].push(almanac.sun_time(visit.time))
  }

  visits
}

fn count_by_camera(firsts: [Picture], species_count: Size) -> List<VisitsByCamera> {
  claim result.size == species_count
  claim every species, own in result { are_visits_of(own, species, firsts) }

  var counts = List.filled(species_count, Map<Size, Int>())
  for at, visit in firsts {
    invariant every species, own in counts { are_visits_of(own, species, firsts[..at]) }

    counts[visit.species].increment(visit.camera)
  }

  counts
}

// Says that the clocks show exactly these visits and these hours.
spec fn Clocks.are_made_of(
  self,
  firsts: [Picture],
  schedules: [Schedule],
  source: Survey,
  settings: Settings,
) -> Bool {
  // Each slot has exactly the seconds for which the cameras watched it, so it's hatched exactly
  // when no camera ever worked in it.
  has_right_hours = every slot in 0..slot_count {
    @watched.seconds[slot] == seconds_watched(slot, schedules, source.almanac)
      and (@watched.seconds[slot] > 0) == was_watched(slot, schedules, source.almanac)
  }

  // Each species has one clock, which has each of its visits once and in its place, and no others.
  count = source.species.spellings.size
  has_right_visits = @species.size == count
    and (every index in 0..count {
      any one in @species { one.is_clock_of(index, firsts, source) }
    })
    and (every one in @species {
      any index in 0..count { one.is_clock_of(index, firsts, source) }
    })

  // Its doubt is judged by its own visits at each camera, and by each camera's own hours.
  has_right_doubts = every one in @species {
    any index in 0..count {
      one.is_judged_as(index, firsts, schedules, source, @watched, settings)
    }
  }

  has_right_shares = every one in @species {
    one.has_right_share(schedules, source.almanac, @watched, settings)
  }

  has_right_hours and has_right_visits and has_right_doubts and has_right_shares
}

// Says that the clocks show exactly the visits and the hours that the part holds.
spec fn Clocks.are_of_part(
  self,
  one: Part,
  firsts: [Picture],
  source: Survey,
  settings: Settings,
) -> Bool {
  own = firsts.filter(first => one.holds(first.camera, first.time))
  @part_name == one.name and any hours: List<Schedule> {
    one.has_hours(hours, source.schedules) and @are_made_of(own, hours, source, settings)
  }
}

spec fn Clocks.have_right_curves(self, settings: Settings) -> Bool {
  every one in @species { one.has_right_curve(@watched, settings) }
}

spec fn Clocks.are_chosen_from(self, all: Clocks, names: [Text]) -> Bool {
  @part_name == all.part_name
    and @watched == all.watched
    and identical(@species, all.species.filter(one => names.any(name => one.is_named(name))))
}

spec fn without_repeats(pictures: [Picture]) -> [Picture] {
  claim every picture: Picture { result.count_of(picture) == Int(pictures.has(picture)) }

  last = pictures.last() else return []
  before = pictures[..pictures.size - 1]
  if before.has(last) { without_repeats(before) } else { without_repeats(before) + [last] }
}

// One picture for each of the survey's visits.
spec fn first_pictures(source: Survey, gap: Int) -> [Picture] {
  without_repeats(
    source.pictures.filter(picture => starts_visit(picture, source.pictures, source.schedules, gap))
  )
}

spec fn visits_at(place: Int, species: Int, firsts: [Picture], almanac: Almanac) -> Int {
  firsts.count(first => first.species == species and almanac.place_of(first.time) == place)
}

spec fn Activity.is_clock_of(self, species: Int, firsts: [Picture], source: Survey) -> Bool {
  source.species.spellings.get(species) == @name and every place: SunTime {
    @visits.count_of(place) == visits_at(place, species, firsts, source.almanac)
  }
}

spec fn are_watched(visits: [SunTime], watched: Effort) -> Bool {
  every visit in visits { watched.seconds[visit / slot_length] > 0 }
}

// A species has a curve exactly when it has enough visits. That curve comes from its own visits,
// and has a value exactly in the hours that were watched.
spec fn Activity.has_right_curve(self, watched: Effort, settings: Settings) -> Bool {
  curve = @curve else return @visits.size < settings.min_visits
  @visits.size >= settings.min_visits
    and curve.is_rate_of(@visits, watched, settings.smoothing)
    and every slot in 0..slot_count { (curve.values[slot] is none) == (watched.seconds[slot] <= 0) }
}

spec fn are_visits_of(counts: VisitsByCamera, species: Int, firsts: [Picture]) -> Bool {
  every camera: Size {
    (counts.get(camera) else 0)
      == firsts.count(first => first.species == species and first.camera == camera)
  }
}

spec fn Activity.has_right_doubt(
  self,
  by_camera: VisitsByCamera,
  cameras: List<Effort>,
  watched: Effort,
  settings: Settings,
) -> Bool {
  @is_doubtful
    == (@curve is not none and doubt.is_doubtful(by_camera, cameras, watched, settings.smoothing))
}

spec fn Activity.is_judged_as(
  self,
  species: Int,
  firsts: [Picture],
  schedules: [Schedule],
  source: Survey,
  watched: Effort,
  settings: Settings,
) -> Bool {
  source.species.spellings.get(species) == @name and any by_camera: VisitsByCamera {
    are_visits_of(by_camera, species, firsts) and any cameras: List<Effort> {
      are_hours_of(cameras, schedules, source.almanac)
        and @has_right_doubt(by_camera, cameras, watched, settings)
    }
  }
}

spec fn Activity.is_weighed_by(self, weights: Weights?, settings: Settings) -> Bool {
  if not settings.wants_night_share { return @night_share is :not_asked_for }
  if @curve is none { return @night_share is :too_few_visits }
  known = weights else return @night_share is :hours_unwatched
  known.give(@night_share, @visits)
}

// A share goes by the species' own visits and the cameras' hours, and by no setting such as the
// smoothing. There's only one if it was asked for, and the species has a curve.
spec fn Activity.has_right_share(
  self,
  schedules: [Schedule],
  almanac: Almanac,
  watched: Effort,
  settings: Settings,
) -> Bool {
  if not settings.wants_night_share { return @night_share is :not_asked_for }
  if @curve is none { return @night_share is :too_few_visits }
  any possible: Effort {
    is_possible(possible, schedules, almanac)
      and night.is_share(@night_share, @visits, watched, possible, almanac.anchors)
  }
}
