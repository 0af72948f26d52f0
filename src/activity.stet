// Turns a survey into each species' visits and curve.
part specs/activity, proofs/activity, proofs/parts

import time
import ./bursts { Picture, starts_visit, was_working }
import ./curves { Curve, Smoothing }
import ./doubt { VisitsByCamera }
import ./effort { Effort, Period, Schedule, slot_count, slot_length }
import ./local_time { first_moment, last_moment, minute }
import ./names { key_of }
import ./night { Weights }
import ./parts { Part }
import ./rows { Problem }
import ./sun { Almanac, Daylight, SunTime }
import ./survey { Survey }
import ./watching { are_hours_of, are_whole_dates, is_possible, seconds_watched, was_watched }

pub type GapMinutes = u32
pub type MinVisits = Int where it >= 1

pub data Settings {
  gap: GapMinutes = 30,
  smoothing: Smoothing = 45,
  min_visits: MinVisits = 20,
  wants_night_share: Bool = false,
}

// One species' clock.
pub type Activity {
  pub readonly name: Text,
  pub readonly visits: List<SunTime>,
  pub readonly curve: Curve?,
  pub readonly is_doubtful: Bool,  // The curve may reflect the cameras' hours.
  pub readonly night_share: night.Share,
}
  // A species with only ticks is never doubtful.
  claim if @is_doubtful { @curve is not none }

pub fn Activity.new(
  name: Str,
  take visits: List<SunTime>,
  by_camera: VisitsByCamera,
  cameras: [Effort],
  watched: Effort,
  settings: Settings,
  weights: Weights? = none,
) -> Activity {
  // A species keeps all its visits for tick marks, and has a curve exactly when they're enough.
  claim result.visits == old visits
  claim result.has_right_curve(watched, settings)
  claim result.has_right_doubt(by_camera, cameras, watched, settings)
  claim result.is_weighed_by(weights, settings)

  night_share = night_share_of(visits, weights, settings)
  if visits.size < settings.min_visits {
    return Activity { name, visits, curve: none, is_doubtful: false, night_share }
  }

  curve = curves.smooth(visits, watched, settings.smoothing)
  is_doubtful = doubt.is_doubtful(by_camera, cameras, watched, settings.smoothing)
  Activity { name, visits, curve, is_doubtful, night_share }
}

// If a share is wanted, there are `weights` unless some hours were never watched.
fn night_share_of(visits: [SunTime], weights: Weights?, settings: Settings) -> night.Share {
  if not settings.wants_night_share { return :not_asked_for }
  if visits.size < settings.min_visits { return :too_few_visits }
  known = weights else return :hours_unwatched
  known.share(visits)
}

fn Activity.is_named(self, name: Str) -> Bool { key_of(@name) == key_of(name) }

// What the cameras saw in the whole survey, or in one part of it.
pub type Clocks {
  pub readonly part_name: Text?,
  pub readonly watched: Effort,
  pub readonly species: List<Activity>,  // The most frequent visitors come first.
}
  // No tick mark stands in an hour that's hatched as never watched.
  claim every one in @species { are_watched(one.visits, @watched) }

// Takes one picture for each visit, and each camera's hours.
fn Clocks.new(
  part_name: Str?,
  firsts: [Picture],
  schedules: [Schedule],
  source: Survey,
  settings: Settings,
) -> Clocks {
  proved require every schedule in schedules { survey.is_known(schedule.periods, source.almanac) }
  proved require every first in firsts { was_working(first, schedules) }
  claim result.are_made_of(firsts, schedules, source, settings)
  claim result.have_right_curves(settings) and result.part_name == part_name

  cameras = schedules.map(schedule => watching.add_up(schedule, source.almanac))
  watched = effort.pool(cameras)
  prove every slot in 0..slot_count {
    (watched.seconds[slot] > 0) == was_watched(slot, schedules, source.almanac)
  } by {
    watching.watching_shows(slot, schedules, source.almanac)
  }

  weights = if settings.wants_night_share {
    possible = watching.add_up_whole_dates(schedules, source.almanac)
    night.weigh(watched, possible, source.almanac.anchors)
  } else {
    none
  }

  names = source.species.spellings
  visits = place_by_species(firsts, names.size, source.almanac)
  by_camera = count_by_camera(firsts, names.size)

  var species = List<Activity>()
  for index, name in names {
    invariant species.size == index
    invariant every one in species { one.has_right_curve(watched, settings) }
    invariant every done, one in species {
      one.is_judged_as(done, firsts, schedules, source, watched, settings)
    }

    invariant every one in species {
      one.has_right_share(schedules, source.almanac, watched, settings)
    }

    in_order = visits[index].sorted()
    species.push(Activity(name, in_order, by_camera[index], cameras, watched, settings, weights))
    proof visits_are_watched(species[index], index, firsts, schedules, source, watched)
    proof share_is_right(species[index], weights, schedules, source.almanac, watched, settings)
  }

  species.sort_by(one => (-one.visits.size, key_of(one.name)))
  Clocks { part_name, watched, species }
}

// Takes the whole survey's visits, so that a burst across the part's edge is still one visit.
fn Clocks.of_part(one: Part, firsts: [Picture], source: Survey, settings: Settings) -> Clocks {
  spec visits = first_pictures(source, Int(settings.gap) * minute)
  proved require is_permutation(firsts, visits)
  proved require every first in firsts { was_working(first, source.schedules) }
  claim result.are_of_part(one, visits, source, settings) and result.have_right_curves(settings)

  hours = one.cut(source.schedules)
  own = firsts.filter(first => hours[first.camera].is_working(first.time))
  clocks = Clocks(one.name, own, hours, source, settings)
  spec held = visits.filter(first => one.holds(first.camera, first.time))
  proof order_is_ignored(clocks, own, held, hours, source, settings)
  clocks
}

fn Clocks.keep_only(edit self, names: [Text]) {
  claim @are_chosen_from(old self, names)

  @species.retain(one => names.any(name => one.is_named(name)))
}

pub type Findings {
  pub readonly settings: Settings,
  pub readonly first_date: time.Date,
  pub readonly last_date: time.Date,
  pub readonly camera_count: Size,
  pub readonly picture_count: Size,
  pub readonly visit_count: Int,
  // This counts the pictures from outside their camera's working hours.
  pub readonly left_out: Int,
  pub readonly anchors: Daylight,
  pub readonly whole: Clocks,
  pub readonly parts: List<Clocks>,
}
  claim @whole.have_right_curves(@settings)
  claim every clocks in @parts { clocks.have_right_curves(@settings) }

pub fn Findings.part_name(self, index: Size) -> Str {
  @parts[index].part_name else panic("only the whole survey has no name")
}

// The clocks that get cards: each part's, or the whole survey's if it has no parts.
pub fn Findings.shown(self) -> List<read Clocks> {
  var shown = List<read Clocks>()
  for clocks in @parts { shown.push(clocks) }
  if @parts.is_empty() { shown.push(@whole) }
  shown
}

// Drops the clocks of all other species. The totals still describe the whole survey.
pub fn Findings.keep_only(edit self, names: [Text]) {
  claim fails == any name in names { not (old @whole).species.any(one => one.is_named(name)) }
  claim if succeeds { @whole.are_chosen_from(old @whole, names) }
  claim if succeeds {
    @parts.size == (old @parts).size
      and every index, clocks in @parts { clocks.are_chosen_from((old @parts)[index], names) }
  }

  claim @whole.watched == (old @whole).watched
  claim @anchors == old @anchors and @settings == old @settings

  for name in names {
    if not @whole.species.any(one => one.is_named(name)) {
      fail Problem { source: :sightings, message: "there's no species named \"{name}\"" }
    }
  }

  @whole.keep_only(names)
  for edit clocks in @parts { clocks.keep_only(names) }
}

pub fn analyze(source: Survey, settings: Settings) -> Findings {
  spec visits = first_pictures(source, Int(settings.gap) * minute)
  claim result.whole.are_made_of(visits, source.schedules, source, settings)
  claim result.parts.size == source.parts.size
  claim every index, clocks in result.parts {
    clocks.are_of_part(source.parts[index], visits, source, settings)
  }

  claim result.anchors == source.almanac.anchors and result.settings == settings
  claim result.left_out
    == source.pictures.count(picture => not was_working(picture, source.schedules))

  gap = Int(settings.gap) * minute
  firsts = bursts.visits(source.pictures, source.schedules, gap)
  prove is_permutation(firsts, visits) by {
    prove every picture: Picture { firsts.count_of(picture) == Int(firsts.has(picture)) }
  }

  whole = Clocks(none, firsts, source.schedules, source, settings)
  proof order_is_ignored(whole, firsts, visits, source.schedules, source, settings)

  var by_part = List<Clocks>()
  for index, one in source.parts {
    invariant by_part.size == index
    invariant every done, clocks in by_part {
      clocks.are_of_part(source.parts[done], visits, source, settings)
    }

    by_part.push(Clocks.of_part(one, firsts, source, settings))
  }

  Findings {
    settings,
    first_date: source.dates.first() else panic("some camera worked"),
    last_date: source.dates.last() else panic("some camera worked"),
    camera_count: source.schedules.size,
    picture_count: source.pictures.size,
    visit_count: whole.species.sum(one => one.visits.size),
    left_out: source.pictures.count(
      picture => not source.schedules[picture.camera].is_working(picture.time)
    ),
    anchors: source.almanac.anchors,
    whole,
    parts: by_part,
  }
}

fn place_by_species(
  firsts: [Picture],
  species_count: Size,
  almanac: Almanac,
) -> List<List<SunTime>> {
  claim result.size == species_count
  claim every species, places in result {
    every place: SunTime {
      places.count_of(place) == visits_at(place, species, firsts, almanac)
    }
  }

  var visits = List.filled(species_count, List<SunTime>())
  for at, visit in firsts {
    invariant visits.size == species_count
    invariant every species, places in visits {
      every place: SunTime {
        places.count_of(place) == visits_at(place, species, firsts[..at], almanac)
      }
    }

    visits[visit.species].push(almanac.sun_time(visit.time))
  }

  visits
}

fn count_by_camera(firsts: [Picture], species_count: Size) -> List<VisitsByCamera> {
  claim result.size == species_count
  claim every species, own in result { are_visits_of(own, species, firsts) }

  var counts = List.filled(species_count, Map<Size, Int>())
  for at, visit in firsts {
    invariant every species, own in counts { are_visits_of(own, species, firsts[..at]) }

    counts[visit.species].increment(visit.camera)
  }

  counts
}
