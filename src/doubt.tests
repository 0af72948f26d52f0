import math { tau }
import ./activity { Findings, Settings }
import ./effort { slot_length }
import ./helpers { SunRow, daily, findings_of }
import ./local_time { TimeOfDay, hour }
import ./bursts
import ./samples { Animal, Camera, Shift }
import ./survey { Survey }
import ./warnings

// A camera that works between these hours, on each of some days.
fn camera(from: Int, until: Int, days: Int = 1) -> Effort {
  var own = Effort {}
  for slot in from * hour / slot_length..until * hour / slot_length {
    own.seconds[slot % slot_count] = days * slot_length
  }

  own
}

// Takes each camera with the species' visits there.
fn doubts(seen: [(Effort, Int)], smoothing: Smoothing = 45) -> Bool {
  var visits = Map<Size, Int>()
  for index, (_, count) in seen {
    if count > 0 { visits[index] = count }
  }

  cameras = seen.map(((own, _)) => own)
  is_doubtful(visits, cameras, effort.pool(cameras), smoothing)
}

// The first camera sees 10 visits an hour. The night is the average of that and the second's rate.
test "a curve is doubtful if a steady animal's would dip under two thirds of its peak" {
  (at_night, is_warned) = each((0, true), (39, true), (41, false), (239, false), (241, true))
  expect doubts([(camera(0, 24), 240), (camera(18, 30), at_night)]) == is_warned
}

test "a rate goes by all the hours that its camera worked" {
  expect not doubts([(camera(6, 18, days: 30), 300), (camera(18, 30), 10)])
  expect doubts([(camera(6, 18, days: 30), 300), (camera(18, 30), 300)])
}

test "hatched hours play no part" {
  expect not doubts([(camera(6, 18), 20)])
  expect doubts([(camera(6, 18), 20), (camera(0, 1), 0)])
}

test "a dip only counts if it's still there after smoothing" {
  seen = [(camera(0, 24), 240), (camera(12, 13), 0)]
  expect doubts(seen, smoothing: 5) and not doubts(seen, smoothing: 90)
}

type Antelope = Animal where it is not :zebra

// A camera with two shifts. Its pictures are timed from the start of the first, and may be from
// outside its hours, or in bursts.
data Site { shifts: [Shift; 2], pictures: List<(Antelope, TimeOfDay)> }

fn Site.as_camera(self) -> Camera {
  Camera {
    periods: @shifts.map(shift => shift.period()),
    pictures: @pictures.map(((animal, after)) => (animal, @shifts[0].start + after)),
  }
}

// The first camera always sees both antelopes.
fn survey_at(sites: [Site], sun: [SunRow; 2]) -> Survey {
  var cameras = sites.map(site => site.as_camera())
  start = sites[0].shifts[0].start
  cameras[0].pictures.append([(:eland, start), (:kudu, start)])
  samples.survey_of(cameras, sun)
}

test "when all cameras keep the same hours, no species is doubtful, whichever it prefers" (
  shifts: [Shift; 2],
  pictures: [List<(Antelope, TimeOfDay)>; 3],
  sun: [SunRow; 2],
  smoothing: Smoothing,
) {
  source = survey_at(pictures.map(own => Site { shifts, pictures: own }), sun)
  findings = activity.analyze(source, Settings { smoothing, min_visits: 1 })
  expect findings.whole.species.all(one => one.curve is not none and not one.is_doubtful)
}

// A plain model of the rule, which returns the steady animal's lowest point over its highest. It
// takes the visits and each camera's seconds from the code, since those are proved.
fn plain_ratio(source: Survey, species: Int, smoothing: Smoothing) -> F64 {
  visits = bursts.visits(source.pictures, source.schedules, 30 * 60)
  var watching = List<(Int, F64, F64)>()  // A slot, a camera's seconds there, and its rate.
  for index, schedule in source.schedules {
    var own = Effort {}
    for period in schedule.periods { own.add(period, source.almanac) }
    count = visits.count(visit => visit.species == species and visit.camera == index)
    rate = F64(count) / F64(schedule.periods.sum(period => period.end - period.start))
    for slot, seconds in own.seconds {
      if seconds > 0 { watching.push((slot, F64(seconds), rate)) }
    }
  }

  sharpness = (1440.0 / (tau * F64(smoothing))).powi(2)
  bell = List.filled_by(288, apart => (sharpness * ((tau * F64(apart) / 288.0).cos() - 1.0)).exp())
  var lowest = F64.infinity(), highest = 0.0
  for here in Set.of(watching.map(row => row.0)) {
    var seen = 0.0, watched = 0.0
    for (slot, seconds, rate) in watching {
      seen += bell[(slot - here).abs()] * seconds * rate
      watched += bell[(slot - here).abs()] * seconds
    }

    lowest = min(lowest, seen / watched)
    highest = max(highest, seen / watched)
  }

  lowest / highest
}

fn doubt_lines(findings: Findings) -> List<Text> {
  warnings.for_standard_error(findings).filter(line => line.contains("may reflect"))
}

test "a species is doubtful when the plain model says so, with or without --species" (
  sites: [Site; 3],
  sun: [SunRow; 2],
  smoothing: Smoothing,
) {
  source = survey_at(sites, sun)
  findings = activity.analyze(source, Settings { smoothing, min_visits: 1 })
  for index, name in source.species.spellings {
    one = findings.whole.species.first_where(one => one.name == name) else panic("it has a clock")
    ratio = plain_ratio(source, index, smoothing)
    expect one.is_doubtful == (ratio < 2.0 / 3.0) or ratio.is_near(2.0 / 3.0, 1e-9)

    var alone = copy findings
    alone.keep_only([name])
    expect doubt_lines(alone) == doubt_lines(findings).filter(line => line.starts_with(name))
  }
}

// README.md gives this as the rule's limit.
test "nights that were only watched while the animal was away aren't noticed" {
  var cameras = "camera,start,end\nNorth,2026-06-21 00:00,2026-07-01 00:00\n"
  for date in 1..=20 {
    cameras.add("North,2026-06-{date.zero_pad(2)} 06:00,2026-06-{date.zero_pad(2)} 18:00\n")
  }

  kudu = findings_of(daily("Kudu", "12:00", 20), cameras).whole.species[0]
  expect kudu.curve?.values[0] is some(at_midnight) and at_midnight < 1e-6
  expect not kudu.is_doubtful
}
