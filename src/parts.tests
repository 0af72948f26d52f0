import ./activity { Activity }
import ./bursts
import ./effort { Effort }
import ./helpers { at }
import ./samples { Index, Piece, Sample }
import ./sun { SunTime }

fn date(text: Str) -> time.Date { time.Date.parse(text) else panic("that's a date") }

fn period(start: Str, end: Str) -> Period { Period { start: at(start), end: at(end) } }

fn Part.periods_in(self, schedules: [Schedule]) -> List<List<Period>> {
  @cut(schedules).map(schedule => schedule.periods)
}

test "hours are cut at midnight, and both of a row's dates are included" {
  week = Schedule([period("2026-06-01 12:00", "2026-06-08 12:00")])
  scope = Scope { camera: 1, from: date("2026-06-03"), to: date("2026-06-04") }
  expect Part { name: "Dry", scopes: [scope] }.periods_in([week, week])
    == [[], [period("2026-06-03 00:00", "2026-06-05 00:00")]]
}

test "rows that overlap count nothing twice, and their dates may be as far off as can be written" {
  week = Schedule([period("2026-06-01 12:00", "2026-06-08 12:00")])
  scopes: List<Scope> = [
    Scope { camera: none, from: date("2026-06-03"), to: date("9999-12-31") },
    Scope { camera: 0, from: date("0000-01-01"), to: date("2026-06-05") },
    Scope { camera: 0, from: date("9999-12-31"), to: none },
  ]
  expect Part { name: "All", scopes }.periods_in([week]) == [week.periods]
}

test "parts that divide a survey add up to it, species by species and slot by slot" (
  sample: Sample,
  owners: [[Index; 3]; 3],
) {
  var pieces = List<Piece>()
  for camera, dates in owners {
    for date, name in dates { pieces.push(Piece { name, camera, a: date, b: date }) }
  }

  findings = sample.findings(pieces)
  expect effort.pool(findings.parts.map(clocks => clocks.watched)) == findings.whole.watched
  for one in findings.whole.species {
    own = findings.parts.flat_map(clocks => clocks.species.filter(other => other.name == one.name))
    expect own.size == findings.parts.size
    expect own.flat_map(other => other.visits).sorted() == one.visits
  }
}

// The model goes date by date. It takes the visits, the sun and the smoothing from the code.
test "a part has the clocks that its own cameras and dates give" (
  sample: Sample,
  pieces: List<Piece>,
) {
  (source, settings) = (sample.survey(pieces), sample.settings())
  firsts = bursts.visits(source.pictures, source.schedules, Int(settings.gap) * 60)
  part_names = Set.of(sample.usable(pieces).map(piece => piece.name)).keys()
  found = activity.analyze(source, settings).parts
  expect found.map(clocks => "{clocks.part_name else ""}") == part_names.map(name => "P{name}")

  for index, clocks in found {
    own = pieces.filter(piece => piece.name == part_names[index])
    var cameras = List.filled(3, Effort {})
    for camera in 0..3 {
      worked = sample.period(camera)
      for date in 0..3 {
        if not (sample.worked(camera, date) and own.any(one => one.holds(camera, date))) {
          continue
        }

        (start, end) = (max(worked.start, date * day), min(worked.end, (date + 1) * day))
        cameras[camera].add(Period { start, end }, source.almanac)
      }
    }

    expect clocks.watched == effort.pool(cameras)

    var expected = List<Activity>()
    for species, name in source.species.spellings {
      var places = List<SunTime>(), by_camera = Map<Size, Int>()
      for first in firsts {
        if first.species == species and own.any(one => one.holds(first.camera, first.time / day)) {
          places.push(source.almanac.sun_time(first.time))
          by_camera.increment(first.camera)
        }
      }

      expected.push(Activity(name, places.sorted(), by_camera, cameras, clocks.watched, settings))
    }

    expect clocks.species == expected.sorted_by(one => (-one.visits.size, one.name))
  }
}
