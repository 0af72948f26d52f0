import ./activity { Findings, Settings }
import ./curves { Smoothing }
import ./helpers { SunRow, all_june, daily, findings_of, stamp, sun_file }
import ./local_time { day, hour, minute }
import ./samples { Piece, Sample, Second }
import ./survey
import ./warnings

const settings = Settings { gap: 0, min_visits: 1, wants_night_share: true }

fn share_of(sightings: Str, cameras: Str = all_june) -> Share {
  findings_of(sightings, cameras, settings: settings).whole.species[0].night_share
}

test "the share is a whole percentage, with halves rounded up" {
  (by_night, by_day, percent) =
    each((6, 2, 75), (1, 7, 13), (7, 1, 88), (1, 2, 33), (2, 1, 67), (0, 1, 0), (1, 0, 100))
  expect share_of(daily("Lion", "22:00", by_night) + daily("Lion", "10:00", by_day))
    == :percent(percent)
}

test "there's no share without a curve, or if none was asked for" {
  (min_visits, wants_night_share, share) = each<(Int, Bool, Share)>(
    (3, true, :percent(100)),
    (4, true, :too_few_visits),
    (3, false, :not_asked_for),
    (4, false, :not_asked_for),
  )
  findings =
    findings_of(daily("Lion", "22:00", 3), settings: Settings { min_visits, wants_night_share })
  expect findings.whole.species[0].night_share == share
    and warnings.for_chart_header(findings).is_empty()
}

// A camera's hours on each of June's first days.
fn working(camera: Str, start: Str, end: Str, days: Int) -> Text {
  dates = List.filled_by(days, index => "2026-06-{(index + 1).zero_pad(2)}")
  dates.map(date => "{camera},{date} {start},{date} {end}\n").join("")
}

test "a second camera for a few hours doesn't make them busier" {
  (start, end, time) = each(("19:00", "21:00", "20:00"), ("11:00", "13:00", "12:00"))
  sightings = daily("Kudu", "12:00", 30)
    + daily("Kudu", "20:00", 30)
    + daily("Kudu", time, 30).replace("North", "Hide")
  expect share_of(sightings, all_june + working("Hide", start, end, 30)) == :percent(50)
}

test "an animal that's seen on the few nights that were watched isn't taken for a day animal" {
  cameras = "camera,start,end\nNorth,2026-06-01 00:00,2026-06-04 00:00\n"
    + working("North", "06:00", "18:00", 30)
  once = daily("Kudu", "12:00", 30) + daily("Kudu", "22:00", 3)
  expect share_of(once + daily("Kudu", "13:00", 30) + daily("Kudu", "23:00", 3), cameras)
    == :percent(50)

  // With half as many visits, each by night goes from 3% of them to 17%.
  expect share_of(once, cameras) is :rests_on_one_visit
}

test "a corrected share that's on a half is rounded up too" {
  // Three of seven nights were watched, so the three visits count as 7, beside 49 by day.
  cameras = "camera,start,end\nNorth,2026-06-01 00:00,2026-06-04 00:00\n"
    + working("North", "06:00", "18:00", 7)
  by_day = List.filled_by(7, index => daily("Kudu", "1{index}:00", 7)).join("")
  expect share_of(by_day + daily("Kudu", "22:00", 3), cameras) == :percent(13)
}

test "there's no share if some hours were never watched, and a warning says so" {
  (start, end) = each(("06:00", "18:00"), ("06:00", "18:05"), ("00:05", "23:59"))
  cameras = "camera,start,end\n" + working("North", start, end, 30)
  findings = findings_of(daily("Lion", "07:00", 30), cameras, settings: settings)
  expect findings.whole.species[0].night_share is :hours_unwatched
  expect warnings.for_chart_header(findings)
    == ["Some hours were never watched, so no night share is given"]
}

test "each part goes by its own hours" {
  findings = findings_of(
    daily("Kudu", "12:00", 3) + daily("Kudu", "12:00", 3).replace("North", "Hide"),
    all_june + working("Hide", "06:00", "18:00", 3),
    settings: settings,
    parts: "North,North,,\nHide,Hide,,",
  )
  expect findings.parts.map(clocks => clocks.species[0].night_share)
    == [:percent(0), :hours_unwatched]
  expect warnings.for_standard_error(findings)
    == ["Hide: Some hours were never watched, so no night share is given"]
}

test "a steady animal's share is the night's share of the day, however unevenly it was watched" (
  shifts: [(u8, u8); 3],
) {
  var cameras = "camera,start,end\n", sightings = ""
  for camera, (a, b) in [(u8(0), u8(23)), shifts[0], shifts[1], shifts[2]] {
    (start, end) = (Int(min(a % 24, b % 24)) * hour, Int(max(a % 24, b % 24) + 1) * hour)
    cameras.add("{camera},{stamp(start)},{stamp(end)}\n")
    for moment in start..end by 30 * minute { sightings.add("{camera},Hare,{stamp(moment)}\n") }
  }

  sun = sun_file([Daylight { sunrise: 8 * hour, sunset: 17 * hour }])
  source = survey.read_csv("camera,species,time\n{sightings}", sun, cameras)

  // 15 of 24 hours is 62.5%.
  expect activity.analyze(source, settings).whole.species[0].night_share == :percent(63)
}

type Dates = Int where 1 <= it <= 12
type Visits = Int where 0 <= it <= 30

// An hour of the clock that's watched on the first few of 12 dates, and the lion's visits in it.
data Hour { dates: Dates, visits: Visits }

// The first hour is by day, and the others are by night. The rest of the clock is always watched.
fn lion_in(hours: [Hour; 3]) -> Findings {
  var sightings = "", cameras = "camera,start,end\n"
  for (start, end) in [("00:00", "12:00"), ("13:00", "20:00"), ("22:00", "23:59:59")] {
    cameras.add(working("North", start, end, 12))
  }

  for index, start in [12, 20, 21] {
    cameras.add(working("North", "{start}:00", "{start + 1}:00", hours[index].dates))
    for past in 0..hours[index].visits { sightings.add(daily("Lion", "{start}:{10 + past}", 1)) }
  }

  findings_of(sightings + daily("Lion", "03:00", 1), cameras, settings: settings)
}

test "a lone visit by day costs its own part of the share, and at most ten points more" (
  dates: Dates,
  by_night: [Hour; 2],
) {
  lion = lion_in([Hour { dates, visits: 1 }, by_night[0], by_night[1]]).whole.species[0]
  if lion.night_share is :percent(percent) {
    expect F64(100 - percent) <= 100.0 / F64(lion.visits.size) + 10.5
  }
}

test "a share is withheld, with a warning, just when some visit gains more than ten points" (
  hours: [Hour; 3],
) {
  // Every number of dates divides 27,720.
  weights = hours.flat_map(one => List.filled(one.visits, 27_720 / one.dates)) + [27_720 / 12]
  (total, count) = (weights.sum(), weights.size)
  is_withheld = weights.any(weight => 10 * weight * count > total * (10 + count))
  by_night = weights[hours[0].visits..].sum()

  findings = lion_in(hours)
  percent = (200 * by_night + total) / (2 * total)
  share: Share = if is_withheld { :rests_on_one_visit } else { :percent(percent) }
  expect findings.whole.species[0].night_share == share
  expect warnings.for_standard_error(findings).filter(line => line.contains("night share"))
    == List.filled(
      Int(is_withheld),
      "Lion's night share rests too much on one visit, so it isn't given",
    )
}

test "with whole dates, it's a count by each date's own sun, however long a part's nights are" (
  sun: [SunRow; 3],
  first: Second,
  others: List<Second>,
) {
  moments = Set.of([first] + others).keys()
  source = survey.read_csv(
    "camera,species,time\n" + moments.map(moment => "A,Lion,{stamp(moment)}\n").join(""),
    sun_file(sun),
    "camera,start,end\nA,{stamp(0)},{stamp(3 * day)}\nB,{stamp(day)},{stamp(2 * day)}",
    "part,camera,from,to\nAll,,,\nOne,,{local_time.date_of(first)},{local_time.date_of(first)}",
  )
  parts = activity.analyze(source, settings).parts
  for index, own in [moments, moments.filter(moment => moment / day == first / day)] {
    by_night = own.count(moment => {
      moment % day < sun[moment / day].sunrise or moment % day >= sun[moment / day].sunset
    })

    expect parts[index].species[0].night_share
      == :percent((200 * by_night + own.size) / (2 * own.size))
  }
}

test "a camera may work on the calendar's first and last dates" {
  date = each("0000-01-01", "9999-12-31")
  source = survey.read_csv(
    "camera,species,time\nA,Lion,{date} 03:00\nA,Lion,{date} 12:00",
    "date,sunrise,sunset\n{date},06:00,18:00",
    "camera,start,end\nA,{date} 00:00,{date} 23:59:59",
  )
  expect activity.analyze(source, settings).whole.species[0].night_share == :percent(50)
}

// A fourth camera works all three dates, so that there's a share to compare.
fn shares(sample: Sample, pieces: [Piece], smoothing: Smoothing, only: [Text] = []) -> List<Share> {
  var findings = activity.analyze(sample.survey(pieces, has_steady_camera: true), Settings {
    ..sample.settings(),
    smoothing,
    wants_night_share: true,
  })

  if not only.is_empty() { findings.keep_only(only) }
  findings.shown().flat_map(
    clocks => clocks.species.filter(one => one.name == "kudu").map(one => one.night_share)
  )
}

test "neither the smoothing nor the choice of species changes a share" (
  sample: Sample,
  pieces: [Piece; 2],
  other: Smoothing,
) {
  expect shares(sample, pieces, sample.smoothing) == shares(sample, pieces, other, ["kudu"])
}
