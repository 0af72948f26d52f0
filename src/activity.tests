import ./helpers { all_june, clock, daily, findings_of }
import ./local_time { hour }
import ./warnings

fn Findings.only_curve(self) -> Curve { @whole.species[0].curve else panic("it has enough visits") }

test "a curve needs enough visits, however many pictures there are" {
  findings = findings_of(daily("Zebra", "10:00", 20) + daily("Lion", "22:00", 19).repeat(5))
  expect findings.whole.species.map(one => (one.name, one.visits.size, one.curve is not none))
    == [("Zebra", 20, true), ("Lion", 19, false)]
}

test "a picture from outside working hours is left out, and doesn't swallow the next visit" {
  findings = findings_of(
    "North,Lion,2026-06-01 09:59\nNorth,Lion,2026-06-01 10:01\nNorth,Ranger,2026-06-01 12:00",
    "camera,start,end\nNorth,2026-06-01 10:00,2026-06-01 12:00",
  )
  expect findings.left_out == 2
  expect findings.whole.species.map(one => one.visits) == [[clock("10:01")], []]
}

test "a burst is one visit, even if it runs through a break in its camera's listed hours" {
  cameras = """
    camera,start,end
    North,2026-06-01 00:00,2026-06-01 10:10
    North,2026-06-01 10:50,2026-06-02 00:00
    """
  sightings = ["10:00", "10:20", "10:40", "11:00"].map(time => daily("Elephant", time, 1))
  findings = findings_of(sightings.join(""), cameras)
  expect findings.whole.species[0].visits == [clock("10:00")]
  expect findings.left_out == 2
}

test "names that look the same on the chart are one species" {
  spellings = ["Brown hyena", "Brown  hyena", "Brown\u{a0}hyena", "Brown hyena\u{200b}"]
  findings = findings_of(spellings.map(name => daily(name, "22:00", 1)).join(""))
  expect findings.whole.species.map(one => one.visits.size) == [1]
}

test "an animal that comes at sunrise is always at the sunrise mark" {
  var sightings = ""
  for index in 0..30 {
    sunrise = local_time.hours_and_minutes(6 * hour - index * 4 * minute)
    sightings.add("North,Dove,2026-06-{(index + 1).zero_pad(2)} {sunrise}\n")
  }

  expect findings_of(sightings, shift: 4).whole.species[0].visits == List.filled(30, clock("05:02"))
}

test "a camera that's listed twice isn't counted twice" {
  findings = findings_of("", all_june + "north,2026-06-10 00:00,2026-06-20 00:00\n")
  expect (findings.camera_count, findings.whole.watched.total()) == (1, 30 * 24 * hour)
}

// A night camera runs all month, and a day camera for the first `days`. Both see an animal that
// comes every ten minutes.
fn steady_animal(days: Int) -> Findings {
  var sightings = "", cameras = "camera,start,end\n"
  for index in 0..30 {
    date = "2026-06-{(index + 1).zero_pad(2)}"
    cameras.add("Night,{date} 00:00,{date} 06:00\nNight,{date} 18:00,{date} 23:59:59\n")
    if index < days { cameras.add("Day,{date} 06:00,{date} 18:00\n") }
    for moment in 0..24 * hour by 10 * minute {
      camera = if 6 * hour <= moment < 18 * hour { "Day" } else { "Night" }
      if camera == "Night" or index < days {
        sightings.add("{camera},Hare,{date} {local_time.hours_and_minutes(moment)}\n")
      }
    }
  }

  findings_of(sightings, cameras, settings: Settings { gap: 5 })
}

test "hours with fewer cameras, or none, don't look quieter" {
  days = each(0, 10, 30)
  rates = steady_animal(days).only_curve().known_values()
  expect rates.size == if days == 0 { 144 } else { 288 }

  // Visits fall in every other slot, which leaves a ripple where the watching changes.
  expect rates.all(rate => rate.is_near(6.0, 0.3))
}

// A kudu comes to one camera every ten minutes, day and night. A second camera works only at night,
// and sees it `times` as often. Returns the curve at midnight over the curve at noon.
fn kudu_night_over_day(times: Int) -> F64 {
  var sightings = ""
  for moment in 0..24 * hour by minute {
    time = "2026-06-01 {local_time.hours_and_minutes(moment)}"
    step = moment / minute % 10
    if step == 0 { sightings.add("Always,Kudu,{time}\n") }
    if step < times and not 6 * hour <= moment < 18 * hour { sightings.add("Night,Kudu,{time}\n") }
  }

  cameras = """
    camera,start,end
    Always,2026-06-01 00:00,2026-06-02 00:00
    Night,2026-06-01 00:00,2026-06-01 06:00
    Night,2026-06-01 18:00,2026-06-02 00:00
    """
  curve = findings_of(sightings, cameras, settings: Settings { gap: 0 }).only_curve()
  (curve.values[0] else panic("it was watched")) / (curve.values[144] else panic("it was watched"))
}

// README.md quotes these figures, as the limit of the correction for hours watched.
test "cameras are pooled, so a night camera only leaves a curve alone if it's as good a spot" {
  (times, ratio) = each((1, 1.0), (0, 0.5), (10, 5.5))
  expect kudu_night_over_day(times).is_near(ratio, 1e-6)
}

// README.md gives this as the worst case.
test "cameras are pooled, so an animal looks absent whenever its only camera is off" {
  sightings = List.filled_by(
    24,
    index => daily("Kudu", local_time.hours_and_minutes(6 * hour + index * 30 * minute), 1),
  )
  cameras = """
    camera,start,end
    North,2026-06-01 06:00,2026-06-01 18:00
    Elsewhere,2026-06-01 00:00,2026-06-02 00:00
    """
  findings = findings_of(sightings.join(""), cameras, settings: Settings { gap: 0 })
  expect findings.only_curve().values[0] is some(at_midnight) and at_midnight < 1e-6
  expect warnings.for_chart_header(findings).is_empty() and findings.whole.species[0].is_doubtful
}

const halves = "Early,,,2026-06-15\nLate,,2026-06-16,\n"

fn Clocks.counts(self) -> List<(Text, Int)> { @species.map(one => (one.name, one.visits.size)) }

test "a visit that runs past a part's last midnight isn't counted again in the next part" {
  sightings =
    "North,Kudu,2026-06-15 23:50\nNorth,Kudu,2026-06-16 00:10\nNorth,Lion,2026-06-16 00:00"
  expect findings_of(sightings, parts: halves).parts.map(clocks => clocks.counts())
    == [[("Kudu", 1), ("Lion", 0)], [("Lion", 1), ("Kudu", 0)]]
}

test "a part has the whole survey's sunrise mark, and its own count for a curve" {
  findings = findings_of(
    daily("Dove", "06:00", 20),
    shift: 4,
    settings: Settings { min_visits: 15 },
    parts: halves,
  )
  expect findings.parts[0].species[0].visits.first() == clock("05:02")
  expect findings.parts.map(clocks => clocks.species[0].curve is not none) == [true, false]
}

test "--species applies to every part" {
  var findings = findings_of(daily("Kudu", "10:00", 20) + daily("Lion", "22:00", 3), parts: halves)
  findings.keep_only(["lion"])
  expect findings.parts.map(clocks => clocks.counts()) == [[("Lion", 3)], [("Lion", 0)]]
}
