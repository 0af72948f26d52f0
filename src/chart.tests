import ./figures
import ./helpers { area_of, daily, findings_of, paths_of }

test "a species with enough visits has a curve and ticks, and one with too few has only ticks" {
  svg = draw(findings_of(daily("Zebra", "12:00", 20) + daily("Lion", "00:00", 19)))
  expect paths_of(svg, "curve").size == 2  // The first is the hours watched.
  expect paths_of(svg, "ticks") == ["M0,-98L0,-107", "M0,77L0,107"]
  expect svg.contains(">20 visits<") and svg.contains(">19 visits<")
  expect svg.count("too few for a curve, which needs 20") == 1
}

test "the figures are the survey's" {
  svg = draw(findings_of(daily("Zebra", "12:00", 30) + daily("Zebra", "12:01", 30), shift: 2))
  expect svg.contains("2026-06-01 to 2026-06-30  ·  1 camera  ·  60 pictures  ·  30 visits")
  expect svg.contains("rises at 05:31 and sets at 18:29")
  expect svg.contains(">720 camera-hours<")
  expect svg.contains("ends after 30 minutes") and svg.contains("smoothed over 45 minutes")

  // One visit a day, in a bell 45 minutes wide, peaks at 1 / (0.75 * sqrt(2 pi)) an hour.
  expect svg.contains("peak: 53 per 100 camera-hours")
}

test "a pair's printed overlap is the shaded share of both areas" {
  // The zebras come at noon, and the kudus split their visits between noon and dusk.
  sightings = daily("Zebra", "12:00", 20) + daily("Kudu", "12:00", 10) + daily("Kudu", "18:00", 30)
  svg = draw(findings_of(sightings))
  expect svg.contains(">25% overlap<") and svg.contains("most in common around 12:00")

  [shaded] = paths_of(svg, "shared") else panic("there's one pair")
  for whole in paths_of(svg, "area").last_items(2) {
    expect (area_of(shaded) / area_of(whole)).is_near(0.25, 0.002)
  }
}

test "a pair has most in common where the lower curve peaks, however little that is" {
  sightings = daily("Zebra", "06:00", 27)
    + daily("Zebra", "12:00", 3)
    + daily("Kudu", "18:00", 27)
    + daily("Kudu", "12:00", 3)
  svg = draw(findings_of(sightings))
  expect svg.contains(">10% overlap<") and svg.contains("most in common around 12:00")
}

test "where rounding splits a tie, a pair's card has the highest slot, and the table the earliest" {
  sightings = ["Kudu", "Zebra"].map(name => daily(name, "09:00", 10) + daily(name, "10:05", 10))
  findings = findings_of(sightings.join(""))
  expect draw(findings).contains("most in common around 09:35")
  expect figures.write(findings).contains(",Kudu,,,20,720.0,09:30,")
}

test "a tick that's shared stands at the earliest of its visits" {
  sightings = "North,Lion,2026-06-01 00:00:50\nNorth,Lion,2026-06-02 00:00:00"
  expect paths_of(draw(findings_of(sightings)), "ticks") == ["M0,77L0,107"]
}

test "species that never meet have no overlap, and one with too few visits has no pair" {
  apart = draw(findings_of(daily("Zebra", "12:00", 20) + daily("Lion", "00:00", 20)))
  expect apart.contains(">0% overlap<") and apart.contains("almost no hours in common")

  too_few = draw(findings_of(daily("Zebra", "12:00", 20) + daily("Lion", "12:00", 19)))
  expect paths_of(too_few, "shared").is_empty() and too_few.contains("No pair of species")
}

test "pictures that were left out are mentioned" {
  expect draw(findings_of("North,Lion,2026-07-01 00:00")).contains("Left out: 1 picture from")
  expect not draw(findings_of("")).contains("Left out")
}

test "a name can't add markup, or characters that XML forbids" {
  svg = draw(findings_of(daily("<b>R&D\u{1}\u{ffff}", "12:00", 1)))
  expect svg.contains("&lt;b&gt;R&amp;D")
  expect not svg.contains("\u{1}") and not svg.contains("\u{ffff}")
}

test "a short survey's hours keep their fraction" {
  cameras = "camera,start,end\nNorth,2026-06-01 10:00,2026-06-01 12:15"
  expect draw(findings_of("", cameras)).contains(">2.25 camera-hours<")
}

test "with parts, the heading is the whole survey's, and a part's warning is under its name" {
  var cameras = "camera,start,end\nNorth,2026-06-12 12:00,2026-06-12 12:05\n"
  for date in 10..22 {
    cameras.add("North,2026-06-{date} 18:00,2026-06-{date + 1} 06:00\n")
  }

  sightings = "North,Lion,2026-06-11 20:00\nNorth,Lion,2026-06-11 12:00"
  svg = draw(findings_of(sightings, cameras, parts: "Late,,2026-06-22,\n<Early>,,,2026-06-21"))

  [heading, late, early, ..] =
    svg.split_text(`font-size="26"`).list() else panic("it has two parts")
  expect heading.contains("2026-06-10 to 2026-06-22  ·  1 camera  ·  2 pictures  ·  1 visit<")
  expect heading.contains("Left out: 1 picture") and svg.count("Left out") == 1
  expect early.contains("Some hours were watched less") and svg.count("Some hours") == 1
  expect late.contains(">Late<")
    and late.contains(">6 camera-hours<")
    and late.contains(">0 visits<")
  expect early.contains(">&lt;Early&gt;<") and early.contains(">138 camera-hours<")
}

test "if there's no comparison, the last section says why" {
  cameras = """
    camera,start,end
    North,2026-06-01 06:00,2026-06-01 18:00
    South,2026-06-01 18:00,2026-06-02 06:00
    """
  (parts, reason) = each(
    ("All,,,", "only one part"),
    ("Day,North,,\nNight,South,,", "No two parts watched any of the same hours"),
    (
      "Day,North,,\nNight,South,,\nAll,,,",
      "No species has at least 20 visits in each of two parts",
    ),
  )
  expect draw(findings_of(daily("Kudu", "12:00", 1), cameras, parts: parts)).contains(reason)
}
