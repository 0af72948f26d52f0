// The proofs stop at the findings. These tests measure the finished SVG, with none of the code that
// drew it, and compare it with them.
import csv
import math { tau }
import ./activity { Clocks, Findings, MinVisits, Settings }
import ./chart
import ./comparisons
import ./curves { Curve }
import ./effort { slot_count, slot_length }
import ./figures
import ./helpers { area_of, paths_of }
import ./local_time { day, hour, minute }
import ./samples { PairSample, Pictures, Piece, Sample, Shift }
import ./sun { Daylight, SunTime }
import ./survey
import ./warnings

data Dot { x: F64, y: F64 }

fn Dot.at(seconds: Int, radius: F64) -> Dot {
  angle = tau * F64(seconds) / F64(day)
  Dot { x: -radius * angle.sin(), y: radius * angle.cos() }
}

// The SVG's numbers have at least two decimals.
fn Dot.is_at(self, other: Dot) -> Bool {
  (@x - other.x).abs() < 0.006 and (@y - other.y).abs() < 0.006
}

// Returns how far around the clock it is, to the nearest `unit` of seconds.
fn Dot.time_in(self, unit: Int) -> Int {
  units = ((-@x).atan2(@y) / tau * F64(day / unit)).round()
  (units.to_int() else panic("that's an angle")).floor_mod(day / unit)
}

// Returns the points of each piece of a path, where all its arcs run clockwise around the face.
fn pieces_of(path: Str) -> List<List<Dot>> {
  plain = path.replace("A108,108 0 0 1", "").replace("L", " ").replace("Z", "")
  plain.split('M').filter(piece => not piece.is_empty()).map(piece => piece.words().map(word => {
    (x, some(y)) = word.cut(',') else panic("a point has two numbers")
    Dot { x: x.to_float() else panic("x is a number"), y: y.to_float() else panic("y is a number") }
  }))
}

// The hours watched come first, then the species, and then the pairs.
fn cards_of(svg: Str) -> List<Text> {
  svg.split_text("text-anchor=\"middle\">\n").list()[1..].map(card => "{card}")
}

fn between(text: Str, before: Str, after: Str) -> List<Text> {
  text.split_text(before).list()[1..].map(piece => "{piece.cut_text(after).0}")
}

// Returns where the first `translate` puts its element.
fn position_of(element: Str) -> Dot { pieces_of(between(element, "translate(", ")")[0])[0][0] }

// A card hangs from the middle of its top.
fn card_tops(svg: Str) -> List<Dot> {
  svg.lines().filter(line => line.ends_with(`text-anchor="middle">`)).map(line => position_of(line))
}

fn page_size(svg: Str) -> Dot {
  pieces_of(between(svg, `viewBox="0 0 `, `"`)[0].replace(" ", ","))[0][0]
}

fn names_on(card: Str) -> List<Text> {
  between(card, "<tspan", "</tspan>").map(span => "{span.cut('>').1 else ""}")
}

fn expect_line(path: Str, curve: Curve, peak: F64) {
  pieces = pieces_of(path)
  dots = pieces.flat_map(piece => piece)
  for slot, value in curve.values {
    rate = value else continue
    middle = Dot.at(slot * slot_length + slot_length / 2, 92.0 * (rate / peak).sqrt())
    expect dots.any(dot => dot.is_at(middle))
  }

  // It never enters an hour without a value. Near the middle, a point's hour can't be told.
  for dot in dots.filter(dot => dot.x.hypot(dot.y) > 5.0) {
    half_slots = dot.time_in(slot_length / 2)
    expect curve.values[half_slots / 2] is not none
      or curve.values[(half_slots - 1).floor_div(2).floor_mod(slot_count)] is not none
  }

  // It breaks once for each such gap, and nowhere else.
  var gaps = 0
  for slot, value in curve.values {
    if value is not none and curve.values[(slot + 1) % slot_count] is none { gaps += 1 }
  }

  expect pieces.size == max(gaps, 1) and path.contains("Z") == (gaps == 0)
}

fn expect_ticks(path: Str, visits: [SunTime], anchors: Daylight) {
  ticks = pieces_of(path).map(tick => tick[1].time_in(1))
  expect ticks.all(tick => visits.any(visit => visit == tick))

  // Each visit has one tick in its own minute, and on its own side of sunrise and sunset.
  Daylight { sunrise, sunset } = anchors
  for visit in visits {
    expect ticks.count(tick => {
      tick / minute == visit / minute and (sunrise <= tick < sunset) == (sunrise <= visit < sunset)
    }) == 1
  }
}

fn expect_hatching(path: Str, is_unwatched: fn(Int) -> Bool) {
  var hatched = List<Int>()
  for wedge in pieces_of(path) {
    var slot = wedge[0].time_in(slot_length)
    while slot != wedge[2].time_in(slot_length) {
      hatched.push(slot)
      slot = (slot + 1) % slot_count
    }
  }

  for slot in 0..slot_count {
    expect hatched.count(each => each == slot) == Int(is_unwatched(slot))
  }
}

test "exactly the hours that weren't watched are hatched" (sample: PairSample) {
  findings = sample.findings()
  [path] = paths_of(chart.draw(findings), "unwatched") else panic("the cards share one face")
  expect_hatching(path, slot => findings.whole.watched.seconds[slot] == 0)
}

test "the suns, the day and the night are at the survey's sunrise and sunset" (sample: PairSample) {
  findings = sample.findings()
  Daylight { sunrise, sunset } = findings.anchors
  face = between(chart.draw(findings), "<g id=\"face\">", "</defs>")[0]
  suns = between(face, "translate(", ")").map(place => pieces_of(place)[0][0])
  expect suns.size == 2
  expect suns[0].is_at(Dot.at(sunrise, 112.0)) and suns[1].is_at(Dot.at(sunset, 112.0))

  for (color, start, end) in [("#fff6d9", sunrise, sunset), ("#dde3f0", sunset, sunrise + day)] {
    line = face.lines().first_where(line => line.contains(color)) else panic("it's drawn")
    [wedge] = pieces_of(between(line, " d=\"", "\"")[0]) else panic("it's one wedge")
    for index, seconds in [start, (start + end) / 2, end] {
      expect wedge[index].is_at(Dot.at(seconds, 108.0))
    }
  }
}

test "every card has the face, and a place of its own on the page" (sample: PairSample) {
  svg = chart.draw(sample.findings())
  cards = cards_of(svg)
  expect cards.all(card => card.contains(`<use href="#face"/>`))
  for name in between(svg, "url(#", ")") { expect svg.contains(`<pattern id="` + name + `"`) }

  // A card is 300 by 356.
  page = page_size(svg)
  tops = card_tops(svg)
  expect tops.size == cards.size
  for index, top in tops {
    expect 150.0 <= top.x <= page.x - 150.0 and 0.0 <= top.y <= page.y - 356.0
    expect tops[..index].all(other => (other.x - top.x).abs() >= 300.0 or top.y - other.y >= 356.0)
  }
}

test "the first card shows the hours watched" (sample: PairSample) {
  findings = sample.findings()
  var seconds = Curve { values: [none; slot_count] }
  for slot, amount in findings.whole.watched.seconds {
    if amount > 0 { seconds.values[slot] = F64(amount) }
  }

  card = cards_of(chart.draw(findings))[0]
  expect_line(paths_of(card, "curve")[0], seconds, seconds.peak())
}

// Takes the cards of the whole survey, or of one part.
fn expect_species(cards: [Text], clocks: Clocks, anchors: Daylight, min_visits: MinVisits) {
  for index, one in clocks.species {
    card = cards[1 + index]
    expect names_on(card) == [one.name] and card.contains(">{one.visits.size.with_noun("visit")}<")

    expect_ticks(paths_of(card, "ticks")[0], one.visits, anchors)

    lines = paths_of(card, "curve")
    expect lines.size == Int(one.visits.size >= min_visits)
    expect lines.size == Int(one.curve is not none)
    if one.curve is some(curve) { expect_line(lines[0], curve, curve.peak()) }
  }
}

test "each species' card has its own name, count, ticks and curve" (
  sample: PairSample,
  min_visits: MinVisits,
) {
  findings = sample.findings(min_visits)
  expect_species(cards_of(chart.draw(findings)), findings.whole, findings.anchors, min_visits)
}

fn expect_shading(card: Str) {
  caption = between(card, "font-weight=\"bold\">", "% overlap")[0]
  printed = caption.to_float() else panic("that's a number")
  shaded = area_of(paths_of(card, "shared")[0])
  for whole in paths_of(card, "area") {
    expect (100.0 * shaded / area_of(whole)).is_near(printed, 1.0)
  }
}

fn expect_pairs(findings: Findings) { expect_pairs_in(chart.draw(findings), findings.whole) }

fn expect_pairs_in(svg: Str, clocks: Clocks) {
  cards = cards_of(svg)[1 + clocks.species.size..].map(card => card)
  with_curves = clocks.species.count(one => one.curve is not none)
  expect cards.size == with_curves * (with_curves - 1) / 2
  expect Set.of(cards.map(card => names_on(card).sorted())).size == cards.size

  for card in cards {
    shares = names_on(card).map(name => {
      one = clocks.species.first_where(one => one.name == name) else panic("that's a species")
      (one.curve else panic("only species with curves are paired")).shares()
    })

    lines = paths_of(card, "curve")
    expect shares.size == 2 and lines.size == 2
    peak = max(shares[0].peak(), shares[1].peak())
    for index, line in lines { expect_line(line, shares[index], peak) }
    expect between(card, "fill=\"none\" stroke=\"", "\"")
      == between(card, "<tspan font-weight=\"bold\" fill=\"", "\"")

    expect between(card, "<g stroke-dasharray=", "</g>").map(part => paths_of(part, "curve"))
      == [[lines[1]]]
    opacities = between(card, `fill-opacity="`, `"`)
      .map(text => text.to_float() else panic("that's a number"))
    expect opacities[0] > 0.5 and opacities[1..].all(opacity => opacity < 0.25)

    expect_shading(card)
  }
}

test "each pair's card has both curves in their colors, and shades the overlap that it prints" (
  sample: PairSample,
) {
  expect_pairs(sample.findings())
}

// A line reaches at most 0.92 of its size above its baseline, and 0.22 below. The clock's lowest
// label ends at 306.
fn expect_lines_apart(card: Str, height: F64) {
  var bottom = 306.0
  for line in card.lines().filter(line => line.starts_with("<text y="))[1..] {
    y = between(line, `y="`, `"`)[0].to_float() else panic("that's a number")
    size = between(line, `font-size="`, `"`)[0].to_float() else panic("that's a number")
    expect y - 0.92 * size >= bottom
    bottom = y + 0.22 * size
  }

  expect bottom <= height
}

fn expect_marks(findings: Findings) {
  svg = chart.draw(findings)
  doubtful = findings.whole.species.filter(one => one.is_doubtful).map(one => one.name)
  marked = cards_of(svg).filter(card => names_on(card).any(name => doubtful.has(name)))
  expect svg.count("may reflect") == marked.size

  for card in marked {
    expect card.contains(`fill="#a8321a">may reflect the cameras' hours</text>`)
    expect_lines_apart(card, height: 356.0)
  }
}

test "exactly the cards with a doubtful species are marked, clear of all else" (
  sample: PairSample,
) {
  expect_marks(sample.findings())
}

test "a pair is marked if its first species is doubtful, or its second, or both" {
  cameras = """
    camera,start,end
    Day,2026-06-01 06:00,2026-06-01 18:00
    Night,2026-06-01 18:00,2026-06-02 06:00
    """
  var sightings = ""
  for name in ["Bat", "Eland", "Kudu", "Lion"] {
    second = if name == "Bat" or name == "Lion" {
      "Night,{name},2026-06-01 20:00"
    } else {
      "Day,{name},2026-06-01 16:00"
    }

    sightings.add("Day,{name},2026-06-01 12:00\n{second}\n")
  }

  findings = helpers.findings_of(sightings, cameras, settings: Settings { min_visits: 2 })
  expect findings.whole.species.map(one => one.is_doubtful) == [false, true, true, false]
  expect_marks(findings)
}

// With its points rounded to two decimals, this printed 93% and shaded 94.06%.
test "a curve that's one thin wedge still shades what it prints" {
  both: Pictures = [(:kudu, 2), (:eland, 2)]
  noon = 12 * hour
  sample = PairSample {
    first: (Shift { start: noon + 1799, length: 62 }, both),
    others: [
      (Shift { start: noon + 2, length: 8 }, [(:kudu, 2), (:kudu, 3)]),
      (Shift { start: noon + 2, length: 996 }, both),
      (Shift { start: noon + 12_292, length: 2 }, both),
    ],
    sun: [
      Daylight { sunrise: noon + 57, sunset: noon + 58 },
      Daylight { sunrise: noon, sunset: noon + 1 },
    ],
    smoothing: 5,
  }

  expect_pairs(sample.findings())
}

test "a visit just after sunrise is ticked in the day, and one just after sunset in the night" {
  source = survey.read_csv(
    "camera,species,time\nPan,Dove,2026-06-01 06:00:55\nPan,Bat,2026-06-01 18:00:55",
    "date,sunrise,sunset\n2026-06-01,06:00:50,18:00:50",
    "camera,start,end\nPan,2026-06-01 00:00,2026-06-02 00:00",
  )
  svg = chart.draw(activity.analyze(source, Settings {}))
  [bat, dove] = paths_of(svg, "ticks").map(path => pieces_of(path)[0][1].time_in(1))
    else panic("there are two species")
  expect dove >= helpers.clock("06:00:50") and bat >= helpers.clock("18:00:50")
}

// Helvetica Bold's widths, which are Arial's too, in thousandths of the font's size.
const letter_widths: List<(Int, Text)> = [
  (278, " Iijl"),
  (333, "-ft"),
  (389, "r"),
  (500, "z"),
  (556, "Jaceksvxy"),
  (611, "FLTZbdghnopqu"),
  (667, "EPSVXY"),
  (722, "ABCDHKNRU"),
  (778, "GOQw"),
  (833, "M"),
  (889, "m"),
  (944, "W"),
]

fn width_of(text: Str) -> F64 {
  thousandths = text.bytes.sum(letter => {
    (letter_widths.first_where(row => row.1.bytes.has(letter)) else panic("it's listed")).0
  })

  F64(thousandths) / 1000.0
}

// Cards are 300 apart, and their titles need some space between them.
fn expect_titles_fit(names: [Str]) {
  sightings = names.map(name => helpers.daily(name, "12:00", 1)).join("")
  svg = chart.draw(helpers.findings_of(sightings, settings: Settings { min_visits: 1 }))
  for card in cards_of(svg) {
    size = between(card, "font-size=\"", "\"")[0].to_float() else panic("that's a number")
    expect size * width_of(names_on(card).join(" and ")) <= 290.0
  }
}

test "a pair's names in capitals stay on their own card" {
  expect_titles_fit(["CHACMA BABOON", "COMMON WARTHOG"])
}

type Letter = Ascii where it is 'A'..='Z' | 'a'..='z' | ' ' | '-'

test "any names stay on their own card" (first: List<Letter>, second: List<Letter>, repeats: u8) {
  [a, b] = [first, second].map(letters => {
    letters.map(letter => "{Char(letter)}").join("").repeat(Int(repeats) % 40)
  }) else panic("there are two")

  expect_titles_fit(["a{a}", "b{b}"])
}

// Returns what's drawn under each large heading, which is a part's name or the comparisons'
// heading.
fn sections_of(svg: Str) -> List<Text> {
  svg.split_text(`font-size="26" fill="#2a2722">`).list()[1..].map(section => "{section}")
}

// Returns the hatching of the face that a card uses.
fn hatching_of(card: Str, svg: Str) -> Text {
  [id] = between(card, `<use href="#`, `"`) else panic("a card has one face")
  [face] = between(svg, "<g id=\"{id}\">", "</defs>") else panic("it's defined once")
  paths_of(face, "unwatched")[0]
}

fn colors_on(card: Str) -> List<Text> { between(card, `<tspan font-weight="bold" fill="`, `"`) }

test "each part has its own name, hatching, species, pairs and marks" (
  sample: Sample,
  pieces: [Piece; 3],
) {
  findings = sample.findings(pieces)
  svg = chart.draw(findings)
  sections = sections_of(svg)
  for index, clocks in findings.parts {
    expect sections[index].cut('<').0 == clocks.part_name
    cards = cards_of(sections[index])
    doubtful = clocks.species.filter(one => one.is_doubtful).map(one => one.name)
    for card in cards {
      expect_hatching(hatching_of(card, svg), slot => clocks.watched.seconds[slot] == 0)
      expect card.contains("may reflect") == names_on(card).any(name => doubtful.has(name))
    }

    expect_species(cards, clocks, findings.anchors, sample.min_visits)
    expect_pairs_in(sections[index], clocks)
  }
}

test "in every part, a species has the color that it has without parts" (
  sample: Sample,
  pieces: [Piece; 3],
) {
  var colors = Map<Text, Text>()
  for card in cards_of(chart.draw(sample.findings([])))
      + cards_of(chart.draw(sample.findings(pieces))) {
    for index, name in names_on(card) {
      expect colors.get_or_insert(name, colors_on(card)[index]) == colors_on(card)[index]
    }
  }
}

test "a comparison draws and keys both curves, hatches the rest, and shades what it prints" (
  sample: Sample,
  pieces: [Piece; 4],
) {
  findings = sample.findings(pieces)
  svg = chart.draw(findings)
  cards = cards_of(sections_of(svg).last() else "")
  listed = comparisons.list(findings)
  expect cards.size == listed.size

  for index, one in listed {
    card = cards[index]
    (first, second) = (findings.parts[one.first], findings.parts[one.second])
    expect names_on(card) == [findings.whole.species[one.species].name]
    expect card.contains("may reflect") == one.is_doubtful(findings)
    expect_hatching(hatching_of(card, svg), slot => {
      first.watched.seconds[slot] == 0 or second.watched.seconds[slot] == 0
    })

    overlap = one.overlap(findings)
    lines = paths_of(card, "curve")
    peak = max(overlap.first.peak(), overlap.second.peak())
    expect_line(lines[0], overlap.first, peak)
    expect_line(lines[1], overlap.second, peak)
    expect_shading(card)
    expect between(card, ` stroke="`, `"`) == List.filled(4, colors_on(card)[0])

    // Only the second part's key and its curve are dashed.
    keys = between(card, `<g class="key"`, "</text>")
    expect keys.map(key => key.cut_last('>').1) == [first.part_name, second.part_name]
    expect keys.map(key => key.contains("dasharray")) == [false, true]
    expect between(card, "<g stroke-dasharray=", "</g>").map(part => paths_of(part, "curve"))
      == [[], [lines[1]]]
  }
}

test "the table has a row for each card, in the same order and with the same figures" (
  sample: Sample,
  pieces: List<Piece>,
) {
  findings = sample.findings(pieces)
  cards = cards_of(chart.draw(findings)).filter(card => names_on(card) != ["Hours watched"])
  (rows, warned) = (csv.rows(figures.write(findings), ','), warnings.for_standard_error(findings))
  expect rows.size == 1 + cards.size
  for index, card in cards {
    [part, species, other_part, other_species, visits, _, peak, overlap, doubtful] =
      rows[1 + index] else panic("a row has nine cells")
    expect card.contains("may reflect") == (doubtful == "yes")
    untimed = "{if part == "" { "" } else { "{part}: " }}{species}'s peak is too near"
    is_untimed = overlap == "" and warned.any(line => line.starts_with(untimed))
    expect paths_of(card, "curve").size
      == Int(peak != "") + Int(is_untimed) + 2 * Int(overlap != "")
    expect card.contains(if overlap == "" { ">{visits} visit" } else { ">{overlap}% overlap<" })
    expect names_on(card) == Set.of([species, other_species].filter(name => name != "")).keys()
    if species == other_species {
      expect card.contains(">{part}<") and card.contains(">{other_part}<")
    }
  }
}

test "any parts' names stay on their own card, and comparisons don't run into each other" (
  letters: List<Letter>,
  repeats: u8,
) {
  name = "a" + letters.map(letter => "{Char(letter)}").join("").repeat(Int(repeats) % 40) + "a"
  svg = chart.draw(
    helpers.findings_of(helpers.daily("Kudu", "12:00", 20), parts: "b,,,\n{name},,,\nc,,,\nd,,,")
  )
  for key in between(svg, `<g class="key"`, "</text>") {
    start = position_of(key).x
    size = between(key, `font-size="`, `"`)[0].to_float() else panic("that's a number")
    expect start - 28.0 >= -145.0
    expect start + 8.0 + size * width_of(key.cut_last('>').1 else "") <= 145.0
  }

  // A comparison's card is 394 high, and six of them make two rows.
  page = page_size(svg)
  tops = card_tops(svg)
  last = tops.last_items(6)
  expect last[4].y - last[0].y >= 394.0 and page.y - last[5].y >= 394.0
}

fn with_night(sample: Sample, pieces: [Piece], wants_night_share: Bool = true) -> Findings {
  source = sample.survey(pieces, has_steady_camera: true)
  activity.analyze(source, Settings { ..sample.settings(), wants_night_share })
}

test "each card has the share by night that's in its row, or neither has one" (
  sample: Sample,
  pieces: List<Piece>,
) {
  findings = with_night(sample, pieces)
  cards = cards_of(chart.draw(findings)).filter(card => names_on(card) != ["Hours watched"])
  rows = csv.rows(figures.write(findings), ',')[1..]
  expect rows.size == cards.size
  for index, card in cards {
    [_, _, _, other_species, _, _, _, _, _, night] = rows[index] else panic("a row has ten cells")
    expect card.count("by night") == Int(night != "")
    if night != "" {
      expect other_species == "" and card.contains(">{night}% by night<")
    }
  }

  expect rows.filter(row => row[3] == "").map(row => row[9].to_int())
    == findings.shown().flat_map(clocks => clocks.species.map(one => one.night_share.percentage()))
}

// Returns what a card draws, apart from its share by night and where its mark of doubt stands.
fn besides_night(card: Str) -> List<Text> {
  lines = card.cut_text("</text>\n</g>\n").0.lines().filter(line => not line.contains("by night"))
  lines.map(line => line.replace("</text>", "").replace(`y="371"`, `y="353"`))
}

test "--night changes no other figure, on a card or in the table" (
  sample: Sample,
  pieces: [Piece; 2],
) {
  (plain, findings) = (with_night(sample, pieces, false), with_night(sample, pieces))
  expect cards_of(chart.draw(findings)).map(card => besides_night(card))
    == cards_of(chart.draw(plain)).map(card => besides_night(card))
  expect figures.write(findings).lines().map(line => line.cut_last(',').0)
    == figures.write(plain).lines()
}

test "the share by night is clear of the other lines, the mark of doubt and the next card" {
  var sightings = "", cameras = "camera,start,end\nDam,2026-06-01 00:00,2026-06-02 00:00\n"
  cameras.add("North,2026-06-01 06:00,2026-06-01 18:00")
  for name in ["A", "B", "C", "D", "E", "F", "G"] {
    sightings.add("{if name == "A" { "Dam" } else { "North" }},{name},2026-06-01 12:00\n")
  }

  settings = Settings { min_visits: 1, wants_night_share: true }
  svg = chart.draw(helpers.findings_of(sightings, cameras, settings: settings))
  tops = card_tops(svg)
  cards = cards_of(svg)[1..8]
  expect cards.all(card => card.contains("% by night"))
    and cards.any(card => card.contains("may reflect"))

  // There are four cards to a row.
  for card in cards { expect_lines_apart(card, height: tops[4].y - tops[0].y) }
}
