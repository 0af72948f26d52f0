import csv
import ./activity { Settings }
import ./curves { Smoothing }
import ./effort { Slot, slot_count }
import ./helpers { at, clock, daily, findings_of, stamp }
import ./local_time { day, minute }
import ./warnings

test "hours have one decimal and no commas, and halves are rounded up" {
  expect [1, 179, 180, 539, 540, 3600, 4500, 36_000_000].map(seconds => as_hours(seconds))
    == ["0.0", "0.0", "0.1", "0.1", "0.2", "1.0", "1.3", "10000.0"]
}

test "a cell is quoted only if it holds a comma, a quote or a line break" {
  expect ["a,b", "a\"b", "a\nb", "a\rb"].map(cell => quoted(cell))
    == ["\"a,b\"", "\"a\"\"b\"", "\"a\nb\"", "\"a\rb\""]
  plain = each("", "a b", "a;b", "a\tb", "Élan's", "\u{feff}Lion")
  expect quoted(plain) == plain
}

test "any names read back as they were written" (names: [Text; 4]) {
  [part, species, other_part, other_species] = names
  row = Row { part, species, other_part, other_species, is_doubtful: true }
  expect csv.rows("{header}\n{row.line(has_night_column: false)}", ',')[1..]
    == [[part, species, other_part, other_species, "", "", "", "", "yes"]]
}

test "a survey with no sightings has only the header" {
  expect write(findings_of("")) == "{header}\n"
}

test "of two slots that tie for the peak, the earlier is given" (smoothing: Smoothing) {
  for slot in [0, 1, 100, slot_count - 2] {
    times = [slot, slot + 1].map(one => hours_and_minutes(one * slot_length))
    sightings = times.map(time => daily("Kudu", time, 3)).join("")
    findings = findings_of(sightings, settings: Settings { gap: 0, smoothing, min_visits: 1 })
    expect write(findings) == "{header}\n,Kudu,,,6,720.0,{times[0]},,no\n"
  }
}

test "a tie across midnight goes to 00:00, and a peak that's barely higher isn't a tie" {
  (first, second, third, peak) =
    each(("23:55", "00:00", "", "00:00"), ("02:00", "12:00", "16:30", "12:00"))
  sightings = [first, second, third].filter(time => time != "").map(time => daily("Kudu", time, 20))
  expect write(findings_of(sightings.join(""), settings: Settings { gap: 0 })).contains(",{peak},")
}

// A camera works once, for `slots` more than the one that it starts in, and maybe past midnight. A
// lion comes in one of them.
data Watch { start: Slot, slots: Slot, visit: Slot }

fn Watch.visit_slot(self) -> Int { @start + @visit % (@slots + 1) }

fn Watch.findings(self, smoothing: Smoothing) -> Findings {
  [start, end, visit] = [@start, @start + @slots + 1, @visit_slot()].map(
    slot => stamp(at("2026-06-01 00:00") + slot * slot_length)
  ) else panic("there are three")
  settings = Settings { smoothing, min_visits: 1 }
  findings_of("North,Lion,{visit}", "camera,start,end\nNorth,{start},{end}", settings: settings)
}

fn peak_in(findings: Findings) -> Int? {
  cell = csv.rows(write(findings), ',')[1][6]
  if cell == "" { none } else { clock(cell) }
}

fn minutes_between(a: Int, b: Int) -> Int {
  min((a - b).floor_mod(day), (b - a).floor_mod(day)) / minute
}

test "a peak that's given is near the time at which the animal comes" (
  start: Slot,
  slots: Slot,
  smoothing: Smoothing,
) {
  // A peak slides furthest when the visit is a little way in from either end of the watching.
  inset = min(smoothing * 3 / 4 * minute / slot_length, slots)
  for visit in [inset, slots / 2, slots - inset] {
    if peak_in(Watch { start, slots, visit }.findings(smoothing)) is some(peak) {
      expect minutes_between(peak, (start + visit) * slot_length) <= smoothing / 2 + 5
    }
  }
}

test "a peak is blank, with a warning, just when it's within the smoothing of a hatched slot" (
  watch: Watch,
  smoothing: Smoothing,
) {
  findings = watch.findings(smoothing)
  curve = findings.whole.species[0].curve else panic("one visit is enough")
  highest = curve.earliest_peak_slot() * slot_length
  hatched = List.filled_by(slot_count - 1 - watch.slots, index => watch.start - 1 - index)
  is_near = hatched.any(slot => minutes_between(slot * slot_length, highest) <= smoothing)

  expect peak_in(findings) == if is_near { none } else { some(highest) }
  expect warnings.for_standard_error(findings)
    == List.filled(Int(is_near), "Lion's peak is too near unwatched hours to be timed")
}

test "exactly the smoothing away counts as near, on either side and across midnight" {
  (start, slot) = each((1, 1 + 8), (280, 280 + 8), (100, 100 + 278), (4, 4 + 278))

  // One slot is hatched, 45 minutes from the visit.
  watch = Watch { start, slots: slot_count - 2, visit: slot - start }
  expect peak_in(watch.findings(45)) is none
  expect peak_in(watch.findings(44)) == slot % slot_count * slot_length
}
