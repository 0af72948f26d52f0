import csv
import ./activity { Settings }
import ./curves { Smoothing }
import ./effort { slot_count }
import ./helpers { daily, findings_of }

test "hours have one decimal and no commas, and halves are rounded up" {
  expect [1, 179, 180, 539, 540, 3600, 4500, 36_000_000].map(seconds => as_hours(seconds))
    == ["0.0", "0.0", "0.1", "0.1", "0.2", "1.0", "1.3", "10000.0"]
}

test "a cell is quoted only if it holds a comma, a quote or a line break" {
  expect ["a,b", "a\"b", "a\nb", "a\rb"].map(cell => quoted(cell))
    == ["\"a,b\"", "\"a\"\"b\"", "\"a\nb\"", "\"a\rb\""]
  plain = each("", "a b", "a;b", "a\tb", "Élan's", "\u{feff}Lion")
  expect quoted(plain) == plain
}

test "any names read back as they were written" (names: [Text; 4]) {
  [part, species, other_part, other_species] = names
  row = Row { part, species, other_part, other_species, is_doubtful: true }
  expect csv.rows("{header}\n{row.line(has_night: false)}", ',')[1..]
    == [[part, species, other_part, other_species, "", "", "", "", "yes"]]
}

test "a survey with no sightings has only the header" {
  expect write(findings_of("")) == "{header}\n"
}

test "of two slots that tie for the peak, the earlier is given" (smoothing: Smoothing) {
  for slot in [0, 1, 100, slot_count - 2] {
    times = [slot, slot + 1].map(one => hours_and_minutes(one * slot_length))
    sightings = times.map(time => daily("Kudu", time, 3)).join("")
    findings = findings_of(sightings, settings: Settings { gap: 0, smoothing, min_visits: 1 })
    expect write(findings) == "{header}\n,Kudu,,,6,720.0,{times[0]},,no\n"
  }
}

test "a tie across midnight goes to 00:00, and a peak that's barely higher isn't a tie" {
  (first, second, third, peak) =
    each(("23:55", "00:00", "", "00:00"), ("02:00", "12:00", "16:30", "12:00"))
  sightings = [first, second, third].filter(time => time != "").map(time => daily("Kudu", time, 20))
  expect write(findings_of(sightings.join(""), settings: Settings { gap: 0 })).contains(",{peak},")
}
