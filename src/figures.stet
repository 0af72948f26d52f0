// Writes the chart's figures as CSV, with a row for each card.
import ./activity { Clocks, Findings, Settings }
import ./comparisons
import ./effort { slot_length }
import ./local_time { hour, hours_and_minutes }
import ./pairs

const header = "part,species,other_part,other_species,visits,hours,peak,overlap,doubtful"

data Row {
  part: Str,
  species: Str,
  other_part: Str = "",
  other_species: Str = "",
  visits: Text = "",
  hours: Text = "",
  peak: Text = "",
  overlap: Text = "",
  is_doubtful: Bool,
  night_share: Text = "",
}

fn Row.line(self, has_night_column: Bool) -> Text {
  names = [@part, @species, @other_part, @other_species].map(name => quoted(name)).join(",")
  doubtful = if @is_doubtful { "yes" } else { "no" }
  cells = "{names},{@visits},{@hours},{@peak},{@overlap},{doubtful}"
  if has_night_column { "{cells},{@night_share}\n" } else { "{cells}\n" }
}

// The csv library would also quote a name that starts with a byte-order mark.
fn quoted(cell: Str) -> Text {
  needs_quotes = cell.bytes.any(byte => byte is ',' | '"' | '\n' | '\r')
  if needs_quotes { "\"{cell.replace("\"", "\"\"")}\"" } else { cell }
}

// Keeps one decimal, and rounds halves up.
fn as_hours(seconds: Int) -> Text {
  tenths = (seconds + hour / 20) / (hour / 10)
  "{tenths / 10}.{tenths % 10}"
}

fn add_clocks(edit text: Text, clocks: Clocks, settings: Settings) {
  part = clocks.part_name else ""
  for one in clocks.species {
    peak_slot = one.curve?.timed_peak_slot(settings.smoothing)
    row = Row {
      part,
      species: one.name,
      visits: "{one.visits.size}",
      hours: as_hours(clocks.watched.total()),
      peak: peak_slot.map(slot => hours_and_minutes(slot * slot_length)) else "",
      is_doubtful: one.is_doubtful,
      night_share: one.night_share.percentage().map(percent => "{percent}") else "",
    }

    text.add(row.line(settings.wants_night_share))
  }

  for pair in pairs.compare(clocks.species) {
    row = Row {
      part,
      species: clocks.species[pair.first].name,
      other_part: part,
      other_species: clocks.species[pair.second].name,
      overlap: pair.overlap.percentage(),
      is_doubtful: pair.is_doubtful,
    }

    text.add(row.line(settings.wants_night_share))
  }
}

pub fn write(findings: Findings) -> Text {
  has_night_column = findings.settings.wants_night_share
  var text = if has_night_column { "{header},night\n" } else { "{header}\n" }
  for clocks in findings.shown() { add_clocks(edit text, clocks, findings.settings) }

  for one in comparisons.list(findings) {
    row = Row {
      part: findings.part_name(one.first),
      species: one.name(findings),
      other_part: findings.part_name(one.second),
      other_species: one.name(findings),
      overlap: one.overlap(findings).percentage(),
      is_doubtful: one.is_doubtful(findings),
    }

    text.add(row.line(has_night_column))
  }

  text
}
