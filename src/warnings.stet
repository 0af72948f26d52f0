// Words the warnings, and says where each goes. Standard error has them all, and the chart has
// those about the pictures and the hours.
import ./activity { Activity, Clocks, Findings, Settings }
import ./curves

// Each part's lines come together, and begin with its name.
pub fn for_standard_error(findings: Findings) -> List<Text> {
  var lines = about_pictures(findings)
  for clocks in findings.shown() {
    prefix = clocks.part_name.map(name => "{name}: ") else ""
    own = about_hours(clocks, findings.settings) + about_species(clocks.species, findings.settings)
    for line in own { lines.push("{prefix}{line}") }
  }

  lines
}

// With parts, the whole survey's hours aren't warned of, since its curves aren't drawn.
pub fn for_chart_header(findings: Findings) -> List<Text> {
  if not findings.parts.is_empty() { return about_pictures(findings) }
  about_pictures(findings) + about_hours(findings.whole, findings.settings)
}

// These go on the chart, under the part's name.
pub fn for_chart_part(clocks: Clocks, settings: Settings) -> List<Text> {
  about_hours(clocks, settings)
}

fn about_pictures(findings: Findings) -> List<Text> {
  if findings.left_out <= 0 { return [] }
  ["Left out: {findings.left_out.with_noun("picture")} from outside the cameras' working hours"]
}

fn about_hours(clocks: Clocks, settings: Settings) -> List<Text> {
  var lines = List<Text>()
  if curves.has_thin_hours(clocks.watched, settings.smoothing) {
    lines.push(
      "Some hours were watched less than a tenth as long as others, "
        + "so a few visits there can swing a curve and its overlaps"
    )
  }

  if clocks.species.any(one => one.night_share is :hours_unwatched) {
    lines.push("Some hours were never watched, so no night share is given")
  }

  lines
}

// Peaks come first, then shares and then doubts, each in the order of the cards.
fn about_species(species: [Activity], settings: Settings) -> List<Text> {
  var peaks = List<Text>(), shares = List<Text>(), doubts = List<Text>()
  for one in species {
    if one.curve is some(curve) and curve.timed_peak_slot(settings.smoothing) is none {
      peaks.push("{one.name}'s peak is too near unwatched hours to be timed")
    }

    if one.night_share is :rests_on_one_visit {
      shares.push("{one.name}'s night share rests too much on one visit, so it isn't given")
    }

    if one.is_doubtful {
      doubts.push("{one.name}'s curve may reflect the cameras' hours, and not its habits")
    }
  }

  peaks + shares + doubts
}
