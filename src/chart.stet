// Lays the cards out on one page of SVG.
import markup
import ./activity { Clocks, Findings }
import ./cards { Colors }
import ./comparisons
import ./dial { faint_ink, ink, paper, warning_ink }
import ./effort { Effort }
import ./local_time { hours_and_minutes }
import ./pairs
import ./sun { Daylight }
import ./warnings

const margin = 30
const columns = 4
const width = 2 * margin + columns * cards.width

// A page that's filled from the top down.
type Page { faces: List<Html> = [], elements: List<Html> = [], height: Int = margin }

// Defines a face for cards to use, and returns the reference that draws it.
fn Page.add_face(edit self, anchors: Daylight, watched: Effort) -> Html {
  face = dial.Face(@faces.size, anchors, watched)
  @faces.push(face.definition)
  face.reference
}

fn Page.add_line(edit self, text: Str, size: Int, color: Str) {
  @height += size * 3 / 2
  @elements.push(
    "<text x=\"{margin + 16}\" y=\"{@height}\" font-size=\"{size}\" fill=\"{color}\">{text}</text>\n"
  )
}

fn Page.add_warnings(edit self, lines: [Text]) {
  for line in lines { @add_line("{line}.", 13, warning_ink) }
}

fn Page.add_section(
  edit self,
  heading: Str,
  explanation: Str,
  contents: [Html],
  card_height: Int = cards.height,
) {
  @height += 22
  @elements.push(
    "<path d=\"M{margin + 16},{@height}H{width - margin - 16}\" stroke=\"#d9d3c5\"/>\n"
  )
  @add_line(heading, 20, ink)
  @add_line(explanation, 13, faint_ink)
  @height += 18
  for row in contents.chunks(columns) {
    for column, card in row {
      x = margin + column * cards.width + cards.width / 2
      @elements.push(
        "<g transform=\"translate({x},{@height})\" text-anchor=\"middle\">\n{card}\n</g>\n"
      )
    }

    @height += card_height
  }
}

fn Page.add_header(edit self, findings: Findings) {
  facts = [
    "{findings.first_date} to {findings.last_date}",
    findings.camera_count.with_noun("camera"),
    findings.picture_count.with_noun("picture"),
    findings.visit_count.with_noun("visit"),
  ]
  @add_line("Waterhole activity clocks", 30, ink)
  @height += 6
  @add_line(facts.join("  ·  "), 15, ink)
  @height += 4

  sunrise = hours_and_minutes(findings.anchors.sunrise)
  sunset = hours_and_minutes(findings.anchors.sunset)
  @add_line(
    "Every day is stretched so that the sun rises at {sunrise} and sets at {sunset}, the survey's averages. "
      + "A visit ends after {findings.settings.gap} minutes without a picture.",
    13,
    faint_ink,
  )
  @add_warnings(warnings.for_chart_header(findings))
}

fn Page.add_large_heading(edit self, text: Str) {
  @height += 30
  @elements.push(
    "<path d=\"M{margin + 16},{@height}H{width - margin - 16}\" stroke=\"{ink}\" stroke-width=\"2\"/>\n"
  )
  @add_line(text, 26, ink)
}

// Adds the section of species and the section of pairs.
fn Page.add_clocks(edit self, clocks: Clocks, findings: Findings, colors: Colors) {
  face = @add_face(findings.anchors, clocks.watched)
  var singles: List<Html> = [cards.hours_watched(clocks.watched, face)]
  for one in clocks.species { singles.push(cards.species(one, findings, colors, face)) }
  @add_section(
    "When each species visits",
    "Ticks mark visits. Area shows visits per hour watched, smoothed over {findings.settings.smoothing} minutes, "
      + "with each species' peak on the dotted ring. Any hatched hours were never watched.",
    singles,
    cards.height + if findings.settings.wants_night_share { cards.night_line_height } else { 0 },
  )

  overlaps = pairs.compare(clocks.species).map(pair => cards.pair(pair, clocks, colors, face))
  explanation = if overlaps.is_empty() {
    "No pair of species has enough visits to be compared."
  } else {
    "Both curves are scaled to the same area, and the second is dashed. "
      + "The overlap is the share of that area that's shaded dark, and covers only the hours that were watched."
  }

  @add_section("Where species overlap", explanation, overlaps)
}

fn Page.add_comparisons(edit self, findings: Findings, colors: Colors) {
  var faces = Map<(Size, Size), Html>(), drawn = List<Html>()
  for one in comparisons.list(findings) {
    face = faces.get_or_insert_by((one.first, one.second), () => {
      @add_face(findings.anchors, one.watched(findings))
    })

    drawn.push(cards.comparison(one, findings, colors, face))
  }

  explanation = if drawn.is_empty() {
    why_no_comparison(findings)
  } else {
    "Only the hours that both parts watched count, and the rest are hatched. "
      + "Both curves are cut to those hours and scaled to the same area, and the overlap is the share that's shaded dark."
  }

  @add_large_heading("Between the parts")
  @add_section("How each species compares with itself", explanation, drawn, cards.comparison_height)
}

fn why_no_comparison(findings: Findings) -> Text {
  if findings.parts.size == 1 {
    return "There's only one part, so there's nothing to compare it with."
  }

  for index, first in findings.parts {
    if findings.parts[..index].any(
      second => effort.in_common(first.watched, second.watched).total() > 0
    ) {
      return "No species has at least {findings.settings.min_visits.with_noun("visit")} in each of two parts, "
        + "within the hours that both watched."
    }
  }

  "No two parts watched any of the same hours, so there's nothing to compare."
}

pub fn draw(findings: Findings) -> Text {
  var page = Page {}
  page.add_header(findings)

  colors = Colors(findings)
  for clocks in findings.shown() {
    if clocks.part_name is some(name) {
      page.add_large_heading(name)
      page.add_warnings(warnings.for_chart_part(clocks, findings.settings))
    }

    page.add_clocks(clocks, findings, colors)
  }

  if not findings.parts.is_empty() { page.add_comparisons(findings, colors) }

  height = page.height + margin
  svg: Html = """
    <svg xmlns="http://www.w3.org/2000/svg" width="{width}" height="{height}" viewBox="0 0 {width} {height}" font-family="Helvetica, Arial, sans-serif" fill="{ink}">
    <title>Waterhole activity clocks</title>
    <defs>
    {dial.hatching()}
    {page.faces}</defs>
    <rect width="{width}" height="{height}" fill="{paper}"/>
    {page.elements}</svg>
    """
  svg.xml() + "\n"
}
