// The parts of one clock, as SVG elements around 0,0.
import markup
import ./curves { Curve, Overlap }
import ./effort { Effort, slot_length }
import ./local_time { day, hour }
import ./shapes { number }
import ./sun { Daylight, SunTime }

const peak_radius = 92.0
const face_radius = 108.0
const rim_radius = 112.0
const hours_radius = 128.0

pub const paper = "#fbf8f1"
pub const ink = "#2a2722"
pub const faint_ink = "#6b655a"
pub const warning_ink = "#a8321a"
const day_color = "#fff6d9"
const night_color = "#dde3f0"

// A page needs this once, for the hours that weren't watched.
pub fn hatching() -> Html {
  """
    <pattern id="hatch" width="6" height="6" patternUnits="userSpaceOnUse" patternTransform="rotate(45)">
    <rect width="6" height="6" fill="{paper}"/><rect width="1.2" height="6" fill="#b5afa3"/>
    </pattern>
    """
}

// A page has each face's `definition` once, and a card draws the face with its `reference`.
pub data Face { definition: Html, reference: Html }

// A page numbers its faces from 0.
pub fn Face.new(index: Size, anchors: Daylight, watched: Effort) -> Face {
  // A chart without parts has only the first, so that one's id has no number. Stet doesn't let text
  // choose what a <use> shows, so each id is spelled twice.
  (id, reference): (Text, Html) = if index == 0 {
    ("face", "<use href=\"#face\"/>")
  } else {
    ("face-{index}", "<use href=\"#face-{index}\"/>")
  }

  Face { definition: "<g id=\"{id}\">\n{face(anchors, watched)}\n</g>\n", reference }
}

// The day and the night, the hours, the two suns, and hatching where no camera ever watched.
fn face(anchors: Daylight, watched: Effort) -> Html {
  (sunrise, sunset) = (anchors.sunrise, anchors.sunset)
  unwatched = shapes
    .runs(slot => not watched.is_watched(slot))
    .map(run => shapes.wedge(run.start * slot_length, run.end * slot_length, face_radius))
    .join("")
  spokes = List.filled_by(8, index => shapes.spoke(index * 3 * hour, 0.0, face_radius)).join("")
  """
    <path d="{shapes.wedge(sunrise, sunset, face_radius)}" fill="{day_color}"/>
    <path d="{shapes.wedge(sunset, sunrise + day, face_radius)}" fill="{night_color}"/>
    <path class="unwatched" d="{unwatched}" fill="url(#hatch)"/>
    <g fill="none">
    <path d="{spokes}" stroke="{ink}" stroke-opacity="0.09"/>
    <circle r="{number(peak_radius)}" stroke="{ink}" stroke-opacity="0.12" stroke-dasharray="2 3"/>
    <path d="{shapes.arc(sunrise, sunset, rim_radius)}" stroke="#f3c64f" stroke-width="8"/>
    <path d="{shapes.arc(sunset, sunrise + day, rim_radius)}" stroke="#2c3a63" stroke-width="8"/>
    </g>
    {hour_labels()}
    {sun_mark(sunrise, "M-3,1.5L0,-2 3,1.5")}
    {sun_mark(sunset, "M-3,-1.5L0,2 3,-1.5")}
    """
}

fn hour_labels() -> Html {
  var labels = List<Html>()
  for hours in 0..24 by 3 {
    at = shapes.point(hours * hour, hours_radius)
    labels.push("<text x=\"{number(at.x)}\" y=\"{number(at.y + 3.5)}\">{hours.zero_pad(2)}</text>")
  }

  "<g font-size=\"10\" fill=\"{faint_ink}\" text-anchor=\"middle\">{labels}</g>"
}

fn sun_mark(at: SunTime, arrow: Str) -> Html {
  """
    <g transform="translate({shapes.point(at, rim_radius).text()})" stroke="{paper}" stroke-width="1.5">
    <circle r="7.5" fill="#e8802a"/><path d="{arrow}" fill="none" stroke-linecap="round"/>
    </g>
    """
}

// Draws a curve so that the value `peak` reaches the dotted ring.
pub fn curve(values: Curve, peak: F64, color: Str, opacity: F64) -> Html {
  petals = shapes.petals(values, peak, peak_radius)
  """
    <path class="area" d="{petals.area}" fill="{color}" fill-opacity="{number(opacity)}"/>
    <path class="curve" d="{petals.line}" fill="none" stroke="{color}" stroke-width="1.8" stroke-linejoin="round"/>
    """
}

fn dashed(lines: Html) -> Html { "<g stroke-dasharray=\"5 2.5\">{lines}</g>" }

// Lays two curves over each other on one scale, and shades what they have in common. The second
// line is dashed, so that the two can be told apart without their colors.
pub fn overlay(overlap: Overlap, first_color: Str, second_color: Str) -> Html {
  peak = max(overlap.first.peak(), overlap.second.peak())
  shaded = shapes.petals(overlap.common, peak, peak_radius).area
  """
    <path class="shared" d="{shaded}" fill="{ink}" fill-opacity="0.62"/>
    {curve(overlap.first, peak, first_color, 0.16)}
    {dashed(curve(overlap.second, peak, second_color, 0.16))}
    """
}

// A short piece of one of an overlay's lines, for a key. It ends at 0,0.
pub fn line_sample(length: Int, color: Str, is_second: Bool) -> Html {
  line: Html = "<path d=\"M0,0h-{length}\" stroke=\"{color}\" stroke-width=\"1.8\"/>"
  if is_second { dashed(line) } else { line }
}

// Marks that stand alone are all that their clock shows, so they're drawn longer and heavier.
pub fn ticks(visits: [SunTime], anchors: Daylight, color: Str, stand_alone: Bool) -> Html {
  (length, width) = if stand_alone { (30.0, 2.0) } else { (9.0, 0.8) }
  marks = shapes.tick_marks(visits, anchors, face_radius - 1.0 - length, face_radius - 1.0)
  "<path class=\"ticks\" d=\"{marks}\" stroke=\"{color}\" stroke-width=\"{number(width)}\"/>"
}
