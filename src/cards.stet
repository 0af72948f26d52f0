// A card is one clock with its name and its figures.
import markup
import unicode
import ./activity { Activity, Clocks, Findings }
import ./comparisons { Comparison }
import ./curves { Curve, Overlap }
import ./dial { faint_ink, warning_ink }
import ./effort { Effort, slot_count, slot_length }
import ./local_time { hour, hours_and_minutes }
import ./pairs { Pair }
import ./shapes { number }

pub const width = 300
pub const height = 356
pub const comparison_height = height + 38

// A species' card is this much higher with its share by night.
pub const night_line_height = 18

// These are dark enough to be read as text. With more species than this, they repeat.
const palette = ["#c2491d", "#14707e", "#8a3f9e", "#4c7a1e", "#2f5fc0", "#b8306a", "#8a6410"]

// A species' color goes by its place in the whole survey, so it's the same in every part.
pub type Colors { by_name: Map<Text, Text> }

pub fn Colors.new(findings: Findings) -> Colors {
  var by_name = Map<Text, Text>()
  for index, one in findings.whole.species { by_name[one.name] = palette[index % palette.size] }
  Colors { by_name }
}

fn Colors.of(self, name: Str) -> Str { @by_name.get(name) else panic("every species has a color") }

// Cards with the same hatching share a face. The page defines it, and `face` refers to it.
fn card(
  face: Html,
  heading: Html,
  clock: Html,
  caption: Str,
  detail: Str,
  is_doubtful: Bool = false,
  percent_by_night: Int? = none,
) -> Html {
  night_line: Html = if percent_by_night is some(percent) {
    "\n<text y=\"{340 + night_line_height}\" font-size=\"13\">{percent}% by night</text>"
  } else {
    ""
  }

  warning_y = if percent_by_night is none { 353 } else { 353 + night_line_height }
  warning: Html = if is_doubtful {
    "\n<text y=\"{warning_y}\" font-size=\"11\" fill=\"{warning_ink}\">may reflect the cameras' hours</text>"
  } else {
    ""
  }

  """
    {heading}
    <g transform="translate(0,172)">{face}
    {clock}
    </g>
    <text y="324" font-size="14" font-weight="bold">{caption}</text>
    <text y="340" font-size="11" fill="{faint_ink}">{detail}</text>{night_line}{warning}
    """
}

// A generous width for a bold letter, as a share of the font's size.
fn width_of(letter: Char) -> F64 {
  match letter {
    'M' | 'W' | 'm' | 'w' => 0.95
    ' ' | '-' | 'I' | 'f' | 'i' | 'j' | 'l' | 'r' | 't' => 0.39
    else => if unicode.is_upper(letter) { 0.78 } else { 0.62 * F64(unicode.char_width(letter)) }
  }
}

fn width_of_text(text: Str) -> F64 { text.char_list().sum(letter => width_of(letter)) }

fn font_size(text_width: F64, room: Int, largest: F64) -> F64 {
  min(largest, (100.0 * (F64(room) / text_width)).floor() / 100.0)
}

// Writes names in their colors. Long ones shrink to fit.
fn title(names: [(Str, Str)]) -> Html {
  separator = " and "
  text = names.map(((name, _)) => name).join(separator)
  size = font_size(width_of_text(text), room: width - 20, largest: 17.0)
  var spans = List<Html>()
  for index, (name, color) in names {
    if index > 0 { spans.push("{separator}") }
    spans.push("<tspan font-weight=\"bold\" fill=\"{color}\">{name}</tspan>")
  }

  "<text y=\"24\" font-size=\"{number(size)}\" fill=\"{faint_ink}\">{spans}</text>"
}

pub fn hours_watched(watched: Effort, face: Html) -> Html {
  var seconds = Curve { values: [none; slot_count] }
  for slot, amount in watched.seconds {
    if watched.is_watched(slot) { seconds.values[slot] = F64(amount) }
  }

  total = watched.total()
  hours = if total < 100 * hour {
    number(F64(total) / F64(hour))
  } else {
    ((total + hour / 2) / hour).with_commas()
  }

  card(
    face,
    title([("Hours watched", faint_ink)]),
    dial.curve(seconds, seconds.peak(), faint_ink, 0.25),
    "{hours} camera-hours",
    "every curve is corrected for these",
  )
}

pub fn species(one: Activity, findings: Findings, colors: Colors, face: Html) -> Html {
  Activity { name, visits, curve, is_doubtful, night_share, .. } = one
  color = colors.of(name)
  heading = title([(name, color)])
  caption = visits.size.with_noun("visit")
  ticks = dial.ticks(visits, findings.anchors, color, stand_alone: curve is none)
  rates = curve else {
    detail = "too few for a curve, which needs {findings.settings.min_visits.with_commas()}"
    return card(face, heading, ticks, caption, detail)
  }

  peak = rates.peak()
  card(
    face,
    heading,
    "{dial.curve(rates, peak, color, 0.45)}{ticks}",
    caption,
    "peak: {two_figures(100.0 * peak)} per 100 camera-hours",
    is_doubtful,
    night_share.percentage(),
  )
}

// Returns the caption and the detail of a card with two curves.
fn describe(overlap: Overlap) -> (Text, Text) {
  percent = overlap.percentage()
  detail = if percent == "0" {
    "almost no hours in common"
  } else {
    "most in common around {hours_and_minutes(overlap.most_in_common_slot() * slot_length)}"
  }

  ("{percent}% overlap", detail)
}

pub fn pair(compared: Pair, clocks: Clocks, colors: Colors, face: Html) -> Html {
  Pair { first, second, overlap, is_doubtful } = compared
  (first_name, second_name) = (clocks.species[first].name, clocks.species[second].name)
  (first_color, second_color) = (colors.of(first_name), colors.of(second_name))
  (caption, detail) = describe(overlap)
  card(
    face,
    title([(first_name, first_color), (second_name, second_color)]),
    dial.overlay(overlap, first_color, second_color),
    caption,
    detail,
    is_doubtful,
  )
}

// Says which line is which part's, with a row for each. Long names shrink to fit.
fn key(part_names: [Str; 2], color: Str) -> Html {
  (sample, space) = (28, 8)
  widest = max(width_of_text(part_names[0]), width_of_text(part_names[1]))
  size = font_size(widest, room: width - 20 - sample - space, largest: 13.0)
  sample_end = F64(sample) - (F64(sample + space) + size * widest) / 2.0
  var rows = List<Html>()
  for index, name in part_names {
    rows.push("""
      <g class="key" transform="translate({number(sample_end)},{41 + 17 * index})">{dial.line_sample(sample, color, is_second: index == 1)}<text x="{space}" y="4.5" text-anchor="start" font-size="{number(size)}">{name}</text></g>

      """)
  }

  "{rows}"
}

// Both curves have the species' color, so a key tells them apart. It pushes the clock down.
pub fn comparison(compared: Comparison, findings: Findings, colors: Colors, face: Html) -> Html {
  name = compared.name(findings)
  color = colors.of(name)
  overlap = compared.overlap(findings)
  (caption, detail) = describe(overlap)
  clock = dial.overlay(overlap, color, color)
  part_names = [findings.part_name(compared.first), findings.part_name(compared.second)]
  """
    {title([(name, color)])}
    {key(part_names, color)}<g transform="translate(0,{comparison_height - height})">{card(face, "", clock, caption, detail, compared.is_doubtful(findings))}
    </g>
    """
}

// Keeps two significant figures, or the whole part if that has more.
fn two_figures(value: F64) -> Text {
  value.to_fixed((1.0 - value.log10().floor()).to_int_clamped(0, 100))
}

expect [0.0042, 0.5, 7.25, 31.4, 600.0].map(value => two_figures(value))
  == ["0.0042", "0.50", "7.3", "31", "600"]
