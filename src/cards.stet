// A card is one clock with its name and its figures.
import markup
import unicode
import ./activity { Activity, Clocks, Findings }
import ./curves { Curve }
import ./dial { faint_ink, warning_ink }
import ./effort { Effort, slot_count, slot_length }
import ./local_time { hour, hours_and_minutes }
import ./pairs { Pair }
import ./shapes { number }

pub const width = 300
pub const height = 356

// These are dark enough to be read as text. With more species than this, they repeat.
const palette = ["#c2491d", "#14707e", "#8a3f9e", "#4c7a1e", "#2f5fc0", "#b8306a", "#8a6410"]

// A species' color goes by its place in the whole survey, so it's the same in every part.
pub type Colors { by_name: Map<Text, Text> }

pub fn Colors.new(findings: Findings) -> Colors {
  var by_name = Map<Text, Text>()
  for index, one in findings.whole.species { by_name[one.name] = palette[index % palette.size] }
  Colors { by_name }
}

fn Colors.of(self, name: Str) -> Str { @by_name.get(name) else panic("every species has a color") }

// Cards with the same hatching share a face. The page defines it, and `face` is its number.
fn card(
  face: Size,
  heading: Html,
  clock: Html,
  caption: Str,
  detail: Str,
  is_doubtful: Bool = false,
) -> Html {
  warning: Html = if is_doubtful {
    "\n<text y=\"353\" font-size=\"11\" fill=\"{warning_ink}\">may reflect the cameras' hours</text>"
  } else {
    ""
  }

  """
    {heading}
    <g transform="translate(0,172)">{dial.use_face(face)}
    {clock}
    </g>
    <text y="324" font-size="14" font-weight="bold">{caption}</text>
    <text y="340" font-size="11" fill="{faint_ink}">{detail}</text>{warning}
    """
}

// A generous width for a bold letter, as a share of the font's size.
fn width_of(letter: Char) -> F64 {
  match letter {
    'M' | 'W' | 'm' | 'w' => 0.95
    ' ' | '-' | 'I' | 'f' | 'i' | 'j' | 'l' | 'r' | 't' => 0.39
    else => if unicode.is_upper(letter) { 0.78 } else { 0.62 * F64(unicode.char_width(letter)) }
  }
}

// Writes names in their colors. Long ones shrink to fit.
fn title(names: [(Str, Str)]) -> Html {
  separator = " and "
  letters = names.map(((name, _)) => name).join(separator).char_list()
  fitting = F64(width - 20) / letters.sum(letter => width_of(letter))
  size = min(17.0, (100.0 * fitting).floor() / 100.0)
  var spans = List<Html>()
  for index, (name, color) in names {
    if index > 0 { spans.push("{separator}") }
    spans.push("<tspan font-weight=\"bold\" fill=\"{color}\">{name}</tspan>")
  }

  "<text y=\"24\" font-size=\"{number(size)}\" fill=\"{faint_ink}\">{spans}</text>"
}

pub fn hours_watched(watched: Effort, face: Size) -> Html {
  var seconds = Curve { values: [none; slot_count] }
  for slot, amount in watched.seconds {
    if watched.is_watched(slot) { seconds.values[slot] = F64(amount) }
  }

  total = watched.total()
  hours = if total < 100 * hour {
    number(F64(total) / F64(hour))
  } else {
    ((total + hour / 2) / hour).with_commas()
  }

  card(
    face,
    title([("Hours watched", faint_ink)]),
    dial.curve(seconds, seconds.peak(), faint_ink, 0.25),
    "{hours} camera-hours",
    "every curve is corrected for these",
  )
}

pub fn species(one: Activity, findings: Findings, colors: Colors, face: Size) -> Html {
  Activity { name, visits, curve, is_doubtful } = one
  color = colors.of(name)
  heading = title([(name, color)])
  caption = visits.size.with_noun("visit")
  ticks = dial.ticks(visits, findings.anchors, color, stand_alone: curve is none)
  rates = curve else {
    detail = "too few for a curve, which needs {findings.settings.min_visits.with_commas()}"
    return card(face, heading, ticks, caption, detail)
  }

  peak = rates.peak()
  card(
    face,
    heading,
    "{dial.curve(rates, peak, color, 0.45)}{ticks}",
    caption,
    "peak: {two_figures(100.0 * peak)} per 100 camera-hours",
    is_doubtful,
  )
}

pub fn pair(compared: Pair, clocks: Clocks, colors: Colors, face: Size) -> Html {
  Pair { first, second, overlap, is_doubtful } = compared
  (first_name, second_name) = (clocks.species[first].name, clocks.species[second].name)
  (first_color, second_color) = (colors.of(first_name), colors.of(second_name))
  percent = overlap.percentage()
  detail = if percent == "0" {
    "almost no hours in common"
  } else {
    "most in common around {hours_and_minutes(overlap.common.peak_slot() * slot_length)}"
  }

  card(
    face,
    title([(first_name, first_color), (second_name, second_color)]),
    dial.overlay(overlap, first_color, second_color),
    "{percent}% overlap",
    detail,
    is_doubtful,
  )
}

// Keeps two significant figures, or the whole part if that has more.
fn two_figures(value: F64) -> Text {
  value.to_fixed((1.0 - value.log10().floor()).to_int_clamped(0, 100))
}

expect [0.0042, 0.5, 7.25, 31.4, 600.0].map(value => two_figures(value))
  == ["0.0042", "0.50", "7.3", "31", "600"]
