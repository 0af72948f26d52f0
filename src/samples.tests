// Generated surveys. Each is a list of cameras, which `survey_of` writes out and reads back.
//
// A test draws a Sample or a PairSample, or makes its own cameras from Shifts. Each has its range
// in its fields' types. Narrowing a wider record by `where` would seldom draw the ends of that
// range.
import ./activity { Findings, MinVisits, Settings }
import ./curves { Smoothing }
import ./effort { Period }
import ./helpers { SunRow, stamp, sun_file }
import ./local_time { day }
import ./survey { Survey }

pub type Animal = eland | kudu | zebra
pub type Index = Int where 0 <= it < 3
pub type Second = Int where 0 <= it < 3 * day
pub type Few = Int where 1 <= it <= 3
pub type Pictures = List<(Animal, Second)>

pub data Camera { periods: List<Period>, pictures: List<(Animal, Int)> = [] }

// Returns a camera that works once. Each picture's time is counted from its start, and wraps round
// to stay within the period.
fn Camera.during(period: Period, pictures: Pictures) -> Camera {
  Period { start, end } = period
  Camera {
    periods: [period],
    pictures: pictures.map(((animal, after)) => (animal, start + after % (end - start))),
  }
}

// The cameras are named by their positions, and the dates begin at 1970-01-01.
pub fn survey_of(cameras: [Camera], sun: [SunRow], part_rows: Str? = none) -> Survey {
  var sightings = "camera,species,time\n", hours = "camera,start,end\n"
  for name, camera in cameras {
    for period in camera.periods {
      hours.add("{name},{stamp(period.start)},{stamp(period.end)}\n")
    }

    for (animal, moment) in camera.pictures { sightings.add("{name},{animal},{stamp(moment)}\n") }
  }

  survey.read_csv(sightings, sun_file(sun), hours, part_rows)
}

type UpToADay = Int where 0 <= it <= day
type ShiftLength = Int where 1 <= it <= day

// Up to a day's work, within the first two dates.
pub data Shift { start: UpToADay, length: ShiftLength }

pub fn Shift.period(self) -> Period { Period { start: @start, end: @start + @length } }

// Two dates, and any number of cameras with one shift each. It always has a pair to measure.
pub data PairSample {
  first: (Shift, Pictures),
  others: List<(Shift, Pictures)>,
  sun: [SunRow; 2],
  smoothing: Smoothing,
} where first.0.length >= 2, "two visits need two seconds"

// The first camera also sees two kudus and two zebras.
pub fn PairSample.findings(self, min_visits: MinVisits = 2) -> Findings {
  var cameras =
    ([@first] + @others).map(((shift, pictures)) => Camera.during(shift.period(), pictures))
  Period { start, end } = @first.0.period()
  cameras[0].pictures.append([
    (:kudu, start),
    (:kudu, start + 1),
    (:zebra, start),
    (:zebra, end - 1),
  ])
  settings = Settings { gap: 0, smoothing: @smoothing, min_visits }
  activity.analyze(survey_of(cameras, @sun), settings)
}

// A row of the parts file. Its dates may be in either order.
pub data Piece { name: Index, camera: Index?, a: Index?, b: Index? }

fn Piece.dates(self) -> (Index?, Index?) {
  if @a is some(a) and @b is some(b) and b < a { (@b, @a) } else { (@a, @b) }
}

pub fn Piece.holds(self, camera: Int, date: Int) -> Bool {
  (from, to) = @dates()
  (@camera else camera) == camera and (from else date) <= date <= (to else date)
}

fn date_cell(date: Index?) -> Text { date.map(days => "1970-01-0{days + 1}") else "" }

fn Piece.row(self) -> Text {
  (from, to) = @dates()
  "P{@name},{@camera.map(one => "{one}") else ""},{date_cell(from)},{date_cell(to)}\n"
}

// Three dates and three cameras, to be cut into parts.
pub data Sample {
  ends: [(Second, Second); 3],  // A camera works from the earlier second through the later.
  pictures: [Pictures; 3],
  sun: [SunRow; 3],
  gap: u16,
  smoothing: Smoothing,
  min_visits: Few,
}

pub fn Sample.period(self, camera: Int) -> Period {
  (a, b) = @ends[camera]
  Period { start: min(a, b), end: max(a, b) + 1 }
}

// Each camera has a kudu at both its ends, so that there's often something to compare.
fn Sample.camera(self, index: Int) -> Camera {
  var camera = Camera.during(@period(index), @pictures[index])
  camera.pictures.append([(:kudu, @ends[index].0), (:kudu, @ends[index].1)])
  camera
}

// Says whether a camera worked on a date.
pub fn Sample.worked(self, camera: Int, date: Int) -> Bool {
  @period(camera).start < (date + 1) * day and date * day < @period(camera).end
}

fn Sample.has_hours(self, piece: Piece) -> Bool {
  [0, 1, 2].any(
    camera => [0, 1, 2].any(date => piece.holds(camera, date) and @worked(camera, date))
  )
}

// Returns the rows of the parts in which a camera worked, since any other part is refused.
pub fn Sample.usable(self, pieces: [Piece]) -> List<Piece> {
  pieces.filter(piece => pieces.any(other => other.name == piece.name and @has_hours(other)))
}

pub fn Sample.settings(self) -> Settings {
  Settings { gap: @gap % 1000, smoothing: @smoothing, min_visits: @min_visits }
}

// A steady camera works all three dates, and sees nothing.
pub fn Sample.survey(self, pieces: [Piece], has_steady_camera: Bool = false) -> Survey {
  var cameras = List.filled_by(3, index => @camera(index))
  if has_steady_camera {
    cameras.push(Camera { periods: [Period { start: 0, end: 3 * day }] })
  }

  rows = @usable(pieces).map(piece => piece.row()).join("")
  part_rows: Text? = if rows.is_empty() { none } else { "part,camera,from,to\n{rows}" }
  survey_of(cameras, @sun, part_rows)
}

pub fn Sample.findings(self, pieces: [Piece]) -> Findings {
  activity.analyze(@survey(pieces), @settings())
}
