// Generated surveys of three dates and three cameras, with parts.
import ./activity { Findings, Settings }
import ./curves { Smoothing }
import ./helpers { SunRow, stamp, sun_file }
import ./local_time { day }
import ./survey

pub type Animal = eland | kudu | zebra
pub type Index = Int where 0 <= it < 3
pub type Second = Int where 0 <= it < 3 * day
pub type Few = Int where 1 <= it <= 3

// A camera works from the earlier of two seconds through the later, and takes its pictures then.
pub data Shift { a: Second, b: Second, pictures: List<(Animal, Second)> }

pub fn Shift.start(self) -> Int { min(@a, @b) }

pub fn Shift.end(self) -> Int { max(@a, @b) + 1 }

// Each shift has a kudu at both its ends, so that there's often something to compare.
pub fn Shift.seen(self) -> List<(Animal, Int)> {
  @pictures.map(((animal, after)) => (animal, @start() + after % (@end() - @start())))
    + [(Animal.kudu, @a), (Animal.kudu, @b)]
}

// A row of the parts file. Its dates may be in either order.
pub data Piece { name: Index, camera: Index?, a: Index?, b: Index? }

fn Piece.dates(self) -> (Index?, Index?) {
  if @a is some(a) and @b is some(b) and b < a { (@b, @a) } else { (@a, @b) }
}

pub fn Piece.holds(self, camera: Int, date: Int) -> Bool {
  (from, to) = @dates()
  (@camera else camera) == camera and (from else date) <= date <= (to else date)
}

fn date_cell(date: Index?) -> Text { date.map(days => "1970-01-0{days + 1}") else "" }

fn Piece.row(self) -> Text {
  (from, to) = @dates()
  "P{@name},{@camera.map(one => "{one}") else ""},{date_cell(from)},{date_cell(to)}\n"
}

pub data Sample {
  shifts: [Shift; 3],
  sun: [SunRow; 3],
  gap: u16,
  smoothing: Smoothing,
  min_visits: Few,
}

// Says whether a camera worked on a date.
pub fn Sample.worked(self, camera: Int, date: Int) -> Bool {
  @shifts[camera].start() < (date + 1) * day and date * day < @shifts[camera].end()
}

fn Sample.has_hours(self, piece: Piece) -> Bool {
  [0, 1, 2].any(
    camera => [0, 1, 2].any(date => piece.holds(camera, date) and @worked(camera, date))
  )
}

// Returns the rows of the parts in which a camera worked, since any other part is refused.
pub fn Sample.usable(self, pieces: [Piece]) -> List<Piece> {
  pieces.filter(piece => pieces.any(other => other.name == piece.name and @has_hours(other)))
}

pub fn Sample.settings(self) -> Settings {
  Settings { gap: @gap % 1000, smoothing: @smoothing, min_visits: @min_visits }
}

// A steady camera works all three dates, and sees nothing.
pub fn Sample.survey(self, pieces: [Piece], has_steady_camera: Bool = false) -> survey.Survey {
  var sightings = "camera,species,time\n", cameras = "camera,start,end\n"
  for camera, shift in @shifts {
    cameras.add("{camera},{stamp(shift.start())},{stamp(shift.end())}\n")
    for (animal, moment) in shift.seen() { sightings.add("{camera},{animal},{stamp(moment)}\n") }
  }

  if has_steady_camera { cameras.add("Steady,{stamp(0)},{stamp(3 * day)}\n") }

  rows = @usable(pieces).map(piece => piece.row()).join("")
  part_rows: Text? = if rows.is_empty() { none } else { "part,camera,from,to\n{rows}" }
  survey.read_csv(sightings, sun_file(@sun), cameras, part_rows)
}

pub fn Sample.findings(self, pieces: [Piece]) -> Findings {
  activity.analyze(@survey(pieces), @settings())
}
