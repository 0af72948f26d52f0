// SVG paths around a dial whose middle is at 0,0. Noon is at the top and time runs clockwise, so
// the sun rises on the left and sets on the right.
import math { tau }
import ./curves { Curve }
import ./effort { Slot, slot_count, slot_length }
import ./local_time { day, minute }
import ./sun { Daylight, SunTime }

pub data Point { x: F64, y: F64 }

Point is Shown {
  fn text(self) -> Text { "{number(@x)},{number(@y)}" }
}

// Adding zero turns -0 into 0.
pub fn number(value: F64) -> Text { "{value.round_to(2) + 0.0}" }

// Takes seconds from midnight, which may run on into the next turn.
pub fn point(seconds: Int, radius: F64) -> Point {
  angle = tau * F64(seconds) / F64(day)
  Point { x: -radius * angle.sin(), y: radius * angle.cos() }
}

// A point of a curve or a tick. One slot is only 2 units wide at the peak, so with two decimals its
// area could be off by more than half a percent, and the shading would disagree with the printed
// overlap. A tick could be off by a second.
fn corner(seconds: Int, radius: F64) -> Text {
  Point { x, y } = point(seconds, radius)
  "{x.round_to(3) + 0.0},{y.round_to(3) + 0.0}"
}

// Draws on clockwise from `start`, in two halves so that neither is more than a half turn.
fn arc_to(start: Int, end: Int, radius: F64) -> Text {
  command = "A{number(radius)},{number(radius)} 0 0 1 "
  "{command}{point((start + end) / 2, radius)}{command}{point(end, radius)}"
}

pub fn arc(start: Int, end: Int, radius: F64) -> Text {
  "M{point(start, radius)}{arc_to(start, end, radius)}"
}

pub fn wedge(start: Int, end: Int, radius: F64) -> Text { "{arc(start, end, radius)}L0,0Z" }

pub fn spoke(seconds: Int, inner: F64, outer: F64) -> Text {
  "M{point(seconds, inner)}L{point(seconds, outer)}"
}

pub fn tick_marks(visits: [SunTime], anchors: Daylight, inner: F64, outer: F64) -> Text {
  tick_places(visits, anchors).map(at => "M{corner(at, inner)}L{corner(at, outer)}").join("")
}

spec fn can_share_tick(a: Int, b: Int, anchors: Daylight) -> Bool {
  a / minute == b / minute and sun.is_light(anchors, a) == sun.is_light(anchors, b)
}

// Visits in the same minute share a mark, since theirs couldn't be told apart, unless the sun rose
// or set between them.
fn tick_places(visits: [SunTime], anchors: Daylight) -> List<SunTime> {
  // No tick is made up, and no visit by day has its tick in the night, nor the other way round.
  claim every place in result { visits.has(place) }
  claim every visit in visits {
    any place in result { can_share_tick(visit, place, anchors) }
  }

  var places = Map<(Int, Bool), SunTime>()
  for visit in visits {
    invariant every key, place in places { key == (place / minute, sun.is_light(anchors, place)) }

    _ = places.get_or_insert((visit / minute, anchors.sunrise <= visit < anchors.sunset), visit)
  }

  places.values()
}

// Slots in a row. If they cross midnight, `end` is above `slot_count`.
pub data Run { start: Int, end: Int }

spec fn Run.has(self, slot: Int) -> Bool {
  @start <= slot < @end or @start <= slot + slot_count < @end
}

pub fn runs(is_included: fn(Slot) -> Bool) -> List<Run> {
  // Each slot that's included is in one run, and the others are in none.
  claim every slot in 0..slot_count { result.count(run => run.has(slot)) == Int(is_included(slot)) }
  claim every run in result {
    0 <= run.start < run.end <= min(run.start + slot_count, 2 * slot_count)
  }

  // A run only ends at a slot that's left out, and so never just because it's midnight.
  claim every run in result {
    run.end - run.start == slot_count or not is_included(run.end % slot_count)
  }

  included = List.filled_by(slot_count, slot => is_included(slot))

  // Starting from a gap keeps a run that crosses midnight in one piece.
  gap = included.find(false) else return [Run { start: 0, end: slot_count }]
  var found = List<Run>(), start = gap + 1
  for at in gap + 1..=gap + slot_count {
    invariant gap < start <= at
    invariant every before in start..at { included[before % slot_count] }

    invariant every slot in 0..slot_count {
      found.count(run => run.has(slot))
        == Int(included[slot] and (gap < slot < start or slot + slot_count < start))
    }

    if included[at % slot_count] { continue }
    if start < at { found.push(Run { start, end: at }) }
    start = at + 1
  }

  found
}

// A curve as an area to fill and a line to draw. Where the watching stops, the area is cut off and
// the line just ends, since a line to the middle would say that the animals had gone.
pub data Petals { area: Text = "", line: Text = "" }

// The value `peak` is drawn at `radius`. Distance goes by a value's square root, so that equal
// areas stand for equal activity.
pub fn petals(curve: Curve, peak: F64, radius: F64) -> Petals {
  var paths = Petals {}
  for run in runs(slot => curve.values[slot] is not none) {
    reaches = List.filled_by(run.end - run.start, index => {
      value = curve.values[(run.start + index) % slot_count] else panic("a run has no gaps")
      radius * (value / peak).sqrt()
    })

    is_closed = reaches.size == slot_count
    var middles = ""
    for index, reach in reaches {
      start = (run.start + index) * slot_length
      middles.add("{corner(start + slot_length / 2, reach)} ")
      next = reaches.get(if is_closed { (index + 1) % slot_count } else { index + 1 }) else continue
      if reach_between(reach, next) is some(between) {
        middles.add("{corner(start + slot_length, between)} ")
      }
    }

    if is_closed { return Petals { area: "M{middles}Z", line: "M{middles}Z" } }
    first = corner(run.start * slot_length, reaches[0])
    last = corner(run.end * slot_length, reaches[reaches.size - 1])
    paths.line.add("M{first} {middles}{last}")
    paths.area.add("M{first} {middles}{last} 0,0Z")
  }

  paths
}

// On a steep slope, a straight line between two slots' middles would cut off some of their area.
// Returns the distance of a corner between them that puts it back, if there's enough to matter.
fn reach_between(a: F64, b: F64) -> F64? {
  if (a - b).abs() <= 0.05 * max(a, b) { none } else { (a * a + b * b) / (a + b) }
}
