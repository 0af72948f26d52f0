// Collapses bursts of pictures into visits.
part proofs/bursts

import ./effort { Schedule }
import ./local_time { LocalTime }

// The species and the camera are positions in the survey's lists of them.
pub data Picture { species: Size, camera: Size, time: LocalTime }

spec fn is_same_subject(a: Picture, b: Picture) -> Bool {
  a.species == b.species and a.camera == b.camera
}

// A burst goes on for `gap` seconds after each of its pictures.
spec fn is_going_on(subject: Picture, moment: Int, pictures: [Picture], gap: Int) -> Bool {
  any picture in pictures {
    is_same_subject(picture, subject) and picture.time <= moment < picture.time + gap
  }
}

spec fn are_one_burst(earlier: Picture, later: Picture, pictures: [Picture], gap: Int) -> Bool {
  is_same_subject(earlier, later)
    and every moment in earlier.time..later.time { is_going_on(later, moment, pictures, gap) }
}

pub spec fn was_working(picture: Picture, schedules: [Schedule]) -> Bool {
  schedules.get(picture.camera) is some(schedule) and effort.covers(schedule.periods, picture.time)
}

// Each burst is one visit, which is its first picture from the camera's working hours.
pub spec fn starts_visit(
  picture: Picture,
  pictures: [Picture],
  schedules: [Schedule],
  gap: Int,
) -> Bool {
  was_working(picture, schedules) and every other in pictures {
    if other.time < picture.time and was_working(other, schedules) {
      not are_one_burst(other, picture, pictures, gap)
    }
  }
}

spec fn are_apart(firsts: [Picture], gap: Int) -> Bool {
  every j in 0..firsts.size {
    every i in 0..j {
      if is_same_subject(firsts[i], firsts[j]) { firsts[j].time - firsts[i].time > gap }
    }
  }
}

// Returns one picture for each visit. A burst goes on for as long as each picture comes at most
// `gap` seconds after the one before.
//
// A picture from outside its camera's hours has no watching time to be set against, so a visit
// there would make that hour look busier than it was. It still shows that the animal hadn't left.
pub fn visits(pictures: [Picture], schedules: [Schedule], gap: Size) -> List<Picture> {
  require every picture in pictures { picture.camera < schedules.size }
  claim every picture: Picture {
    result.has(picture)
      == (pictures.has(picture) and starts_visit(picture, pictures, schedules, gap))
  }

  // No animal is counted twice for one stay, even if its picture is listed twice.
  claim are_apart(result, gap)

  in_order = pictures.sorted_by(picture => (picture.species, picture.camera, picture.time))
  var firsts = List<Picture>(), is_counted = false
  for at, picture in in_order {
    // `is_counted` says whether the latest burst has had a picture from working hours.
    invariant is_counted
      == (at > 0 and any other in in_order[..at] {
        was_working(other, schedules) and are_one_burst(other, in_order[at - 1], pictures, gap)
      })

    invariant every other: Picture {
      firsts.has(other)
        == (in_order[..at].has(other) and starts_visit(other, pictures, schedules, gap))
    }

    invariant are_apart(firsts, gap)

    if at > 0 {
      proof bursts_grow(in_order[at - 1], picture, pictures, gap)
    }

    if at > 0 and not is_same_burst(in_order[at - 1], picture, gap) { is_counted = false }
    if not is_counted and schedules[picture.camera].is_working(picture.time) {
      firsts.push(picture)
      is_counted = true
    }
  }

  firsts
}

fn is_same_burst(previous: Picture, next: Picture, gap: Size) -> Bool {
  previous.species == next.species
    and previous.camera == next.camera
    and next.time - previous.time <= gap
}
