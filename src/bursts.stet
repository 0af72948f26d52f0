// Collapses bursts of pictures into visits.
import ./local_time { LocalTime }

// The species and the camera are positions in the survey's lists of them.
pub data Picture { species: Size, camera: Size, time: LocalTime }

spec fn is_same_subject(a: Picture, b: Picture) -> Bool {
  a.species == b.species and a.camera == b.camera
}

pub spec fn follows(later: Picture, earlier: Picture, gap: Int) -> Bool {
  is_same_subject(later, earlier) and earlier.time < later.time <= earlier.time + gap
}

// A burst goes on for `gap` seconds after each of its pictures.
spec fn is_going_on(subject: Picture, moment: Int, pictures: [Picture], gap: Int) -> Bool {
  any picture in pictures {
    is_same_subject(picture, subject) and picture.time <= moment < picture.time + gap
  }
}

pub spec fn are_one_burst(earlier: Picture, later: Picture, pictures: [Picture], gap: Int) -> Bool {
  is_same_subject(earlier, later)
    and every moment in earlier.time..later.time { is_going_on(later, moment, pictures, gap) }
}

pub spec fn are_apart(firsts: [Picture], gap: Int) -> Bool {
  every j in 0..firsts.size {
    every i in 0..j {
      if is_same_subject(firsts[i], firsts[j]) { firsts[j].time - firsts[i].time > gap }
    }
  }
}

// Returns the first picture of each visit. A visit goes on for as long as each picture comes at
// most `gap` seconds after the one before.
pub fn visits(pictures: [Picture], gap: Size) -> List<Picture> {
  // A picture starts a visit exactly when it doesn't closely follow another.
  claim every visit in result { pictures.has(visit) }
  claim every visit in result {
    every other in pictures { not follows(visit, other, gap) }
  }

  claim every picture in pictures {
    result.has(picture) or any other in pictures { follows(picture, other, gap) }
  }

  // No animal is counted twice for one stay, even if its picture is listed twice.
  claim are_apart(result, gap)

  in_order = pictures.sorted_by(picture => (picture.species, picture.camera, picture.time))
  var firsts = List<Picture>()
  for at, picture in in_order {
    invariant every first in firsts { in_order[..at].has(first) }

    if at == 0 or not is_same_burst(in_order[at - 1], picture, gap) { firsts.push(picture) }
  }

  firsts
}

fn is_same_burst(previous: Picture, next: Picture, gap: Size) -> Bool {
  previous.species == next.species
    and previous.camera == next.camera
    and next.time - previous.time <= gap
}
