// Tells when the cameras' hours alone could have shaped a species' curve. Cameras are pooled, so a
// poor spot that's only watched at night looks just like a quiet night.
import ./curves { Smoothing }
import ./effort { Effort, slot_count }

// One species' number of visits at each camera that it came to.
pub type VisitsByCamera = Map<Size, Int>

// Returns true if an animal with no daily rhythm, and this species' liking for each camera, would
// get a curve that's far from flat. `watched` is the `cameras` pooled.
pub fn is_doubtful(
  visits: VisitsByCamera,
  cameras: [Effort],
  watched: Effort,
  smoothing: Smoothing,
) -> Bool {
  steady = curves.per_hour_watched(steady_visits(visits, cameras), watched, smoothing)
  3.0 * steady.lowest() < 2.0 * steady.peak()
}

// Returns each slot's visits, if those at each camera were spread evenly over the time it worked.
fn steady_visits(visits: VisitsByCamera, cameras: [Effort]) -> [F64; slot_count] {
  var steady = [0.0; slot_count]
  for camera, own in cameras {
    count = visits.get(camera) else continue
    rate = F64(count) / F64(own.total())
    for slot in 0..slot_count { steady[slot] += rate * F64(own.seconds[slot]) }
  }

  steady
}
