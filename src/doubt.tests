import ./effort { slot_length }
import ./local_time { hour }

// A camera that works between these hours, on each of some days.
fn camera(from: Int, until: Int, days: Int = 1) -> Effort {
  var own = Effort {}
  for slot in from * hour / slot_length..until * hour / slot_length {
    own.seconds[slot % slot_count] = days * slot_length
  }

  own
}

// Takes each camera with the species' visits there.
fn doubts(seen: [(Effort, Int)], smoothing: Smoothing = 45) -> Bool {
  var visits = Map<Size, Int>()
  for index, (_, count) in seen {
    if count > 0 { visits[index] = count }
  }

  cameras = seen.map(((own, _)) => own)
  is_doubtful(visits, cameras, effort.pool(cameras), smoothing)
}

// The first camera sees 10 visits an hour. The night is the average of that and the second's rate.
test "a curve is doubtful if a steady animal's would dip under two thirds of its peak" {
  (at_night, is_warned) = each((0, true), (39, true), (41, false), (239, false), (241, true))
  expect doubts([(camera(0, 24), 240), (camera(18, 30), at_night)]) == is_warned
}

test "a rate goes by all the hours that its camera worked" {
  expect not doubts([(camera(6, 18, days: 30), 300), (camera(18, 30), 10)])
  expect doubts([(camera(6, 18, days: 30), 300), (camera(18, 30), 300)])
}

test "hatched hours play no part" {
  expect not doubts([(camera(6, 18), 20)])
  expect doubts([(camera(6, 18), 20), (camera(0, 1), 0)])
}

test "a dip only counts if it's still there after smoothing" {
  seen = [(camera(0, 24), 240), (camera(12, 13), 0)]
  expect doubts(seen, smoothing: 5) and not doubts(seen, smoothing: 90)
}
