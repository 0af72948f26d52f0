import ./effort { Period }
import ./local_time { day }

const always_working = Schedule([Period { start: 0, end: 2 * day }])

fn visit_times(times: [LocalTime], gap: Size, schedule: Schedule = always_working) -> List<Int> {
  pictures = times.map(time => Picture { species: 0, camera: 0, time })
  visits(pictures, [schedule], gap).map(visit => visit.time)
}

test "a visit is timed by its first picture, whatever the order of the rows" {
  expect visit_times([5000, 12, 10, 11, 5001], 1800) == [10, 5000]
}

test "an animal that lingers is one visit, however long it stays" {
  expect visit_times([0, 1500, 3000, 4500, 6000], 1800) == [0]
}

test "a pause of exactly the gap doesn't end a visit, and one more second does" {
  expect visit_times([0, 1800], 1800) == [0]
  expect visit_times([0, 1801], 1800) == [0, 1801]
}

test "a burst across midnight is one visit" {
  expect visit_times([86_390, 86_410], 1800) == [86_390]
}

test "a picture that's listed twice is one visit, and no pictures are none" {
  expect visit_times([7, 7], 0) == [7]
  expect visit_times([], 1800) == []
}

test "other species and other cameras neither join a burst nor split it" {
  first = Picture { species: 0, camera: 0, time: 0 }
  other_species = Picture { species: 1, camera: 0, time: 1 }
  other_camera = Picture { species: 0, camera: 1, time: 2 }
  pictures = [first, other_species, other_camera, Picture { ..first, time: 3 }]
  expect visits(pictures, [always_working, always_working], 1800)
    == [first, other_camera, other_species]
}

test "a burst counts from its first picture in working hours, and not at all if it has none" {
  schedule = Schedule([Period { start: 100, end: 200 }, Period { start: 300, end: 400 }])
  expect visit_times([50, 110, 170, 230, 290, 350], 60, schedule) == [110]
  expect visit_times([50, 110, 170, 290, 350], 60, schedule) == [110, 350]
  expect visit_times([230, 290], 60, schedule) == []
}
