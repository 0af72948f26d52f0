import ./effort { slot_count }
import ./helpers { clock, paths_of }

const anchors = Daylight { sunrise: 6 * hour, sunset: 18 * hour }

fn hatched(watched: Effort) -> List<Text> { paths_of(face(anchors, watched).xml(), "unwatched") }

test "only the hours that weren't watched are hatched" {
  var watched = Effort { seconds: [1; slot_count] }
  expect hatched(watched) == [""]

  for slot in 72..216 { watched.seconds[slot] = 0 }
  expect hatched(watched) == ["M-108,0A108,108 0 0 1 0,-108A108,108 0 0 1 108,0L0,0Z"]
}

test "the suns stand on the rim at sunrise and sunset" {
  svg = face(Daylight { sunrise: clock("03:00"), sunset: clock("18:00") }, Effort {}).xml()
  expect svg.contains("translate(-79.2,79.2)") and svg.contains("translate(112,0)")
}

test "tick marks are longer when there's no curve" {
  expect paths_of(ticks([0], anchors, ink, stand_alone: false).xml(), "ticks") == ["M0,98L0,107"]
  expect paths_of(ticks([0], anchors, ink, stand_alone: true).xml(), "ticks") == ["M0,77L0,107"]
}

test "the hours are numbered clockwise, with noon at the top" {
  labels = hour_labels().xml()
  expect labels.contains(`x="0" y="-124.5">12<`) and labels.contains(`x="-128" y="3.5">06<`)
}

test "the rim is gold by day and dark by night, and the morning's sun points up" {
  svg = face(anchors, Effort {}).xml()
  expect svg.contains(`0,-112A112,112 0 0 1 112,0" stroke="#f3c64f"`)
  expect svg.contains(`0,112A112,112 0 0 1 -112,0" stroke="#2c3a63"`)
  expect svg.contains(sun_mark(anchors.sunrise, "M-3,1.5L0,-2 3,1.5").xml())
  expect svg.contains(sun_mark(anchors.sunset, "M-3,-1.5L0,2 3,-1.5").xml())
}
