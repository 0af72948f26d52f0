import ./helpers { at, clock }

const no_sightings = "camera,species,time\n"
const two_dates = "date,sunrise,sunset\n2026-06-01,06:00,18:00\n2026-06-02,06:10,17:40\n"
const one_day = "camera,start,end\nNorth,2026-06-01 00:00,2026-06-02 00:00\n"

fn problem_in(sightings: Str = no_sightings, sun: Str = two_dates, cameras: Str = one_day) -> Text {
  _ = read_csv(sightings, sun, cameras) catch e {
    return "{e.source.name} {e.line else 0}: {e.message}"
  }

  "none"
}

test "a spreadsheet's export is read, with columns in any order and case" {
  sightings = "\u{feff}Time;Notes;Species; Camera\r\n2026-06-01 5:00;\"a;b\"; Lion ;north\r\n"
  survey = read_csv(sightings, two_dates, one_day)
  expect survey.species.spellings == ["Lion"]
  expect survey.pictures == [Picture { species: 0, camera: 0, time: at("2026-06-01 05:00") }]
}

test "only the dates that were watched set the anchors" {
  survey = read_csv(no_sightings, two_dates, one_day)
  expect "{survey.dates}" == "[2026-06-01]"
  expect survey.almanac.anchors == Daylight { sunrise: clock("06:00"), sunset: clock("18:00") }

  longer = read_csv(no_sightings, two_dates, one_day + "South,2026-06-02 00:00,2026-06-02 00:01")
  expect longer.almanac.anchors == Daylight { sunrise: clock("06:05"), sunset: clock("17:50") }
}

test "mistakes in the sightings" {
  expect problem_in(sightings: "") == `sightings 0: there's no column named "camera"`
  expect problem_in(sightings: no_sightings + "Nort,Lion,2026-06-01 05:00")
    == `sightings 2: camera "Nort" has no working hours`
  expect problem_in(sightings: no_sightings + "North, ,2026-06-01 05:00")
    == "sightings 2: the species is blank"
  expect problem_in(sightings: no_sightings + "\nNorth,Lion,1/6/26 05:00")
    == `sightings 3: can't read the time "1/6/26 05:00": expected one like 2026-06-01 05:42`
  expect problem_in(sightings: no_sightings + "North,Lion").starts_with("sightings 2: ")
}

test "mistakes in the sun's times" {
  expect problem_in(sun: "date,sunrise\n") == `sun 0: there's no column named "sunset"`
  expect problem_in(sun: two_dates + "2026-06-03,06:00,06:00")
    == "sun 4: sunset has to come after sunrise"
  expect problem_in(sun: two_dates + "2026-06-01,06:01,18:00")
    == "sun 4: 2026-06-01 is already listed with other times"
  expect problem_in(sun: two_dates + "2026-06-01,06:00,18:00") == "none"
}

test "mistakes in the cameras' hours" {
  expect problem_in(cameras: "camera,start,end\n") == "cameras 0: no camera is listed"
  expect problem_in(cameras: one_day + "South,2026-06-01 08:00,2026-06-01 08:00")
    == "cameras 3: the end has to come after the start"
  expect problem_in(cameras: one_day + "South,2026-06-01 08:00,2126-06-01 08:00")
    == "sun 0: there's no row for 2026-06-03, when a camera was working"
}
