import ./helpers { at }

fn date(text: Str) -> time.Date { time.Date.parse(text) else panic("that's a date") }

fn period(start: Str, end: Str) -> Period { Period { start: at(start), end: at(end) } }

fn Part.periods_in(self, schedules: [Schedule]) -> List<List<Period>> {
  @cut(schedules).map(schedule => schedule.periods)
}

test "hours are cut at midnight, and both of a row's dates are included" {
  week = Schedule([period("2026-06-01 12:00", "2026-06-08 12:00")])
  scope = Scope { camera: 1, from: date("2026-06-03"), to: date("2026-06-04") }
  expect Part { name: "Dry", scopes: [scope] }.periods_in([week, week])
    == [[], [period("2026-06-03 00:00", "2026-06-05 00:00")]]
}

test "rows that overlap count nothing twice, and their dates may be as far off as can be written" {
  week = Schedule([period("2026-06-01 12:00", "2026-06-08 12:00")])
  scopes: List<Scope> = [
    Scope { camera: none, from: date("2026-06-03"), to: date("9999-12-31") },
    Scope { camera: 0, from: date("0000-01-01"), to: date("2026-06-05") },
    Scope { camera: 0, from: date("9999-12-31"), to: none },
  ]
  expect Part { name: "All", scopes }.periods_in([week]) == [week.periods]
}
