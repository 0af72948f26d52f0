// Cuts the cameras' hours down to one part of the survey, such as a season or a waterhole.
import time
import ./effort { Period, Schedule, covers }
import ./local_time { day }

// One row of the parts file. No camera means all of them, and no date means no limit.
pub data Scope { camera: Size?, from: time.Date?, to: time.Date? }

spec fn Scope.holds(self, camera: Int, moment: Int) -> Bool {
  date = moment.floor_div(day)
  (if @camera is some(only) { camera == only })
    and (if @from is some(first) { first.day_number() <= date })
    and (if @to is some(last) { date <= last.day_number() })
}

// Returns the piece of a camera's period that's on these dates.
fn Scope.cut(self, period: Period) -> Period? {
  start = if @from is some(first) {
    max(period.start, first.day_number() * day)
  } else {
    period.start
  }

  end = if @to is some(last) { min(period.end, (last.day_number() + 1) * day) } else { period.end }
  if start < end { Period { start, end } } else { none }
}

pub data Part { name: Text, scopes: List<Scope> }

spec fn any_holds(scopes: [Scope], camera: Int, moment: Int) -> Bool {
  any scope in scopes { scope.holds(camera, moment) }
}

pub spec fn Part.holds(self, camera: Int, moment: Int) -> Bool {
  any_holds(@scopes, camera, moment)
}

// Says that `hours` has just the seconds of `schedules` that the part holds, camera by camera.
pub spec fn Part.has_hours(self, hours: [Schedule], schedules: [Schedule]) -> Bool {
  hours.size == schedules.size and every camera, own in hours {
    every moment: Int {
      covers(own.periods, moment)
        == (covers(schedules[camera].periods, moment) and @holds(camera, moment))
    }
  }
}

// Returns each camera's working hours within the part.
pub fn Part.cut(self, schedules: [Schedule]) -> List<Schedule> {
  claim @has_hours(result, schedules)

  List.filled_by(schedules.size, camera => @cut_camera(camera, schedules[camera]))
}

fn Part.cut_camera(self, camera: Size, schedule: Schedule) -> Schedule {
  claim every moment: Int {
    covers(result.periods, moment) == (covers(schedule.periods, moment) and @holds(camera, moment))
  }

  var pieces = List<Period>()
  for done, scope in @scopes {
    if scope.camera is some(only) and only != camera { continue }
    for at, period in schedule.periods {
      invariant every moment: Int {
        covers(pieces, moment)
          == ((covers(schedule.periods, moment) and any_holds(@scopes[..done], camera, moment))
            or (covers(schedule.periods[..at], moment) and scope.holds(camera, moment)))
      }

      if scope.cut(period) is some(piece) { pieces.push(piece) }
    }
  }

  Schedule(pieces)
}
