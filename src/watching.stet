// Adds up how long the cameras watched each slot of the clock, and how long they could have.
part proofs/watching

import ./effort { Effort, Period, Schedule, slot_count }
import ./local_time { first_moment, last_moment }
import ./sun { Almanac }
import ./survey

pub fn add_up(schedule: Schedule, almanac: Almanac) -> Effort {
  proved require survey.is_known(schedule.periods, almanac)
  claim every slot in 0..slot_count {
    result.seconds[slot] == seconds_worked(slot, schedule.periods, almanac)
  }

  var watched = Effort {}
  for period in schedule.periods { watched.add(period, almanac) }

  watched
}

// The watching that there would have been if each camera had worked the whole of its dates.
pub fn add_up_whole_dates(schedules: [Schedule], almanac: Almanac) -> Effort {
  proved require every schedule in schedules { survey.is_known(schedule.periods, almanac) }
  claim is_possible(result, schedules, almanac)

  effort.pool(schedules.map(schedule => add_up_dates(schedule, almanac)))
}

fn add_up_dates(schedule: Schedule, almanac: Almanac) -> Effort {
  proved require survey.is_known(schedule.periods, almanac)
  claim every slot in 0..slot_count {
    result.seconds[slot] == seconds_on_dates(slot, schedule.periods, almanac)
  }

  dates = schedule.whole_dates()
  proof dates_are_known(schedule.periods, dates.periods, almanac)
  prove every slot in 0..slot_count {
    seconds_worked(slot, dates.periods, almanac)
      == seconds_on_dates(slot, schedule.periods, almanac)
  } by {
    periods_add_up(slot, dates.periods, last_moment, almanac)
  }

  add_up(dates, almanac)
}

spec fn seconds_worked(slot: Int, periods: [Period], almanac: Almanac) -> Int {
  periods.sum(period => effort.seconds_in(slot, period.start, period.end, almanac))
}

pub spec fn seconds_watched(slot: Int, schedules: [Schedule], almanac: Almanac) -> Int {
  schedules.sum(schedule => seconds_worked(slot, schedule.periods, almanac))
}

pub spec fn was_watched(slot: Int, schedules: [Schedule], almanac: Almanac) -> Bool {
  any schedule in schedules {
    any period in schedule.periods {
      any moment in period.start..period.end { effort.is_in_slot(almanac.place_of(moment), slot) }
    }
  }
}

pub spec fn are_hours_of(cameras: [Effort], schedules: [Schedule], almanac: Almanac) -> Bool {
  cameras.size == schedules.size and every camera, own in cameras {
    every slot in 0..slot_count {
      own.seconds[slot] == seconds_worked(slot, schedules[camera].periods, almanac)
    }
  }
}

spec fn seconds_on_dates(slot: Int, periods: [Period], almanac: Almanac) -> Int {
  range_list(first_moment, last_moment).count(
    moment => effort.is_on_dates(periods, moment)
      and effort.is_in_slot(almanac.place_of(moment), slot)
  )
}

pub spec fn is_possible(possible: Effort, schedules: [Schedule], almanac: Almanac) -> Bool {
  every slot in 0..slot_count {
    possible.seconds[slot]
      == schedules.sum(schedule => seconds_on_dates(slot, schedule.periods, almanac))
  }
}

pub spec fn are_whole_dates(schedules: [Schedule]) -> Bool {
  every schedule in schedules {
    every moment: Int {
      effort.covers(schedule.periods, moment) == effort.is_on_dates(schedule.periods, moment)
    }
  }
}
