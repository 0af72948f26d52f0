// Works out when each camera was working, and how long each part of the clock was watched.
part proofs/effort

import ./local_time { LocalTime, day, last_moment, minute }
import ./sun { Almanac, Span, Stretch, SunTime }

// The clock is divided into slots, in which visits and watching time are both counted.
pub const slot_length = 5 * minute
pub const slot_count = day / slot_length
pub type Slot = Int where 0 <= it < slot_count

pub fn slot_of(sun_time: SunTime) -> Slot { sun_time / slot_length }

pub spec fn is_in_slot(place: Int, slot: Int) -> Bool {
  slot * slot_length <= place < (slot + 1) * slot_length
}

// A time in which a camera worked. It includes its start, and not its end.
pub data Period { start: LocalTime, end: LocalTime }
  where start < end, "the end has to come after the start"

pub spec fn covers(periods: [Period], moment: Int) -> Bool {
  any period in periods { period.start <= moment < period.end }
}

// Says that the moment is on a date that some of a period is on.
pub spec fn is_on_dates(periods: [Period], moment: Int) -> Bool {
  any period in periods {
    period.start.floor_div(day) <= moment.floor_div(day) <= (period.end - 1).floor_div(day)
  }
}

pub spec fn are_apart(periods: [Period]) -> Bool {
  every j in 0..periods.size {
    every i in 0..j { periods[i].end < periods[j].start }
  }
}

// One camera's working hours.
pub type Schedule { pub readonly periods: List<Period> }
  // No second is in two periods, so none is counted twice.
  claim are_apart(@periods)

// Joins the periods that overlap or touch.
pub fn Schedule.new(listed: [Period]) -> Schedule {
  claim every moment: Int { covers(result.periods, moment) == covers(listed, moment) }

  in_order = listed.sorted_by(period => period.start)
  var periods = List<Period>()
  for at, period in in_order {
    invariant every moment: Int { covers(periods, moment) == covers(in_order[..at], moment) }
    invariant if periods.size > 0 {
      at > 0 and periods[periods.size - 1].start <= in_order[at - 1].start
    }

    if periods.last() is some(last) and period.start <= last.end {
      periods[periods.size - 1] = Period { start: last.start, end: max(last.end, period.end) }
    } else {
      periods.push(period)
    }
  }

  Schedule { periods }
}

pub fn Schedule.is_working(self, moment: LocalTime) -> Bool {
  claim result == covers(@periods, moment)

  at = @periods.partition_point(period => period.end <= moment)
  at < @periods.size and @periods[at].start <= moment
}

// Returns the hours that the camera would have had if it had worked the whole of each of its dates.
pub fn Schedule.whole_dates(self) -> Schedule {
  claim every moment: Int {
    covers(result.periods, moment) == (moment < last_moment and is_on_dates(@periods, moment))
  }

  Schedule(@periods.map(period => Period {
    start: period.start.floor_div(day) * day,
    end: min(period.end.ceil_div(day) * day, last_moment),  // No period can end any later.
  }))
}

// The real seconds for which each slot was watched, by one camera or several, over all dates.
pub data Effort { seconds: [Int; slot_count] = [0; slot_count] }

pub fn Effort.total(self) -> Int { @seconds.sum() }

pub fn Effort.is_watched(self, slot: Slot) -> Bool { @seconds[slot] > 0 }

// Adds up several cameras' watching.
pub fn pool(cameras: [Effort]) -> Effort {
  claim every slot in 0..slot_count {
    result.seconds[slot] == cameras.sum(camera => camera.seconds[slot])
  }

  var pooled = Effort {}
  for camera in cameras {
    for slot in 0..slot_count { pooled.seconds[slot] += camera.seconds[slot] }
  }

  pooled
}

// Keeps only the slots that both watched, each with the smaller of their seconds.
pub fn in_common(first: Effort, second: Effort) -> Effort {
  var common = Effort {}
  for slot in 0..slot_count {
    common.seconds[slot] = min(first.seconds[slot], second.seconds[slot])
  }

  common
}

// Counts, one by one, the seconds from `start` until `end` that belong in a slot.
pub spec fn seconds_in(slot: Int, start: Int, end: Int, almanac: Almanac) -> Int {
  range_list(start, end).count(moment => is_in_slot(almanac.place_of(moment), slot))
}

// Adds each second of the period to the slot in which a visit at that second would be counted.
pub fn Effort.add(edit self, period: Period, almanac: Almanac) {
  // Stretching neither makes nor loses watching time.
  claim @seconds.sum() == (old @seconds).sum() + period.end - period.start

  // Each slot gains exactly the seconds that belong in it.
  claim if almanac.knows_all(period.start, period.end) {
    every slot in 0..slot_count {
      @seconds[slot] == (old @seconds)[slot] + seconds_in(slot, period.start, period.end, almanac)
    }
  }

  var moment: Int = period.start
  while moment < period.end {
    // The seconds before `moment` are counted, and each pass adds the rest of one day or night.
    invariant if almanac.knows_all(period.start, period.end) {
      every slot in 0..slot_count {
        @seconds[slot] == (old @seconds)[slot] + seconds_in(slot, period.start, moment, almanac)
      }
    }

    stretch = almanac.stretch_at(moment)
    until = min(stretch.end, period.end)
    @add_within(stretch, moment, until)
    proof next_span_adds(period, moment, until, almanac)
    moment = until
  }
}

fn Effort.add_within(edit self, stretch: Stretch, start: Int, end: Int) {
  require stretch.start <= start <= end <= stretch.end
  claim @seconds.sum() == (old @seconds).sum() + end - start
  claim every slot in 0..slot_count {
    @seconds[slot] == (old @seconds)[slot] + seconds_within(slot, start, end, stretch.span())
  }

  var moment = start
  while moment < end {
    invariant start <= moment <= end

    slots_passed = stretch.unwound(moment) / slot_length
    until = min(stretch.first_moment_at((slots_passed + 1) * slot_length), end)
    proof next_slot_adds(slots_passed, start, moment, until, stretch.span())
    @seconds[slots_passed % slot_count] += until - moment
    moment = until
  }
}
