// One person's working day, as a timesheet gives it. This file has what its parts share.
import json { Json }
import time { Date }
import ./calendar
import ./matching { Overtime }
import ./values { Grace, Minutes, SomeMinutes, longest_day_minutes }

part workday/checking, workday/dates, workday/counting, workday/comparing

// A stretch of work with no break in it.
pub data Period is Json { start: Moment, end: Moment }

// `minutes` leaves out the breaks.
pub data Shift is Json { start: Moment, minutes: SomeMinutes }

pub type Periods = List<Period> where it.size <= 50

// A day with no `scheduled` shift is a free one, so all of its work is overtime. `time_off_minutes`
// is the part of the shift that was taken off in return for earlier overtime.
pub data Workday { scheduled: Shift? = none, worked: Periods, time_off_minutes: Minutes = 0 }
pub Workday is Json { is_saved = true }

fn Workday.is_void(self) -> Bool { @worked.is_empty() and @time_off_minutes == 0 }

// A shift's breaks aren't known, so this is the least that it lasts.
fn Shift.period(self) -> Period { Period { start: @start, end: @start + 1m * @minutes } }

fn Period.overlaps(self, other: Period) -> Bool { @start < other.end and other.start < @end }
fn Workday.scheduled_minutes(self) -> Int { @scheduled?.minutes else 0 }

fn Workday.worked_minutes(self) -> Int {
  claim if is_in_whole_minutes(@worked) { result * minute == time_worked(self) }

  @worked.sum(period => period.minutes())
}

fn Period.minutes(self) -> Int { (@end - @start).seconds() / 60 }

// ## The terms of the claims

// Their times are in microseconds, so that nothing is rounded.
const minute = 60_000_000

spec fn length(period: Period) -> Int { period.end.micros() - period.start.micros() }
spec fn time_worked(day: Workday) -> Int { day.worked.sum(period => length(period)) }
spec fn time_scheduled(day: Workday) -> Int { (day.scheduled?.minutes else 0) * minute }

spec fn is_in_order(periods: [Period]) -> Bool {
  every j in 0..periods.size {
    periods[j].start < periods[j].end and every i in 0..j { periods[i].end <= periods[j].start }
  }
}

spec fn is_in_whole_minutes(periods: [Period]) -> Bool {
  every period in periods {
    period.start.micros() % minute == 0 and period.end.micros() % minute == 0
  }
}

spec fn is_at_work(day: Workday, moment: Moment) -> Bool {
  any period in day.worked { period.start <= moment < period.end }
}

// A shift counts once there's work or time off to set against it.
spec fn counts_as_scheduled(day: Workday, moment: Moment) -> Bool {
  (day.worked.size > 0 or day.time_off_minutes > 0)
    and day.scheduled is some(shift)
    and shift.start <= moment < shift.start + 1m * shift.minutes
}
