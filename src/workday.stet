// One person's working day, as a timesheet gives it, and the overtime in it.
import json { Json }
import time { Date }
import ./calendar
import ./matching { Overtime }
import ./values { Minutes, SomeMinutes, longest_day_minutes }

// A stretch of work with no break in it.
pub data Period is Json { start: Moment, end: Moment }

// `minutes` leaves out the breaks.
pub data Shift is Json { start: Moment, minutes: SomeMinutes }

pub type Periods = List<Period> where it.size <= 50

// A day with no `scheduled` shift is a free one, so all of its work is overtime. `time_off_minutes`
// is the part of the shift that was taken off in return for earlier overtime.
pub data Workday { scheduled: Shift? = none, worked: Periods, time_off_minutes: Minutes = 0 }
pub Workday is Json { is_saved = true }

pub type Fault =
  | in_the_future
  | not_whole_minutes
  | periods_out_of_order
  | day_too_long
  | wrong_date
  | time_off_not_free

// The rest between two working days, by section 5 of the Working Time Act.
const daily_rest = 11h

// A working day that has been checked against its date.
pub type Checked { day: Workday }

pub fn check(take day: Workday, date: Date, now: Moment) -> Checked fails Fault {
  if date > calendar.date_at(now) { fail Fault.in_the_future }

  // A shift and its first work can be on either side of a midnight.
  if day.scheduled is some(shift)
      and time.days_between(date, calendar.date_at(shift.start)).abs() > 1 {
    fail Fault.wrong_date
  }

  for at, period in day.worked {
    if not is_whole_minute(period.start) or not is_whole_minute(period.end) {
      fail Fault.not_whole_minutes
    }

    if period.end <= period.start or (at > 0 and period.start < day.worked[at - 1].end) {
      fail Fault.periods_out_of_order
    }

    if period.end > now { fail Fault.in_the_future }
    if period.end - day.worked[0].start > 1m * longest_day_minutes { fail Fault.day_too_long }

    // Otherwise the next day's work could be listed here, and use this date's approvals.
    begins_a_day = at == 0 or period.start - day.worked[at - 1].end >= daily_rest
    if begins_a_day and calendar.date_at(period.start) != date { fail Fault.wrong_date }
  }

  if day.time_off_minutes > 0 { check_time_off(day, date, now) }
  Checked { day }
}

fn check_time_off(day: Workday, date: Date, now: Moment) fails Fault {
  shift = day.scheduled else fail Fault.time_off_not_free
  if day.worked_minutes() + day.time_off_minutes > shift.minutes { fail Fault.time_off_not_free }
  if shift.period().end > now { fail Fault.in_the_future }

  // Time off settles the overtime of earlier dates, so it can't be moved to a date of one's choice.
  if calendar.date_at(shift.start) != date
      and not day.worked.any(period => period.overlaps(shift.period())) {
    fail Fault.wrong_date
  }
}

pub fn Checked.overtime(self) -> Overtime? {
  minutes = @day.worked_minutes() - @day.scheduled_minutes()
  if minutes <= 0 { return none }
  Overtime { minutes, began_at: @day.start_of_overtime() }
}

// Someone who came in early began their overtime then. Anyone else began it once they had worked
// their scheduled minutes.
fn Workday.start_of_overtime(self) -> Moment {
  if @scheduled is some(shift) and @worked[0].start < shift.start { return @worked[0].start }

  var left = @scheduled_minutes()
  for period in @worked {
    if period.minutes() > left { return period.start + 1m * left }
    left -= period.minutes()
  }

  panic("more was worked than scheduled")
}

// Whether one person can't have had both days, since a shift with time off is on the other too.
pub fn Workday.shares_time_off_with(self, other: Workday) -> Bool {
  @has_time_off_in(other) or other.has_time_off_in(self)
}

// The other day's breaks count as its work, so time off comes either before or after all of that.
fn Workday.has_time_off_in(self, other: Workday) -> Bool {
  shift = @scheduled else return false
  if @time_off_minutes == 0 or other.is_void() { return false }

  (other.span_of_work() is some(span) and shift.period().overlaps(span))
    or (other.scheduled is some(theirs) and shift.period().overlaps(theirs.period()))
}

fn Workday.is_void(self) -> Bool { @worked.is_empty() and @time_off_minutes == 0 }

fn Workday.span_of_work(self) -> Period? {
  Period { start: try @worked.first()?.start, end: try @worked.last()?.end }
}

// A shift's breaks aren't known, so this is the least that it lasts.
fn Shift.period(self) -> Period { Period { start: @start, end: @start + 1m * @minutes } }

fn Period.overlaps(self, other: Period) -> Bool { @start < other.end and other.start < @end }
fn Workday.scheduled_minutes(self) -> Int { @scheduled?.minutes else 0 }
fn Workday.worked_minutes(self) -> Int { @worked.sum(period => period.minutes()) }
fn Period.minutes(self) -> Int { (@end - @start).seconds() / 60 }
fn is_whole_minute(moment: Moment) -> Bool { moment.micros() % 60_000_000 == 0 }
