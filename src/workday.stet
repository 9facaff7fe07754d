// One person's working day, as a timesheet gives it, and the overtime in it.
import json { Json }
import time { Date }
import ./calendar
import ./matching { Overtime }
import ./values { Grace, Minutes, SomeMinutes, longest_day_minutes }

// A stretch of work with no break in it.
pub data Period is Json { start: Moment, end: Moment }

// `minutes` leaves out the breaks.
pub data Shift is Json { start: Moment, minutes: SomeMinutes }

pub type Periods = List<Period> where it.size <= 50

// A day with no `scheduled` shift is a free one, so all of its work is overtime. `time_off_minutes`
// is the part of the shift that was taken off in return for earlier overtime.
pub data Workday { scheduled: Shift? = none, worked: Periods, time_off_minutes: Minutes = 0 }
pub Workday is Json { is_saved = true }

pub type Fault =
  | in_the_future
  | not_whole_minutes
  | periods_out_of_order
  | day_too_long
  | wrong_date
  | time_off_not_free

// The rest between two working days, by section 5 of the Working Time Act.
const daily_rest = 11h

// Work that resumes within this is the same day's, even on another date's timesheet.
const longest_break = 60m

// Work that begins no more than this before its shift has that shift's date.
const earliest_arrival = 4h

// A day with more scheduled than this, and a break that's longer than `longest_break`, may hold two
// shifts.
const longest_shift_minutes = 720

// A working day that has been checked against its date.
pub type Checked { day: Workday }
  claim is_in_order(@day.worked)
  claim is_in_whole_minutes(@day.worked)
  claim if @day.scheduled is some(shift) { shift.start.micros() % minute == 0 }

// For a supplement, `signed` is that date's day as it was last signed.
pub fn check(take day: Workday, date: Date, now: Moment, signed: Workday? = none) -> Checked
    fails Fault {
  claim if succeeds {
    result.day == day and every period in day.worked { period.end <= now }
  }

  // Time off is a part of a shift that has passed, and that the day's work leaves room for.
  claim if succeeds and day.time_off_minutes > 0 {
    day.scheduled is some(shift)
      and shift.start + 1m * shift.minutes <= now
      and time_worked(day) + day.time_off_minutes * minute <= shift.minutes * minute
  }

  // Work that begins in its shift, or at most four hours before it, has that shift's date. So
  // clocking in early or late can't put it in the place of another day. Other work has its own.
  claim if succeeds and day.worked.size > 0 {
    start = day.worked[0].start
    if day.scheduled is some(shift)
        and shift.start - 4h <= start < shift.start + 1m * shift.minutes {
      calendar.date_at(shift.start) == date or is_signed_shift(shift, signed)
    } else {
      calendar.date_at(start) == date
    }
  }

  // A shift only counts for another date's timesheet or work if they worked in it.
  claim if succeeds and day.scheduled is some(shift) and calendar.date_at(shift.start) != date {
    (every moment: Moment { not counts_as_scheduled(day, moment) }) or works_in_its_shift(day)
  }

  claim if succeeds and day.worked.size > 0 and calendar.date_at(day.worked[0].start) != date {
    works_in_its_shift(day)
  }

  if date > calendar.date_at(now) { fail Fault.in_the_future }

  if day.scheduled is some(shift) {
    if not is_whole_minute(shift.start) { fail Fault.not_whole_minutes }

    // A shift and its first work can be on either side of a midnight.
    if time.days_between(date, calendar.date_at(shift.start)).abs() > 1 { fail Fault.wrong_date }
  }

  for at, period in day.worked {
    if not is_whole_minute(period.start) or not is_whole_minute(period.end) {
      fail Fault.not_whole_minutes
    }

    if period.end <= period.start or (at > 0 and period.start < day.worked[at - 1].end) {
      fail Fault.periods_out_of_order
    }

    if period.end > now { fail Fault.in_the_future }
    if period.end - day.worked[0].start > 1m * longest_day_minutes { fail Fault.day_too_long }

    if at == 0 and not day.may_begin_at(period.start, date, signed) { fail Fault.wrong_date }

    // Otherwise the next day's work could be listed here, and use this date's approvals.
    follows_a_rest = at > 0 and period.start - day.worked[at - 1].end >= daily_rest
    if follows_a_rest and calendar.date_at(period.start) != date { fail Fault.wrong_date }
  }

  if day.time_off_minutes > 0 { check_time_off(day, now) }

  // Otherwise another day's shift could excuse this day's work, or its work or time off could be
  // moved to a date of one's choice.
  if not day.is_void() and day.scheduled is some(shift) {
    begins_on_date = calendar.date_at(shift.start) == date
      and calendar.date_at(day.worked.first()?.start else shift.start) == date
    if not begins_on_date and not day.worked.any(period => period.overlaps(shift.period())) {
      fail Fault.wrong_date
    }
  }

  Checked { day }
}

// Whether work from `start` on belongs to this date. A shift that was signed under another date
// than its own can still be supplemented there.
fn Workday.may_begin_at(self, start: Moment, date: Date, signed: Workday?) -> Bool {
  if @scheduled is some(shift) and shift.start - earliest_arrival <= start < shift.period().end {
    calendar.date_at(shift.start) == date or (signed is some(day) and day.holds(shift))
  } else {
    calendar.date_at(start) == date
  }
}

// Whether that's this day's shift, though its times may have been corrected.
fn Workday.holds(self, shift: Shift) -> Bool {
  not @is_void()
    and @scheduled is some(own)
    and calendar.date_at(own.start) == calendar.date_at(shift.start)
    and own.period().overlaps(shift.period())
}

fn check_time_off(day: Workday, now: Moment) fails Fault {
  shift = day.scheduled else fail Fault.time_off_not_free
  if day.worked_minutes() + day.time_off_minutes > shift.minutes { fail Fault.time_off_not_free }
  if shift.period().end > now { fail Fault.in_the_future }
}

pub fn Checked.overtime(self) -> Overtime? {
  // All that was worked beyond the schedule is overtime, and nothing else is.
  claim (result is none) == (time_worked(@day) <= time_scheduled(@day))
  claim if result is some(overtime) {
    overtime.minutes * minute == time_worked(@day) - time_scheduled(@day)
      and is_start_of_overtime(@day, 0, overtime.began_at, as_one_shift: false)
  }

  // Consent can't look timely because the start is put too late. Before it, they had worked no more
  // than their schedule, and none of that before their shift.
  claim if result is some(overtime) {
    time_worked_before(@day.worked, overtime.began_at) <= time_scheduled(@day)
      and if @day.scheduled is some(shift) {
        time_worked_before(@day.worked, min(overtime.began_at, shift.start)) == 0
      }
  }

  // Nor can consent look late for the sake of some seconds. To have come in early takes a minute.
  claim if result is some(overtime) and @day.scheduled is some(shift) {
    overtime.began_at >= shift.start or overtime.began_at + 1m <= shift.start
  }

  @day.counted_overtime(0)
}

// The overtime that counts with this grace. A stored day isn't checked again, since it may be from
// before one of the checks. If it's from before the rule for two shifts, it counts `as_one_shift`.
pub fn Workday.counted_overtime(self, grace: Grace, as_one_shift: Bool = false) -> Overtime? {
  claim if is_well_formed(self) {
    beyond = time_worked(self) - time_let_pass(self, grace) - time_scheduled(self)
    (result is none) == (beyond <= if @scheduled is none { 0 } else { grace * minute })
      and if result is some(overtime) {
        overtime.minutes * minute == beyond
          and is_start_of_overtime(self, grace, overtime.began_at, as_one_shift)
      }
  }

  // Grace never adds overtime. It takes none from a day without a shift, and from any other no more
  // than twice its own length.
  claim if is_well_formed(self) {
    taken = max(time_worked(self) - time_scheduled(self), 0) - (result?.minutes else 0) * minute
    0 <= taken <= if @scheduled is none { 0 } else { 2 * grace * minute }
  }

  let_pass = @minutes_let_pass(grace)
  minutes = @worked_minutes() - let_pass - @scheduled_minutes()
  if minutes <= 0 or (@scheduled is not none and minutes <= grace) { return none }

  // Someone who came in early began their overtime then. A timesheet can't say where the first of
  // two shifts ends, so theirs begins with the first minute that counts. Anyone else began it once
  // they had worked their scheduled minutes.
  began_at = if @came_early(grace) {
    @worked[0].start
  } else if @may_hold_two_shifts() and not as_one_shift {
    @moment_after(let_pass)
  } else {
    @moment_after(let_pass + @scheduled_minutes())
  }

  Overtime { minutes, began_at }
}

fn Workday.may_hold_two_shifts(self) -> Bool {
  claim result == is_long_and_broken(self)

  if @scheduled_minutes() <= longest_shift_minutes { return false }
  for at, period in @worked {
    if at > 0 and period.start - @worked[at - 1].end > longest_break { return true }
  }

  false
}

fn Workday.came_early(self, grace: Grace) -> Bool {
  @scheduled is some(shift)
    and @worked.first() is some(first)
    and shift.start - first.start > 1m * grace
}

// The minutes before the shift, of someone who came in within the grace.
fn Workday.minutes_let_pass(self, grace: Grace) -> Int {
  claim if is_well_formed(self) {
    result * minute == time_let_pass(self, grace) and 0 <= result <= grace
  }

  shift = @scheduled else return 0
  if @came_early(grace) { return 0 }

  proof work_fits_its_span(@worked, shift.start)
  @worked.sum(period => period.minutes_before(shift.start))
}

// The first moment of work after this many minutes of it.
fn Workday.moment_after(self, minutes: Int) -> Moment {
  claim if is_well_formed(self) and minutes >= 0 {
    is_at_work(self, result) and time_worked_before(@worked, result) == minutes * minute
  }

  var left = minutes
  for at, period in @worked {
    invariant if is_well_formed(self) and minutes >= 0 {
      left >= 0 and left * minute == minutes * minute - @worked[..at].sum(done => length(done))
    }

    if period.minutes() > left { return period.start + 1m * left }
    left -= period.minutes()
  }

  panic("more than that was worked")
}

// Whether one person can't have had both days, since their shifts overlap, or one was worked in the
// other's time off.
pub fn Workday.shares_a_shift_with(self, other: Workday) -> Bool {
  claim if not result { keeps_clear(self, other) and keeps_clear(other, self) }

  // No moment is scheduled twice, which would excuse twice the work. Without time off, days clash
  // for no other reason.
  claim if not result { not is_scheduled_twice(self, other) }
  claim if result and @time_off_minutes == 0 and other.time_off_minutes == 0 {
    is_scheduled_twice(self, other)
  }

  if @is_void() or other.is_void() { return false }

  (@scheduled is some(own)
      and other.scheduled is some(theirs)
      and own.period().overlaps(theirs.period()))
    or @has_time_off_in(other)
    or other.has_time_off_in(self)
}

// The other day's breaks count as its work, so time off comes either before or after all of that.
fn Workday.has_time_off_in(self, other: Workday) -> Bool {
  shift = @scheduled else return false
  @time_off_minutes > 0 and other.span_of_work() is some(span) and shift.period().overlaps(span)
}

// Whether this day, on its `date`, and an earlier date's are one day's work. The second half of a
// double shift is a day of its own. Someone who is late for a night shift may work it after a later
// date's work, so either can come first.
pub fn Workday.goes_on_from(self, date: Date, earlier: Workday) -> Bool {
  // Days pass for two only if all of their work is over an hour apart, or as a double shift.
  claim if not result and is_in_order(@worked) and is_in_order(earlier.worked) {
    begins_in_shift_of(self, date) or is_well_before(earlier, self) or is_well_before(self, earlier)
  }

  // And those always do.
  claim if result {
    not begins_in_shift_of(self, date)
      and not is_well_before(earlier, self)
      and not is_well_before(self, earlier)
  }

  own = @span_of_work() else return false
  theirs = earlier.span_of_work() else return false
  is_double_shift = @scheduled is some(shift)
    and shift.start <= own.start < shift.period().end
    and calendar.date_at(shift.start) == date
  max(own.start - theirs.end, theirs.start - own.end) <= longest_break and not is_double_shift
}

fn Workday.is_void(self) -> Bool { @worked.is_empty() and @time_off_minutes == 0 }

fn Workday.span_of_work(self) -> Period? {
  Period { start: try @worked.first()?.start, end: try @worked.last()?.end }
}

// A shift's breaks aren't known, so this is the least that it lasts.
fn Shift.period(self) -> Period { Period { start: @start, end: @start + 1m * @minutes } }

fn Period.overlaps(self, other: Period) -> Bool { @start < other.end and other.start < @end }
fn Workday.scheduled_minutes(self) -> Int { @scheduled?.minutes else 0 }

fn Workday.worked_minutes(self) -> Int {
  claim if is_in_whole_minutes(@worked) { result * minute == time_worked(self) }

  @worked.sum(period => period.minutes())
}

fn Period.minutes(self) -> Int { (@end - @start).seconds() / 60 }

fn Period.minutes_before(self, moment: Moment) -> Int {
  if moment <= @start { 0 } else { Period { start: @start, end: min(@end, moment) }.minutes() }
}

fn is_whole_minute(moment: Moment) -> Bool { moment.micros() % 60_000_000 == 0 }

// ## The terms of the claims

// Their times are in microseconds, so that nothing is rounded.
const minute = 60_000_000

spec fn length(period: Period) -> Int { period.end.micros() - period.start.micros() }
spec fn time_worked(day: Workday) -> Int { day.worked.sum(period => length(period)) }
spec fn time_scheduled(day: Workday) -> Int { (day.scheduled?.minutes else 0) * minute }

spec fn time_worked_before(periods: [Period], moment: Moment) -> Int {
  periods.sum(period => max(min(period.end, moment).micros() - period.start.micros(), 0))
}

proof fn work_fits_its_span(periods: [Period], moment: Moment) {
  claim if periods.size > 0 and is_in_order(periods) {
    time_worked_before(periods, moment)
      <= max(min(periods[periods.size - 1].end, moment).micros() - periods[0].start.micros(), 0)
  }

  if periods.size > 1 { work_fits_its_span(periods[..periods.size - 1], moment) }
}

spec fn is_in_order(periods: [Period]) -> Bool {
  every j in 0..periods.size {
    periods[j].start < periods[j].end and every i in 0..j { periods[i].end <= periods[j].start }
  }
}

spec fn is_in_whole_minutes(periods: [Period]) -> Bool {
  every period in periods {
    period.start.micros() % minute == 0 and period.end.micros() % minute == 0
  }
}

// As every Checked day is.
spec fn is_well_formed(day: Workday) -> Bool {
  is_in_order(day.worked)
    and is_in_whole_minutes(day.worked)
    and if day.scheduled is some(shift) { shift.start.micros() % minute == 0 }
}

spec fn is_at_work(day: Workday, moment: Moment) -> Bool {
  any period in day.worked { period.start <= moment < period.end }
}

// They were at work then, and had just worked their schedule. If they came in early or may have had
// two shifts, they had yet to work a minute that counts.
spec fn is_start_of_overtime(
  day: Workday,
  grace: Grace,
  moment: Moment,
  as_one_shift: Bool,
) -> Bool {
  is_first = is_early(day, grace) or (is_long_and_broken(day) and not as_one_shift)
  is_at_work(day, moment)
    and time_worked_before(day.worked, moment) - time_let_pass(day, grace)
      == if is_first { 0 } else { time_scheduled(day) }
}

spec fn is_long_and_broken(day: Workday) -> Bool {
  time_scheduled(day) > 720 * minute
    and any i in 1..day.worked.size { day.worked[i].start - day.worked[i - 1].end > 60m }
}

spec fn is_early(day: Workday, grace: Grace) -> Bool {
  day.scheduled is some(shift) and any period in day.worked {
    period.start.micros() + grace * minute < shift.start.micros()
  }
}

spec fn time_let_pass(day: Workday, grace: Grace) -> Int {
  shift = day.scheduled else return 0
  if is_early(day, grace) { 0 } else { time_worked_before(day.worked, shift.start) }
}

spec fn is_scheduled_twice(day: Workday, other: Workday) -> Bool {
  any moment: Moment {
    counts_as_scheduled(day, moment) and counts_as_scheduled(other, moment)
  }
}

// A shift counts once there's work or time off to set against it.
spec fn counts_as_scheduled(day: Workday, moment: Moment) -> Bool {
  (day.worked.size > 0 or day.time_off_minutes > 0)
    and day.scheduled is some(shift)
    and shift.start <= moment < shift.start + 1m * shift.minutes
}

spec fn works_in_its_shift(day: Workday) -> Bool {
  any moment: Moment { counts_as_scheduled(day, moment) and is_at_work(day, moment) }
}

// The signed day has some of that shift, as one that begins on the same date.
spec fn is_signed_shift(shift: Shift, signed: Workday?) -> Bool {
  signed is some(day)
    and day.scheduled is some(own)
    and calendar.date_at(own.start) == calendar.date_at(shift.start)
    and any moment: Moment {
      counts_as_scheduled(day, moment) and shift.start <= moment < shift.start + 1m * shift.minutes
    }
}

spec fn is_well_before(first: Workday, second: Workday) -> Bool {
  every before in first.worked {
    every after in second.worked { after.start - before.end > 60m }
  }
}

spec fn begins_in_shift_of(day: Workday, date: Date) -> Bool {
  day.worked.size > 0
    and counts_as_scheduled(day, day.worked[0].start)
    and day.scheduled is some(shift)
    and calendar.date_at(shift.start) == date
}

// No moment of a shift with time off is worked on the other day, or is in its shift with time off.
spec fn keeps_clear(day: Workday, other: Workday) -> Bool {
  every moment: Moment {
    if is_in_shift_with_time_off(day, moment) and is_in_order(other.worked) {
      not is_in_shift_with_time_off(other, moment)
        and not other.worked.any(period => period.start <= moment < period.end)
    }
  }
}

spec fn is_in_shift_with_time_off(day: Workday, moment: Moment) -> Bool {
  day.time_off_minutes > 0
    and day.scheduled is some(shift)
    and shift.start <= moment < shift.start + 1m * shift.minutes
}
