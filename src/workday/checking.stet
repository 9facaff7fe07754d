// Checks a day by itself, and against the date that it's sent for.
part of workday

pub type Fault =
  | in_the_future
  | not_whole_minutes
  | periods_out_of_order
  | day_too_long
  | wrong_date
  | time_off_not_free

// The rest between two working days, by section 5 of the Working Time Act.
const daily_rest = 11h

// Work that begins no more than this before its shift has that shift's date.
const earliest_arrival = 4h

// A working day that has been checked against its date.
pub type Checked { day: Workday }
  claim is_in_order(@day.worked)
  claim is_in_whole_minutes(@day.worked)
  claim if @day.scheduled is some(shift) { shift.start.micros() % minute == 0 }

// For a supplement, `signed` is that date's day as it was last signed.
pub fn check(take day: Workday, date: Date, now: Moment, signed: Workday? = none) -> Checked
    fails Fault {
  claim if succeeds {
    result.day == day and every period in day.worked { period.end <= now }
  }

  // Time off is a part of a shift that has passed, and that the day's work leaves room for.
  claim if succeeds and day.time_off_minutes > 0 {
    day.scheduled is some(shift)
      and shift.start + 1m * shift.minutes <= now
      and time_worked(day) + day.time_off_minutes * minute <= shift.minutes * minute
  }

  // Work that begins in its shift, or at most four hours before it, has that shift's date. So
  // clocking in early or late can't put it in the place of another day. Other work has its own.
  claim if succeeds and day.worked.size > 0 {
    start = day.worked[0].start
    if day.scheduled is some(shift)
        and shift.start - 4h <= start < shift.start + 1m * shift.minutes {
      calendar.date_at(shift.start) == date or is_signed_shift(shift, signed)
    } else {
      calendar.date_at(start) == date
    }
  }

  // A shift only counts for another date's timesheet or work if they worked in it.
  claim if succeeds and day.scheduled is some(shift) and calendar.date_at(shift.start) != date {
    (every moment: Moment { not counts_as_scheduled(day, moment) }) or works_in_its_shift(day)
  }

  claim if succeeds and day.worked.size > 0 and calendar.date_at(day.worked[0].start) != date {
    works_in_its_shift(day)
  }

  if date > calendar.date_at(now) { fail Fault.in_the_future }

  if day.scheduled is some(shift) {
    if not is_whole_minute(shift.start) { fail Fault.not_whole_minutes }

    // A shift and its first work can be on either side of a midnight.
    if time.days_between(date, calendar.date_at(shift.start)).abs() > 1 { fail Fault.wrong_date }
  }

  for at, period in day.worked {
    if not is_whole_minute(period.start) or not is_whole_minute(period.end) {
      fail Fault.not_whole_minutes
    }

    if period.end <= period.start or (at > 0 and period.start < day.worked[at - 1].end) {
      fail Fault.periods_out_of_order
    }

    if period.end > now { fail Fault.in_the_future }
    if period.end - day.worked[0].start > 1m * longest_day_minutes { fail Fault.day_too_long }

    if at == 0 and not day.may_begin_at(period.start, date, signed) { fail Fault.wrong_date }

    // Otherwise the next day's work could be listed here, and use this date's approvals.
    follows_a_rest = at > 0 and period.start - day.worked[at - 1].end >= daily_rest
    if follows_a_rest and calendar.date_at(period.start) != date { fail Fault.wrong_date }
  }

  if day.time_off_minutes > 0 { check_time_off(day, now) }

  // Otherwise another day's shift could excuse this day's work, or its work or time off could be
  // moved to a date of one's choice.
  if not day.is_void() and day.scheduled is some(shift) {
    begins_on_date = calendar.date_at(shift.start) == date
      and calendar.date_at(day.worked.first()?.start else shift.start) == date
    if not begins_on_date and not day.worked.any(period => period.overlaps(shift.period())) {
      fail Fault.wrong_date
    }
  }

  Checked { day }
}

// Whether work from `start` on belongs to this date. A shift that was signed under another date
// than its own can still be supplemented there.
fn Workday.may_begin_at(self, start: Moment, date: Date, signed: Workday?) -> Bool {
  if @scheduled is some(shift) and shift.start - earliest_arrival <= start < shift.period().end {
    calendar.date_at(shift.start) == date or (signed is some(day) and day.holds(shift))
  } else {
    calendar.date_at(start) == date
  }
}

// Whether that's this day's shift, though its times may have been corrected.
fn Workday.holds(self, shift: Shift) -> Bool {
  not @is_void()
    and @scheduled is some(own)
    and calendar.date_at(own.start) == calendar.date_at(shift.start)
    and own.period().overlaps(shift.period())
}

fn check_time_off(day: Workday, now: Moment) fails Fault {
  shift = day.scheduled else fail Fault.time_off_not_free
  if day.worked_minutes() + day.time_off_minutes > shift.minutes { fail Fault.time_off_not_free }
  if shift.period().end > now { fail Fault.in_the_future }
}

fn is_whole_minute(moment: Moment) -> Bool { moment.micros() % 60_000_000 == 0 }

// ## The terms of the claims

spec fn works_in_its_shift(day: Workday) -> Bool {
  any moment: Moment { counts_as_scheduled(day, moment) and is_at_work(day, moment) }
}

// The signed day has some of that shift, as one that begins on the same date.
spec fn is_signed_shift(shift: Shift, signed: Workday?) -> Bool {
  signed is some(day)
    and day.scheduled is some(own)
    and calendar.date_at(own.start) == calendar.date_at(shift.start)
    and any moment: Moment {
      counts_as_scheduled(day, moment) and shift.start <= moment < shift.start + 1m * shift.minutes
    }
}
