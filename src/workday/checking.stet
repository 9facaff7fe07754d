// Checks a day's times, and that it's sent for the right date by the rule in dates.stet.
part of workday

pub type Fault =
  | in_the_future
  | not_whole_minutes
  | periods_out_of_order
  | day_too_long
  | wrong_date
  | time_off_not_free

// A working day that has been checked against its date.
pub type Checked { day: Workday }
  claim is_in_order(@day.worked)
  claim is_in_whole_minutes(@day.worked)
  claim if @day.scheduled is some(shift) { shift.start.micros() % minute == 0 }

// For a supplement, `signed` is that date's day as it was last signed.
pub fn check(take day: Workday, date: Date, now: Moment, signed: Workday? = none) -> Checked
    fails Fault {
  claim if succeeds {
    result.day == day and every period in day.worked { period.end <= now }
  }

  // Time off is a part of a shift that has passed, and that the day's work leaves room for.
  claim if succeeds and day.time_off_minutes > 0 {
    day.scheduled is some(shift)
      and shift.start + 1m * shift.minutes <= now
      and time_worked(day) + day.time_off_minutes * minute <= shift.minutes * minute
  }

  // Work that begins in its shift, or at most four hours before it, has that shift's date. So
  // clocking in early or late can't put it in the place of another day. Other work has its own.
  claim if succeeds and day.worked.size > 0 {
    start = day.worked[0].start
    if day.scheduled is some(shift)
        and shift.start - 4h <= start < shift.start + 1m * shift.minutes {
      calendar.date_at(shift.start) == date or is_signed_shift(shift, signed)
    } else {
      calendar.date_at(start) == date
    }
  }

  // A shift only counts for another date's timesheet or work if they worked in it.
  claim if succeeds and day.scheduled is some(shift) and calendar.date_at(shift.start) != date {
    (every moment: Moment { not counts_as_scheduled(day, moment) }) or works_in_its_shift(day)
  }

  claim if succeeds and day.worked.size > 0 and calendar.date_at(day.worked[0].start) != date {
    works_in_its_shift(day)
  }

  // A day that has several faults is refused for the first, in this order.
  if date > calendar.date_at(now) { fail Fault.in_the_future }
  if day.scheduled is some(shift) and not is_whole_minute(shift.start) {
    fail Fault.not_whole_minutes
  }

  check_date(day, :shift, date, signed)
  for at in 0..day.worked.size {
    check_period(day, at, now)
    check_date(day, :period(at), date, signed)
  }

  if day.time_off_minutes > 0 { check_time_off(day, now) }
  check_date(day, :whole_day, date, signed)
  Checked { day }
}

fn check_period(day: Workday, at: Int, now: Moment) fails Fault {
  period = day.worked[at]
  if not is_whole_minute(period.start) or not is_whole_minute(period.end) {
    fail Fault.not_whole_minutes
  }

  if period.end <= period.start or (at > 0 and period.start < day.worked[at - 1].end) {
    fail Fault.periods_out_of_order
  }

  if period.end > now { fail Fault.in_the_future }
  if period.end - day.worked[0].start > 1m * longest_day_minutes { fail Fault.day_too_long }
}

fn check_time_off(day: Workday, now: Moment) fails Fault {
  shift = day.scheduled else fail Fault.time_off_not_free
  if day.worked_minutes() + day.time_off_minutes > shift.minutes { fail Fault.time_off_not_free }
  if shift.period().end > now { fail Fault.in_the_future }
}

fn is_whole_minute(moment: Moment) -> Bool { moment.micros() % 60_000_000 == 0 }

// ## The terms of the claims

spec fn works_in_its_shift(day: Workday) -> Bool {
  any moment: Moment { counts_as_scheduled(day, moment) and is_at_work(day, moment) }
}

// The signed day has some of that shift, as one that begins on the same date.
spec fn is_signed_shift(shift: Shift, signed: Workday?) -> Bool {
  signed is some(day)
    and day.scheduled is some(own)
    and calendar.date_at(own.start) == calendar.date_at(shift.start)
    and any moment: Moment {
      counts_as_scheduled(day, moment) and shift.start <= moment < shift.start + 1m * shift.minutes
    }
}
