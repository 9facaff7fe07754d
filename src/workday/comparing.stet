// Compares two of a person's days, which mustn't share a shift or be one day's work.
part of workday

// Work that resumes within this is the same day's, even on another date's timesheet.
const longest_break_in_a_day = 60m

// Whether one person can't have had both days, since their shifts overlap, or one was worked in the
// other's time off.
pub fn Workday.shares_a_shift_with(self, other: Workday) -> Bool {
  claim if not result { keeps_clear(self, other) and keeps_clear(other, self) }

  // No moment is scheduled twice, which would excuse twice the work. Without time off, days clash
  // for no other reason.
  claim if not result { not is_scheduled_twice(self, other) }
  claim if result and @time_off_minutes == 0 and other.time_off_minutes == 0 {
    is_scheduled_twice(self, other)
  }

  if @is_void() or other.is_void() { return false }

  (@scheduled is some(own)
      and other.scheduled is some(theirs)
      and own.period().overlaps(theirs.period()))
    or @has_time_off_in(other)
    or other.has_time_off_in(self)
}

// The other day's breaks count as its work, so time off comes either before or after all of that.
fn Workday.has_time_off_in(self, other: Workday) -> Bool {
  shift = @scheduled else return false
  @time_off_minutes > 0 and other.span_of_work() is some(span) and shift.period().overlaps(span)
}

// Whether this day, on its `date`, and an earlier date's are one day's work. The second half of a
// double shift is a day of its own. Someone who is late for a night shift may work it after a later
// date's work, so either can come first.
pub fn Workday.goes_on_from(self, date: Date, earlier: Workday) -> Bool {
  // Days pass for two only if all of their work is over an hour apart, or as a double shift.
  claim if not result and is_in_order(@worked) and is_in_order(earlier.worked) {
    begins_in_shift_of(self, date) or is_well_before(earlier, self) or is_well_before(self, earlier)
  }

  // And those always do.
  claim if result {
    not begins_in_shift_of(self, date)
      and not is_well_before(earlier, self)
      and not is_well_before(self, earlier)
  }

  own = @span_of_work() else return false
  theirs = earlier.span_of_work() else return false
  is_double_shift = @scheduled is some(shift)
    and shift.start <= own.start < shift.period().end
    and calendar.date_at(shift.start) == date
  max(own.start - theirs.end, theirs.start - own.end) <= longest_break_in_a_day
    and not is_double_shift
}

fn Workday.span_of_work(self) -> Period? {
  Period { start: try @worked.first()?.start, end: try @worked.last()?.end }
}

// ## The terms of the claims

spec fn is_scheduled_twice(day: Workday, other: Workday) -> Bool {
  any moment: Moment {
    counts_as_scheduled(day, moment) and counts_as_scheduled(other, moment)
  }
}

spec fn is_well_before(first: Workday, second: Workday) -> Bool {
  every before in first.worked {
    every after in second.worked { after.start - before.end > 60m }
  }
}

spec fn begins_in_shift_of(day: Workday, date: Date) -> Bool {
  day.worked.size > 0
    and counts_as_scheduled(day, day.worked[0].start)
    and day.scheduled is some(shift)
    and calendar.date_at(shift.start) == date
}

// No moment of a shift with time off is worked on the other day, or is in its shift with time off.
spec fn keeps_clear(day: Workday, other: Workday) -> Bool {
  every moment: Moment {
    if is_in_shift_with_time_off(day, moment) and is_in_order(other.worked) {
      not is_in_shift_with_time_off(other, moment)
        and not other.worked.any(period => period.start <= moment < period.end)
    }
  }
}

spec fn is_in_shift_with_time_off(day: Workday, moment: Moment) -> Bool {
  day.time_off_minutes > 0
    and day.scheduled is some(shift)
    and shift.start <= moment < shift.start + 1m * shift.minutes
}
