// The rule for which date a day's work goes on.
part of workday

// The rest between two working days, by section 5 of the Working Time Act.
const daily_rest = 11h

// Work that begins no more than this before its shift has that shift's date.
const earliest_arrival = 4h

// The rule is asked about one part of a day at a time, once that part's own times are checked.
type Part = shift | period(Int) | whole_day

fn check_date(day: Workday, part: Part, date: Date, signed: Workday?) fails Fault {
  fits = match part {
    :shift => day.has_shift_near(date)
    :period(0) => day.begins_on(date, signed)
    :period(at) => day.stays_on(date, at)
    :whole_day => day.keeps_to_its_own_shift(date)
  }

  if not fits { fail Fault.wrong_date }
}

// A shift and its first work can be on either side of a midnight.
fn Workday.has_shift_near(self, date: Date) -> Bool {
  shift = @scheduled else return true
  time.days_between(date, calendar.date_at(shift.start)).abs() <= 1
}

// Work that begins in or near its shift has that shift's date, and other work has its own. A shift
// that was signed under another date than its own can still be supplemented there.
fn Workday.begins_on(self, date: Date, signed: Workday?) -> Bool {
  start = @worked[0].start
  if @scheduled is some(shift) and shift.start - earliest_arrival <= start < shift.period().end {
    calendar.date_at(shift.start) == date or (signed is some(day) and day.holds(shift))
  } else {
    calendar.date_at(start) == date
  }
}

// Work that follows a rest on another date is a new day. Otherwise the next day's work could be
// listed here, and use this date's approvals.
fn Workday.stays_on(self, date: Date, at: Int) -> Bool {
  start = @worked[at].start
  start - @worked[at - 1].end < daily_rest or calendar.date_at(start) == date
}

// If the shift or the work begins on another date, some of that shift has to be worked. Otherwise
// another day's shift could excuse this day's work, or its work or time off could be moved to a
// date of one's choice.
fn Workday.keeps_to_its_own_shift(self, date: Date) -> Bool {
  shift = @scheduled else return true
  both_begin_on_date = calendar.date_at(shift.start) == date
    and calendar.date_at(@worked.first()?.start else shift.start) == date
  @is_void() or both_begin_on_date or @worked.any(period => period.overlaps(shift.period()))
}

// Whether that's this day's shift, though its times may have been corrected.
fn Workday.holds(self, shift: Shift) -> Bool {
  not @is_void()
    and @scheduled is some(own)
    and calendar.date_at(own.start) == calendar.date_at(shift.start)
    and own.period().overlaps(shift.period())
}
