// Counts a day's overtime, and says when it began.
part of workday

// A day that has more scheduled than this, and a longer break, may hold two shifts.
const longest_shift_minutes = 720
const longest_break_in_a_shift = 60m

pub fn Checked.overtime(self) -> Overtime? {
  // All that was worked beyond the schedule is overtime, and nothing else is.
  claim (result is none) == (time_worked(@day) <= time_scheduled(@day))
  claim if result is some(overtime) {
    overtime.minutes * minute == time_worked(@day) - time_scheduled(@day)
      and is_start_of_overtime(@day, 0, overtime.began_at, as_one_shift: false)
  }

  // Consent can't look timely because the start is put too late. Before it, they had worked no more
  // than their schedule, and none of that before their shift.
  claim if result is some(overtime) {
    time_worked_before(@day.worked, overtime.began_at) <= time_scheduled(@day)
      and if @day.scheduled is some(shift) {
        time_worked_before(@day.worked, min(overtime.began_at, shift.start)) == 0
      }
  }

  // Nor can consent look late for the sake of some seconds. To have come in early takes a minute.
  claim if result is some(overtime) and @day.scheduled is some(shift) {
    overtime.began_at >= shift.start or overtime.began_at + 1m <= shift.start
  }

  @day.counted_overtime(0)
}

// The overtime that counts with this grace. A stored day isn't checked again, since it may be from
// before one of the checks. If it's from before the rule for two shifts, it counts `as_one_shift`.
pub fn Workday.counted_overtime(self, grace: Grace, as_one_shift: Bool = false) -> Overtime? {
  claim if is_well_formed(self) {
    beyond = time_worked(self) - time_let_pass(self, grace) - time_scheduled(self)
    (result is none) == (beyond <= if @scheduled is none { 0 } else { grace * minute })
      and if result is some(overtime) {
        overtime.minutes * minute == beyond
          and is_start_of_overtime(self, grace, overtime.began_at, as_one_shift)
      }
  }

  // Grace never adds overtime. It takes none from a day without a shift, and from any other no more
  // than twice its own length.
  claim if is_well_formed(self) {
    taken = max(time_worked(self) - time_scheduled(self), 0) - (result?.minutes else 0) * minute
    0 <= taken <= if @scheduled is none { 0 } else { 2 * grace * minute }
  }

  let_pass = @minutes_let_pass(grace)
  minutes = @worked_minutes() - let_pass - @scheduled_minutes()
  if minutes <= 0 or (@scheduled is not none and minutes <= grace) { return none }

  // Someone who came in early began their overtime then. A timesheet can't say where the first of
  // two shifts ends, so theirs begins with the first minute that counts. Anyone else began it once
  // they had worked their scheduled minutes.
  began_at = if @came_early(grace) {
    @worked[0].start
  } else if @may_hold_two_shifts() and not as_one_shift {
    @moment_after(let_pass)
  } else {
    @moment_after(let_pass + @scheduled_minutes())
  }

  Overtime { minutes, began_at }
}

fn Workday.may_hold_two_shifts(self) -> Bool {
  claim result == is_long_and_broken(self)

  if @scheduled_minutes() <= longest_shift_minutes { return false }
  for at, period in @worked {
    if at > 0 and period.start - @worked[at - 1].end > longest_break_in_a_shift { return true }
  }

  false
}

fn Workday.came_early(self, grace: Grace) -> Bool {
  @scheduled is some(shift)
    and @worked.first() is some(first)
    and shift.start - first.start > 1m * grace
}

// The minutes before the shift, of someone who came in within the grace.
fn Workday.minutes_let_pass(self, grace: Grace) -> Int {
  claim if is_well_formed(self) {
    result * minute == time_let_pass(self, grace) and 0 <= result <= grace
  }

  shift = @scheduled else return 0
  if @came_early(grace) { return 0 }

  proof work_fits_its_span(@worked, shift.start)
  @worked.sum(period => period.minutes_before(shift.start))
}

// The first moment of work after this many minutes of it.
fn Workday.moment_after(self, minutes: Int) -> Moment {
  claim if is_well_formed(self) and minutes >= 0 {
    is_at_work(self, result) and time_worked_before(@worked, result) == minutes * minute
  }

  var left = minutes
  for at, period in @worked {
    invariant if is_well_formed(self) and minutes >= 0 {
      left >= 0 and left * minute == minutes * minute - @worked[..at].sum(done => length(done))
    }

    if period.minutes() > left { return period.start + 1m * left }
    left -= period.minutes()
  }

  panic("more than that was worked")
}

fn Period.minutes_before(self, moment: Moment) -> Int {
  if moment <= @start { 0 } else { Period { start: @start, end: min(@end, moment) }.minutes() }
}

// ## The terms of the claims

spec fn time_worked_before(periods: [Period], moment: Moment) -> Int {
  periods.sum(period => max(min(period.end, moment).micros() - period.start.micros(), 0))
}

proof fn work_fits_its_span(periods: [Period], moment: Moment) {
  claim if periods.size > 0 and is_in_order(periods) {
    time_worked_before(periods, moment)
      <= max(min(periods[periods.size - 1].end, moment).micros() - periods[0].start.micros(), 0)
  }

  if periods.size > 1 { work_fits_its_span(periods[..periods.size - 1], moment) }
}

// As every Checked day is.
spec fn is_well_formed(day: Workday) -> Bool {
  is_in_order(day.worked)
    and is_in_whole_minutes(day.worked)
    and if day.scheduled is some(shift) { shift.start.micros() % minute == 0 }
}

// They were at work then, and had just worked their schedule. If they came in early or may have had
// two shifts, they had yet to work a minute that counts.
spec fn is_start_of_overtime(
  day: Workday,
  grace: Grace,
  moment: Moment,
  as_one_shift: Bool,
) -> Bool {
  is_first = is_early(day, grace) or (is_long_and_broken(day) and not as_one_shift)
  is_at_work(day, moment)
    and time_worked_before(day.worked, moment) - time_let_pass(day, grace)
      == if is_first { 0 } else { time_scheduled(day) }
}

spec fn is_long_and_broken(day: Workday) -> Bool {
  time_scheduled(day) > 720 * minute
    and any i in 1..day.worked.size { day.worked[i].start - day.worked[i - 1].end > 60m }
}

spec fn is_early(day: Workday, grace: Grace) -> Bool {
  day.scheduled is some(shift) and any period in day.worked {
    period.start.micros() + grace * minute < shift.start.micros()
  }
}

spec fn time_let_pass(day: Workday, grace: Grace) -> Int {
  shift = day.scheduled else return 0
  if is_early(day, grace) { 0 } else { time_worked_before(day.worked, shift.start) }
}
