// Counts a timesheet that an earlier build stored, so that what it stored and signed stands. That
// was before today's rules for two shifts and for a supplement's grace. Those timesheets are the
// ones whose column `counts_as_one_shift` is true, and no other comes here.
import ./counted { Counted, Stored }
import ./grace { Graces }
import ./values { Grace }

pub fn count(version: Stored, graces: Graces) -> Counted {
  minutes_of_grace =
    grace_as_signed(version.without_grace, graces) else graces.on(version.without_grace.date)

  // A day that may hold two shifts keeps the start that its overtime had.
  day = version.count_by(minutes_of_grace, as_one_shift: true)

  // A supplement may have been accepted under another grace than it now counts by. If it falls
  // short of what was signed before it, that stands, and it adds nothing.
  Counted { ..day, overtime_minutes: max(day.overtime_minutes, day.signed_overtime_minutes) }
}

// In the months that those builds closed, a supplement took the grace of the month that it was
// booked in.
fn grace_as_signed(version: Counted, graces: Graces) -> Grace? {
  closing = try graces.closing_of(try version.booked_in?.first_day())
  if closing.supplements_took_its_grace { closing.grace_minutes } else { none }
}
