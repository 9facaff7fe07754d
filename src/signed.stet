// Reads the closed dates that supplements touch. What's already counted there is taken from the
// signed reports themselves, and never matched anew, so no place or settlement can move.
import sql { Row }
import time { Date, YearMonth }
import server/db { Tx }
import ./access { Party, Timesheets }
import ./counted { Clocked, Graces }
import ./report { DayOff, EmployeeDate }
import ./usage { SignedUse, Worked }
import ./values { Minutes }

data ShownUse is Row { employee: Text, date: Date, department: Text, use: SignedUse }

// Everyone's overtime in the departments and on the dates of these supplements.
pub fn overtime_around(
  party: Party,
  edit tx: Tx,
  graces: Graces,
  supplements: sql.Rows<Timesheets>,
) -> List<Worked> {
  clocked = graces.clocked(
    edit tx,
    access.current_timesheets(party)
      .where("(date, department) in (select date, department from {supplements})"),
  )
  if clocked.is_empty() { return [] }

  // A report can be large, so only those that counted some of this overtime are read.
  last_days = tx.all<Date>("""
    select last_day from {access.closings(party)}
    where to_char(last_day, 'YYYY-MM') in (
      select coalesce(booked_in, to_char(date, 'YYYY-MM')) from {access.timesheet_versions(party)}
      where (date, department) in (select date, department from {supplements}))
    """)
  dates = Set.of(clocked.map(day => day.date)).keys()
  departments = Set.of(clocked.map(day => day.department)).keys()
  shown = tx.all<ShownUse>("""
    select used.*
    from {access.closings(party)}, json_to_recordset(report -> 'with_consent') as used (
      employee text, date date, department text, request_id bigint, line bigint, minutes bigint,
      overtime_began_at timestamptz, consent_given_at timestamptz, is_late boolean)
    where last_day = any({last_days}) and date = any({dates}) and department = any({departments})
    """)
    .group_by(row => (row.employee, row.date))

  // Whoever has a signed place is in `clocked`, since a supplement can't take their overtime away
  // or move it to another department.
  clocked.filter_map(day => {
    Clocked { employee, department, date, .. } = day
    signed = shown.get((employee, date)).map(rows => rows.map(row => row.use)) else []

    // A larger grace may have left it no overtime. Its places then stand as they were signed.
    overtime_began_at =
      graces.count(day)?.began_at else try signed.map(use => use.overtime_began_at).max()
    overtime_minutes = graces.unsigned_minutes(day)
    Worked { employee, department, date, overtime_minutes, overtime_began_at, signed }
  })
}

data ClosedDayOff is Row { employee: Text, date: Date, minutes: Minutes, signed_minutes: Minutes }
data SettledBy is Row { employee: Text, date: Date, minutes: Int }

// The time off on closed dates of those who have a supplement in this month, from their earliest
// one's date on. Any other that was left unmatched still has nothing to settle.
pub fn days_off(party: Party, edit tx: Tx, month: YearMonth) -> List<DayOff> {
  days = tx.all<ClosedDayOff>("""
    select employee, date, time_off_minutes as minutes,
      case when booked_in = {month} then signed_time_off_minutes else time_off_minutes end
        as signed_minutes
    from {access.current_timesheets(party)}
      join (
        select employee, min(date) as since from {access.supplements_in(party, month)}
        group by employee
      ) earliest using (employee)
    where time_off_minutes > 0 and date >= since and date < {month.first_day()}
    """)
  earliest = days.map(day => day.date).min() else return []

  // Any report since then may have listed one of those days again.
  employees = Set.of(days.map(day => day.employee)).keys()
  rows = tx.all<SettledBy>("""
    select employee, date, sum(minutes - unmatched_minutes)::bigint as minutes
    from {access.closings(party)}, json_to_recordset(report -> 'time_off_taken') as taken (
      employee text, date date, minutes bigint, unmatched_minutes bigint)
    where last_day >= {earliest} and employee = any({employees})
    group by employee, date
    """)
  settled = Map.of(rows, row => ((row.employee, row.date), row.minutes))
  days.map(day => DayOff {
    employee: day.employee,
    date: day.date,
    time_off_minutes: day.minutes - day.signed_minutes,
    signed_unmatched: day.signed_minutes - (settled.get((day.employee, day.date)) else 0),
  })
}
