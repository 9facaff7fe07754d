// Reads the closed dates that supplements touch. What's already counted there is taken from the
// signed reports themselves, and never matched anew, so no place or settlement can move.
import sql { Row }
import time { Date, YearMonth }
import server/db { Tx }
import ./access { Party, Timesheets }
import ./report { DayOff, EmployeeDate }
import ./usage { SignedUse, Worked }
import ./values { Minutes }

data ShownUse is Row { employee: Text, date: Date, department: Text, use: SignedUse }

// Everyone's overtime in the departments and on the dates of these supplements.
pub fn overtime_around(
  party: Party,
  edit tx: Tx,
  supplements: sql.Rows<Timesheets>,
) -> List<Worked> {
  var worked = tx.all<Worked>("""
    select employee, department, date, overtime_began_at,
      case when booked_in > (select to_char(max(last_day), 'YYYY-MM') from {access.closings(party)})
        then overtime_minutes - signed_overtime_minutes else 0 end as overtime_minutes
    from {access.current_timesheets(party)}
    where overtime_began_at is not null
      and (date, department) in (select date, department from {supplements})
    """)
  if worked.is_empty() { return worked }

  // A report can be large, so only those that counted some of this overtime are read.
  last_days = tx.all<Date>("""
    select last_day from {access.closings(party)}
    where to_char(last_day, 'YYYY-MM') in (
      select coalesce(booked_in, to_char(date, 'YYYY-MM')) from {access.timesheet_versions(party)}
      where (date, department) in (select date, department from {supplements}))
    """)
  dates = Set.of(worked.map(day => day.date)).keys()
  departments = Set.of(worked.map(day => day.department)).keys()
  shown = tx.all<ShownUse>("""
    select used.*
    from {access.closings(party)}, json_to_recordset(report -> 'with_consent') as used (
      employee text, date date, department text, request_id bigint, line bigint, minutes bigint,
      overtime_began_at timestamptz, consent_given_at timestamptz, is_late boolean)
    where last_day = any({last_days}) and date = any({dates}) and department = any({departments})
    """)
    .group_by(row => (row.employee, row.date))

  // Whoever has a signed place is in `worked`, since a supplement can't take their overtime away or
  // move it to another department.
  for edit day in worked {
    if shown.get((day.employee, day.date)) is some(rows) { day.signed = rows.map(row => row.use) }
  }

  worked
}

data ClosedDayOff is Row { employee: Text, date: Date, minutes: Minutes, signed_minutes: Minutes }
data SettledBy is Row { employee: Text, date: Date, minutes: Int }

// The time off on closed dates of those who have a supplement in this month, from their earliest
// one's date on. Any other that was left unmatched still has nothing to settle.
pub fn days_off(party: Party, edit tx: Tx, month: YearMonth) -> List<DayOff> {
  days = tx.all<ClosedDayOff>("""
    select employee, date, time_off_minutes as minutes,
      case when booked_in = {month} then signed_time_off_minutes else time_off_minutes end
        as signed_minutes
    from {access.current_timesheets(party)}
      join (
        select employee, min(date) as since from {access.supplements_in(party, month)}
        group by employee
      ) earliest using (employee)
    where time_off_minutes > 0 and date >= since and date < {month.first_day()}
    """)
  earliest = days.map(day => day.date).min() else return []

  // Any report since then may have listed one of those days again.
  employees = Set.of(days.map(day => day.employee)).keys()
  rows = tx.all<SettledBy>("""
    select employee, date, sum(minutes - unmatched_minutes)::bigint as minutes
    from {access.closings(party)}, json_to_recordset(report -> 'time_off_taken') as taken (
      employee text, date date, minutes bigint, unmatched_minutes bigint)
    where last_day >= {earliest} and employee = any({employees})
    group by employee, date
    """)
  settled = Map.of(rows, row => ((row.employee, row.date), row.minutes))
  days.map(day => DayOff {
    employee: day.employee,
    date: day.date,
    time_off_minutes: day.minutes - day.signed_minutes,
    signed_unmatched: day.signed_minutes - (settled.get((day.employee, day.date)) else 0),
  })
}
