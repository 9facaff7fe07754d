// Reads the closed dates that supplements touch. What's already counted there is taken from the
// signed reports' rows, and never matched anew, so no place or settlement can move.
import sql { Row }
import time { Date, YearMonth }
import server/db { Tx }
import ./access { Party, Timesheets }
import ./counted { Clocked, Graces }
import ./report { DayOff }
import ./usage { SignedHeads, SignedUse, Worked }
import ./values { Minutes }

data ShownUse is Row { employee: Text, date: Date, use: SignedUse }

// The overtime in these current timesheets of closed dates, with what's signed of it.
pub fn overtime(
  party: Party,
  edit tx: Tx,
  graces: Graces,
  timesheets: sql.Rows<Timesheets>,
) -> List<Worked> {
  clocked = graces.clocked(edit tx, timesheets)
  if clocked.is_empty() { return [] }

  // A supplement can't take signed overtime away, or move it to another department.
  shown = tx.all<ShownUse>("""
    select signed_use.*
    from {timesheets} join {access.signed_uses(party)} using (date, department, employee)
    """)
    .group_by(row => (row.employee, row.date))

  // Each earlier report had the last version that was sent for its month.
  earlier = graces.clocked(edit tx, access.timesheet_versions(party).where("""
    not is_current and id in (
      select max(id) from {access.timesheet_versions(party)}
      where (employee, date) in (
        select employee, date from {timesheets} where booked_in is not null)
      group by employee, date, booked_in)
    """))
    .group_by(version => (version.employee, version.date))

  clocked.filter_map(day => {
    Clocked { employee, department, date, .. } = day
    signed = shown.get((employee, date)).map(rows => rows.map(row => row.use)) else []

    // It begins at the earliest start that it has had, so no supplement makes late consent timely.
    versions = (earlier.get((employee, date)) else []) + [day]
    starts = versions.filter_map(version => graces.count(version)?.began_at)
    overtime_began_at = try (starts + signed.map(use => use.overtime_began_at)).min()
    overtime_minutes = graces.unsigned_minutes(day)
    Worked { employee, department, date, overtime_minutes, overtime_began_at, signed }
  })
}

data Heads is Row { request_id: Int, line: Int, heads: Int }

// How many people have a signed place in each approval that these supplements can use.
pub fn heads(party: Party, edit tx: Tx, supplements: sql.Rows<Timesheets>) -> SignedHeads {
  rows = tx.all<Heads>("""
    select places.*
    from (select distinct date, department from {supplements}) site, lateral (
      select request_id, line, count(distinct employee) as heads from {access.signed_uses(party)}
      where (date, department) = (site.date, site.department) group by request_id, line
    ) places
    """)
  Map.of(rows, row => ((row.request_id, row.line), row.heads))
}

data ClosedDayOff is Row {
  employee: Text,
  date: Date,
  minutes: Minutes,
  signed_minutes: Minutes,
  settled_minutes: Int,
}

// The time off in this month's supplements, and what was signed as unmatched for the same people,
// from their earliest one's date on. Any other that was left unmatched still has nothing to settle.
pub fn days_off(party: Party, edit tx: Tx, month: YearMonth) -> List<DayOff> {
  (supplements, signed) = (access.supplements_in(party, month), access.signed_days_off(party))
  days = tx.all<ClosedDayOff>("""
    select employee, date, time_off_minutes as minutes,
      case when booked_in = {month} then signed_time_off_minutes else time_off_minutes end
        as signed_minutes,
      (
        select coalesce(sum(minutes - unmatched_minutes), 0)::bigint from {signed}
        where (employee, date) = (timesheet.employee, timesheet.date)
      ) as settled_minutes
    from {access.current_timesheets(party)}
    where (employee, date) in (
      select employee, date from {supplements} where time_off_minutes > 0
      union
      select employee, date
      from {signed} join (
        select employee, min(date) as since from {supplements} group by employee
      ) earliest using (employee)
      where unmatched_minutes > 0 and date >= since)
    """)
  days.map(day => DayOff {
    employee: day.employee,
    date: day.date,
    time_off_minutes: day.minutes - day.signed_minutes,
    signed_unmatched: day.signed_minutes - day.settled_minutes,
  })
}
