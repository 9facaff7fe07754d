// What was signed for a closed day, and what a supplement adds to that. What's already counted is
// taken from the signed reports' rows, and never matched anew, so no place or settlement can move.
import sql { Row }
import time { Date, YearMonth }
import server/db { Tx }
import ./access { Party, Timesheets }
import ./approvals { Approval }
import ./counted { Counted, Stored }
import ./grace { Graces }
import ./report { DayOff, Supplement }
import ./usage { SignedHeads, SignedUse, Worked }
import ./values { Grace, Minutes }
import ./workday { Workday }

// Those of these versions, of closed dates, that were signed. Each closed month's report had the
// last one that was sent for it, whether as an ordinary timesheet or as a supplement.
fn only_signed(party: Party, versions: sql.Rows<Timesheets>) -> sql.Rows<Timesheets> {
  versions.where("""
    (booked_in is null
      or booked_in <= (select to_char(max(last_day), 'YYYY-MM') from {access.closings(party)}))
    and not exists (
      select 1 from {access.timesheet_versions(party)} later
      where (later.employee, later.date) = (timesheet.employee, timesheet.date)
        and later.booked_in is not distinct from timesheet.booked_in and later.id > timesheet.id)
    """)
}

// ## The day that a new supplement is compared with

// A day as it was last signed. `overtime_minutes` is what counted, and `grace` is its date's.
pub data SignedDay {
  department: Text,
  workday: Workday,
  overtime_minutes: Minutes,
  time_off_minutes: Minutes,
  grace: Grace,
}

data SignedVersion is Row { stored: Stored, time_off_minutes: Minutes }

// It's none if no timesheet was signed for that closed date.
pub fn day_of(party: Party, edit tx: Tx, employee: Str, date: Date) -> SignedDay? {
  versions = access.timesheet_versions(party).where("employee = {employee} and date = {date}")
  signed = tx.all<SignedVersion>("select * from {only_signed(party, versions)} order by id")
  last = try signed.last()
  graces = grace.read_all(party, edit tx)
  Counted { department, overtime_minutes, .. } = last.stored.count(graces)
  SignedDay {
    department,
    workday: last.stored.workday.value,
    overtime_minutes,
    time_off_minutes: last.time_off_minutes,
    grace: graces.on(date),
  }
}

// Whether a supplement has less overtime or time off than this, or moves that overtime.
pub fn SignedDay.loses_by(self, department: Str, new: Workday) -> Bool {
  (new.counted_overtime(@grace)?.minutes else 0) < @overtime_minutes
    or new.time_off_minutes < @time_off_minutes
    or (@overtime_minutes > 0 and department != @department)
}

// ## Overtime on closed dates

data ShownUse is Row { employee: Text, date: Date, use: SignedUse }

// The overtime in these current timesheets of closed dates, with what's signed of it.
pub fn overtime(
  party: Party,
  edit tx: Tx,
  graces: Graces,
  timesheets: sql.Rows<Timesheets>,
) -> List<Worked> {
  current = counted.read_all(edit tx, graces, timesheets)
  if current.is_empty() { return [] }

  // A supplement can't take signed overtime away, or move it to another department.
  shown = tx.all<ShownUse>("""
    select signed_use.*
    from {timesheets} join {access.signed_uses(party)} using (date, department, employee)
    """)
    .group_by(row => (row.employee, row.date))

  // Only a supplement can have replaced a signed version.
  replaced = access.timesheet_versions(party).where("""
    not is_current
      and (employee, date) in (select employee, date from {timesheets} where booked_in is not null)
    """)
  earlier = counted.read_all(edit tx, graces, only_signed(party, replaced))
    .group_by(version => (version.employee, version.date))

  current.filter_map(day => {
    Counted { employee, department, date, .. } = day
    signed = shown.get((employee, date)).map(rows => rows.map(row => row.use)) else []

    // It begins at the earliest start that it has had, so no supplement makes late consent timely.
    versions = (earlier.get((employee, date)) else []) + [day]
    starts = versions.filter_map(version => version.overtime_began_at)
    overtime_began_at = try (starts + signed.map(use => use.overtime_began_at)).min()
    overtime_minutes = unsigned_minutes(day, graces)
    Worked { employee, department, date, overtime_minutes, overtime_began_at, signed }
  })
}

// The part of a version's overtime that no signed report has yet.
fn unsigned_minutes(version: Counted, graces: Graces) -> Minutes {
  is_signed = graces.closing_of(version.booked_in?.first_day() else version.date) is not none
  if is_signed { 0 } else { version.overtime_minutes - version.signed_overtime_minutes }
}

// ## What a month's supplements add to its report

// These go into the `report.Facts` of the same names.
pub data Additions {
  supplements: List<Supplement> = [],
  worked: List<Worked> = [],
  approved: List<Approval> = [],
  signed_heads: SignedHeads = Map(),
  days_off: List<DayOff> = [],
}

data Listed is Row { date: Date, employee: Text, reason: Text, added_time_off_minutes: Minutes }

pub fn additions_in(party: Party, edit tx: Tx, graces: Graces, month: YearMonth) -> Additions {
  listed = tx.all<Listed>("""
    select date, employee, reason,
      time_off_minutes - signed_time_off_minutes as added_time_off_minutes
    from {access.supplements_in(party, month)} where reason is not null
    """)
  if listed.is_empty() { return Additions {} }

  with_overtime = access.supplements_in(party, month).where("overtime_minutes > 0")
  worked = overtime(party, edit tx, graces, with_overtime)
  added = Map.of(worked, day => ((day.employee, day.date), day.overtime_minutes))
  var supplements = List<Supplement>()
  for one in take listed {
    Listed { date, employee, reason, added_time_off_minutes } = take one
    added_overtime_minutes = added.get((employee, date)) else 0
    supplements.push(Supplement {
      date,
      employee,
      reason,
      added_overtime_minutes,
      added_time_off_minutes,
    })
  }

  Additions {
    supplements,
    worked,
    approved: tx.all<Approval>("""
      select * from {access.approved_lines(party)}
      where (date, department) in (select date, department from {with_overtime})
      """),
    signed_heads: signed_heads(party, edit tx, with_overtime),
    days_off: days_off(party, edit tx, month),
  }
}

data Heads is Row { request_id: Int, line: Int, heads: Int }

// How many people have a signed place in each approval that these supplements can use.
fn signed_heads(party: Party, edit tx: Tx, supplements: sql.Rows<Timesheets>) -> SignedHeads {
  rows = tx.all<Heads>("""
    select places.*
    from (select distinct date, department from {supplements}) site, lateral (
      select request_id, line, count(distinct employee) as heads from {access.signed_uses(party)}
      where (date, department) = (site.date, site.department) group by request_id, line
    ) places
    """)
  Map.of(rows, row => ((row.request_id, row.line), row.heads))
}

data ClosedDayOff is Row {
  employee: Text,
  date: Date,
  minutes: Minutes,
  signed_minutes: Minutes,
  settled_minutes: Int,
}

// The time off in this month's supplements, and what was signed as unmatched for the same people,
// from their earliest one's date on. Any other that was left unmatched still has nothing to settle.
fn days_off(party: Party, edit tx: Tx, month: YearMonth) -> List<DayOff> {
  (supplements, signed) = (access.supplements_in(party, month), access.signed_days_off(party))
  days = tx.all<ClosedDayOff>("""
    select employee, date, time_off_minutes as minutes,
      case when booked_in = {month} then signed_time_off_minutes else time_off_minutes end
        as signed_minutes,
      (
        select coalesce(sum(minutes - unmatched_minutes), 0)::bigint from {signed}
        where (employee, date) = (timesheet.employee, timesheet.date)
      ) as settled_minutes
    from {access.current_timesheets(party)}
    where (employee, date) in (
      select employee, date from {supplements} where time_off_minutes > 0
      union
      select employee, date
      from {signed} join (
        select employee, min(date) as since from {supplements} group by employee
      ) earliest using (employee)
      where unmatched_minutes > 0 and date >= since)
    """)
  days.map(day => DayOff {
    employee: day.employee,
    date: day.date,
    time_off_minutes: day.minutes - day.signed_minutes,
    signed_unmatched: day.signed_minutes - day.settled_minutes,
  })
}
