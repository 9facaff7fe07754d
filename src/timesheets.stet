// Managers submit one timesheet for each person and date. A correction replaces it, and the earlier
// versions are kept for both sides to see. Once its month is closed, only a supplement replaces it.
import error
import format { Flat }
import json { Json }
import sql { Row }
import time { Date, YearMonth }
import server/db { Page, Tx }
import server/http
import server/owned
import server/verbs { Verbs }
import ./access { Manager, Party }
import ./books
import ./plant
import ./signed
import ./values { Code, Day, Minutes, Remark }
import ./workday { Fault, Periods, Shift, Workday }

pub fn add_routes(edit router: http.Router<Text>) {
  router.change("PUT /timesheets/:employee/:date", submit)
  router.change("PUT /supplements/:employee/:date", supplement)
  router.read("GET /timesheets", list_timesheets)
}

data Submitted is Json {
  department: Code,
  scheduled: Shift? = none,
  worked: Periods,
  time_off_minutes: Minutes = 0,
}

// The five columns after `workday` are worked out from it by the clock, so that a report with no
// grace needn't read it. `counts_as_one_shift` is only true for an earlier build's. The last four
// are a supplement's, and its signed overtime is what counted.
data NewVersion is Row {
  employee: Text,
  date: Date,
  department: Text,
  submitted_by: Int,
  workday: json.AsText<Workday>,
  started_at: Moment?,
  ended_at: Moment?,
  overtime_minutes: Int,
  overtime_began_at: Moment?,
  time_off_minutes: Int,
  counts_as_one_shift: Bool = false,
  reason: Text? = none,
  booked_in: YearMonth? = none,
  signed_overtime_minutes: Int = 0,
  signed_time_off_minutes: Int = 0,
}

fn submit(manager: Manager, edit tx: Tx, employee: Code, date: Day, sheet: Submitted) {
  plant.check_employee(manager.party, edit tx, employee)
  plant.check_departments(manager.party, edit tx, [sheet.department])
  books.check_open(manager.party, edit tx, date)
  save(manager, edit tx, checked_version(manager, edit tx, employee, date, sheet))
}

type Reason = Remark where not it.is_blank(), "can't be blank"
data Supplemented is Json { sheet: Flat<Submitted>, reason: Reason }

fn supplement(manager: Manager, edit tx: Tx, employee: Code, date: Day, body: Supplemented) {
  plant.check_employee(manager.party, edit tx, employee)
  plant.check_departments(manager.party, edit tx, [body.sheet.value.department])
  booked_in = books.booking_month(manager.party, edit tx, date)
  last_signed = signed.day_of(manager.party, edit tx, employee, date)
  new = checked_version(manager, edit tx, employee, date, body.sheet.value, last_signed?.workday)
  if last_signed is some(day) and day.loses_by(new.department, new.workday.value) {
    fail error.conflict(
      "A supplement can't lessen the signed overtime or time off, or move that overtime to another department.",
      code: "takes_away",
    )
  }

  save(manager, edit tx, NewVersion {
    ..new,
    reason: body.reason,
    booked_in,
    signed_overtime_minutes: last_signed?.overtime_minutes else 0,
    signed_time_off_minutes: last_signed?.time_off_minutes else 0,
  })
}

// Checks the day by itself, and against that person's other days.
fn checked_version(
  manager: Manager,
  edit tx: Tx,
  employee: Code,
  date: Day,
  sheet: Submitted,
  signed_day: Workday? = none,
) -> NewVersion {
  Submitted { department, scheduled, worked, time_off_minutes } = sheet
  day = Workday { scheduled, worked, time_off_minutes }
  checked = workday.check(day, date, Clock.now(), signed_day) catch fault { fail refusal(fault) }
  overtime = checked.overtime()
  new = NewVersion {
    employee,
    date,
    department,
    submitted_by: manager.party.account_id,
    workday: json.AsText(day),
    started_at: worked.first()?.start,
    ended_at: worked.last()?.end,
    overtime_minutes: overtime?.minutes else 0,
    overtime_began_at: overtime?.began_at,
    time_off_minutes,
  }

  neighbors = neighbors_of(manager.party, edit tx, new)
  check_no_overlap(new, neighbors)
  check_not_split(new, neighbors)
  new
}

fn save(manager: Manager, edit tx: Tx, new: NewVersion) {
  versions = access.timesheets_to_submit(manager)
  tx.execute("""
    update {versions} set is_current = false
    where employee = {new.employee} and date = {new.date} and is_current
    """)
  tx.insert(versions, new)
}

fn refusal(fault: Fault) -> error.Error {
  reason: error.Sentence = match fault {
    :in_the_future => "A timesheet is for time that has passed."
    :not_whole_minutes => "Give times in whole minutes."
    :periods_out_of_order => "Each period has to end after it starts, and before the next starts."
    :day_too_long => "A working day can't span more than 48 hours."
    :wrong_date => "Work that begins in its shift, or at most four hours before it, has that shift's date. Other work has the date on which it begins. If the two begin on different dates, some of the shift has to be worked."
    :time_off_not_free => "Time off has to be scheduled time that wasn't worked."
  }

  error.bad_request(reason, code: "{fault}")
}

data Neighbor is Row { id: Int, date: Date, workday: json.AsText<Workday>, shares_work: Bool? }

// Work that begins late in the longest shift reaches four dates ahead, or five when the clocks go
// forward. A timesheet may also begin on the date before its own.
fn neighbors_of(party: Party, edit tx: Tx, new: NewVersion) -> List<Neighbor> {
  tx.all<Neighbor>("""
    select id, date, workday,
      started_at < {new.ended_at} and ended_at > {new.started_at} as shares_work
    from {access.current_timesheets(party)}
    where employee = {new.employee} and date <> {new.date}
      and date between {new.date}::date - 6 and {new.date}::date + 6
    """)
}

// Rules of the database refuse what this and the next check do, but can't name the other timesheet.
fn check_no_overlap(new: NewVersion, neighbors: [Neighbor]) {
  for other in neighbors {
    if other.shares_work == true {
      fail error.conflict("Timesheet {other.id} already has some of that time.", code: "overlap")
    }

    if new.workday.value.shares_a_shift_with(other.workday.value) {
      fail error.conflict(
        "Timesheet {other.id} has an overlapping shift, or one day is worked in the other's time off.",
        code: "overlap",
      )
    }
  }
}

fn check_not_split(new: NewVersion, neighbors: [Neighbor]) {
  for other in neighbors {
    is_split = if other.date < new.date {
      new.workday.value.goes_on_from(new.date, other.workday.value)
    } else {
      other.workday.value.goes_on_from(other.date, new.workday.value)
    }

    if is_split {
      fail error.conflict(
        "This and timesheet {other.id} are one day's work. Put that work on the date on which it began.",
        code: "same_day",
      )
    }
  }
}

data Version is Json, Row {
  id: Int,
  employee: Text,
  date: Date,
  department: Text,
  workday: json.AsText<Workday>,
  overtime_minutes: Int,
  overtime_began_at: Moment?,
  submitted_by: Int,
  submitted_at: Moment,
  is_current: Bool,
  reason: Text?,
  booked_in: YearMonth?,
}

data Filter is http.Query {
  employee: Code? = none,
  department: Code? = none,
  from: Day? = none,
  to: Day? = none,
  is_current: Bool? = none,
}

fn list_timesheets(party: Party, filter: Filter, paging: owned.Wanted<100>) -> Page<Version> {
  var rows = access.timesheet_versions(party)
  if filter.employee is some(employee) { rows = rows.where("employee = {employee}") }
  if filter.department is some(department) { rows = rows.where("department = {department}") }
  if filter.from is some(from) { rows = rows.where("date >= {from}") }
  if filter.to is some(to) { rows = rows.where("date <= {to}") }
  if filter.is_current is some(is_current) { rows = rows.where("is_current = {is_current}") }
  db.page<Version>(rows, "date, id", paging.page())
}
