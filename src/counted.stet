// Reads the overtime that counts. Timesheets are stored as they were clocked, since the grace can
// change until their month is closed.
import json
import sql { Row }
import time { Date, YearMonth }
import server/db { Tx }
import server/row
import ./access { Party, Timesheets }
import ./matching { Overtime }
import ./usage { Worked }
import ./values { Grace, Minutes }
import ./workday { Workday }

// Under earlier builds, a supplement took the grace of the month that it was booked in.
data ClosedWith is Row { last_day: Date, grace_minutes: Grace, supplements_took_its_grace: Bool }

// The closings are in order.
pub type Graces { closings: List<ClosedWith>, current: Grace }

pub fn graces(party: Party, edit tx: Tx) -> Graces {
  Graces {
    closings: tx.all<ClosedWith>("""
      select last_day, grace_minutes, supplements_took_its_grace from {access.closings(party)}
      order by last_day
      """),
    current: row.required(tx.one<Grace>("select minutes from {access.grace(party)}")),
  }
}

// A closed month keeps the grace that it was closed with, even if a later month closed it.
pub fn Graces.on(self, date: Date) -> Grace { @closing_of(date)?.grace_minutes else @current }

fn Graces.closing_of(self, date: Date) -> ClosedWith? {
  @closings.first_where(closing => closing.last_day >= date)
}

// A timesheet's overtime by the clock. `signed_overtime_minutes` were signed before a supplement.
pub data Clocked is Row {
  employee: Text,
  department: Text,
  date: Date,
  booked_in: YearMonth?,
  overtime_minutes: Minutes,
  overtime_began_at: Moment?,
  signed_overtime_minutes: Minutes,
  counts_as_one_shift: Bool,
  workday: json.AsText<Workday>?,
}

// A date in the month whose report it's in.
fn Clocked.counts_on(self) -> Date { @booked_in.map(month => month.first_day()) else @date }

// Those that have overtime by the clock. A plant with no grace is spared reading their periods.
pub fn Graces.clocked(self, edit tx: Tx, timesheets: sql.Rows<Timesheets>) -> List<Clocked> {
  has_any = @current > 0 or @closings.any(closing => closing.grace_minutes > 0)
  tx.all<Clocked>("""
    select employee, department, date, booked_in, overtime_minutes, overtime_began_at,
      signed_overtime_minutes, counts_as_one_shift, case when {has_any} then workday end as workday
    from {timesheets} where overtime_began_at is not null
    """)
}

// Every version counts by the grace of its date, unless it was signed under another.
fn Graces.grace_for(self, day: Clocked) -> Grace {
  if @closing_of(day.counts_on()) is some(closing) and closing.supplements_took_its_grace {
    return closing.grace_minutes
  }

  @on(day.date)
}

pub fn Graces.count(self, day: Clocked) -> Overtime? {
  clocked = Overtime { minutes: day.overtime_minutes, began_at: try day.overtime_began_at }
  grace = @grace_for(day)
  if grace == 0 { return clocked }

  periods = day.workday else panic("it's read if there's any grace")
  periods.value.counted_overtime(grace, day.counts_as_one_shift)
}

// What all reports have for its day, up to its own. What was signed under another grace stands.
pub fn Graces.reported_minutes(self, day: Clocked) -> Minutes {
  max(@count(day)?.minutes else 0, day.signed_overtime_minutes)
}

// The part of that which no signed report has yet.
pub fn Graces.unsigned_minutes(self, day: Clocked) -> Minutes {
  is_signed = @closing_of(day.counts_on()) is not none
  if is_signed { 0 } else { @reported_minutes(day) - day.signed_overtime_minutes }
}

// All the overtime that counts in these ordinary timesheets.
pub fn Graces.overtime(self, edit tx: Tx, timesheets: sql.Rows<Timesheets>) -> List<Worked> {
  @clocked(edit tx, timesheets).filter_map(day => {
    Overtime { minutes, began_at } = try @count(day)
    Clocked { employee, department, date, .. } = day
    Worked { employee, department, date, overtime_minutes: minutes, overtime_began_at: began_at }
  })
}
