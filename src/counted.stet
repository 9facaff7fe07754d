// Reads the overtime that counts. Timesheets are stored as they were clocked, since the grace can
// change until their month is closed.
import json
import sql { Row }
import time { Date }
import server/db { Tx }
import server/row
import ./access { Party, Timesheets }
import ./matching { Overtime }
import ./usage { Worked }
import ./values { Grace, Minutes }
import ./workday { Workday }

data ClosedWith is Row { last_day: Date, grace_minutes: Grace }

// The closings are in order.
pub type Graces { closings: List<ClosedWith>, current: Grace }

pub fn graces(party: Party, edit tx: Tx) -> Graces {
  Graces {
    closings: tx.all<ClosedWith>(
      "select last_day, grace_minutes from {access.closings(party)} order by last_day"
    ),
    current: row.required(tx.one<Grace>("select minutes from {access.grace(party)}")),
  }
}

// A closed month keeps the grace that it was closed with, even if a later month closed it.
pub fn Graces.on(self, date: Date) -> Grace {
  @closings.first_where(closing => closing.last_day >= date)?.grace_minutes else @current
}

// A timesheet that has overtime by the clock.
data Clocked is Row {
  employee: Text,
  department: Text,
  date: Date,
  overtime_minutes: Minutes,
  overtime_began_at: Moment,
  workday: json.AsText<Workday>?,
}

// A plant that has no grace is spared reading each day's periods.
fn Graces.clocked(self, edit tx: Tx, timesheets: sql.Rows<Timesheets>) -> List<Clocked> {
  has_any = @current > 0 or @closings.any(closing => closing.grace_minutes > 0)
  tx.all<Clocked>("""
    select employee, department, date, overtime_minutes, overtime_began_at,
      case when {has_any} then workday end as workday
    from {timesheets} where overtime_began_at is not null
    """)
}

fn Graces.count(self, day: Clocked) -> Overtime? {
  grace = @on(day.date)
  if grace == 0 {
    return Overtime { minutes: day.overtime_minutes, began_at: day.overtime_began_at }
  }

  periods = day.workday else panic("it's read if there's any grace")
  periods.value.counted_overtime(grace)
}

// All the overtime that counts in these ordinary timesheets.
pub fn Graces.overtime(self, edit tx: Tx, timesheets: sql.Rows<Timesheets>) -> List<Worked> {
  @clocked(edit tx, timesheets).filter_map(day => {
    Overtime { minutes, began_at } = try @count(day)
    Clocked { employee, department, date, .. } = day
    Worked { employee, department, date, overtime_minutes: minutes, overtime_began_at: began_at }
  })
}
