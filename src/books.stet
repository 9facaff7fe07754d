// Reads what a month's report is made from, and says which dates are closed.
import error
import time { Date, YearMonth }
import server/db { Tx }
import server/http
import ./access { Party }
import ./approvals { Approval }
import ./counted
import ./grace
import ./report { DayOff, Facts, Report }
import ./signed
import ./time_off { Debt }

// For a route that goes through a whole plant's overtime. With the default memory, a month of
// 75,000 timesheets with overtime couldn't be closed.
pub const whole_plant_limits = http.Options { cpu: 10s, memory: 1 << 30 }

pub fn is_closed(party: Party, edit tx: Tx, date: Date) -> Bool {
  tx.one<Date>("select last_day from {access.closings(party)} where last_day >= {date} limit 1")
    is not none
}

pub fn check_open(party: Party, edit tx: Tx, date: Date) {
  if is_closed(party, edit tx, date) {
    fail error.conflict("That month is closed.", code: "month_closed")
  }
}

// A supplement for a closed date is booked in the month after the last closed one.
pub fn booking_month(party: Party, edit tx: Tx, date: Date) -> YearMonth {
  closed_through = tx.one<Date>("""
    select last_day from {access.closings(party)} where last_day >= {date}
    order by last_day desc limit 1
    """)
    else fail error.conflict("That month is open, so send a timesheet.", code: "month_open")
  closed_through.year_month().plus_months(1) else panic("a closed month is before the year 2200")
}

// It starts from what the last closing left owed. The months since then can still change, so what
// they leave is worked out again each time.
pub fn current_report(party: Party, edit tx: Tx, month: YearMonth, today: Date) -> Report {
  var carried = tx.all<Debt>("""
    select * from {access.carried_time_off(party)}
    where last_day = {last_closing_before(party, edit tx, month)}
    """)
  for earlier in open_months_before(party, edit tx, month) {
    carried =
      report.of_month(earlier, facts_of(party, edit tx, earlier, carried), today).carried_out()
  }

  report.of_month(month, facts_of(party, edit tx, month, carried), today)
}

// In order, and only those that have a timesheet, a supplement booked in them, or a request that
// wasn't withdrawn.
pub fn open_months_before(party: Party, edit tx: Tx, month: YearMonth) -> List<YearMonth> {
  closed_through = last_closing_before(party, edit tx, month)
  first_days = tx.all<Date>("""
    select distinct date_trunc('month', date)::date as first_day
    from (
      select date from {access.ordinary_timesheets(party)}
      where date > {closed_through} and date < {month.first_day()}
      union
      select (booked_in || '-01')::date from {access.supplements(party)}
      where booked_in > {closed_through.year_month()} and booked_in < {month}
      union
      select date from {access.lines(party)} join {access.requests(party)} on request.id = request_id
      where status <> 'withdrawn' and date > {closed_through} and date < {month.first_day()}
    ) dates
    order by first_day
    """)
  first_days.map(first_day => first_day.year_month())
}

// If there's none, this is a date before any that the API takes.
fn last_closing_before(party: Party, edit tx: Tx, month: YearMonth) -> Date {
  tx.one<Date>("""
    select last_day from {access.closings(party)} where last_day < {month.first_day()}
    order by last_day desc limit 1
    """)
    else Date { year: 1999, month: 12, day: 31 }
}

// The ids of the requests that ask for a date in the month, and have no answer yet.
pub fn pending_requests(party: Party, edit tx: Tx, month: YearMonth) -> List<Int> {
  tx.all<Int>("""
    select distinct request_id
    from {access.lines(party)} join {access.requests(party)} on request.id = request_id
    where status = 'pending' and date between {month.first_day()} and {month.last_day()}
    order by request_id
    """)
}

fn facts_of(party: Party, edit tx: Tx, month: YearMonth, take carried: List<Debt>) -> Facts {
  (first, last) = (month.first_day(), month.last_day())
  ordinary = access.ordinary_timesheets(party).where("date between {first} and {last}")
  graces = grace.read_all(party, edit tx)
  approved = tx.all<Approval>(
    "select * from {access.approved_lines(party)} where date between {first} and {last}"
  )
  worked = counted.overtime(edit tx, graces, ordinary)
  days_off = tx.all<DayOff>(
    "select employee, date, time_off_minutes from {ordinary} where time_off_minutes > 0"
  )
  added = signed.additions_in(party, edit tx, graces, month)
  Facts {
    grace: graces.on(last),
    carried,
    approved: approved + added.approved,
    signed_heads: added.signed_heads,
    worked: worked + added.worked,
    days_off: days_off + added.days_off,
    supplements: added.supplements,
  }
}
