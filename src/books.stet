// Reads what a month's report is made from.
import time { Date, YearMonth }
import server/db { Tx }
import ./access { Party }
import ./approvals { Approval }
import ./report { DayOff, Facts, Report }
import ./time_off { Debt }
import ./usage { Worked }

// Earlier months can still change, so what they leave owed is worked out again each time.
pub fn current_report(party: Party, edit tx: Tx, month: YearMonth, today: Date) -> Report {
  var carried = List<Debt>()
  for earlier in open_months_before(party, edit tx, month) {
    carried =
      report.of_month(earlier, facts_of(party, edit tx, earlier, carried), today).carried_out()
  }

  report.of_month(month, facts_of(party, edit tx, month, carried), today)
}

// In order, and only those that have a timesheet, or a request that wasn't withdrawn.
pub fn open_months_before(party: Party, edit tx: Tx, month: YearMonth) -> List<YearMonth> {
  first_days = tx.all<Date>("""
    select distinct date_trunc('month', date)::date as first_day
    from (
      select date from {access.current_timesheets(party)} where date < {month.first_day()}
      union
      select date from {access.lines(party)} join {access.requests(party)} on request.id = request_id
      where status <> 'withdrawn' and date < {month.first_day()}
    ) dates
    order by first_day
    """)
  first_days.map(first_day => first_day.year_month())
}

// The ids of the requests that ask for a date in the month, and have no answer yet.
pub fn pending_requests(party: Party, edit tx: Tx, month: YearMonth) -> List<Int> {
  tx.all<Int>("""
    select distinct request_id
    from {access.lines(party)} join {access.requests(party)} on request.id = request_id
    where status = 'pending' and date between {month.first_day()} and {month.last_day()}
    order by request_id
    """)
}

fn facts_of(party: Party, edit tx: Tx, month: YearMonth, take carried: List<Debt>) -> Facts {
  (first, last) = (month.first_day(), month.last_day())
  Facts {
    carried,
    approved: tx.all<Approval>(
      "select * from {access.approved_lines(party)} where date between {first} and {last}"
    ),
    worked: tx.all<Worked>(
      "select * from {access.overtime(party)} where date between {first} and {last}"
    ),
    days_off: tx.all<DayOff>("""
      select employee, date, time_off_minutes from {access.current_timesheets(party)}
      where time_off_minutes > 0 and date between {first} and {last}
      """),
  }
}
