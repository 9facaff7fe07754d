import json
import time { Date, YearMonth }
import ./approvals { Approval }
import ./usage { Worked }
import ./values { Minutes }

fn march(day: Int) -> Date { Date.of(2027, 3, day) else panic("March has that day") }

const this_month = YearMonth { year: 2027, month: 3 }
const next_month = YearMonth { year: 2027, month: 4 }

fn worked(employee: Str, overtime_minutes: Minutes) -> Worked {
  overtime_began_at = march(2).start_of_day() + 15h
  Worked { employee, department: "paint", date: march(2), overtime_minutes, overtime_began_at }
}

// Two heads for an hour each, with time and a half off. Three people worked, and Ann took time off.
fn facts(due_on: Date = march(31)) -> Facts {
  approval = Approval {
    request_id: 1,
    line: 1,
    department: "paint",
    date: march(2),
    head_count: 2,
    minutes_each: 60,
    time_off_percent: 150,
    time_off_due_on: due_on,
    decided_at: march(1).start_of_day(),
  }

  Facts {
    carried: [],
    approved: [approval],
    worked: [worked("cem", 40), worked("ann", 100), worked("bo", 40)],
    days_off: [DayOff { employee: "ann", date: march(9), time_off_minutes: 100 }],
  }
}

test "a report has what was worked without consent, what wasn't used and what's owed" {
  report = of_month(this_month, facts(), march(10))
  expect report.without_consent.map(row => "{row.employee} {row.minutes}") == ["ann 40", "cem 40"]
  expect report.unused_approvals.map(row => (row.unused_heads, row.unused_minutes)) == [(0, 20)]
  expect report.time_off_taken.map(day => day.unmatched_minutes) == [10]
  expect json.encode(report.time_off_owed)
    == `[{"employee":"bo","request_id":1,"line":1,"worked_on":"2027-03-02","due_on":"2027-03-31","minutes":60,"is_overdue":false}]`
}

test "the order of the rows doesn't matter" {
  reversed = Facts { ..facts(), worked: facts().worked.reversed() }
  expect json.encode(of_month(this_month, reversed, march(10)))
    == json.encode(of_month(this_month, facts(), march(10)))
}

test "time off is overdue after its date, as things stood at the month's end" {
  (april, may) = (next_month.first_day(), next_month.last_day().plus_days(1) else panic("May"))
  expect of_month(this_month, facts(), march(31)).total_minutes.time_off_overdue == 0
  expect of_month(this_month, facts(), april).total_minutes.time_off_overdue == 60
  expect of_month(this_month, facts(april), may).total_minutes.time_off_overdue == 0
  expect not of_month(this_month, facts(march(9)), may).time_off_taken[0].settled[0].was_overdue
  expect of_month(this_month, facts(march(8)), may).time_off_taken[0].settled[0].was_overdue
}

test "what's owed is carried through a month in which nothing happens" {
  carried = of_month(this_month, facts(), march(31)).carried_out()
  quiet = Facts { carried, approved: [], worked: [], days_off: [] }
  expect carried.size == 1 and of_month(next_month, quiet, march(31)).carried_out() == carried
}
