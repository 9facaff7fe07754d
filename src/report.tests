import json
import time { Date, YearMonth }
import ./approvals { Approval }
import ./model { Agreed, Kind, Length, Model, More, Person, Shop }
import ./usage { SignedUse, Worked }
import ./values { Minutes, Percent }

fn march(day: Int) -> Date { Date.of(2027, 3, day) else panic("March has that day") }

const this_month = YearMonth { year: 2027, month: 3 }
const next_month = YearMonth { year: 2027, month: 4 }

fn worked(employee: Str, overtime_minutes: Minutes) -> Worked {
  overtime_began_at = march(2).start_of_day() + 15h
  Worked { employee, department: "paint", date: march(2), overtime_minutes, overtime_began_at }
}

// Two heads for an hour each, with time and a half off. Three people worked, and Ann took time off.
fn facts(due_on: Date = march(31)) -> Facts {
  approval = Approval {
    request_id: 1,
    line: 1,
    department: "paint",
    date: march(2),
    head_count: 2,
    minutes_each: 60,
    time_off_percent: 150,
    time_off_due_on: due_on,
    decided_at: march(1).start_of_day(),
  }

  Facts {
    carried: [],
    approved: [approval],
    worked: [worked("cem", 40), worked("ann", 100), worked("bo", 40)],
    days_off: [DayOff { employee: "ann", date: march(9), time_off_minutes: 100 }],
  }
}

test "a report has what was worked without consent, what wasn't used and what's owed" {
  report = of_month(this_month, facts(), march(10))
  expect report.without_consent.map(row => "{row.employee} {row.minutes}") == ["ann 40", "cem 40"]
  expect report.unused_approvals.map(row => (row.unused_heads, row.unused_minutes)) == [(0, 20)]
  expect report.time_off_taken.map(day => day.unmatched_minutes) == [10]
  expect json.encode(report.time_off_owed)
    == `[{"employee":"bo","request_id":1,"line":1,"worked_on":"2027-03-02","due_on":"2027-03-31","minutes":60,"is_overdue":false}]`
}

test "the order of the rows doesn't matter" {
  reversed = Facts { ..facts(), worked: facts().worked.reversed() }
  expect json.encode(of_month(this_month, reversed, march(10)))
    == json.encode(of_month(this_month, facts(), march(10)))
}

test "days off are taken in the order of their dates" {
  days_off = [20, 9].map(day => DayOff { employee: "ann", date: march(day), time_off_minutes: 60 })
  taken = of_month(this_month, Facts { ..facts(), days_off }, march(31)).time_off_taken
  expect taken.map(day => (day.date.day, day.unmatched_minutes)) == [(9, 0), (20, 30)]
}

test "time off is overdue after its date, as things stood at the month's end" {
  (april, may) = (next_month.first_day(), next_month.last_day().plus_days(1) else panic("May"))
  expect of_month(this_month, facts(), march(31)).total_minutes.time_off_overdue == 0
  expect of_month(this_month, facts(), april).total_minutes.time_off_overdue == 60
  expect of_month(this_month, facts(april), may).total_minutes.time_off_overdue == 0
  expect not of_month(this_month, facts(march(9)), may).time_off_taken[0].settled[0].was_overdue
  expect of_month(this_month, facts(march(8)), may).time_off_taken[0].settled[0].was_overdue
}

test "what's owed is carried through a month in which nothing happens" {
  carried = of_month(this_month, facts(), march(31)).carried_out()
  quiet = Facts { carried, approved: [], worked: [], days_off: [] }
  expect carried.size == 1 and of_month(next_month, quiet, march(31)).carried_out() == carried
}

// ## Minutes that are added to a closed date

// March was signed with Ann's 41 minutes alone. She and Bo now add these.
fn april_with(anns: Minutes, bos: Minutes, percent: Percent = 150) -> Report {
  approved = [Approval { ..facts().approved[0], time_off_percent: percent }]
  first = Facts { carried: [], approved, worked: [worked("ann", 41)], days_off: [] }
  signed = SignedUse {
    request_id: 1,
    line: 1,
    minutes: 41,
    overtime_began_at: first.worked[0].overtime_began_at,
    consent_given_at: approved[0].decided_at,
    is_late: false,
  }

  added = Facts {
    ..first,
    signed_heads: Map.of_pairs([((1, 1), 1)]),
    carried: of_month(this_month, first, next_month.last_day()).carried_out(),
    worked: [Worked { ..worked("ann", anns), signed: [signed] }, worked("bo", bos)],
  }

  of_month(next_month, added, next_month.last_day())
}

test "only added minutes are listed, and their approval isn't unused again" {
  report = april_with(0, 70)
  expect report.with_consent.map(row => "{row.use.value.employee} {row.use.value.minutes}")
    == ["bo 60"]
  expect report.without_consent.map(row => "{row.employee} {row.minutes}") == ["bo 10"]
  expect report.total_minutes.overtime == 70 and report.unused_approvals.is_empty()
}

test "places that are signed for colleagues aren't given out again" {
  for (signed, covered) in [(0, "bo cem"), (1, "cem"), (2, "")] {
    added = Facts {
      ..facts(),
      signed_heads: Map.of_pairs([((1, 1), signed)]),
      worked: [worked("bo", 40), worked("cem", 50)],
    }

    report = of_month(next_month, added, next_month.last_day())
    expect report.with_consent.map(row => row.use.value.employee).join(" ") == covered
  }
}

test "time off is rounded up once, and owed in one row" {
  report = april_with(1, 0)
  expect report.total_minutes.time_off_carried_in == 62
    and report.total_minutes.time_off_earned == 1
  expect report.time_off_owed.map(row => row.minutes) == [63]
}

test "added minutes that earn nothing more leave what's owed as it is" {
  expect april_with(19, 0, percent: 1).time_off_owed.map(row => row.minutes) == [1]
}

test "time off that was signed as unmatched is listed again only as far as it settles something" {
  // Ann earns 90 minutes on the 2nd.
  for (day, added, signed_unmatched, rows) in [
    (2, 0, 100, ""),
    (9, 0, 100, "90 with 0 unmatched"),
    (9, 0, 30, "30 with 0 unmatched"),
    (9, 20, 100, "90 with 0 unmatched"),
    (9, 100, 30, "100 with 10 unmatched"),
  ] {
    off = DayOff { employee: "ann", date: march(day), time_off_minutes: added, signed_unmatched }
    taken = of_month(next_month, Facts { ..facts(), days_off: [off] }, march(31)).time_off_taken
    expect taken.map(row => "{row.minutes} with {row.unmatched_minutes} unmatched").join(", ")
      == rows
  }
}

test "supplements are listed by date and personnel number, and not at all if there are none" {
  expect not json.encode(of_month(this_month, facts(), march(31))).contains("supplements")

  supplements = [(3, "10"), (2, "9"), (2, "10")].map(((day, employee)) => Supplement {
    date: march(day),
    employee,
    reason: "Forgotten",
    added_overtime_minutes: 0,
    added_time_off_minutes: 0,
  })

  listed = of_month(next_month, Facts { ..facts(), supplements }, march(31)).supplements else []
  expect listed.map(row => row.supplement.value) == supplements.reversed()
}

// ## Against the plain model

fn date_of(text: Str) -> Date { Date.parse(text) else panic("that's a date") }

// The rows that the database would give for the month after the `signed` ones. Of the closed days,
// it has those with a supplement, their approvals, and any time off that they could now settle.
fn facts_in(plain: Model, signed: [Report]) -> Facts {
  month = signed.size
  var rows = Facts {
    carried: signed.last()?.carried_out() else [],
    approved: [],
    worked: [],
    days_off: [],
  }

  for person in Person.all {
    var has_earlier_supplement = false
    for day in 0..model.days.size {
      if plain.sheets[month].has((person, day)) {
        add_day(edit rows, plain, signed, person, day)
        if day / 2 < month { has_earlier_supplement = true }
      } else if has_earlier_supplement and unmatched_in(plain, signed, person, day) > 0 {
        add_day(edit rows, plain, signed, person, day)
      }
    }
  }

  rows.approved = approvals_in(plain).filter(approval => {
    "{approval.date.year_month()}" == model.months[month]
      or rows.worked.any(day => (day.date, day.department) == (approval.date, approval.department))
  })

  places =
    signed.flat_map(report => report.with_consent).group_by(row => (row.request_id, row.line))
  for approval in rows.approved {
    shown = places.get(approval.id()) else continue
    rows.signed_heads[approval.id()] = Set.of(shown.map(row => row.use.value.employee)).size
  }

  rows
}

fn approvals_in(plain: Model) -> List<Approval> {
  List.filled_by(plain.agreed.size, at => {
    model.Terms { day, shop, heads, minutes, rest } = plain.agreed[at].terms
    given_at = match plain.agreed[at].when {
      :weeks_before => model.at(0, -500)
      :at_noon => model.at(day, 12)
      :afterward => model.at(3, 500)
    }

    Approval {
      request_id: at + 1,
      line: 1,
      department: shop.name,
      date: date_of(model.days[day]),
      head_count: heads,
      minutes_each: minutes,
      time_off_percent: if rest is :no_rest { none } else { rest.percent },
      time_off_due_on: if rest is :no_rest { none } else { date_of(rest.due_on) },
      decided_at: given_at + 1s * at,
    }
  })
}

fn add_day(edit rows: Facts, plain: Model, signed: [Report], person: Person, day: Int) {
  sheet = plain.before(signed.size + 1, person, day) else return
  signed_extra = plain.before(signed.size, person, day)?.extra else 0
  (employee, date, added) = (person.name, date_of(model.days[day]), sheet.extra - signed_extra)
  if day / 2 < signed.size and plain.sheets[signed.size].has((person, day)) {
    rows.supplements.push(Supplement {
      date,
      employee,
      reason: "Forgotten",
      added_overtime_minutes: max(added, 0),
      added_time_off_minutes: max(-added, 0),
    })
  }

  if sheet.extra < 0 {
    signed_unmatched = unmatched_in(plain, signed, person, day)
    rows.days_off.push(DayOff { employee, date, time_off_minutes: -added, signed_unmatched })
    return
  }

  shown = signed
    .flat_map(report => report.with_consent)
    .filter(row => row.use.value.employee == employee and row.date == date)
  rows.worked.push(Worked {
    employee,
    department: sheet.shop.name,
    date,
    overtime_minutes: added,
    overtime_began_at: model.at(day, 0)
      + 1m * (plain.start(signed.size, person, day) else (15 * 60)),
    signed: shown.map(row => SignedUse {
      request_id: row.request_id,
      line: row.line,
      minutes: row.use.value.minutes,
      overtime_began_at: row.use.value.overtime_began_at,
      consent_given_at: row.use.value.consent_given_at,
      is_late: row.use.value.is_late,
    }),
  })
}

// The day's time off that the signed reports have left unmatched.
fn unmatched_in(plain: Model, signed: [Report], person: Person, day: Int) -> Int {
  taken = max(-(plain.before(signed.size, person, day)?.extra else 0), 0)
  taken - settled_in(signed, person.name, date_of(model.days[day]))
}

fn settled_in(reports: [Report], employee: Str, date: Date) -> Int {
  reports
    .flat_map(report => report.time_off_taken)
    .filter(row => row.employee == employee and row.date == date)
    .sum(row => row.settled.sum(part => Int(part.minutes)))
}

// Hands in each list of timesheets, and then closes the next month.
fn run_months(agreed: [Agreed], handed_in: [List<More>]) -> (Model, List<Report>) {
  var plain = Model { agreed: agreed.sorted_by(one => Int(one.when)) }, reports = List<Report>()
  for at, sheets in handed_in {
    for more in sheets {
      expect plain.hand_in(more.person, more.day, plain.with_more(more))
    }

    month = date_of("{model.months[at]}-01").year_month()
    reports.push(of_month(month, facts_in(plain, reports), date_of("2027-07-01")))
    plain.months_closed += 1
  }

  (plain, reports)
}

// This needs no server, so it tries far more cases than a scene can, and everyone has a
// timesheet on every day.
test "two months' reports agree with the model" (
  agreed: List<Agreed>,
  sheets: [[(Kind, Shop, Length); 4]; 3],
) {
  var all = List<More>()
  for person in Person.all {
    for day, (kind, shop, minutes) in sheets[Int(person)] {
      all.push(More { person, day, kind, shop, minutes })
    }
  }

  (plain, reports) = run_months(agreed, [all, []])
  for at, report in reports {
    expect model.read_report(json.encode(report)) == plain.answer(at)
  }
}

test "four months' reports with supplements agree with the model" (
  agreed: [Agreed; 12],
  handed_in: [[More; 6]; 4],
) {
  (plain, reports) = run_months(agreed, handed_in.map(sheets => copy sheets[..]))
  for at, report in reports {
    expect model.read_report(json.encode(report)) == plain.answer(at)
  }
}

// A request's page is matched in this way.
test "a report is the same with every closed day in place of the counts of signed places" (
  agreed: [Agreed; 12],
  handed_in: [[More; 6]; 4],
) {
  (plain, reports) = run_months(agreed, handed_in.map(sheets => copy sheets[..]))
  for at, report in reports {
    var rows = Facts {
      carried: reports[..at].last()?.carried_out() else [],
      approved: approvals_in(plain).filter(approval => approval.date <= report.month.last_day()),
      worked: [],
      days_off: [],
    }

    for person in Person.all {
      for day in 0..model.days.size { add_day(edit rows, plain, reports[..at], person, day) }
    }

    expect json.encode(of_month(report.month, rows, date_of("2027-07-01"))) == json.encode(report)
  }
}

test "over all reports, each minute counts once and no approval covers more than was agreed" (
  agreed: [Agreed; 12],
  handed_in: [[More; 6]; 4],
) {
  (plain, reports) = run_months(agreed, handed_in.map(sheets => copy sheets[..]))
  with_consent = reports.flat_map(report => report.with_consent)
  without_consent = reports.flat_map(report => report.without_consent)
  for person in Person.all {
    for day in 0..model.days.size {
      (date, extra) = (date_of(model.days[day]), plain.before(4, person, day)?.extra else 0)
      covered =
        with_consent.filter(row => row.date == date and row.use.value.employee == person.name)
      uncovered = without_consent.filter(row => row.date == date and row.employee == person.name)
      expect covered.sum(row => Int(row.use.value.minutes)) + uncovered.sum(row => Int(row.minutes))
        == max(extra, 0)
      expect settled_in(reports, person.name, date) <= max(-extra, 0)
    }
  }

  for at, one in plain.agreed {
    places = with_consent
      .filter(row => row.request_id == at + 1)
      .group_by(row => copy row.use.value.employee)
    expect places.size <= one.terms.heads
    expect places.all((_, rows) => rows.sum(row => Int(row.use.value.minutes)) <= one.terms.minutes)
  }
}
