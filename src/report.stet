// What both sides see of a month: the overtime with and without consent, the approvals that weren't
// used up, and the time off that was taken or is still owed.
import format { Flat }
import json { Json }
import sql { Row }
import time { Date, YearMonth }
import ./approvals { Approval }
import ./time_off { Balance, Debt, OwedMinutes, Promise }
import ./usage { Outcome, Use, WithoutConsent, Worked }
import ./values { Minutes }

// A current timesheet that has time off.
pub data DayOff is Row { employee: Text, date: Date, time_off_minutes: Minutes }

// The month's own rows, and what was owed when it began.
pub data Facts {
  carried: List<Debt>,
  approved: List<Approval>,
  worked: List<Worked>,
  days_off: List<DayOff>,
}

pub data WithConsent is Json {
  date: Date,
  department: Text,
  request_id: Int,
  line: Int,
  use: Flat<Use>,
}

// `unused_minutes` counts the places that nobody took, and the rest of those that somebody did.
pub data Unused is Json {
  date: Date,
  department: Text,
  request_id: Int,
  line: Int,
  unused_heads: Int,
  unused_minutes: Int,
  is_late: Bool,
}

pub data Settled is Json { promise: Flat<Promise>, minutes: Minutes, was_overdue: Bool }

// `unmatched_minutes` settled nothing, and isn't set against later overtime.
pub data Taken is Json {
  date: Date,
  employee: Text,
  minutes: Minutes,
  settled: List<Settled>,
  unmatched_minutes: Int,
}

pub data Owed is Json { promise: Flat<Promise>, minutes: OwedMinutes, is_overdue: Bool }

// Each total is added up from its own source, so a report that loses a minute can't be made.
pub data Totals is Json {
  overtime: Int,
  with_consent_in_advance: Int,
  with_late_consent: Int,
  without_consent: Int,
  unused_approvals: Int,
  time_off_carried_in: Int,
  time_off_earned: Int,
  time_off_settled: Int,
  time_off_owed: Int,
  time_off_overdue: Int,
}
  where overtime == with_consent_in_advance + with_late_consent + without_consent
    and time_off_owed == time_off_carried_in + time_off_earned - time_off_settled

pub data Report is Json {
  month: YearMonth,
  total_minutes: Totals,
  with_consent: List<WithConsent>,
  without_consent: List<WithoutConsent>,
  unused_approvals: List<Unused>,
  time_off_taken: List<Taken>,
  time_off_owed: List<Owed>,
}

// The result doesn't depend on the order of the rows, nor on `today` once the month is over.
pub fn of_month(month: YearMonth, facts: Facts, today: Date) -> Report {
  matched = usage.match_up(facts.approved, facts.worked)
  with_consent = matched.outcomes.flat_map(outcome => uses_of(outcome))
  unused_approvals = matched.outcomes.filter_map(outcome => unused_part(outcome))
  earned = matched.outcomes.flat_map(outcome => debts_from(outcome))

  var balances = Map<Text, Balance>()
  for debt in facts.carried + earned {
    balances.get_or_insert(debt.promise.employee, Balance()).add(debt)
  }

  var time_off_taken = List<Taken>()
  for day in facts.days_off.sorted_by(day => (day.date, day.employee[..])) {
    time_off_taken.push(take_off(edit balances.get_or_insert(day.employee, Balance()), day))
  }

  time_off_owed = still_owed(balances, month, today)
  total_minutes = Totals {
    overtime: facts.worked.sum(day => Int(day.overtime_minutes)),
    with_consent_in_advance: with_consent.sum(row => if row.use.value.is_late {
      0
    } else {
      row.use.value.minutes
    }),
    with_late_consent: with_consent.sum(row => if row.use.value.is_late {
      row.use.value.minutes
    } else {
      0
    }),
    without_consent: matched.without_consent.sum(row => Int(row.minutes)),
    unused_approvals: unused_approvals.sum(row => row.unused_minutes),
    time_off_carried_in: facts.carried.sum(debt => Int(debt.minutes)),
    time_off_earned: earned.sum(debt => Int(debt.minutes)),
    time_off_settled: time_off_taken.sum(day => day.minutes - day.unmatched_minutes),
    time_off_owed: time_off_owed.sum(owed => Int(owed.minutes)),
    time_off_overdue: time_off_owed.sum(owed => if owed.is_overdue { owed.minutes } else { 0 }),
  }

  Report {
    month,
    total_minutes,
    with_consent,
    without_consent: matched.without_consent,
    unused_approvals,
    time_off_taken,
    time_off_owed,
  }
}

// What the next month begins with.
pub fn Report.carried_out(self) -> List<Debt> {
  claim result.size == @time_off_owed.size
  claim every i, owed in @time_off_owed {
    result[i].promise == owed.promise.value and result[i].minutes == owed.minutes
  }

  @time_off_owed.map(owed => Debt { promise: owed.promise.value, minutes: owed.minutes })
}

fn uses_of(outcome: Outcome) -> List<WithConsent> {
  Approval { date, department, request_id, line, .. } = outcome.approval
  outcome.used_by.map(use => WithConsent { date, department, request_id, line, use: Flat(use) })
}

fn unused_part(outcome: Outcome) -> Unused? {
  Approval { date, department, request_id, line, head_count, minutes_each, .. } = outcome.approval
  unused_minutes = head_count * minutes_each - outcome.used_minutes()
  if unused_minutes == 0 { return none }

  unused_heads = head_count - outcome.used_by.size
  Unused {
    date,
    department,
    request_id,
    line,
    unused_heads,
    unused_minutes,
    is_late: outcome.is_late(),
  }
}

fn debts_from(outcome: Outcome) -> List<Debt> {
  Approval { date, request_id, line, .. } = outcome.approval
  terms = outcome.approval.time_off() else return []
  outcome.used_by.map(use => Debt {
    promise: Promise {
      employee: use.employee,
      request_id,
      line,
      worked_on: date,
      due_on: terms.due_on,
    },
    minutes: time_off.earned(use.minutes, terms.percent),
  })
}

fn take_off(edit balance: Balance, day: DayOff) -> Taken {
  settled = balance.take_off(day.date, day.time_off_minutes).map(part => Settled {
    promise: Flat(part.promise),
    minutes: part.minutes,
    was_overdue: day.date > part.promise.due_on,
  })

  Taken {
    date: day.date,
    employee: day.employee,
    minutes: day.time_off_minutes,
    unmatched_minutes: day.time_off_minutes - settled.sum(part => Int(part.minutes)),
    settled,
  }
}

fn still_owed(balances: Map<Text, Balance>, month: YearMonth, today: Date) -> List<Owed> {
  var owed = List<Owed>()
  for employee in balances.keys().sorted() {
    for debt in balances[employee].debts.sorted_by(debt => debt.promise.turn()) {
      is_overdue = debt.promise.due_on < today and debt.promise.due_on <= month.last_day()
      owed.push(Owed { promise: Flat(debt.promise), minutes: debt.minutes, is_overdue })
    }
  }

  owed
}
