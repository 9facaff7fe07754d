// What both sides see of a month: the overtime with and without consent, the approvals that weren't
// used up, and the time off that was taken or is still owed.
import format { Flat }
import json { Json }
import sql { Row }
import time { Date, YearMonth }
import ./approvals { Approval, LineId }
import ./time_off { Balance, Debt, OwedMinutes, Promise, owed_under }
import ./usage { Outcome, PersonDay, SignedHeads, Use, WithoutConsent, Worked }
import ./values { Grace, Minutes }

// A current timesheet that has time off. On a closed date, `time_off_minutes` is what a supplement
// adds, and `signed_unmatched` is what signed reports have left unmatched.
pub data DayOff {
  employee: Text,
  date: Date,
  time_off_minutes: Minutes,
  signed_unmatched: Minutes = 0,
}

pub DayOff is Row { skip signed_unmatched }

// A current supplement, with what it adds to its day as that was last signed.
pub data Supplement is Json {
  date: Date,
  employee: Text,
  reason: Text,
  added_overtime_minutes: Minutes,
  added_time_off_minutes: Minutes,
}

// A person has one current timesheet for a date.
pub type EmployeeDate = (Text, Date)

// The month's own rows, and what was owed when it began. Where a supplement that's booked in it has
// overtime, `worked` also has that day, and `approved` and `signed_heads` have its approvals.
// `worked` has the overtime that counts with the month's `grace`, or on a closed date with its own.
pub data Facts {
  grace: Grace = 0,
  carried: List<Debt>,
  approved: List<Approval>,
  signed_heads: SignedHeads = Map(),
  worked: List<Worked>,
  days_off: List<DayOff>,
  supplements: List<Supplement> = [],
}

pub data WithConsent is Json {
  date: Date,
  department: Text,
  request_id: Int,
  line: Int,
  use: Flat<Use>,
}

// `unused_minutes` counts the places that nobody took, and the rest of those that somebody did.
pub data Unused is Json {
  date: Date,
  department: Text,
  request_id: Int,
  line: Int,
  unused_heads: Int,
  unused_minutes: Int,
  is_late: Bool,
}

pub data Settled is Json { promise: Flat<Promise>, minutes: Minutes, was_overdue: Bool }

// `unmatched_minutes` settled nothing, and isn't set against later overtime.
pub data Taken is Json {
  date: Date,
  employee: Text,
  minutes: Minutes,
  settled: List<Settled>,
  unmatched_minutes: Int,
}

pub data Owed is Json { promise: Flat<Promise>, minutes: OwedMinutes, is_overdue: Bool }

// `now_late_minutes` were signed as in advance, and are in no total of this report.
pub data Booked is Json { supplement: Flat<Supplement>, now_late_minutes: Int }

// Each total is added up from its own source, so a report that loses a minute can't be made.
pub data Totals is Json {
  overtime: Int,
  with_consent_in_advance: Int,
  with_late_consent: Int,
  without_consent: Int,
  unused_approvals: Int,
  time_off_carried_in: Int,
  time_off_earned: Int,
  time_off_settled: Int,
  time_off_owed: Int,
  time_off_overdue: Int,
}
  where overtime == with_consent_in_advance + with_late_consent + without_consent
    and time_off_owed == time_off_carried_in + time_off_earned - time_off_settled

// A grace of 0 and an empty list of supplements are left out, so a report from before they existed
// keeps its fingerprint.
pub data Report is Json {
  month: YearMonth,
  grace_minutes: Grace?,
  total_minutes: Totals,
  with_consent: List<WithConsent>,
  without_consent: List<WithoutConsent>,
  unused_approvals: List<Unused>,
  time_off_taken: List<Taken>,
  time_off_owed: List<Owed>,
  supplements: List<Booked>?,
}

// The result doesn't depend on the order of the rows, nor on `today` once the month is over.
pub fn of_month(month: YearMonth, facts: Facts, today: Date) -> Report {
  // Each person's overtime in each department on each date is shown once, and as theirs.
  claim every whose: PersonDay {
    with_consent_for(result.with_consent, whose)
        + usage.without_consent_for(result.without_consent, whose)
      == usage.overtime_of(facts.worked, whose)
  }

  // Each row shows the times of its decision and its timesheet. Its minutes, together with those
  // that are signed for that person, are within its approval.
  claim every row in result.with_consent {
    any approval in facts.approved {
      any day in facts.worked {
        row.is_under(approval)
          and row.is_from(day)
          and row.use.value.minutes + usage.signed_place(day, approval) <= approval.minutes_each
      }
    }
  }

  // No approval has more rows than heads, and those of its minutes that have no row are unused.
  claim every id: LineId {
    heads_shown(result.with_consent, id) <= heads_agreed(facts.approved, id)
      and if not is_closed_line(facts.approved, id, month) {
        minutes_shown(result.with_consent, id) + minutes_unused(result.unused_approvals, id)
          == minutes_agreed(facts.approved, id)
      }
  }

  // Those who get a new place, and all who already have a signed one, are within the head count.
  claim every outcome in usage.match_up(facts.approved, facts.worked, facts.signed_heads).outcomes {
    signed = facts.signed_heads.get((outcome.approval.request_id, outcome.approval.line)) else 0
    outcome.used_by.count(use => use.signed_minutes == 0) + signed <= outcome.approval.head_count
  }

  // A closed date's approval was listed as unused in its own month.
  claim every row in result.unused_approvals { row.date >= month.first_day() }

  // The totals count as late just the minutes whose consent came after their overtime began.
  claim result.total_minutes.with_late_consent == result.with_consent.sum(row => {
    if row.use.value.overtime_began_at < row.use.value.consent_given_at {
      row.use.value.minutes
    } else {
      0
    }
  })

  // An approval that's partly unused is marked as late just if it was for someone who used it.
  claim every row in result.unused_approvals {
    usage.match_up(facts.approved, facts.worked, facts.signed_heads).outcomes
      .any(outcome => row.is_left_by(outcome))
  }

  // The rows are those of `match_up`, which claims more.
  claim result.with_consent
    == usage.match_up(facts.approved, facts.worked, facts.signed_heads).outcomes
      .flat_map(outcome => uses_of(outcome))
  claim result.without_consent
    == usage.match_up(facts.approved, facts.worked, facts.signed_heads).without_consent

  // Time off that was carried in or earned is still owed or shown as settled, promise by promise.
  claim every promise: Promise {
    still_owed_under(result.time_off_owed, promise) + taken_under(result.time_off_taken, promise)
      == owed_under(facts.carried, promise) + earned_under(
        usage.match_up(facts.approved, facts.worked, facts.signed_heads).outcomes,
        promise,
      )
  }

  // It's only settled by that person's own days off, and each of those counts once.
  claim every whose: EmployeeDate { counts_once(result.time_off_taken, facts.days_off, whose) }
  claim every taken in result.time_off_taken {
    taken.settles_own_overtime() and facts.days_off.any(day => taken.is_for(day))
  }

  matched = usage.match_up(facts.approved, facts.worked, facts.signed_heads)
  prove is_permutation(matched.approvals(), facts.approved)
  with_consent = all_uses(matched.outcomes)
  unused_approvals = unused_parts(matched.outcomes, month)
  earned = all_debts(matched.outcomes)
  prove every row in with_consent { facts.approved.any(approval => row.is_under(approval)) }

  var balances = balances_of(facts.carried)
  add_earned(edit balances, earned, month)
  time_off_taken = take_days_off(edit balances, facts.days_off)
  time_off_owed = still_owed(balances, month, today)
  total_minutes = Totals {
    overtime: facts.worked.sum(day => Int(day.overtime_minutes)),
    with_consent_in_advance: with_consent.sum(row => if row.use.value.is_late {
      0
    } else {
      row.use.value.minutes
    }),
    with_late_consent: with_consent.sum(row => if row.use.value.is_late {
      row.use.value.minutes
    } else {
      0
    }),
    without_consent: matched.without_consent.sum(row => Int(row.minutes)),
    unused_approvals: unused_approvals.sum(row => row.unused_minutes),
    time_off_carried_in: facts.carried.sum(debt => Int(debt.minutes)),
    time_off_earned: earned.sum(debt => Int(debt.minutes)),
    time_off_settled: time_off_taken.sum(day => day.minutes - day.unmatched_minutes),
    time_off_owed: time_off_owed.sum(owed => Int(owed.minutes)),
    time_off_overdue: time_off_owed.sum(owed => if owed.is_overdue { owed.minutes } else { 0 }),
  }

  Report {
    month,
    grace_minutes: if facts.grace == 0 { none } else { facts.grace },
    total_minutes,
    with_consent,
    without_consent: matched.without_consent,
    unused_approvals,
    time_off_taken,
    time_off_owed,
    supplements: booked(facts.supplements, facts.worked),
  }
}

fn booked(supplements: [Supplement], worked: [Worked]) -> List<Booked>? {
  if supplements.is_empty() { return none }

  var now_late = Map<EmployeeDate, Int>()
  for day in worked {
    if not day.signed.is_empty() { now_late[(day.employee, day.date)] = day.now_late_minutes() }
  }

  supplements.sorted_by(one => (one.date, one.employee[..])).map(one => Booked {
    supplement: Flat(one),
    now_late_minutes: now_late.get((one.employee, one.date)) else 0,
  })
}

// What the next month begins with.
pub fn Report.carried_out(self) -> List<Debt> {
  claim result.size == @time_off_owed.size
  claim every i, owed in @time_off_owed {
    result[i].promise == owed.promise.value and result[i].minutes == owed.minutes
  }

  @time_off_owed.map(owed => Debt { promise: owed.promise.value, minutes: owed.minutes })
}

fn all_uses(outcomes: [Outcome]) -> List<WithConsent> {
  claim result == outcomes.flat_map(outcome => uses_of(outcome))
  claim every whose: PersonDay {
    with_consent_for(result, whose) == outcomes.sum(outcome => outcome.minutes_of(whose))
  }

  claim every id: LineId {
    heads_shown(result, id) <= heads_agreed(outcomes.map(outcome => outcome.approval), id)
  }

  claim every id: LineId { minutes_shown(result, id) == minutes_used(outcomes, id) }
  claim every row in result {
    any outcome in outcomes {
      row.is_under(outcome.approval) and outcome.used_by.any(use => use.added() == row.use.value)
    }
  }

  var rows = List<WithConsent>()
  for outcome in outcomes { rows.append(uses_of(outcome)) }
  rows
}

fn uses_of(outcome: Outcome) -> List<WithConsent> {
  claim every whose: PersonDay { with_consent_for(result, whose) == outcome.minutes_of(whose) }
  claim every id: LineId {
    heads_shown(result, id) <= heads_agreed([outcome.approval], id)
  }

  claim every id: LineId { minutes_shown(result, id) == minutes_used([outcome], id) }
  claim every row in result {
    row.is_under(outcome.approval) and outcome.used_by.any(use => use.added() == row.use.value)
  }

  Approval { date, department, request_id, line, .. } = outcome.approval
  var rows = List<WithConsent>()
  for at, use in outcome.used_by {
    invariant rows.sum(row => row.use.value.minutes)
      == outcome.used_by[..at].sum(done => done.minutes - done.signed_minutes)
    invariant every row in rows { row.request_id == request_id and row.line == line }

    if use.added_minutes() > 0 {
      rows.push(WithConsent { date, department, request_id, line, use: Flat(use.added()) })
    }
  }

  rows
}

fn unused_parts(outcomes: [Outcome], month: YearMonth) -> List<Unused> {
  claim every id: LineId {
    is_closed_line(outcomes.map(outcome => outcome.approval), id, month)
      or minutes_unused(result, id) + minutes_used(outcomes, id)
        == minutes_agreed(outcomes.map(outcome => outcome.approval), id)
  }

  claim every row in result { row.date >= month.first_day() }
  claim every row in result { outcomes.any(outcome => row.is_left_by(outcome)) }

  var rows = List<Unused>()
  for outcome in outcomes {
    if outcome.approval.date < month.first_day() { continue }
    if unused_part(outcome) is some(row) { rows.push(row) }
  }

  rows
}

fn unused_part(outcome: Outcome) -> Unused? {
  claim (result?.unused_minutes else 0)
      + outcome.used_by.sum(use => use.minutes - use.signed_minutes)
    == outcome.approval.head_count * outcome.approval.minutes_each
  claim if result is some(row) {
    row.is_left_by(outcome) and row.date == outcome.approval.date
  }

  Approval { date, department, request_id, line, head_count, minutes_each, .. } = outcome.approval
  unused_minutes = head_count * minutes_each - outcome.added_minutes()
  if unused_minutes == 0 { return none }

  unused_heads = head_count - outcome.used_by.size
  Unused {
    date,
    department,
    request_id,
    line,
    unused_heads,
    unused_minutes,
    is_late: outcome.is_late(),
  }
}

fn all_debts(outcomes: [Outcome]) -> List<Debt> {
  claim every promise: Promise {
    owed_under(result, promise) == earned_under(outcomes, promise)
  }

  outcomes.flat_map(outcome => debts_from(outcome))
}

fn debts_from(outcome: Outcome) -> List<Debt> {
  claim every promise: Promise {
    owed_under(result, promise) == earned_under_one(outcome, promise)
  }

  Approval { date, request_id, line, .. } = outcome.approval
  terms = outcome.approval.time_off() else return []
  var debts = List<Debt>()
  for use in outcome.used_by {
    minutes = time_off.earned(use.minutes, terms.percent)
      - time_off.earned(use.signed_minutes, terms.percent)
    if minutes == 0 { continue }

    promise = Promise {
      employee: use.employee,
      request_id,
      line,
      worked_on: date,
      due_on: terms.due_on,
    }

    debts.push(Debt { promise, minutes })
  }

  debts
}

// By employee.
type Balances = Map<Text, Balance>

fn balances_of(debts: [Debt]) -> Balances {
  claim are_their_own(result)
  claim every promise: Promise { balance_under(result, promise) == owed_under(debts, promise) }

  var balances = Balances()
  for at, debt in debts {
    invariant are_their_own(balances)
    invariant every promise: Promise {
      balance_under(balances, promise) == owed_under(debts[..at], promise)
    }

    balances.get_or_insert(debt.promise.employee, Balance()).add(debt)
  }

  balances
}

// Only a supplement can add to a promise that was carried in, so the others needn't look for one.
fn add_earned(edit balances: Balances, earned: [Debt], month: YearMonth) {
  proved require are_their_own(balances)
  claim are_their_own(balances)
  claim every promise: Promise {
    balance_under(balances, promise)
      == balance_under(old balances, promise) + owed_under(earned, promise)
  }

  for at, debt in earned {
    invariant are_their_own(balances)
    invariant every promise: Promise {
      balance_under(balances, promise)
        == balance_under(old balances, promise) + owed_under(earned[..at], promise)
    }

    edit balance = balances.get_or_insert(debt.promise.employee, Balance())
    if debt.promise.worked_on < month.first_day() {
      balance.top_up(debt)
    } else {
      balance.add(debt)
    }
  }
}

fn take_days_off(edit balances: Balances, days_off: [DayOff]) -> List<Taken> {
  proved require are_their_own(balances)
  claim are_their_own(balances)
  claim every promise: Promise {
    balance_under(balances, promise) + taken_under(result, promise)
      == balance_under(old balances, promise)
  }

  claim every whose: EmployeeDate { counts_once(result, days_off, whose) }
  claim every taken in result {
    taken.settles_own_overtime() and days_off.any(day => taken.is_for(day))
  }

  var all_taken = List<Taken>()
  in_order = days_off.sorted_by(day => (day.date, day.employee[..]))
  for at, day in in_order {
    invariant are_their_own(balances)
    invariant every promise: Promise {
      balance_under(balances, promise) + taken_under(all_taken, promise)
        == balance_under(old balances, promise)
    }

    invariant every whose: EmployeeDate { counts_once(all_taken, in_order[..at], whose) }
    invariant every taken in all_taken {
      taken.settles_own_overtime() and days_off.any(off => taken.is_for(off))
    }

    taken = take_off(edit balances.get_or_insert(day.employee, Balance()), day)
    if taken.minutes > 0 { all_taken.push(taken) }
  }

  all_taken
}

fn take_off(edit balance: Balance, day: DayOff) -> Taken {
  proved require is_own(balance, day.employee)
  claim is_own(balance, day.employee) and result.is_for(day) and result.settles_own_overtime()
  claim every promise: Promise {
    owed_under(balance.debts, promise) + result.settled_under(promise)
      == owed_under((old balance).debts, promise)
  }

  claim every promise: Promise {
    promise.employee == day.employee or result.settled_under(promise) == 0
  }

  settled = balance.take_off(day.date, day.time_off_minutes + day.signed_unmatched)
    .map(part => Settled {
      promise: Flat(part.promise),
      minutes: part.minutes,
      was_overdue: day.date > part.promise.due_on,
    })

  // What was signed as unmatched is only listed again as far as it now settles something.
  settled_minutes = settled.sum(part => Int(part.minutes))
  minutes = max(day.time_off_minutes, settled_minutes)
  Taken {
    date: day.date,
    employee: day.employee,
    minutes,
    unmatched_minutes: minutes - settled_minutes,
    settled,
  }
}

fn still_owed(balances: Balances, month: YearMonth, today: Date) -> List<Owed> {
  proved require are_their_own(balances)
  claim every promise: Promise {
    still_owed_under(result, promise) == balance_under(balances, promise)
  }

  var owed = List<Owed>()
  employees = balances.keys().sorted()
  for at, employee in employees {
    invariant every promise: Promise {
      still_owed_under(owed, promise)
        == if employees[..at].has(promise.employee) { balance_under(balances, promise) } else { 0 }
    }

    owed.append(owed_to(balances[employee], month, today))
    prove every promise: Promise {
      promise.employee == employee or owed_under(balances[employee].debts, promise) == 0
    }
  }

  owed
}

fn owed_to(balance: Balance, month: YearMonth, today: Date) -> List<Owed> {
  claim every promise: Promise {
    still_owed_under(result, promise) == owed_under(balance.debts, promise)
  }

  balance.debts.sorted_by(debt => debt.promise.turn()).map(debt => Owed {
    promise: Flat(debt.promise),
    minutes: debt.minutes,
    is_overdue: debt.promise.due_on < today and debt.promise.due_on <= month.last_day(),
  })
}

// ## The terms of the claims

pub spec fn with_consent_for(rows: [WithConsent], whose: PersonDay) -> Int {
  rows.sum(row => if whose.matches(row.use.value.employee, row.department, row.date) {
    row.use.value.minutes
  } else {
    0
  })
}

pub spec fn WithConsent.is_under(self, approval: Approval) -> Bool {
  @request_id == approval.request_id
    and @line == approval.line
    and @department == approval.department
    and @date == approval.date
    and @use.value.minutes <= approval.minutes_each
    and @use.value.consent_given_at == approval.decided_at
}

pub spec fn WithConsent.is_from(self, day: Worked) -> Bool {
  @use.value.employee == day.employee
    and @department == day.department
    and @date == day.date
    and @use.value.overtime_began_at == day.overtime_began_at
}

pub spec fn Unused.is_left_by(self, outcome: Outcome) -> Bool {
  @request_id == outcome.approval.request_id
    and @line == outcome.approval.line
    and if outcome.used_by.size > 0 {
      @is_late == outcome.used_by.any(use => use.overtime_began_at < outcome.approval.decided_at)
    }
}

pub spec fn is_closed_line(approved: [Approval], id: LineId, month: YearMonth) -> Bool {
  any row in approved {
    (row.request_id, row.line) == id and row.date < month.first_day()
  }
}

pub spec fn heads_agreed(approved: [Approval], id: LineId) -> Int {
  approved.sum(row => if (row.request_id, row.line) == id { row.head_count } else { 0 })
}

pub spec fn heads_shown(rows: [WithConsent], id: LineId) -> Int {
  rows.count(row => (row.request_id, row.line) == id)
}

pub spec fn minutes_agreed(approved: [Approval], id: LineId) -> Int {
  approved.sum(row => if (row.request_id, row.line) == id {
    row.head_count * row.minutes_each
  } else {
    0
  })
}

pub spec fn minutes_shown(rows: [WithConsent], id: LineId) -> Int {
  rows.sum(row => if (row.request_id, row.line) == id { row.use.value.minutes } else { 0 })
}

spec fn minutes_used(outcomes: [Outcome], id: LineId) -> Int {
  outcomes.sum(outcome => if (outcome.approval.request_id, outcome.approval.line) == id {
    outcome.used_by.sum(use => use.minutes - use.signed_minutes)
  } else {
    0
  })
}

pub spec fn minutes_unused(rows: [Unused], id: LineId) -> Int {
  rows.sum(row => if (row.request_id, row.line) == id { row.unused_minutes } else { 0 })
}

pub spec fn still_owed_under(rows: [Owed], promise: Promise) -> Int {
  rows.sum(row => if row.promise.value == promise { row.minutes } else { 0 })
}

pub spec fn taken_under(days: [Taken], promise: Promise) -> Int {
  days.sum(taken => taken.settled_under(promise))
}

pub spec fn Taken.settled_under(self, promise: Promise) -> Int {
  @settled.sum(part => if part.promise.value == promise { part.minutes } else { 0 })
}

pub spec fn earned_under(outcomes: [Outcome], promise: Promise) -> Int {
  outcomes.sum(outcome => earned_under_one(outcome, promise))
}

// The council's percentage of all that person's minutes, rounded up, less what the signed ones
// earned.
pub spec fn earned_under_one(outcome: Outcome, promise: Promise) -> Int {
  approval = outcome.approval
  percent = approval.time_off_percent else return 0
  is_its_promise = (promise.request_id, promise.line) == (approval.request_id, approval.line)
    and promise.worked_on == approval.date
    and approval.time_off_due_on == promise.due_on
  outcome.used_by.sum(use => if is_its_promise and use.employee == promise.employee {
    (use.minutes * percent).ceil_div(100) - (use.signed_minutes * percent).ceil_div(100)
  } else {
    0
  })
}

// It has that day's minutes. Any more are from what was signed as unmatched, and all settle
// something.
pub spec fn Taken.is_for(self, day: DayOff) -> Bool {
  @employee == day.employee
    and @date == day.date
    and day.time_off_minutes <= @minutes <= day.time_off_minutes + day.signed_unmatched
    and (@minutes == day.time_off_minutes or @unmatched_minutes == 0)
}

// No day has two rows, and only one that adds no minutes can go without.
pub spec fn counts_once(rows: [Taken], days: [DayOff], whose: EmployeeDate) -> Bool {
  listed = rows.sum(row => if (row.employee, row.date) == whose { row.minutes } else { 0 })
  unsigned =
    days.sum(day => if (day.employee, day.date) == whose { day.time_off_minutes } else { 0 })
  unmatched =
    days.sum(day => if (day.employee, day.date) == whose { day.signed_unmatched } else { 0 })
  unsigned <= listed <= unsigned + unmatched
    and rows.count(row => (row.employee, row.date) == whose)
      <= days.count(day => (day.employee, day.date) == whose)
}

// It settles no more than was taken, and only that person's overtime from earlier dates.
pub spec fn Taken.settles_own_overtime(self) -> Bool {
  @unmatched_minutes >= 0
    and @settled.sum(part => part.minutes) + @unmatched_minutes == @minutes
    and every part in @settled {
      part.promise.value.employee == @employee and part.promise.value.worked_on < @date
    }
}

spec fn is_own(balance: Balance, employee: Text) -> Bool {
  every debt in balance.debts { debt.promise.employee == employee }
}

spec fn are_their_own(balances: Balances) -> Bool {
  every employee, balance in balances { is_own(balance, employee) }
}

spec fn balance_under(balances: Balances, promise: Promise) -> Int {
  if balances.get(promise.employee) is some(balance) {
    owed_under(balance.debts, promise)
  } else {
    0
  }
}
