// A slow, plain version of the rules in README.md and NOTES.md, which calls nothing of the
// server's. It counts single minutes, and starts again from the first day for every question, so it
// keeps no signed report.
import json
import time

pub type Person = ann | bo | cem
pub type Shop = paint | press
pub const days: [Str; 4] = ["2027-03-30", "2027-03-31", "2027-04-01", "2027-04-02"]
pub const months: [Str; 4] = ["2027-03", "2027-04", "2027-05", "2027-06"]
pub type DayIndex = Int where 0 <= it <= 3
pub type Heads = Int where 1 <= it <= 2
pub type Length = Int where 1 <= it <= 90

pub table Rest | percent: Int | due_on: Str {
  no_rest      | 0            | ""
  soon         | 100          | "2027-04-10"
  longer_later | 125          | "2027-06-30"
}

pub data Terms { day: DayIndex, shop: Shop = :paint, heads: Heads, minutes: Length, rest: Rest }

// Every shift is from 07:00 to 15:00. So consent at noon is late just for those who came in early.
pub type When = weeks_before | at_noon | afterward
pub data Agreed { terms: Terms, when: When }

// `extra` is overtime by the clock, or time off if it's negative. Work began `early` minutes before
// the shift.
pub data Sheet { shop: Shop, extra: Int, early: Int = 0 }

// The overtime that counts, or the time off.
fn Sheet.counted(self, grace: Int) -> Int {
  if @extra < 0 { return @extra }

  overtime = if @early <= grace { @extra - @early } else { @extra }
  if overtime <= grace { 0 } else { overtime }
}

// Agreements are listed in the order in which they were made, and numbered from 1. `sheets` has the
// timesheets that count in each month, whether they're its own or supplements.
pub data Model {
  agreed: List<Agreed> = [],
  sheets: List<Map<(Person, Int), Sheet>> = List.filled(months.size, Map()),
  graces: List<Int> = List.filled(months.size, 0),
  months_closed: Int = 0,
}

pub fn Model.set_grace(edit self, minutes: Int) {
  for month in @months_closed..months.size { @graces[month] = minutes }
}

pub fn Model.is_closed(self, day: Int) -> Bool { day / 2 < @months_closed }

// The day as it stood before this month.
pub fn Model.before(self, month: Int, person: Person, day: Int) -> Sheet? {
  @sheets[..month].filter_map(sheets => sheets.get((person, day))).last()
}

// Each of a day's versions counts by the grace of that day's own month.
fn Model.grace_on(self, day: Int) -> Int { @graces[day / 2] }

// What the months before this one have counted of the day.
fn Model.counted_before(self, month: Int, person: Person, day: Int) -> Int {
  @before(month, person, day)?.counted(@grace_on(day)) else 0
}

// For a closed day it's a supplement. Returns false if that would take something away.
pub fn Model.hand_in(edit self, person: Person, day: Int, sheet: Sheet) -> Bool {
  month = max(day / 2, @months_closed)
  (signed, counted) = (@counted_before(month, person, day), sheet.counted(@grace_on(day)))
  if signed > 0 and (counted < signed or sheet.shop != @before(month, person, day)?.shop) {
    return false
  }

  if signed < 0 and counted > signed { return false }

  @sheets[month][(person, day)] = sheet
  true
}

pub type Kind = stays_late | comes_early | takes_off | clocks_in_early
pub data More { person: Person, day: DayIndex, kind: Kind, shop: Shop, minutes: Length }

fn More.sheet(self, shop: Shop, extra: Int) -> Sheet {
  early = match @kind {
    :comes_early => extra
    :clocks_in_early => 1 + @minutes % 8
    else => 0
  }

  Sheet { shop, extra, early }
}

// A sheet that by the clock takes nothing away from what's signed, though it may add nothing
// either.
pub fn Model.with_more(self, more: More) -> Sheet {
  signed = @before(@months_closed, more.person, more.day) else {
    extra = if more.kind is :takes_off { -more.minutes } else { more.minutes }
    return more.sheet(more.shop, extra)
  }

  if signed.extra < 0 {
    return Sheet { shop: more.shop, extra: signed.extra - more.minutes / 2 }
  }

  more.sheet(signed.shop, signed.extra + more.minutes / 2)
}

// `began` is in minutes from the start of the day.
pub data Used { minutes: Int, began: Int, is_late: Bool }
pub data Unused { heads: Int, minutes: Int, is_late: Bool }
pub data Taken { minutes: Int, unmatched: Int }
pub data Added { overtime: Int, time_off: Int, now_late: Int }

// An Int in a key is an agreement's number in `used`, `unused` and `owed`, and otherwise a day.
pub data Answer {
  grace: Int = 0,
  used: Map<(Int, Person), Used> = Map(),
  without_consent: Map<(Int, Shop, Person), Int> = Map(),
  unused: Map<Int, Unused> = Map(),
  taken: Map<(Int, Person), Taken> = Map(),
  owed: Map<(Int, Person, Text), Int> = Map(),
  supplements: Map<(Int, Person), Added> = Map(),
}

// What all the months so far have counted, and the last one's report.
data Ledger {
  places: Map<(Int, Person), Int> = Map(),
  in_advance: Map<(Int, Person), Int> = Map(),
  earned: Map<(Int, Person), Int> = Map(),
  unmatched: Map<(Int, Person), Int> = Map(),

  // For each minute that's owed, its due date, its day and its agreement.
  owed: Map<Person, List<(Text, Int, Int)>> = Map.of(Person.all, person => (person, [])),
  answer: Answer = Answer {},
}

pub fn Model.answer(self, month: Int) -> Answer { @ledger(month).answer }

// What the requests' pages show.
pub fn Model.uses(self) -> Map<(Int, Person), Used> {
  var uses = Map<(Int, Person), Used>()
  for (number, person), minutes in @ledger(months.size - 1).places {
    uses[(number, person)] = Used { ..@no_use(months.size - 1, number, person), minutes }
  }

  uses
}

fn Model.ledger(self, last_month: Int) -> Ledger {
  var ledger = Ledger {}
  for month in 0..=last_month {
    ledger.answer = Answer { grace: @graces[month] }
    for day in 0..days.size {
      for person in Person.all {
        if day / 2 < month and @sheets[month].has((person, day)) {
          ledger.answer.supplements[(day, person)] = @supplement(month, person, day, ledger)
        }

        ledger.take_off(person, day, max(-@added(month, person, day), 0))
      }

      for shop in Shop.all { @share_out(month, day, shop, edit ledger) }
    }
  }

  for person, minutes in ledger.owed {
    for (due_on, _, number) in minutes { ledger.answer.owed.increment((number, person, due_on)) }
  }

  ledger
}

// Overtime, or time off if it's negative.
fn Model.added(self, month: Int, person: Person, day: Int) -> Int {
  @counted_before(month + 1, person, day) - @counted_before(month, person, day)
}

fn Model.supplement(self, month: Int, person: Person, day: Int, ledger: Ledger) -> Added {
  var now_late = 0
  for (number, whose), minutes in ledger.in_advance {
    if whose == person
        and @agreed[number - 1].terms.day == day
        and @no_use(month, number, person).is_late {
      now_late += minutes
    }
  }

  added = @added(month, person, day)
  Added { overtime: max(added, 0), time_off: max(-added, 0), now_late }
}

// Every month tries all the time off that's still unmatched, after that day's new minutes.
fn Ledger.take_off(edit self, person: Person, day: Int, new_minutes: Int) {
  var taken = Taken { minutes: 0, unmatched: 0 }, left = 0
  @owed[person].sort()
  for minute in 0..new_minutes + (@unmatched.get((day, person)) else 0) {
    if @owed[person].find_where(((_, worked_on, _)) => worked_on < day) is some(first) {
      @owed[person].remove(first)
      taken.minutes += 1
      continue
    }

    left += 1
    if minute < new_minutes {
      taken.minutes += 1
      taken.unmatched += 1
    }
  }

  @unmatched[(day, person)] = left
  if taken.minutes > 0 { @answer.taken[(day, person)] = taken }
}

fn Model.share_out(self, month: Int, day: Int, shop: Shop, edit ledger: Ledger) {
  var left = Map<Person, Int>()
  for person in Person.all {
    if @sheets[month].get((person, day))?.shop == shop and @added(month, person, day) > 0 {
      left[person] = @added(month, person, day)
    }
  }

  here = List.filled_by(@agreed.size, at => at + 1).filter(number => {
    @agreed[number - 1].terms.day == day and @agreed[number - 1].terms.shop == shop
  })

  for person in left.keys() {
    for number in here {
      if ledger.places.has((number, person)) {
        @fill(month, number, person, edit left, edit ledger)
      }
    }
  }

  for number in here.sorted_by(number => -@agreed[number - 1].terms.minutes) {
    @hand_out(month, number, false, edit left, edit ledger)
  }

  for number in here {
    @hand_out(month, number, true, edit left, edit ledger)
    Agreed { terms, when } = @agreed[number - 1]
    uses = Person.all.filter_map(person => ledger.answer.used.get((number, person)))
    minutes = terms.heads * terms.minutes - uses.sum(used => used.minutes)
    is_late = when is :afterward or uses.any(used => used.is_late)
    if minutes > 0 and day / 2 == month {
      ledger.answer.unused[number] = Unused { heads: terms.heads - uses.size, minutes, is_late }
    }
  }

  for person, minutes in left {
    if minutes > 0 { ledger.answer.without_consent[(day, shop, person)] = minutes }
  }
}

// Gives an agreement's free places to those for whom it's late, or to those for whom it isn't.
fn Model.hand_out(
  self,
  month: Int,
  number: Int,
  is_late: Bool,
  edit left: Map<Person, Int>,
  edit ledger: Ledger,
) {
  heads = @agreed[number - 1].terms.heads
  for person in left.keys().sorted_by(person => -left[person]) {
    if is_late != @no_use(month, number, person).is_late { continue }
    if Person.all.count(other => ledger.places.has((number, other))) == heads { return }

    @fill(month, number, person, edit left, edit ledger)
  }
}

// Moves a person's minutes into their one place in an agreement, and owes them the time off.
fn Model.fill(
  self,
  month: Int,
  number: Int,
  person: Person,
  edit left: Map<Person, Int>,
  edit ledger: Ledger,
) {
  terms = @agreed[number - 1].terms
  key = (number, person)
  used = @no_use(month, number, person)
  while left[person] > 0 and (ledger.places.get(key) else 0) < terms.minutes {
    left[person] -= 1
    ledger.places.increment(key)
    ledger.answer.used.get_or_insert(key, used).minutes += 1
    if not used.is_late { ledger.in_advance.increment(key) }
    while (ledger.earned.get(key) else 0) * 100 < ledger.places[key] * terms.rest.percent {
      ledger.earned.increment(key)
      ledger.owed[person].push((terms.rest.due_on, terms.day, number))
    }
  }
}

// A use with no minutes yet, by the person's timesheet as it stands in that month.
fn Model.no_use(self, month: Int, number: Int, person: Person) -> Used {
  Agreed { terms, when } = @agreed[number - 1]
  began = @start(month, person, terms.day) else (15 * 60)
  Used { minutes: 0, began, is_late: when.is_late_for(began) }
}

// When the day's overtime began, if any counts: the earliest start that it has had up to that
// month.
pub fn Model.start(self, month: Int, person: Person, day: Int) -> Int? {
  grace = @grace_on(day)
  var starts = List<Int>()
  for booked_in in 0..=month {
    sheet = @sheets[booked_in].get((person, day)) else continue
    if sheet.counted(grace) > 0 {
      starts.push(if sheet.early > grace { 7 * 60 - sheet.early } else { 15 * 60 })
    }
  }

  starts.min()
}

fn When.is_late_for(self, began: Int) -> Bool {
  self is :afterward or (self is :at_noon and began < 12 * 60)
}

// ## A report's JSON, in the model's terms

pub fn read_report(report: Str) -> Answer {
  shown = json.parse(report)
  var answer = Answer { grace: shown.at("grace_minutes").opt_int() else 0 }
  for row in shown.at("with_consent").items() {
    key = (row.at("request_id").int(), person_in(row))
    expect answer.used.put(key, use_in(row, row.at("date").text())) is none
  }

  for row in shown.at("without_consent").items() {
    day = day_of(row.at("date").text())
    shop = Shop.from_name(row.at("department").text()) else panic("that's one of the two")
    expect answer.without_consent.put((day, shop, person_in(row)), row.at("minutes").int()) is none
  }

  for row in shown.at("unused_approvals").items() {
    unused = Unused {
      heads: row.at("unused_heads").int(),
      minutes: row.at("unused_minutes").int(),
      is_late: row.at("is_late").bool(),
    }

    expect answer.unused.put(row.at("request_id").int(), unused) is none
  }

  for row in shown.at("time_off_taken").items() {
    taken = Taken { minutes: row.at("minutes").int(), unmatched: row.at("unmatched_minutes").int() }
    expect answer.taken.put((day_of(row.at("date").text()), person_in(row)), taken) is none
  }

  if shown.at("supplements").as_list() is some(rows) {
    for row in rows {
      added = Added {
        overtime: row.at("added_overtime_minutes").int(),
        time_off: row.at("added_time_off_minutes").int(),
        now_late: row.at("now_late_minutes").int(),
      }

      expect answer.supplements.put((day_of(row.at("date").text()), person_in(row)), added) is none
    }
  }

  for row in shown.at("time_off_owed").items() {
    key = (row.at("request_id").int(), person_in(row), row.at("due_on").text())
    expect answer.owed.put(key, row.at("minutes").int()) is none
  }

  expect shown.at("total_minutes").at("unused_approvals").int()
    == answer.unused.values().sum(unused => unused.minutes)
  answer
}

pub fn person_in(row: json.Node) -> Person {
  Person.from_name(row.at("employee").text()) else panic("that's one of the three")
}

pub fn use_in(row: json.Node, date: Str) -> Used {
  began = (row.at("overtime_began_at").decode<Moment>() - at(day_of(date), 0)) / 1m
  Used { minutes: row.at("minutes").int(), began, is_late: row.at("is_late").bool() }
}

fn day_of(date: Str) -> Int { days.find(date) else panic("that's one of the four") }

pub fn at(day: Int, hour: Int) -> Moment {
  (time.parse("{days[day]}T00:00:00+02:00") else panic("that's a date")) + 1h * hour
}
