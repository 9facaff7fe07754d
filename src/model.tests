// A slow, plain version of the rules in NOTES.md, which calls nothing of the server's. It counts
// single minutes, and starts again from the first day for every question, so it knows nothing of
// closing a month.
import json
import time

pub type Person = ann | bo | cem
pub type Shop = paint | press
pub const days: [Str; 4] = ["2027-03-30", "2027-03-31", "2027-04-01", "2027-04-02"]
pub type DayIndex = Int where 0 <= it <= 3
pub type Heads = Int where 1 <= it <= 2
pub type Length = Int where 1 <= it <= 90

pub table Rest | percent: Int | due_on: Str {
  no_rest      | 0            | ""
  soon         | 100          | "2027-04-10"
  longer_later | 125          | "2027-06-30"
}

pub data Terms { day: DayIndex, shop: Shop = :paint, heads: Heads, minutes: Length, rest: Rest }

// Every shift is from 07:00 to 15:00. So consent at noon is late just for those who came in early.
pub type When = weeks_before | at_noon | afterward
pub data Agreed { terms: Terms, when: When }

// `extra` is overtime, or time off if it's negative.
pub data Sheet { shop: Shop, extra: Int, came_early: Bool = false }

// Agreements are listed in the order in which they were made, and numbered from 1.
pub data Model { agreed: List<Agreed> = [], sheets: Map<(Person, Int), Sheet> = Map() }

// `began` is in minutes from the start of the day.
pub data Used { minutes: Int, began: Int, is_late: Bool }
pub data Unused { heads: Int, minutes: Int, is_late: Bool }

// An Int in a key is an agreement's number, except for the day in `without_consent`.
pub data Answer {
  used: Map<(Int, Person), Used> = Map(),
  without_consent: Map<(Int, Shop, Person), Int> = Map(),
  unused: Map<Int, Unused> = Map(),
  owed: Map<(Int, Person, Text), Int> = Map(),
}

// The hours of days `first` to `last`, and what's owed after them, with its due date.
pub fn Model.answer(self, first: Int, last: Int) -> Answer {
  var answer = Answer {}

  // For each minute that's owed, its due date, its day and its agreement.
  var owed = Map.of(Person.all, person => (person, List<(Text, Int, Int)>()))
  for day in 0..=last {
    for person in Person.all {
      owed[person].sort()
      for _ in 0..-(@sheets.get((person, day))?.extra else 0) {
        if not owed[person].is_empty() { owed[person].remove(0) }
      }
    }

    var earlier = Answer {}
    edit hours = if day >= first { answer } else { earlier }
    for shop in Shop.all { @share_out(day, shop, edit hours) }
    for (number, person), used in hours.used {
      terms = @agreed[number - 1].terms
      if terms.day != day { continue }
      for _ in 0..used.minutes * terms.rest.percent by 100 {
        owed[person].push((terms.rest.due_on, day, number))
      }
    }
  }

  for person, minutes in owed {
    for (due_on, _, number) in minutes { answer.owed.increment((number, person, due_on)) }
  }

  answer
}

fn Model.share_out(self, day: Int, shop: Shop, edit answer: Answer) {
  var left = Map<Person, Int>()
  for person in Person.all {
    if @sheets.get((person, day)) is some(sheet) and sheet.shop == shop and sheet.extra > 0 {
      left[person] = sheet.extra
    }
  }

  here = List.filled_by(@agreed.size, at => at + 1).filter(number => {
    @agreed[number - 1].terms.day == day and @agreed[number - 1].terms.shop == shop
  })

  for number in here.sorted_by(number => -@agreed[number - 1].terms.minutes) {
    @hand_out(number, false, edit left, edit answer)
  }

  for number in here {
    @hand_out(number, true, edit left, edit answer)
    Agreed { terms, when } = @agreed[number - 1]
    uses = Person.all.filter_map(person => answer.used.get((number, person)))
    minutes = terms.heads * terms.minutes - uses.sum(used => used.minutes)
    is_late = when is :afterward or uses.any(used => used.is_late)
    if minutes > 0 {
      answer.unused[number] = Unused { heads: terms.heads - uses.size, minutes, is_late }
    }
  }

  for person, minutes in left {
    if minutes > 0 { answer.without_consent[(day, shop, person)] = minutes }
  }
}

// Gives an agreement's free places to those for whom it's late, or to those for whom it isn't.
fn Model.hand_out(
  self,
  number: Int,
  is_late: Bool,
  edit left: Map<Person, Int>,
  edit answer: Answer,
) {
  Agreed { terms, when } = @agreed[number - 1]
  for person in left.keys().sorted_by(person => -left[person]) {
    sheet = @sheets[(person, terms.day)]
    if is_late != (when is :afterward or (when is :at_noon and sheet.came_early)) { continue }
    if Person.all.count(other => answer.used.has((number, other))) == terms.heads { return }

    began = if sheet.came_early { 7 * 60 - sheet.extra } else { 15 * 60 }
    for _ in 0..terms.minutes {
      if left[person] == 0 { break }
      left[person] -= 1
      answer.used.get_or_insert((number, person), Used { minutes: 0, began, is_late }).minutes += 1
    }
  }
}

// ## A report's JSON, in the model's terms

pub fn read_report(report: Str) -> Answer {
  shown = json.parse(report)
  var answer = Answer {}
  for row in shown.at("with_consent").items() {
    key = (row.at("request_id").int(), person_in(row))
    expect answer.used.put(key, use_in(row, row.at("date").text())) is none
  }

  for row in shown.at("without_consent").items() {
    day = day_of(row.at("date").text())
    shop = Shop.from_name(row.at("department").text()) else panic("that's one of the two")
    expect answer.without_consent.put((day, shop, person_in(row)), row.at("minutes").int()) is none
  }

  for row in shown.at("unused_approvals").items() {
    unused = Unused {
      heads: row.at("unused_heads").int(),
      minutes: row.at("unused_minutes").int(),
      is_late: row.at("is_late").bool(),
    }

    expect answer.unused.put(row.at("request_id").int(), unused) is none
  }

  for row in shown.at("time_off_owed").items() {
    key = (row.at("request_id").int(), person_in(row), row.at("due_on").text())
    expect answer.owed.put(key, row.at("minutes").int()) is none
  }

  expect shown.at("total_minutes").at("unused_approvals").int()
    == answer.unused.values().sum(unused => unused.minutes)
  answer
}

pub fn person_in(row: json.Node) -> Person {
  Person.from_name(row.at("employee").text()) else panic("that's one of the three")
}

pub fn use_in(row: json.Node, date: Str) -> Used {
  began = (row.at("overtime_began_at").decode<Moment>() - at(day_of(date), 0)) / 1m
  Used { minutes: row.at("minutes").int(), began, is_late: row.at("is_late").bool() }
}

fn day_of(date: Str) -> Int { days.find(date) else panic("that's one of the four") }

pub fn at(day: Int, hour: Int) -> Moment {
  (time.parse("{days[day]}T00:00:00+02:00") else panic("that's a date")) + 1h * hour
}
