// A slow, plain version of the rules in NOTES.md, which calls nothing of the server's. It counts
// single minutes, and starts again from the first day for every question, so it knows nothing of
// closing a month.

pub type Person = ann | bo | cem
pub type Shop = paint | press
pub const days: [Str; 4] = ["2027-03-30", "2027-03-31", "2027-04-01", "2027-04-02"]
pub type DayIndex = Int where 0 <= it <= 3
pub type Heads = Int where 1 <= it <= 2
pub type Length = Int where 1 <= it <= 90

pub table Rest | percent: Int | due_on: Str {
  no_rest      | 0            | ""
  soon         | 100          | "2027-04-10"
  longer_later | 125          | "2027-06-30"
}

pub data Terms { day: DayIndex, heads: Heads, minutes: Length, rest: Rest }
pub data Agreed { terms: Terms, is_late: Bool }

// `extra` is overtime, or time off if it's negative.
pub data Sheet { shop: Shop, extra: Int }

// Every agreement is for the paint shop. They're listed in the order in which they were made.
pub data Model { agreed: List<Agreed> = [], sheets: Map<(Person, Int), Sheet> = Map() }

pub data Hours { in_advance: Int = 0, late: Int = 0, without_consent: Int = 0 }
pub data Answer { hours: Map<Person, Hours>, unused: Int, owed: Map<Person, List<Text>> }

// The hours of days `first` to `last`, and the due date of each minute that's owed after them.
pub fn Model.answer(self, first: Int, last: Int) -> Answer {
  var hours = Map.of(Person.all, person => (person, Hours {})), unused = 0
  var owed = Map.of(Person.all, person => (person, List<Text>()))
  for day in 0..=last {
    counts = if day >= first { 1 } else { 0 }
    var left = Map<Person, Int>()
    for person in Person.all {
      sheet = @sheets.get((person, day)) else Sheet { shop: :paint, extra: 0 }
      left[person] = if sheet.shop is :paint { max(sheet.extra, 0) } else { 0 }
      hours[person].without_consent += max(sheet.extra, 0) * counts
      owed[person].sort()
      for _ in 0..-sheet.extra {
        if not owed[person].is_empty() { owed[person].remove(0) }
      }
    }

    todays = @agreed.filter(agreed => agreed.terms.day == day)
    timely = todays.filter(agreed => not agreed.is_late).sorted_by(agreed => -agreed.terms.minutes)
    for agreed in timely + todays.filter(agreed => agreed.is_late) {
      var waiting = Person.all.map(person => person)
      for _ in 0..agreed.terms.heads {
        person =
          waiting.remove(waiting.find_min_by(one => -left[one]) else panic("someone is left"))
        var hundredths = 0
        for _ in 0..agreed.terms.minutes {
          if left[person] == 0 {
            unused += counts
            continue
          }

          left[person] -= 1
          hours[person].without_consent -= counts
          if agreed.is_late {
            hours[person].late += counts
          } else {
            hours[person].in_advance += counts
          }

          hundredths += agreed.terms.rest.percent
        }

        while hundredths > 0 {
          owed[person].push(agreed.terms.rest.due_on)
          hundredths -= 100
        }
      }
    }
  }

  for person in Person.all { owed[person].sort() }
  Answer { hours, unused, owed }
}
