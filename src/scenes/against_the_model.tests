// Takes the same steps on the server and in the plain model of model.tests, and compares them.
import json
import server/scenarios { wait }
import /src/model {
  Agreed, Answer, DayIndex, Length, Model, More, Person, Sheet, Shop, Terms, Used,
}
import /src/values { Grace }
import /src/workday { Period, Shift, Workday }
import ./helpers {
  Sides, Timesheet, approval, at, is_refused, line, rule_against, set_up_plant, skip_to,
  with_server,
}

with helpers

type Action =
  | agree_late(Terms)
  | overtime(Person, DayIndex, Length, Shop)
  | early_overtime(Person, DayIndex, Length, Shop)
  | time_off(Person, DayIndex, Length)
  | more(More)
  | set_grace(Grace)
  | close_next_month

type Agreements = List<Terms> where it.size <= 6
type Actions = List<Action> where it.size <= 14

// Gives consent on the server and in the model, where it has its request's id as its number.
fn agree_to(sides: Sides, agreed: Agreed, edit plain: Model) {
  Terms { day, shop, heads, minutes, rest } = agreed.terms
  id = sides.ask([line(model.days[day], heads, minutes, shop.name)]).int_at("id")
  time_off = if rest is :no_rest { none } else { some((rest.percent, rest.due_on)) }
  expect sides.decide(id, [approval(1, heads, minutes, time_off)]).status() == 204
  plain.agreed.push(agreed)
  expect id == plain.agreed.size
  wait(1s)
}

// Hands it in on the server and in the model, as a supplement if its day is closed.
fn hand_in(sides: Sides, person: Person, day: DayIndex, sheet: Sheet, edit plain: Model) {
  shift = Shift { start: model.at(day, 7), minutes: 480 }
  start = shift.start - 1m * sheet.early
  sent = Timesheet {
    employee: person.name,
    date: model.days[day],
    department: sheet.shop.name,
    workday: Workday {
      scheduled: shift,
      worked: [Period { start, end: start + 8h + 1m * sheet.extra }],
      time_off_minutes: max(-sheet.extra, 0),
    },
  }

  var reply = sides.submit(sent)
  if plain.is_closed(day) {
    expect is_refused(reply, 409, "month_closed")
    reply = sides.supplement(sent)
  }

  if plain.hand_in(person, day, sheet) {
    expect reply.status() == 204
  } else {
    expect is_refused(reply, 409, "takes_away")
  }
}

fn report_of(sides: Sides, month: Str) -> Answer {
  model.read_report(sides.council.get("/months/{month}").json_at("report"))
}

// What the requests' own pages show. Each has the time of its decision on every use.
fn uses_by_request(sides: Sides, count: Int) -> Map<(Int, Person), Used> {
  var used = Map<(Int, Person), Used>()
  for id in 1..=count {
    shown = json.parse(sides.council.get("/requests/{id}").body)
    asked = shown.at("lines").item(0)
    for row in asked.at("approval").at("used_by").items() {
      expect row.at("consent_given_at").text() == shown.at("ended_at").text()
      expect used.put((id, model.person_in(row)), model.use_in(row, asked.at("date").text()))
        is none
    }
  }

  used
}

// Whatever the rules for a supplement are, neither a later report nor a page may show someone's day
// as timely where a signed report has shown it as late.
fn expect_late_to_stay_late(sides: Sides, plain: Model) {
  (reports, pages) =
    (model.months.map(month => report_of(sides, month)), uses_by_request(sides, plain.agreed.size))
  for month, signed in reports[..plain.months_closed] {
    for shown in reports[month + 1..].map(report => report.used) + [pages] {
      for whose, use in shown {
        expect use.is_late or signed.used.get(whose)?.is_late != true
      }
    }

    for (day, person), added in signed.supplements {
      var late_on_pages = 0
      for (number, whose), use in pages {
        if use.is_late and whose == person and plain.agreed[number - 1].terms.day == day {
          late_on_pages += use.minutes
        }
      }

      expect late_on_pages >= added.now_late
      for later in reports[month + 1..] {
        if later.supplements.get((day, person)) is some(again) {
          expect again.now_late >= added.now_late
        }
      }
    }
  }
}

// A statement takes no time in a test. So to see that an answer doesn't go through whole signed
// reports, which takes longer with every month that's closed, this empties them.
fn empty_signed_reports() {
  expect rule_against("""
    do $$ begin
      alter table closing disable trigger user, drop constraint closing_keeps_the_signed_report;
      update closing set report = 'null';
    end $$
    """)
    is none
}

fn compare_with_model(
  weeks_before: [Terms],
  at_noon: [Terms],
  actions: [Action],
  only_at_closings: Bool = false,
) {
  with_server(() => {
    sides = set_up_plant()
    var plain = Model {}
    for terms in weeks_before {
      agree_to(sides, Agreed { terms, when: :weeks_before }, edit plain)
    }

    for same_day in at_noon.sorted_by(terms => terms.day).chunks_by(terms => terms.day) {
      skip_to(at(model.days[same_day[0].day], "12:00"))
      for terms in same_day {
        agree_to(sides, Agreed { terms, when: :at_noon }, edit plain)
      }
    }

    skip_to(at("2027-06-03", "09:00"))
    for action in actions {
      match action {
        :agree_late(terms) => if plain.is_closed(terms.day) {
          expect sides.ask([line(model.days[terms.day], 1, 1)]).status() == 409
        } else {
          agree_to(sides, Agreed { terms, when: :afterward }, edit plain)
        }
        :overtime(person, day, minutes, _)
            | :early_overtime(person, day, minutes, _)
            | :time_off(person, day, minutes) => {
          sheet = match action {
            :overtime(_, _, _, shop) => Sheet { shop, extra: minutes }
            :early_overtime(_, _, _, shop) => Sheet { shop, extra: minutes, early: minutes }
            else => Sheet { shop: :paint, extra: -minutes }
          }

          hand_in(sides, person, day, sheet, edit plain)
        }
        :more(more) => hand_in(sides, more.person, more.day, plain.with_more(more), edit plain)
        :set_grace(minutes) => {
          // No change of the grace changes what a supplement adds.
          added = report_of(sides, model.months[plain.months_closed]).supplements
          sides.set_grace(minutes)
          expect report_of(sides, model.months[plain.months_closed]).supplements == added
          plain.set_grace(minutes)
        }
        :close_next_month => if plain.months_closed < 3 {
          sides.expect_closed(model.months[plain.months_closed])
          plain.months_closed += 1
        }
      }

      if only_at_closings and action is not :close_next_month { continue }
      for number, month in model.months { expect report_of(sides, month) == plain.answer(number) }
    }

    expect_late_to_stay_late(sides, plain)
    empty_signed_reports()
    for number in plain.months_closed..model.months.size {
      expect report_of(sides, model.months[number]) == plain.answer(number)
    }

    expect uses_by_request(sides, plain.agreed.size) == plain.uses()
  })
}

test "the server agrees with the model" (
  weeks_before: Agreements,
  at_noon: Agreements,
  actions: Actions,
) {
  set_time_limit(120s)
  compare_with_model(weeks_before, at_noon, actions)
}

test "the server agrees with the model through three closings, with supplements after each" (
  weeks_before: [Terms; 6],
  at_noon: [Terms; 4],
  handed_in: [[More; 6]; 4],
) {
  set_time_limit(120s)
  actions =
    handed_in.flat_map(sheets => sheets.map(more => Action.more(more)) + [:close_next_month])
  compare_with_model(weeks_before, at_noon, actions, only_at_closings: true)
}

// With two days in one department, supplements meet signed days. With short times, the grace
// decides.
type Few = Int where 1 <= it <= 24

test "the server agrees with the model when the grace changes around each month's timesheets" (
  weeks_before: [Terms; 4],
  at_noon: [Terms; 6],
  months: [(Grace, [(Person, Bool, model.Kind, Few); 6], Grace); 4],
) {
  set_time_limit(120s)
  var actions = List<Action>()
  for (before, sheets, after) in months {
    actions.push(:set_grace(before))
    for (person, is_in_april, kind, minutes) in sheets {
      day = if is_in_april { 2 } else { 1 }
      actions.push(:more(More { person, day, kind, shop: :paint, minutes }))
    }

    actions += [:set_grace(after), :close_next_month]
  }

  compare_with_model(
    weeks_before.map(terms => Terms { ..terms, day: 1 + terms.day % 2, shop: :paint }),
    at_noon.map(terms => Terms { ..terms, day: 1 + terms.day % 2, shop: :paint }),
    actions,
    only_at_closings: true,
  )
}

test "the server agrees with the model when every kind of step meets on the same days" {
  in_advance = [
    Terms { day: 1, heads: 1, minutes: 30, rest: :longer_later },
    Terms { day: 1, heads: 2, minutes: 45, rest: :soon },
  ]
  compare_with_model(
    in_advance,
    [],
    [
      :overtime(:cem, 1, 90, :paint),
      :overtime(:bo, 1, 50, :paint),
      :overtime(:ann, 1, 50, :paint),
      :time_off(:cem, 2, 50),
      :agree_late(Terms { day: 1, heads: 2, minutes: 41, rest: :longer_later }),
      :close_next_month,
      :overtime(:ann, 1, 10, :press),
      :time_off(:bo, 3, 20),
      :close_next_month,
    ],
  )
}

test "the server agrees with the model when a consent is late for some, in two departments" {
  in_advance = [Terms { day: 1, shop: :press, heads: 1, minutes: 20, rest: :soon }]
  at_noon = [
    Terms { day: 1, heads: 2, minutes: 45, rest: :longer_later },
    Terms { day: 1, shop: :press, heads: 2, minutes: 60, rest: :longer_later },
  ]
  compare_with_model(in_advance, at_noon, [
    :early_overtime(:ann, 1, 90, :paint),
    :early_overtime(:bo, 1, 80, :paint),
    :overtime(:cem, 1, 10, :paint),
    :early_overtime(:bo, 1, 70, :press),
    :agree_late(Terms { day: 1, shop: :press, heads: 1, minutes: 90, rest: :soon }),
    :close_next_month,
    :time_off(:bo, 2, 30),
  ])
}

test "the server agrees with the model when only one of a person's consents was signed as late" {
  at_noon = [60, 30].map(minutes => Terms { day: 1, heads: 1, minutes, rest: :soon })
  compare_with_model([], at_noon, [
    :early_overtime(:ann, 1, 50, :paint),
    :close_next_month,
    :overtime(:ann, 1, 80, :paint),
    :close_next_month,
  ])
}

test "the server agrees with the model whichever of a day's versions begin before the consent" {
  set_time_limit(120s)
  var actions = List<Action>()
  for _ in 0..4 {
    kind = each(model.Kind.stays_late, model.Kind.comes_early)
    actions += [
      :more(More { person: :ann, day: 1, kind, shop: :paint, minutes: 20 }),
      :close_next_month,
    ]
  }

  at_noon = Terms { day: 1, heads: 1, minutes: each(20, 90), rest: :soon }
  compare_with_model([], [at_noon], actions, only_at_closings: true)
}
