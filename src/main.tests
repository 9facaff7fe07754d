// These tests run the real server beside an empty database, on a simulated network and clock. The
// clock starts on Monday 2027-03-01, just after 10:00 at the plant.
import json
import keys { FakeKeys }
import sql
import tasks
import time
import server/access_test { Customer }
import server/db { Schema }
import server/request_search
import server/scenarios {
  Reply, TestClient, anonymous, as_user, becomes_true, kill, move_clock, set_peer, start, wait,
}
import server/test_db
import ./model { Agreed, Answer, DayIndex, Length, Model, More, Person, Sheet, Shop, Terms, Used }
import ./values { Grace, Minutes, SomeMinutes }
import ./workday { Period, Shift, Workday }

with scenarios

const admin_token: Str = "the admin's token for tests"

// The test database accepts any client, so its password is empty.
with Keys, KeyChecks =
  FakeKeys.with_keys([("DATABASE_URL", "".bytes), ("ADMIN_TOKEN", admin_token.bytes)])

fn with_server(scene: fn()) { test_db.run(main, database.Migrations.steps, scene) }

fn with_token(name: Str, token: Str) -> TestClient {
  as_user(name).with_header("authorization", "Bearer {token}")
}

fn admin() -> TestClient { with_token("admin", admin_token) }

fn add_account(name: Str, role: Str) -> TestClient {
  body = json.object().text("name", name).text("role", role).finish()
  id = admin().post("/accounts", body).int_at("id")
  with_token(name, admin().post("/accounts/{id}/token", "").text_at("token"))
}

// ## Requests

data Sides { manager: TestClient, council: TestClient }

// The manager's account is 2, and the council's is 3.
fn set_up_plant() -> Sides {
  (manager, council) = (add_account("Meier", "manager"), add_account("Roth", "council"))
  for path in ["departments/paint", "departments/press", "employees/ann", "employees/bo"] {
    expect manager.put("/{path}", `{"name":"A name"}`).status() == 204
  }

  Sides { manager, council }
}

fn line(date: Str, head_count: Int, minutes_each: Int, department: Str = "paint") -> Text {
  json.object()
    .text("department", department)
    .text("date", date)
    .int("head_count", head_count)
    .int("minutes_each", minutes_each)
    .finish()
}

fn Sides.ask(self, lines: [Text]) -> Reply {
  @manager.post("/requests", `{"reason":"A rush order","lines":[` + lines.join(",") + "]}")
}

fn is_refused(reply: Reply, status: Int, code: Str) -> Bool {
  reply.status() == status and reply.text_at("code") == code
}

// ## Decisions

fn approval(number: Int, head_count: Int, minutes_each: Int, time_off: (Int, Str)? = none) -> Text {
  terms = json.object()
    .int("line", number)
    .int("head_count", head_count)
    .int("minutes_each", minutes_each)
  (percent, due_on) = time_off else return terms.finish()
  terms.object("time_off", json.object().int("percent", percent).text("due_on", due_on)).finish()
}

fn Sides.decide(self, id: Int, approved: [Text], refused: [Int] = []) -> Reply {
  body = `{"approved":[` + approved.join(",") + `],"refused":` + json.encode(refused) + "}"
  @council.post("/requests/{id}/decision", body)
}

// Sends a write that no route should, and returns the rule by which the database refuses it. Any
// other error fails the test, so that a mistyped statement can't pass for a refused one.
fn rule_against(statement: sql.Statement) -> Text? {
  with db.Pool = db.new_pool(), db.Db = test_db.of_scene() {
    _ = db.execute(statement) catch e {
      if e.cause is :constraint(name) { return name }
      reason = "{e.reason}"
      return reason.strip_prefix("it broke the rule ") else fail e
    }
  }

  none
}

// ## Timesheets

// This hour of a winter's date at the plant.
fn at(date: Str, hour: Int) -> Moment {
  (time.parse("{date}T00:00:00+01:00") else panic("that's a date")) + 1h * hour
}

// An eight-hour shift from `hour`, with `extra` minutes of overtime, or of time off if it's
// negative.
fn Sides.work(
  self,
  employee: Str,
  date: Str,
  extra: Int,
  department: Str = "paint",
  hour: Int = 7,
) -> Reply {
  begins = at(date, hour)
  worked: List<Period> = if extra == -480 {
    []
  } else {
    [Period { start: begins, end: begins + 8h + 1m * extra }]
  }

  body = json.object()
    .text("department", department)
    .put("scheduled", Shift { start: begins, minutes: 480 })
    .put("worked", worked)
    .int("time_off_minutes", max(-extra, 0))
  @manager.put("/timesheets/{employee}/{date}", body.finish())
}

// ## Matching

// Time passes quickest while the server is off.
fn skip_to(date: Str, hour: Int) {
  kill()
  wait(at(date, hour) - Clock.now())
  start([])
}

// Asks for one line, and has it approved in full. Returns the request's id.
fn Sides.agree(
  self,
  date: Str,
  head_count: Int,
  minutes_each: Int,
  time_off: (Int, Str)? = none,
) -> Int {
  id = @ask([line(date, head_count, minutes_each)]).int_at("id")
  expect @decide(id, [approval(1, head_count, minutes_each, time_off)]).status() == 204
  id
}

// ## Reports

fn body_of(day: Workday, department: Str = "paint") -> Text {
  "\{\"department\":\"{department}\",{json.encode(day).trim_prefix("\{")}"
}

// ## Work that's cut at midnight

// A day of work from and to each of these times, with an eight-hour shift unless it's a free day.
fn workday_of(shift: Moment?, worked: [(Moment, Moment)]) -> Workday {
  Workday {
    scheduled: shift.map(start => Shift { start, minutes: 480 }),
    worked: worked.map(((start, end)) => Period { start, end }),
  }
}

// ## Closing

fn Sides.fingerprint(self, month: Str) -> Text {
  @council.get("/months/{month}").text_at("fingerprint")
}

fn sign(client: TestClient, month: Str, fingerprint: Str) -> Reply {
  client.post("/months/{month}/signatures", json.object().text("fingerprint", fingerprint).finish())
}

fn Sides.close(self, month: Str) -> Reply {
  fingerprint = @fingerprint(month)
  _ = sign(@manager, month, fingerprint)
  sign(@council, month, fingerprint)
}

// ## Supplements

// A time of day such as 15:01, in October 2026's summer time.
fn clock(date: Str, time_of_day: Str) -> Moment {
  time.parse("{date}T{time_of_day}:00+02:00") else panic("that's a time")
}

// A day that has a shift of 480 minutes from 06:00, unless it's a free one.
data Hours {
  until: Str,
  from: Str = "06:00",
  date: Str = "2026-10-05",
  off: Minutes = 0,
  department: Str = "paint",
  is_free: Bool = false,
}

fn Hours.body(self) -> Text {
  shift = if @is_free { none } else { some(clock(@date, "06:00")) }
  day = workday_of(shift, [(clock(@date, @from), clock(@date, @until))])
  body_of(Workday { ..day, time_off_minutes: @off }, @department)
}

fn with_reason(body: Str, reason: Str = "Forgotten") -> Text {
  "\{\"reason\":{json.quote(reason)},{body.trim_prefix("\{")}"
}

fn Sides.supplement(self, employee: Str, hours: Hours, reason: Str = "Forgotten") -> Reply {
  @manager.put("/supplements/{employee}/{hours.date}", with_reason(hours.body(), reason))
}

// ## Grace

fn Sides.set_grace(self, minutes: Int) {
  expect @council.put("/grace", json.object().int("minutes", minutes).finish()).status() == 204
}

// ## Against a plain model

type Action =
  | agree_late(Terms)
  | overtime(Person, DayIndex, Length, Shop)
  | early_overtime(Person, DayIndex, Length, Shop)
  | time_off(Person, DayIndex, Length)
  | more(More)
  | set_grace(Grace)
  | close_next_month

type Agreements = List<Terms> where it.size <= 6
type Actions = List<Action> where it.size <= 14

// Gives consent on the server and in the model, where it has its request's id as its number.
fn Sides.agree_to(self, agreed: Agreed, edit plain: Model) {
  Terms { day, shop, heads, minutes, rest } = agreed.terms
  id = @ask([line(model.days[day], heads, minutes, shop.name)]).int_at("id")
  time_off = if rest is :no_rest { none } else { some((rest.percent, rest.due_on)) }
  expect @decide(id, [approval(1, heads, minutes, time_off)]).status() == 204
  plain.agreed.push(agreed)
  expect id == plain.agreed.size
  wait(1s)
}

// Hands it in on the server and in the model, as a supplement if its day is closed.
fn Sides.hand_in(self, person: Person, day: DayIndex, sheet: Sheet, edit plain: Model) {
  shift = Shift { start: model.at(day, 7), minutes: 480 }
  start = shift.start - 1m * sheet.early
  body = json.object()
    .text("department", sheet.shop.name)
    .put("scheduled", shift)
    .put("worked", [Period { start, end: start + 8h + 1m * sheet.extra }])
    .int("time_off_minutes", max(-sheet.extra, 0))
    .finish()
  var reply = @manager.put("/timesheets/{person}/{model.days[day]}", body)
  if plain.is_closed(day) {
    expect is_refused(reply, 409, "month_closed")
    reply = @manager.put("/supplements/{person}/{model.days[day]}", with_reason(body))
  }

  if plain.hand_in(person, day, sheet) {
    expect reply.status() == 204
  } else {
    expect is_refused(reply, 409, "takes_away")
  }
}

fn Sides.answer(self, month: Str) -> Answer {
  model.read_report(@council.get("/months/{month}").json_at("report"))
}

// What the requests' own pages show. Each has the time of its decision on every use.
fn Sides.uses_by_request(self, count: Int) -> Map<(Int, Person), Used> {
  var used = Map<(Int, Person), Used>()
  for id in 1..=count {
    shown = json.parse(@council.get("/requests/{id}").body)
    asked = shown.at("lines").item(0)
    for row in asked.at("approval").at("used_by").items() {
      expect row.at("consent_given_at").text() == shown.at("ended_at").text()
      expect used.put((id, model.person_in(row)), model.use_in(row, asked.at("date").text()))
        is none
    }
  }

  used
}

// Whatever the rules for a supplement are, neither a later report nor a page may show someone's day
// as timely where a signed report has shown it as late.
fn Sides.expect_late_to_stay_late(self, plain: Model) {
  (reports, pages) =
    (model.months.map(month => @answer(month)), @uses_by_request(plain.agreed.size))
  for month, signed in reports[..plain.months_closed] {
    for shown in reports[month + 1..].map(report => report.used) + [pages] {
      for whose, use in shown {
        expect use.is_late or signed.used.get(whose)?.is_late != true
      }
    }

    for (day, person), added in signed.supplements {
      var late_on_pages = 0
      for (number, whose), use in pages {
        if use.is_late and whose == person and plain.agreed[number - 1].terms.day == day {
          late_on_pages += use.minutes
        }
      }

      expect late_on_pages >= added.now_late
      for later in reports[month + 1..] {
        if later.supplements.get((day, person)) is some(again) {
          expect again.now_late >= added.now_late
        }
      }
    }
  }
}

// A statement takes no time in a test. So to see that an answer doesn't go through whole signed
// reports, which takes longer with every month that's closed, this empties them.
fn empty_signed_reports() {
  expect rule_against("""
    do $$ begin
      alter table closing disable trigger user, drop constraint closing_keeps_the_signed_report;
      update closing set report = 'null';
    end $$
    """)
    is none
}

fn compare_with_model(
  weeks_before: [Terms],
  at_noon: [Terms],
  actions: [Action],
  only_at_closings: Bool = false,
) {
  with_server(() => {
    sides = set_up_plant()
    _ = sides.manager.put("/employees/cem", `{"name":"Cem"}`)
    var plain = Model {}
    for terms in weeks_before {
      sides.agree_to(Agreed { terms, when: :weeks_before }, edit plain)
    }

    for same_day in at_noon.sorted_by(terms => terms.day).chunks_by(terms => terms.day) {
      skip_to(model.days[same_day[0].day], 11)  // which is noon in summer time
      for terms in same_day { sides.agree_to(Agreed { terms, when: :at_noon }, edit plain) }
    }

    skip_to("2027-06-03", 9)
    for action in actions {
      match action {
        :agree_late(terms) => if plain.is_closed(terms.day) {
          expect sides.ask([line(model.days[terms.day], 1, 1)]).status() == 409
        } else {
          sides.agree_to(Agreed { terms, when: :afterward }, edit plain)
        }
        :overtime(person, day, minutes, _)
            | :early_overtime(person, day, minutes, _)
            | :time_off(person, day, minutes) => {
          sheet = match action {
            :overtime(_, _, _, shop) => Sheet { shop, extra: minutes }
            :early_overtime(_, _, _, shop) => Sheet { shop, extra: minutes, early: minutes }
            else => Sheet { shop: :paint, extra: -minutes }
          }

          sides.hand_in(person, day, sheet, edit plain)
        }
        :more(more) => sides.hand_in(more.person, more.day, plain.with_more(more), edit plain)
        :set_grace(minutes) => {
          // No change of the grace changes what a supplement adds.
          added = sides.answer(model.months[plain.months_closed]).supplements
          sides.set_grace(minutes)
          expect sides.answer(model.months[plain.months_closed]).supplements == added
          plain.set_grace(minutes)
        }
        :close_next_month => if plain.months_closed < 3 {
          expect sides.close(model.months[plain.months_closed]).text_at("status") == "closed"
          plain.months_closed += 1
        }
      }

      if only_at_closings and action is not :close_next_month { continue }
      for number, month in model.months { expect sides.answer(month) == plain.answer(number) }
    }

    sides.expect_late_to_stay_late(plain)
    empty_signed_reports()
    for number in plain.months_closed..model.months.size {
      expect sides.answer(model.months[number]) == plain.answer(number)
    }

    expect sides.uses_by_request(plain.agreed.size) == plain.uses()
  })
}

test "the server agrees with the model" (
  weeks_before: Agreements,
  at_noon: Agreements,
  actions: Actions,
) {
  set_time_limit(120s)
  compare_with_model(weeks_before, at_noon, actions)
}

test "the server agrees with the model through three closings, with supplements after each" (
  weeks_before: [Terms; 6],
  at_noon: [Terms; 4],
  handed_in: [[More; 6]; 4],
) {
  set_time_limit(120s)
  actions =
    handed_in.flat_map(sheets => sheets.map(more => Action.more(more)) + [:close_next_month])
  compare_with_model(weeks_before, at_noon, actions, only_at_closings: true)
}

// With two days in one department, supplements meet signed days. With short times, the grace
// decides.
type Few = Int where 1 <= it <= 24

test "the server agrees with the model when the grace changes around each month's timesheets" (
  weeks_before: [Terms; 4],
  at_noon: [Terms; 6],
  months: [(Grace, [(Person, Bool, model.Kind, Few); 6], Grace); 4],
) {
  set_time_limit(120s)
  var actions = List<Action>()
  for (before, sheets, after) in months {
    actions.push(:set_grace(before))
    for (person, is_in_april, kind, minutes) in sheets {
      day = if is_in_april { 2 } else { 1 }
      actions.push(:more(More { person, day, kind, shop: :paint, minutes }))
    }

    actions += [:set_grace(after), :close_next_month]
  }

  compare_with_model(
    weeks_before.map(terms => Terms { ..terms, day: 1 + terms.day % 2, shop: :paint }),
    at_noon.map(terms => Terms { ..terms, day: 1 + terms.day % 2, shop: :paint }),
    actions,
    only_at_closings: true,
  )
}

test "the server agrees with the model when every kind of step meets on the same days" {
  in_advance = [
    Terms { day: 1, heads: 1, minutes: 30, rest: :longer_later },
    Terms { day: 1, heads: 2, minutes: 45, rest: :soon },
  ]
  compare_with_model(
    in_advance,
    [],
    [
      :overtime(:cem, 1, 90, :paint),
      :overtime(:bo, 1, 50, :paint),
      :overtime(:ann, 1, 50, :paint),
      :time_off(:cem, 2, 50),
      :agree_late(Terms { day: 1, heads: 2, minutes: 41, rest: :longer_later }),
      :close_next_month,
      :overtime(:ann, 1, 10, :press),
      :time_off(:bo, 3, 20),
      :close_next_month,
    ],
  )
}

test "the server agrees with the model when a consent is late for some, in two departments" {
  in_advance = [Terms { day: 1, shop: :press, heads: 1, minutes: 20, rest: :soon }]
  at_noon = [
    Terms { day: 1, heads: 2, minutes: 45, rest: :longer_later },
    Terms { day: 1, shop: :press, heads: 2, minutes: 60, rest: :longer_later },
  ]
  compare_with_model(in_advance, at_noon, [
    :early_overtime(:ann, 1, 90, :paint),
    :early_overtime(:bo, 1, 80, :paint),
    :overtime(:cem, 1, 10, :paint),
    :early_overtime(:bo, 1, 70, :press),
    :agree_late(Terms { day: 1, shop: :press, heads: 1, minutes: 90, rest: :soon }),
    :close_next_month,
    :time_off(:bo, 2, 30),
  ])
}

test "the server agrees with the model when only one of a person's consents was signed as late" {
  at_noon = [60, 30].map(minutes => Terms { day: 1, heads: 1, minutes, rest: :soon })
  compare_with_model([], at_noon, [
    :early_overtime(:ann, 1, 50, :paint),
    :close_next_month,
    :overtime(:ann, 1, 80, :paint),
    :close_next_month,
  ])
}

test "the server agrees with the model whichever of a day's versions begin before the consent" {
  set_time_limit(120s)
  var actions = List<Action>()
  for _ in 0..4 {
    kind = each(model.Kind.stays_late, model.Kind.comes_early)
    actions += [
      :more(More { person: :ann, day: 1, kind, shop: :paint, minutes: 20 }),
      :close_next_month,
    ]
  }

  at_noon = Terms { day: 1, heads: 1, minutes: each(20, 90), rest: :soon }
  compare_with_model([], [at_noon], actions, only_at_closings: true)
}

// ## Every route

fn with_a_closed_year(scene: fn()) {
  with_server(() => {
    sides = Sides {
      manager: add_account("Meier", "manager"),
      council: add_account("Roth", "council"),
    }

    expect sides.close("2026-12").text_at("status") == "closed"
    scene()
  })
}

// There's one plant, which all of its accounts share, so what's kept apart here is the roles.
fn set_up_customer(name: Str) -> Customer {
  (manager, council) = (add_account("{name} M", "manager"), add_account("{name} C", "council"))
  sides = Sides { manager, council }
  for path in ["departments/paint", "departments/press", "employees/{name}", "employees/{name}2"] {
    _ = manager.put("/{path}", json.object().text("name", name).finish())
  }

  // This one stays pending, for the test to withdraw. It comes first, since the test only tries the
  // first few ids that it has seen, and the accounts' are among those.
  _ = sides.ask([line("2027-03-02", 1, 60)])

  _ = sides.agree("2027-02-01", 2, 60, (100, "2027-03-31"))
  _ = sides.work(name, "2027-02-01", 90)
  _ = sides.work(name, "2027-02-02", -30)
  withdrawn = sides.ask([line("2027-03-02", 1, 60)]).int_at("id")
  _ = manager.post("/requests/{withdrawn}/withdrawal", "")

  // Each supplement changes January's report, so that it stays open.
  for (signer, until) in [(manager, "15:00"), (council, "16:00")] {
    _ = sides.supplement(name, Hours { until })
    _ = sign(signer, "2027-01", sides.fingerprint("2027-01"))
  }

  for path in ["/departments", "/employees"] {
    _ = council.get("{path}?after={council.get("{path}?limit=1").text_at("next")}")
  }

  Customer {
    people: [manager, council],
    staff: [admin()],
    staff_only: ["POST /accounts", "/accounts/:id/token"],
    never_changes: [
      ([manager], "select * from approval"),
      ([manager], "select * from grace"),
      ([manager], "select * from request where status = 'decided'"),
      ([manager], "select * from signature where side = 'council'"),
      ([council], "select * from timesheet"),
      ([council], "select * from request_line"),
      ([council], "select * from request where status = 'withdrawn'"),
      ([council], "select * from signature where side = 'manager'"),
    ],
    refused: [(admin(), "/* except /accounts/* /healthz")],
  }
}

test "on every route, each side keeps to its own part" {
  set_time_limit(5m)
  access_test.run(with_a_closed_year, set_up_customer, [:shared("/*")], read_rows: test_db.rows)
}

test "no request makes the server panic or break a rule of the database" (
  seed: request_search.Seed,
) {
  set_time_limit(5m)
  request_search.run(with_a_closed_year, seed, set_up_customer)
}
