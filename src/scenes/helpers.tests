// What the tests in this folder share. Each runs the real server beside an empty database, on a
// simulated network and clock. The clock starts on Monday 2027-03-01, just after 10:00 at the
// plant.
import json
import sql
import time { Date }
import tzdata
import zone { Zone }
import server/db
import server/scenarios { Reply, TestClient, as_user, kill, move_clock, start, wait }
import server/test_db
import /src/database { Migrations }
import /src/main
import /src/values { Minutes, SomeMinutes }
import /src/workday { Period, Shift, Workday }

pub fn with_server(scene: fn()) { test_db.run(main.main, Migrations.steps, scene) }

pub fn is_refused(reply: Reply, status: Int, code: Str) -> Bool {
  reply.status() == status and reply.text_at("code") == code
}

// ## Time

// The date of a test's timesheets and consent, unless it gives another.
pub const usual_date: Str = "2026-10-05"

const berlin: Zone = tzdata.load("Europe/Berlin") else panic("tzdata has Berlin")

// A time on the plant's clocks, such as "06:00". As in a timetable, "02:00+1" is on the day after
// `date`, and "22:00-1" on the day before.
pub fn at(date: Str, time_of_day: Str) -> Moment {
  days = if time_of_day.size == 5 { 0 } else { time_of_day[5..].to_int() else panic("that's days") }
  wall = zone.LocalTime {
    date: Date.parse(date)?.plus_days(days) else panic("that's a date"),
    time: time.TimeOfDay.parse("{time_of_day[..5]}:00") else panic("that's a time of day"),
  }

  :unique(moment) = berlin.to_moment(wall) else panic("the clocks show that time once")
  moment
}

// The other way round, for a moment on the usual date or after it.
fn time_of_day_at(moment: Moment) -> Text {
  days = (moment - at(usual_date, "00:00")) / 24h
  berlin.format("%H:%M", moment) + if days == 0 { "" } else { "+{days}" }
}

// Time passes quickest while the server is off.
pub fn skip_to(moment: Moment) {
  kill()
  wait(moment - Clock.now())
  start([])
}

// ## Accounts and the plant

fn with_token(name: Str, token: Str) -> TestClient {
  as_user(name).with_header("authorization", "Bearer {token}")
}

pub fn admin() -> TestClient { with_token("admin", admin_token) }

pub fn add_account(name: Str, role: Str) -> TestClient {
  body = json.object().text("name", name).text("role", role).finish()
  id = admin().post("/accounts", body).int_at("id")
  with_token(name, admin().post("/accounts/{id}/token", "").text_at("token"))
}

pub data Sides { manager: TestClient, council: TestClient }

// On an empty database, the manager's account is 2, and the council's is 3.
pub fn add_sides() -> Sides {
  Sides { manager: add_account("Meier", "manager"), council: add_account("Roth", "council") }
}

pub fn set_up_plant() -> Sides {
  sides = add_sides()
  for path in [
    "departments/paint", "departments/press", "employees/ann", "employees/bo", "employees/cem",
  ] {
    expect sides.manager.put("/{path}", `{"name":"A name"}`).status() == 204
  }

  sides
}

// ## Requests and decisions

pub fn line(date: Str, head_count: Int, minutes_each: Int, department: Str = "paint") -> Text {
  json.object()
    .text("department", department)
    .text("date", date)
    .int("head_count", head_count)
    .int("minutes_each", minutes_each)
    .finish()
}

pub fn Sides.ask(self, lines: [Text], reason: Str = "A rush order") -> Reply {
  @manager.post("/requests", "\{\"reason\":{json.quote(reason)},\"lines\":[{lines.join(",")}]}")
}

// `time_off` is a percentage, and the date on which it's due.
pub fn approval(
  number: Int,
  head_count: Int,
  minutes_each: Int,
  time_off: (Int, Str)? = none,
) -> Text {
  terms = json.object()
    .int("line", number)
    .int("head_count", head_count)
    .int("minutes_each", minutes_each)
  (percent, due_on) = time_off else return terms.finish()
  terms.object("time_off", json.object().int("percent", percent).text("due_on", due_on)).finish()
}

pub fn Sides.decide(self, id: Int, approved: [Text], refused: [Int] = []) -> Reply {
  body = `{"approved":[` + approved.join(",") + `],"refused":` + json.encode(refused) + "}"
  @council.post("/requests/{id}/decision", body)
}

// Asks for one line, and has it approved in full. Returns the request's id.
pub fn Sides.agree(
  self,
  date: Str,
  head_count: Int,
  minutes_each: Int,
  time_off: (Int, Str)? = none,
) -> Int {
  id = @ask([line(date, head_count, minutes_each)]).int_at("id")
  expect @decide(id, [approval(1, head_count, minutes_each, time_off)]).status() == 204
  id
}

// A plant whose council agreed to overtime in the paint shop on the usual date, with time off
// that's due on November 30th. That's request 1, and it's now January.
pub fn plant_with_consent(
  head_count: Int = 2,
  minutes_each: Int = 120,
  percent: Int = 100,
  given_at: Moment = at(usual_date, "10:00"),
) -> Sides {
  move_clock(given_at - Clock.now())
  sides = set_up_plant()
  _ = sides.agree(usual_date, head_count, minutes_each, (percent, "2026-11-30"))
  skip_to(at("2027-01-09", "09:00"))
  sides
}

// A part of the approval for a request's first line, as JSON.
pub fn Sides.approval_at(self, id: Int, path: Str) -> Text {
  @council.get("/requests/{id}").json_at("lines.0.approval.{path}")
}

// Who used that approval, as in "ann 90 from 14:00 in advance".
pub fn Sides.page_of(self, id: Int) -> List<Text> { uses_in(@approval_at(id, "used_by")) }

fn uses_in(list: Str) -> List<Text> {
  shown = json.parse(list)
  shown.root().items().map(row => {
    began = time_of_day_at(row.at("overtime_began_at").decode<Moment>())
    when = if row.at("is_late").bool() { "late" } else { "in advance" }
    "{row.at("employee").text()} {row.at("minutes").int()} from {began} {when}"
  })
}

// ## Grace

pub fn Sides.set_grace(self, minutes: Int) {
  expect @council.put("/grace", json.object().int("minutes", minutes).finish()).status() == 204
}

// ## Timesheets

pub data Timesheet {
  employee: Text = "ann",
  date: Text,
  department: Text = "paint",
  workday: Workday,
}

// `worked` lists the periods, as in "06:00 to 12:00, 22:00 to 06:00+1", and is "" if there are
// none. A free day's `shift` is none. `scheduled` and `off` are in minutes.
pub fn timesheet(
  worked: Str,
  date: Str = usual_date,
  employee: Str = "ann",
  department: Str = "paint",
  shift: Str? = "06:00",
  scheduled: SomeMinutes = 480,
  off: Minutes = 0,
) -> Timesheet {
  periods = worked.split(',').filter(period => not period.is_empty()).map(period => {
    [from, "to", until] = period.words().list() else panic("that's a period")
    Period { start: at(date, from), end: at(date, until) }
  })

  workday = Workday {
    scheduled: shift.map(start => Shift { start: at(date, start), minutes: scheduled }),
    worked: periods,
    time_off_minutes: off,
  }

  Timesheet { employee, date, department, workday }
}

// The correction that takes it back.
pub fn Timesheet.voided(self) -> Timesheet {
  Timesheet { ..self, workday: Workday { scheduled: @workday.scheduled, worked: [] } }
}

// With a reason, it's a supplement's.
pub fn Timesheet.body(self, reason: Str? = none) -> Text {
  var body = json.object()
    .text("department", @department)
    .put("worked", @workday.worked)
    .int("time_off_minutes", @workday.time_off_minutes)
  if @workday.scheduled is some(shift) { body = body.put("scheduled", shift) }
  if reason is some(text) { body = body.text("reason", text) }
  body.finish()
}

pub fn Sides.submit(self, sheet: Timesheet) -> Reply {
  @manager.put("/timesheets/{sheet.employee}/{sheet.date}", sheet.body())
}

// Submits a timesheet that a test builds on.
pub fn Sides.record(self, sheet: Timesheet) { expect @submit(sheet).status() == 204 }

pub fn Sides.supplement(self, sheet: Timesheet, reason: Str = "Forgotten") -> Reply {
  @manager.put("/supplements/{sheet.employee}/{sheet.date}", sheet.body(reason))
}

// Of Ann's timesheets, whether or not they're current.
pub fn Sides.count_versions(self) -> Int {
  @council.get("/timesheets?employee=ann").int_at("items.size")
}

// ## Reports

pub fn Sides.total(self, month: Str, name: Str) -> Int {
  @council.get("/months/{month}").int_at("report.total_minutes.{name}")
}

// These fields of each row in one of a report's lists.
pub fn Sides.rows(
  self,
  month: Str,
  list: Str,
  fields: [Str] = ["employee", "minutes"],
) -> List<Text> {
  fields_of(@council.get("/months/{month}").json_at("report.{list}"), fields)
}

// A report's rows with consent, in the words of `page_of`.
pub fn Sides.with_consent(self, month: Str) -> List<Text> {
  uses_in(@council.get("/months/{month}").json_at("report.with_consent"))
}

// Each supplement's person, added overtime and `now_late_minutes`, as in "ann 30 0".
pub fn Sides.added(self, month: Str) -> List<Text> {
  @rows(month, "supplements", ["employee", "added_overtime_minutes", "now_late_minutes"])
}

// The time off that's owed, as in "ann 60".
pub fn Sides.owed_today(self) -> List<Text> {
  fields_of(@council.get("/time-off").json_at("owed"), ["employee", "minutes"])
}

// These fields of each row in a JSON list, as in "ann 60".
pub fn fields_of(list: Str, fields: [Str]) -> List<Text> {
  shown = json.parse(list)
  shown.root().items().map(row => {
    fields.map(field => row.at(field).json().text().replace("\"", "")).join(" ")
  })
}

// ## Closing

pub fn Sides.fingerprint(self, month: Str) -> Text {
  @council.get("/months/{month}").text_at("fingerprint")
}

pub fn sign(client: TestClient, month: Str, fingerprint: Str) -> Reply {
  client.post("/months/{month}/signatures", json.object().text("fingerprint", fingerprint).finish())
}

// Both sides sign the current report. Returns the reply to the second.
pub fn Sides.close(self, month: Str) -> Reply {
  fingerprint = @fingerprint(month)
  _ = sign(@manager, month, fingerprint)
  sign(@council, month, fingerprint)
}

pub fn Sides.expect_closed(self, month: Str) { expect @close(month).text_at("status") == "closed" }

// ## Writing straight to the database

// Sends a write that no route should, and returns the rule by which the database refuses it. Any
// other error fails the test, so that a mistyped statement can't pass for a refused one.
pub fn rule_against(statement: sql.Statement) -> Text? {
  with db.Pool = db.new_pool(), db.Db = test_db.of_scene() {
    _ = db.execute(statement) catch e {
      if e.cause is :constraint(name) { return name }
      reason = "{e.reason}"
      return reason.strip_prefix("it broke the rule ") else fail e
    }
  }

  none
}

// Stores a timesheet in place of any that its day has, as a build from before the rules for a
// shift's date and for two shifts would. A supplement is `booked_in` a month, and takes some of its
// minutes to be signed. `replacing` is the update of the version that it replaces.
pub fn rule_against_timesheet(
  sheet: Timesheet,
  booked_in: Str? = none,
  signed_overtime: Int = 0,
  signed_time_off: Int = 0,
  replacing: sql.Fragment<Timesheet> = "is_current = false",
) -> Text? {
  Timesheet { employee, date, department, workday } = sheet
  overtime = workday.counted_overtime(0, as_one_shift: true)
  rule_against("""
    with replaced as (
      update timesheet set {replacing}
      where employee = {employee} and date = {date}::text::date and is_current returning id
    )
    insert into timesheet (employee, date, department, workday, started_at, ended_at,
      overtime_minutes, overtime_began_at, time_off_minutes, submitted_by, reason, booked_in,
      signed_overtime_minutes, signed_time_off_minutes)
    select {employee}, {date}::text::date, {department}, {json.encode(workday)}::text::jsonb,
      {workday.worked.first()?.start}, {workday.worked.last()?.end}, {overtime?.minutes else 0},
      {overtime?.began_at}, {workday.time_off_minutes}, 2,
      case when {booked_in is not none} then 'Forgotten' end, {booked_in}, {signed_overtime},
      {signed_time_off}
    from (select count(*) from replaced) first
    """)
}
