// What the tests in this folder share. Each runs the real server beside an empty database, on a
// simulated network and clock. The clock starts on Monday 2027-03-01, just after 10:00 at the
// plant.
import json
import server/scenarios { Reply, TestClient, as_user }
import server/test_db
import /src/database { Migrations }
import /src/main

pub fn with_server(scene: fn()) { test_db.run(main.main, Migrations.steps, scene) }

pub fn is_refused(reply: Reply, status: Int, code: Str) -> Bool {
  reply.status() == status and reply.text_at("code") == code
}

// ## Accounts and the plant

fn with_token(name: Str, token: Str) -> TestClient {
  as_user(name).with_header("authorization", "Bearer {token}")
}

pub fn admin() -> TestClient { with_token("admin", admin_token) }

pub fn add_account(name: Str, role: Str) -> TestClient {
  body = json.object().text("name", name).text("role", role).finish()
  id = admin().post("/accounts", body).int_at("id")
  with_token(name, admin().post("/accounts/{id}/token", "").text_at("token"))
}

pub data Sides { manager: TestClient, council: TestClient }

// On an empty database, the manager's account is 2, and the council's is 3.
pub fn add_sides() -> Sides {
  Sides { manager: add_account("Meier", "manager"), council: add_account("Roth", "council") }
}

pub fn set_up_plant() -> Sides {
  sides = add_sides()
  for path in [
    "departments/paint", "departments/press", "employees/ann", "employees/bo", "employees/cem",
  ] {
    expect sides.manager.put("/{path}", `{"name":"A name"}`).status() == 204
  }

  sides
}

// ## Requests and decisions

pub fn line(date: Str, head_count: Int, minutes_each: Int, department: Str = "paint") -> Text {
  json.object()
    .text("department", department)
    .text("date", date)
    .int("head_count", head_count)
    .int("minutes_each", minutes_each)
    .finish()
}

pub fn Sides.ask(self, lines: [Text], reason: Str = "A rush order") -> Reply {
  @manager.post("/requests", "\{\"reason\":{json.quote(reason)},\"lines\":[{lines.join(",")}]}")
}

// `time_off` is a percentage, and the date on which it's due.
pub fn approval(
  number: Int,
  head_count: Int,
  minutes_each: Int,
  time_off: (Int, Str)? = none,
) -> Text {
  terms = json.object()
    .int("line", number)
    .int("head_count", head_count)
    .int("minutes_each", minutes_each)
  (percent, due_on) = time_off else return terms.finish()
  terms.object("time_off", json.object().int("percent", percent).text("due_on", due_on)).finish()
}

pub fn Sides.decide(self, id: Int, approved: [Text], refused: [Int] = []) -> Reply {
  body = `{"approved":[` + approved.join(",") + `],"refused":` + json.encode(refused) + "}"
  @council.post("/requests/{id}/decision", body)
}
