// These tests run the real server beside an empty database, on a simulated network and clock. The
// clock starts on Monday 2027-03-01, just after 10:00 at the plant.
import json
import keys { FakeKeys }
import server/db { Schema }
import server/scenarios { Reply, TestClient, anonymous, as_user }
import server/test_db

with scenarios

const admin_token: Str = "the admin's token for tests"

// The test database accepts any client, so its password is empty.
with Keys, KeyChecks =
  FakeKeys.with_keys([("DATABASE_URL", "".bytes), ("ADMIN_TOKEN", admin_token.bytes)])

fn with_server(scene: fn()) { test_db.run(main, database.Migrations.steps, scene) }

fn with_token(name: Str, token: Str) -> TestClient {
  as_user(name).with_header("authorization", "Bearer {token}")
}

fn admin() -> TestClient { with_token("admin", admin_token) }

fn add_account(name: Str, role: Str) -> TestClient {
  body = json.object().text("name", name).text("role", role).finish()
  id = admin().post("/accounts", body).int_at("id")
  with_token(name, admin().post("/accounts/{id}/token", "").text_at("token"))
}

// ## Accounts and the plant

test "only the admin hands out tokens, and a new token ends the last one" {
  with_server(() => {
    manager = add_account("Meier", "manager")
    expect manager.get("/departments").status() == 200
    expect anonymous().get("/departments").status() == 401
    expect manager.post("/accounts", `{"name":"Me","role":"council"}`).status() == 403
    expect manager.post("/accounts/2/token", "").status() == 403
    expect admin().post("/accounts/1/token", "").status() == 404
    expect admin().post("/accounts/2/token", "").status() == 201
    expect manager.get("/departments").status() == 401
  })
}

test "managers name the departments, and both sides see them" {
  with_server(() => {
    (manager, council) = (add_account("Meier", "manager"), add_account("Roth", "council"))
    expect manager.put("/departments/paint", `{"name":"Paint"}`).status() == 204
    expect manager.put("/departments/paint", `{"name":"Paint shop"}`).status() == 204
    expect manager.put("/departments/a%20b", `{"name":"Spaced"}`).status() == 404
    expect council.put("/departments/press", `{"name":"Press"}`).status() == 403
    expect council.get("/departments").json_at("items") == `[{"code":"paint","name":"Paint shop"}]`
    expect admin().get("/departments").status() == 403
  })
}

test "managers name the employees, and both sides see them" {
  with_server(() => {
    (manager, council) = (add_account("Meier", "manager"), add_account("Roth", "council"))
    expect manager.put("/employees/0042", `{"name":"Anna Groß"}`).status() == 204
    expect council.put("/employees/0043", `{"name":"Bo"}`).status() == 403
    expect council.get("/employees").json_at("items") == `[{"number":"0042","name":"Anna Groß"}]`
  })
}

test "someone who leaves the council loses access, and stays on the list" {
  with_server(() => {
    (manager, council) = (add_account("Meier", "manager"), add_account("Roth", "council"))
    expect manager.delete("/accounts/3/token").status() == 403
    expect admin().delete("/accounts/3/token").status() == 204
    expect council.get("/employees").status() == 401
    expect manager.get("/accounts").json_at("items.2")
      == `{"id":3,"name":"Roth","role":"council","has_token":false}`
  })
}

// ## Requests

data Sides { manager: TestClient, council: TestClient }

// The manager's account is 2, and the council's is 3.
fn set_up_plant() -> Sides {
  (manager, council) = (add_account("Meier", "manager"), add_account("Roth", "council"))
  for path in ["departments/paint", "departments/press", "employees/ann", "employees/bo"] {
    expect manager.put("/{path}", `{"name":"A name"}`).status() == 204
  }

  Sides { manager, council }
}

fn line(date: Str, head_count: Int, minutes_each: Int, department: Str = "paint") -> Text {
  json.object()
    .text("department", department)
    .text("date", date)
    .int("head_count", head_count)
    .int("minutes_each", minutes_each)
    .finish()
}

fn Sides.ask(self, lines: [Text]) -> Reply {
  @manager.post("/requests", `{"reason":"A rush order","lines":[` + lines.join(",") + "]}")
}

fn is_refused(reply: Reply, status: Int, code: Str) -> Bool {
  reply.status() == status and reply.text_at("code") == code
}

test "the council sees a manager's request, until it's withdrawn" {
  with_server(() => {
    sides = set_up_plant()
    id = sides.ask([line("2027-03-02", 3, 120), line("2027-03-03", 1, 30, "press")]).int_at("id")
    shown = sides.council.get("/requests/{id}")
    expect shown.text_at("status") == "pending" and shown.int_at("asked_by") == 2
    expect shown.json_at("lines.1")
      == `{"line":2,"department":"press","date":"2027-03-03","head_count":1,"minutes_each":30}`
    expect sides.council.get("/requests?status=pending").int_at("items.size") == 1

    expect sides.council.post("/requests/{id}/withdrawal", "").status() == 403
    expect sides.manager.post("/requests/{id}/withdrawal", "").status() == 204
    expect is_refused(sides.manager.post("/requests/{id}/withdrawal", ""), 409, "not_pending")
    expect sides.council.get("/requests?status=pending").int_at("items.size") == 0
    expect sides.council.get("/requests/{id}").text_at("status") == "withdrawn"
    expect sides.council.get("/requests/99").status() == 404
  })
}

test "a request with a bad line is refused whole" {
  with_server(() => {
    sides = set_up_plant()
    good = line("2027-03-02", 1, 60)
    expect is_refused(
      sides.ask([good, line("2027-03-02", 1, 60, "foundry")]),
      400,
      "unknown_department",
    )
    expect sides.ask([good, line("2027-03-02", 0, 60)]).status() == 400
    expect sides.ask([good, line("2027-03-02", 1, 0)]).status() == 400
    expect sides.ask([good, line("2027-02-30", 1, 60)]).status() == 400
    expect sides.ask([good, line("0027-03-02", 1, 60)]).status() == 400
    expect sides.ask([]).status() == 400
    expect sides.council.get("/requests").int_at("items.size") == 0
  })
}

test "a retry doesn't ask twice, even if a reply is lost" {
  with_server(() => {
    sides = set_up_plant()
    keyed = Sides { ..sides, manager: sides.manager.with_header("idempotency-key", "k") }
    _ = simulate(only: [:lost_reply], () => keyed.ask([line("2027-03-02", 1, 60)]))
    expect keyed.ask([line("2027-03-02", 1, 60)]).status() == 201
    expect sides.council.get("/requests").int_at("items.size") == 1
  })
}
