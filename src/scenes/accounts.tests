// Accounts, departments and employees.
import server/scenarios { anonymous }
import ./helpers { Sides, add_account, add_sides, admin, with_server }

with helpers

test "only the admin hands out tokens, and a new token ends the last one" {
  with_server(() => {
    manager = add_account("Meier", "manager")
    expect manager.get("/departments").status() == 200
    expect anonymous().get("/departments").status() == 401
    expect manager.post("/accounts", `{"name":"Me","role":"council"}`).status() == 403
    expect manager.post("/accounts/2/token", "").status() == 403
    expect admin().post("/accounts/1/token", "").status() == 404
    expect admin().post("/accounts/2/token", "").status() == 201
    expect manager.get("/departments").status() == 401
  })
}

test "managers name the departments, and both sides see them" {
  with_server(() => {
    Sides { manager, council } = add_sides()
    expect manager.put("/departments/paint", `{"name":"Paint"}`).status() == 204
    expect manager.put("/departments/paint", `{"name":"Paint shop"}`).status() == 204
    expect manager.put("/departments/a%20b", `{"name":"Spaced"}`).status() == 404
    expect council.put("/departments/press", `{"name":"Press"}`).status() == 403
    expect council.get("/departments").json_at("items") == `[{"code":"paint","name":"Paint shop"}]`
    expect admin().get("/departments").status() == 403
  })
}

test "managers name the employees, and both sides see them" {
  with_server(() => {
    Sides { manager, council } = add_sides()
    expect manager.put("/employees/0042", `{"name":"Anna Groß"}`).status() == 204
    expect council.put("/employees/0043", `{"name":"Bo"}`).status() == 403
    expect council.get("/employees").json_at("items") == `[{"number":"0042","name":"Anna Groß"}]`
  })
}

test "someone who leaves the council loses access, and stays on the list" {
  with_server(() => {
    Sides { manager, council } = add_sides()
    expect manager.delete("/accounts/3/token").status() == 403
    expect admin().delete("/accounts/3/token").status() == 204
    expect council.get("/employees").status() == 401
    expect manager.get("/accounts").json_at("items.2")
      == `{"id":3,"name":"Roth","role":"council","has_token":false}`
  })
}
