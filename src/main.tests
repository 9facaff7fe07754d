// These two tests call every route. The tests of each topic are in scenes/, and
// scenes/helpers.tests has what they're all written with.
import json
import server/access_test { Customer }
import server/request_search
import server/test_db
import ./scenes/helpers { Sides, add_account, add_sides, admin, line, sign, timesheet, with_server }

with helpers

fn with_a_closed_year(scene: fn()) {
  with_server(() => {
    add_sides().expect_closed("2026-12")
    scene()
  })
}

// There's one plant, which all of its accounts share, so what's kept apart here is the roles.
fn set_up_customer(name: Str) -> Customer {
  (manager, council) = (add_account("{name} M", "manager"), add_account("{name} C", "council"))
  sides = Sides { manager, council }
  for path in ["departments/paint", "departments/press", "employees/{name}", "employees/{name}2"] {
    _ = manager.put("/{path}", json.object().text("name", name).finish())
  }

  // This one stays pending, for the test to withdraw. It comes first, since the test only tries the
  // first few ids that it has seen, and the accounts' are among those.
  _ = sides.ask([line("2027-03-02", 1, 60)])

  _ = sides.agree("2027-02-01", 2, 60, (100, "2027-03-31"))
  sides.record(timesheet("06:00 to 15:30", "2027-02-01", name))
  sides.record(timesheet("06:00 to 13:30", "2027-02-02", name, off: 30))
  withdrawn = sides.ask([line("2027-03-02", 1, 60)]).int_at("id")
  _ = manager.post("/requests/{withdrawn}/withdrawal", "")

  // Each supplement changes January's report, so that it stays open.
  for (signer, until) in [(manager, "15:00"), (council, "16:00")] {
    _ = sides.supplement(timesheet("06:00 to {until}", employee: name))
    _ = sign(signer, "2027-01", sides.fingerprint("2027-01"))
  }

  for path in ["/departments", "/employees"] {
    _ = council.get("{path}?after={council.get("{path}?limit=1").text_at("next")}")
  }

  Customer {
    people: [manager, council],
    staff: [admin()],
    staff_only: ["POST /accounts", "/accounts/:id/token"],
    never_changes: [
      ([manager], "select * from approval"),
      ([manager], "select * from grace"),
      ([manager], "select * from request where status = 'decided'"),
      ([manager], "select * from signature where side = 'council'"),
      ([council], "select * from timesheet"),
      ([council], "select * from request_line"),
      ([council], "select * from request where status = 'withdrawn'"),
      ([council], "select * from signature where side = 'manager'"),
    ],
    refused: [(admin(), "/* except /accounts/* /healthz")],
  }
}

test "on every route, each side keeps to its own part" {
  set_time_limit(5m)
  access_test.run(with_a_closed_year, set_up_customer, [:shared("/*")], read_rows: test_db.rows)
}

test "no request makes the server panic or break a rule of the database" (
  seed: request_search.Seed,
) {
  set_time_limit(5m)
  request_search.run(with_a_closed_year, seed, set_up_customer)
}
