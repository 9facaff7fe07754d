// Asking for overtime, and the council's answer.
import tasks
import ./helpers { Sides, approval, is_refused, line, set_up_plant, usual_date, with_server }

with helpers

// ## Requests

test "the council sees a manager's request, until it's withdrawn" {
  with_server(() => {
    sides = set_up_plant()
    id = sides.ask([line("2027-03-02", 3, 120), line("2027-03-03", 1, 30, "press")]).int_at("id")
    shown = sides.council.get("/requests/{id}")
    expect shown.text_at("status") == "pending" and shown.int_at("asked_by") == 2
    expect shown.json_at("lines.1")
      == `{"line":2,"department":"press","date":"2027-03-03","head_count":1,"minutes_each":30}`
    expect sides.council.get("/requests?status=pending").int_at("items.size") == 1

    expect sides.council.post("/requests/{id}/withdrawal", "").status() == 403
    expect sides.manager.post("/requests/{id}/withdrawal", "").status() == 204
    expect is_refused(sides.manager.post("/requests/{id}/withdrawal", ""), 409, "not_pending")
    expect sides.council.get("/requests?status=pending").int_at("items.size") == 0
    expect sides.council.get("/requests/{id}").text_at("status") == "withdrawn"
    expect sides.council.get("/requests/99").status() == 404
  })
}

test "a request with a bad line is refused whole" {
  with_server(() => {
    sides = set_up_plant()
    good = line("2027-03-02", 1, 60)
    expect is_refused(
      sides.ask([good, line("2027-03-02", 1, 60, "foundry")]),
      400,
      "unknown_department",
    )
    expect sides.ask([good, line("2027-03-02", 0, 60)]).status() == 400
    expect sides.ask([good, line("2027-03-02", 1, 0)]).status() == 400
    expect sides.ask([good, line("2027-02-30", 1, 60)]).status() == 400
    expect sides.ask([good, line("0027-03-02", 1, 60)]).status() == 400
    expect sides.ask([]).status() == 400
    expect sides.council.get("/requests").int_at("items.size") == 0
  })
}

test "a request takes 1,000 lines, 100,000 heads and a reason of 2,000 characters, and no more" {
  (more, status) = each((0, 201), (1, 400))
  with_server(() => {
    sides = set_up_plant()
    expect sides.ask(List.filled(1_000 + more, line(usual_date, 1, 60))).status() == status
    expect sides.ask([line(usual_date, 100_000 + more, 60)]).status() == status
    expect sides.ask([line(usual_date, 1, 60)], "ü".repeat(2_000 + more)).status() == status
  })
}

test "a retry doesn't ask twice, even if a reply is lost" {
  with_server(() => {
    sides = set_up_plant()
    keyed = Sides { ..sides, manager: sides.manager.with_header("idempotency-key", "k") }
    _ = simulate(only: [:lost_reply], () => keyed.ask([line("2027-03-02", 1, 60)]))
    expect keyed.ask([line("2027-03-02", 1, 60)]).status() == 201
    expect sides.council.get("/requests").int_at("items.size") == 1
  })
}

// ## Decisions

test "the council trims one line, requires time off, and refuses another" {
  with_server(() => {
    sides = set_up_plant()
    id = sides.ask([line("2027-03-02", 3, 120), line("2027-03-03", 1, 30)]).int_at("id")
    expect sides.decide(id, [approval(1, 2, 90, (150, "2027-04-30"))], [2]).status() == 204

    shown = sides.manager.get("/requests/{id}")
    expect shown.text_at("status") == "decided" and shown.int_at("ended_by") == 3
    expect shown.int_at("lines.0.head_count") == 3
    expect shown.int_at("lines.0.approval.head_count") == 2
    expect shown.int_at("lines.0.approval.minutes_each") == 90
    expect shown.json_at("lines.0.approval.time_off") == `{"percent":150,"due_on":"2027-04-30"}`
    expect not shown.json_at("lines.1").contains("approval")
  })
}

test "only the council decides, on every line, within what was asked, and once" {
  with_server(() => {
    sides = set_up_plant()
    id = sides.ask([line("2027-03-02", 3, 120), line("2027-03-03", 1, 30)]).int_at("id")
    expect sides.manager.post("/requests/{id}/decision", `{"refused":[1,2]}`).status() == 403
    expect sides.decide(99, [], [1]).status() == 404
    expect is_refused(sides.decide(id, [approval(1, 4, 60)], [2]), 400, "more_than_asked")
    expect is_refused(sides.decide(id, [approval(1, 1, 121)], [2]), 400, "more_than_asked")
    expect is_refused(sides.decide(id, [approval(1, 3, 120)]), 400, "lines_not_answered")
    expect is_refused(sides.decide(id, [approval(1, 3, 120)], [1, 2]), 400, "lines_not_answered")
    expect is_refused(sides.decide(id, [approval(3, 1, 1)], [1]), 400, "lines_not_answered")
    too_early = approval(1, 3, 120, (100, "2027-03-02"))
    expect is_refused(sides.decide(id, [too_early], [2]), 400, "due_too_early")

    expect sides.council.post("/requests/{id}/decision", `{"refused":[2,1],"note":"No"}`).status()
      == 204
    expect sides.manager.get("/requests/{id}").text_at("note") == "No"
    expect is_refused(sides.decide(id, [approval(1, 3, 120)], [2]), 409, "not_pending")
    expect is_refused(sides.manager.post("/requests/{id}/withdrawal", ""), 409, "not_pending")
  })
}

test "the council can require up to 1,000 percent time off" {
  (percent, status) = each((1_000, 204), (1_001, 400))
  with_server(() => {
    sides = set_up_plant()
    id = sides.ask([line(usual_date, 1, 60)]).int_at("id")
    expect sides.decide(id, [approval(1, 1, 60, (percent, "2026-11-30"))]).status() == status
  })
}

test "of two decisions and a withdrawal at once, only one counts" {
  with_server(() => {
    sides = set_up_plant()
    id = sides.ask([line("2027-03-02", 3, 120)]).int_at("id")
    statuses = simulate(only: [], () => tasks.map_index(3, i => match i {
      0 => sides.decide(id, [approval(1, 3, 120)]).status()
      1 => sides.decide(id, [], [1]).status()
      else => sides.manager.post("/requests/{id}/withdrawal", "").status()
    }))

    expect statuses.sorted() == [204, 409, 409]
    shown = sides.council.get("/requests/{id}")
    expect shown.contains("approval") == (statuses[0] == 204)
    expect (shown.text_at("status") == "withdrawn") == (statuses[2] == 204)
  })
}
