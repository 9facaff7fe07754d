// Signing and closing a month.
import json
import tasks
import server/scenarios { Reply, set_peer }
import ./helpers {
  Sides, add_account, admin, approval, at, is_refused, line, set_up_plant, sign, skip_to, timesheet,
  with_server,
}

with helpers

test "a month closes when both sides have signed the same, current report" {
  with_server(() => {
    sides = set_up_plant()
    sides.record(timesheet("06:00 to 15:00", "2027-02-01"))
    seen = sides.fingerprint("2027-02")
    expect sign(sides.council, "2027-02", seen).text_at("status") == "open"
    expect sign(add_account("Weber", "council"), "2027-02", seen).text_at("status") == "open"
    expect sign(admin(), "2027-02", seen).status() == 403
    expect sides.manager.get("/months/2027-02").int_at("signatures.size") == 1

    sides.record(timesheet("06:00 to 14:00", "2027-02-01"))
    expect is_refused(sign(sides.manager, "2027-02", seen), 409, "report_changed")
    expect sides.manager.get("/months/2027-02").int_at("signatures.size") == 0
    current = sides.fingerprint("2027-02")
    expect sign(sides.manager, "2027-02", current).text_at("status") == "open"
    expect sign(sides.council, "2027-02", current).text_at("status") == "closed"
    expect is_refused(sign(sides.council, "2027-02", current), 409, "month_closed")
  })
}

test "a signature counts again once its report is back, even if its token is then revoked" {
  with_server(() => {
    sides = set_up_plant()
    sides.record(timesheet("06:00 to 16:00"))
    seen = sides.fingerprint("2026-10")
    expect sign(sides.council, "2026-10", seen).text_at("status") == "open"
    sides.record(timesheet("06:00 to 15:00"))
    expect sides.manager.get("/months/2026-10").json_at("signatures") == "[]"

    sides.record(timesheet("06:00 to 16:00"))
    shown = sides.manager.get("/months/2026-10")
    expect shown.text_at("fingerprint") == seen and shown.text_at("signatures.0.side") == "council"
    expect admin().delete("/accounts/3/token").status() == 204
    expect sign(sides.manager, "2026-10", seen).text_at("status") == "closed"
  })
}

test "months close in order, once they're over and their requests are answered" {
  with_server(() => {
    sides = set_up_plant()
    sides.record(timesheet("06:00 to 14:00", "2026-12-31"))
    id = sides.ask([line("2027-02-28", 1, 60), line("2027-03-01", 1, 60)]).int_at("id")
    expect is_refused(sides.close("2027-03"), 409, "month_not_over")
    expect is_refused(sides.close("2027-02"), 409, "earlier_month_open")
    sides.expect_closed("2026-12")
    expect is_refused(sides.close("2027-02"), 409, "requests_pending")
    _ = sides.decide(id, [], [1, 2])
    sides.expect_closed("2027-02")

    // January had nothing in it, so it closed with February.
    expect sides.council.get("/months/2027-01").text_at("status") == "closed"
    expect is_refused(sides.submit(timesheet("06:00 to 15:00", "2027-01-15")), 409, "month_closed")
    expect sides.council.get("/months/2027-03").text_at("status") == "open"
  })
}

test "a month is over at the plant's midnight" {
  with_server(() => {
    sides = set_up_plant()
    skip_to(at("2027-03-31", "23:00"))
    expect is_refused(sides.close("2027-03"), 409, "month_not_over")
    skip_to(at("2027-04-01", "00:00"))
    sides.expect_closed("2027-03")
  })
}

test "an earlier month's request keeps a month open, unless it's withdrawn" {
  with_server(() => {
    sides = set_up_plant()
    id = sides.ask([line("2027-01-31", 1, 60)]).int_at("id")
    expect is_refused(sides.close("2027-02"), 409, "earlier_month_open")
    _ = sides.manager.post("/requests/{id}/withdrawal", "")
    sides.expect_closed("2027-02")
  })
}

test "closing keeps the report as it was signed, and the time off as it's owed" {
  with_server(() => {
    sides = set_up_plant()
    _ = sides.agree("2027-01-31", 2, 120, (100, "2027-02-15"))
    for employee in ["ann", "bo"] {
      sides.record(timesheet("06:00 to 16:00", "2027-01-31", employee))
    }

    sides.record(timesheet("06:00 to 13:15", "2027-02-01", off: 45))
    signed = sides.council.get("/months/2027-01")
    owed = sides.council.get("/time-off").body
    for month in ["2027-01", "2027-02"] {
      sides.expect_closed(month)
      expect sides.council.get("/time-off").body == owed
    }

    expect is_refused(sides.submit(timesheet("06:00 to 14:00", "2027-02-28")), 409, "month_closed")
    straddling = [line("2027-03-01", 1, 60), line("2027-02-28", 1, 60)]
    expect is_refused(sides.ask(straddling), 409, "month_closed")

    skip_to(at("2028-03-02", "09:00"))
    expect sides.submit(timesheet("", "2028-03-01", "bo", off: 480)).status() == 204
    expect sides.council.get("/time-off").json_at("owed")
      == `[{"employee":"ann","request_id":1,"line":1,"worked_on":"2027-01-31","due_on":"2027-02-15","minutes":75,"is_overdue":true}]`
    kept = sides.council.get("/months/2027-01")
    expect kept.json_at("report") == signed.json_at("report")
      and kept.int_at("signatures.size") == 2
  })
}

// ## Races and failures

test "a timesheet or a request that races the last signature is refused, or keeps the month open" {
  with_server(() => {
    sides = set_up_plant()
    seen = sides.fingerprint("2027-02")
    _ = sign(sides.manager, "2027-02", seen)
    statuses = simulate(only: [], () => tasks.map_index(3, i => match i {
      0 => sign(sides.council, "2027-02", seen).status()
      1 => sides.submit(timesheet("06:00 to 15:00", "2027-02-01")).status()
      else => sides.ask([line("2027-02-01", 1, 60)]).status()
    }))

    expect statuses == [200, 409, 409] or statuses == [409, 204, 201]
  })
}

test "a month closes when both sides sign at once" {
  with_server(() => {
    sides = set_up_plant()
    (clients, seen) = ([sides.manager, sides.council], sides.fingerprint("2027-02"))
    statuses = simulate(only: [], () => tasks.map_index(2, i => {
      sign(clients[i], "2027-02", seen).text_at("status")
    }))

    expect statuses.sorted() == ["closed", "open"]
  })
}

// A large month takes seconds to close, and a slow database makes this small one take as long. That
// slows the other writes too, so they come one after another. All of them have to succeed.
fn close_january_among(sides: Sides, delay: Duration, write: fn(Int) -> Reply) {
  _ = sides.agree("2027-01-04", 1, 60, (100, "2027-03-31"))
  sides.record(timesheet("06:00 to 15:00", "2027-01-04"))
  seen = sides.fingerprint("2027-01")
  _ = sign(sides.manager, "2027-01", seen)
  set_peer("sql", :slow(delay))
  _ = tasks.map_index(2, task => if task == 0 {
    expect sign(sides.council.with_timeout(3m), "2027-01", seen).body == `{"status":"closed"}`
  } else {
    for turn in 1..=28 { expect write(turn).status() < 300 }
  })
}

fn february_date(day: Int) -> Text { "2027-02-{day.zero_pad(2)}" }

test "a slow closing gets through while the next month's timesheets keep coming" {
  with_server(() => {
    sides = set_up_plant()
    close_january_among(
      sides,
      200ms,
      turn => sides.submit(timesheet("06:00 to 14:30", february_date(turn), "bo")),
    )
  })
}

test "no kind of write for another month keeps a slow closing from getting through" {
  set_time_limit(120s)
  (delay, first) = (each(100ms, 300ms, 500ms), each(0..5))
  with_server(() => {
    sides = set_up_plant()
    for day in 1..=28 { _ = sides.ask([line(february_date(day), 1, 60)]) }
    close_january_among(sides, delay, turn => match (first + turn / 4) % 5 {
      0 => sides.submit(timesheet("06:00 to 14:30", february_date(turn), "bo"))
      1 => sides.ask([line(february_date(turn), 1, 60)])
      2 => sides.decide(turn, [approval(1, 1, 60)])
      3 => sides.manager.post("/requests/{turn}/withdrawal", "")
      else => sides.manager.put("/employees/ann", json.object().text("name", "Ann {turn}").finish())
    })
  })
}

test "no crash or lost reply while closing loses time off" {
  set_time_limit(120s)
  with_server(() => {
    sides = set_up_plant()
    _ = sides.agree("2027-02-01", 1, 60, (100, "2027-03-31"))
    sides.record(timesheet("06:00 to 15:00", "2027-02-01"))
    seen = sides.fingerprint("2027-02")
    _ = sign(sides.manager, "2027-02", seen)
    _ = simulate(() => sign(sides.council, "2027-02", seen))
    _ = sign(sides.council, "2027-02", seen)
    expect sides.council.get("/months/2027-02").text_at("status") == "closed"
    expect sides.total("2027-03", "time_off_owed") == 60
  })
}
