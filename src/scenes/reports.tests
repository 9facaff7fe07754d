// What a request's page and an open month's report show.
import ./helpers { admin, approval, at, line, set_up_plant, skip_to, timesheet, with_server }

with helpers

// ## A request's page

test "consent is late for those whose overtime had begun, even on the same day" {
  with_server(() => {
    sides = set_up_plant()
    id = sides.agree("2027-03-01", 2, 60)
    skip_to(at("2027-03-02", "09:00"))
    sides.record(timesheet("06:00 to 15:00", "2027-03-01"))  // from 14:00
    expect sides.approval_at(id, "is_late") == "false"

    // His overtime is from 10:00, just before the consent.
    sides.record(timesheet("02:00 to 11:30", "2027-03-01", "bo", shift: "02:00"))
    expect sides.approval_at(id, "is_late") == "true"
    expect sides.approval_at(id, "used_by.0.is_late") == "false"
    expect sides.approval_at(id, "used_by.1.is_late") == "true"
    expect sides.approval_at(id, "used_by.1.minutes") == "60"
  })
}

test "asking in advance doesn't make a late answer timely" {
  with_server(() => {
    sides = set_up_plant()
    id = sides.ask([line("2027-03-02", 1, 60)]).int_at("id")
    skip_to(at("2027-03-03", "00:00"))
    _ = sides.decide(id, [approval(1, 1, 60)])
    expect sides.approval_at(id, "is_late") == "true"
    sides.record(timesheet("06:00 to 15:00", "2027-03-02"))
    expect sides.approval_at(id, "used_by.0.is_late") == "true"
  })
}

test "an approval is for its own department and date, and shares them with other requests" {
  with_server(() => {
    sides = set_up_plant()
    (first, second) = (sides.agree("2027-02-01", 2, 60), sides.agree("2027-02-01", 2, 60))
    sides.record(timesheet("06:00 to 15:00", "2027-02-02"))
    sides.record(timesheet("06:00 to 15:00", "2027-02-01", "bo", "press"))
    expect sides.approval_at(first, "used_by") == "[]"

    sides.record(timesheet("06:00 to 15:10", "2027-02-01"))
    expect sides.approval_at(first, "used_by.0.minutes") == "60"
    expect sides.approval_at(second, "used_by.0.minutes") == "10"
  })
}

test "each line of a request shows its own approval and uses" {
  with_server(() => {
    sides = set_up_plant()
    lines = [
      line("2027-02-01", 1, 60),
      line("2027-02-01", 1, 60, "press"),
      line("2027-02-02", 1, 60),
    ]
    id = sides.ask(lines).int_at("id")
    _ = sides.decide(id, [approval(3, 1, 30), approval(2, 1, 20)], [1])
    sides.record(timesheet("06:00 to 15:00", "2027-02-01", "bo", "press"))
    for date in ["2027-02-01", "2027-02-02"] { sides.record(timesheet("06:00 to 15:00", date)) }

    shown = sides.council.get("/requests/{id}")
    expect not shown.json_at("lines.0").contains("approval")
    for (position, employee, minutes) in [(1, "bo", 20), (2, "ann", 30)] {
      expect shown.int_at("lines.{position}.approval.used_by.size") == 1
      expect shown.text_at("lines.{position}.approval.used_by.0.employee") == employee
      expect shown.int_at("lines.{position}.approval.used_by.0.minutes") == minutes
    }
  })
}

// ## A month's report

test "both sides see the same hours without consent, unused approvals and time off" {
  with_server(() => {
    sides = set_up_plant()
    id = sides.ask([line("2027-03-02", 2, 120), line("2027-03-03", 2, 60)]).int_at("id")
    expect sides.council.get("/months/2027-03").json_at("pending_requests") == "[{id}]"
    _ = sides.decide(id, [approval(1, 1, 90, (100, "2027-03-31")), approval(2, 2, 60)])
    skip_to(at("2027-03-10", "09:00"))
    sides.record(timesheet("06:00 to 16:00", "2027-03-02"))
    sides.record(timesheet("06:00 to 14:45", "2027-03-02", "bo"))
    sides.record(timesheet("06:00 to 14:20", "2027-03-03", "bo"))
    sides.record(timesheet("06:00 to 13:00", "2027-03-05", off: 60))

    shown = sides.council.get("/months/2027-03")
    expect shown.body == sides.manager.get("/months/2027-03").body
    expect shown.json_at("pending_requests") == "[]"
    expect shown.int_at("report.total_minutes.with_consent_in_advance") == 110
    expect shown.int_at("report.without_consent.0.minutes") == 30
    expect shown.json_at("report.without_consent.1")
      == `{"date":"2027-03-02","department":"paint","employee":"bo","minutes":45}`
    expect shown.int_at("report.unused_approvals.size") == 1
    expect shown.int_at("report.unused_approvals.0.unused_heads") == 1
    expect shown.int_at("report.unused_approvals.0.unused_minutes") == 100
    expect shown.int_at("report.time_off_owed.0.minutes") == 30

    _ = sides.agree("2027-03-02", 2, 45)
    expect sides.total("2027-03", "with_consent_in_advance") == 110
    expect sides.total("2027-03", "with_late_consent") == 75
    expect sides.total("2027-03", "without_consent") == 0
    expect admin().get("/months/2027-03").status() == 403
    expect sides.council.get("/months/2027-13").status() == 404
  })
}

test "time off is followed from month to month, and through a correction" {
  with_server(() => {
    sides = set_up_plant()
    _ = sides.agree("2026-11-30", 1, 120, (150, "2027-01-31"))
    sides.record(timesheet("06:00 to 16:00", "2026-11-30"))
    sides.record(timesheet("06:00 to 12:20", "2027-02-01", off: 100))
    sides.record(timesheet("", "2027-02-02", "bo", off: 480))
    expect sides.total("2026-12", "time_off_owed") == 180
    expect sides.total("2026-12", "time_off_overdue") == 0
    expect sides.total("2027-01", "time_off_overdue") == 180
    expect sides.council.get("/time-off").int_at("owed.0.minutes") == 80
    expect sides.council.get("/time-off?employee=ann").int_at("owed.size") == 1
    expect sides.council.get("/time-off?employee=bo").int_at("owed.size") == 0
    expect sides.council.get("/time-off?employee=nobody").status() == 404

    sides.record(timesheet("06:00 to 15:00", "2026-11-30"))
    expect sides.council.get("/time-off").int_at("owed.size") == 0
    february = sides.council.get("/months/2027-02")
    expect february.int_at("report.time_off_taken.0.unmatched_minutes") == 10
  })
}

test "time off that's corrected counts once, and is owed again if it's taken back" {
  with_server(() => {
    sides = set_up_plant()
    _ = sides.agree("2027-02-01", 1, 120, (100, "2027-03-31"))
    sides.record(timesheet("06:00 to 16:00", "2027-02-01"))
    for (until, off, owed) in [
      ("13:00", 60, 60),
      ("13:00", 60, 60),
      ("13:40", 20, 100),
      ("14:00", 0, 120),
    ] {
      expect sides.submit(timesheet("06:00 to {until}", "2027-02-02", off: off)).status() == 204
      expect sides.total("2027-03", "time_off_owed") == owed
    }
  })
}

test "time off on a month's first or last day counts in that month alone" {
  with_server(() => {
    sides = set_up_plant()
    _ = sides.agree("2027-01-04", 1, 120, (100, "2027-03-31"))
    sides.record(timesheet("06:00 to 16:00", "2027-01-04"))
    sides.record(timesheet("06:00 to 13:50", "2027-01-31", off: 10))
    sides.record(timesheet("06:00 to 13:40", "2027-02-01", off: 20))
    expect sides.total("2027-01", "time_off_owed") == 110
    expect sides.total("2027-02", "time_off_owed") == 90
  })
}
