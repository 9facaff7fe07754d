// Hours that turn up after their month is closed.
import tasks
import server/scenarios { set_peer, wait }
import ./helpers {
  Sides, Timesheet, at, is_refused, plant_with_consent, set_up_plant, sign, timesheet, usual_date,
  with_server,
}

with helpers

// The council agreed to 2 x 120 minutes, with 125 percent time off. October was closed with 61 of
// them for Ann, and with the `others`.
fn closed_october(
  others: [Timesheet] = [],
  consent_at: Moment = at("2026-10-01", "10:00"),
) -> Sides {
  sides = plant_with_consent(percent: 125, given_at: consent_at)
  sides.record(timesheet("06:00 to 15:01"))
  for sheet in others { sides.record(sheet) }
  sides.expect_closed("2026-10")
  sides
}

test "a missing timesheet is booked in the next open month, and its own stays as it was signed" {
  with_server(() => {
    sides = closed_october()
    october = sides.council.get("/months/2026-10").body
    bos = timesheet("06:00 to 16:30", employee: "bo")
    expect is_refused(sides.submit(bos), 409, "month_closed")
    expect Sides { ..sides, manager: sides.council }.supplement(bos).status() == 403
    for blank in ["", " \t\n", "\u{a0}"] { expect sides.supplement(bos, blank).status() == 400 }

    expect sides.supplement(bos).status() == 204
    in_november = timesheet("06:00 to 16:30", "2026-11-02", "bo")
    expect is_refused(sides.supplement(in_november), 409, "month_open")

    november = sides.council.get("/months/2026-11")
    expect november.json_at("report.total_minutes")
      == `{"overtime":150,"with_consent_in_advance":120,"with_late_consent":0,"without_consent":30,`
        + `"unused_approvals":0,"time_off_carried_in":77,"time_off_earned":150,"time_off_settled":0,`
        + `"time_off_owed":227,"time_off_overdue":227}`
    expect november.json_at("report.supplements")
      == `[{"date":"2026-10-05","employee":"bo","reason":"Forgotten","added_overtime_minutes":150,`
        + `"added_time_off_minutes":0,"now_late_minutes":0}]`
    expect sides.council.get("/time-off?employee=bo").int_at("owed.0.minutes") == 150
    expect sides.council.get("/months/2026-10").body == october
    expect is_refused(sides.close("2026-12"), 409, "earlier_month_open")

    listed = sides.council.get("/timesheets")
    expect not listed.json_at("items.0").contains("booked_in")
    expect listed.text_at("items.1.reason") == "Forgotten"
    expect listed.text_at("items.1.booked_in") == "2026-11"
  })
}

test "a supplement adds to what was signed, and can be replaced down to that" {
  with_server(() => {
    sides = closed_october()
    expect sides.supplement(timesheet("06:00 to 15:30")).status() == 204
    expect sides.rows("2026-11", "with_consent") == ["ann 29"]
    expect sides.total("2026-11", "time_off_earned") == 36
    expect sides.rows("2026-11", "time_off_owed") == ["ann 113"]
    expect sides.page_of(1) == ["ann 90 from 14:00 in advance"]
    for less in [timesheet("06:00 to 15:00"), timesheet("06:00 to 15:30", department: "press")] {
      expect is_refused(sides.supplement(less), 409, "takes_away")
    }

    expect sides.supplement(timesheet("06:00 to 15:01")).status() == 204
    expect sides.total("2026-11", "overtime") == 0
    expect sides.rows("2026-11", "supplements", [
      "added_overtime_minutes", "added_time_off_minutes",
    ]) == ["0 0"]
    expect sides.rows("2026-11", "time_off_owed") == ["ann 77"]
  })
}

test "every check on a timesheet applies to a supplement, before it's compared with the signed one" {
  with_server(() => {
    sides = closed_october()
    less = timesheet("06:00 to 14:00")
    expect sides.supplement(Timesheet { ..less, employee: "nobody" }).status() == 404
    unknown = Timesheet { ..less, department: "foundry" }
    expect is_refused(sides.supplement(unknown), 400, "unknown_department")
    expect is_refused(sides.supplement(timesheet("06:00 to 05:00")), 400, "periods_out_of_order")
    expect sides.manager.put("/supplements/ann/2026-10-05", less.body()).status() == 400
    misspelled = less.body("Forgotten").replace("time_off_minutes", "time_off")
    expect sides.manager.put("/supplements/ann/2026-10-05", misspelled).status() == 400
    expect sides.supplement(Timesheet { ..less, employee: "bo" }, "A \u{0} in it").status() == 400

    night = timesheet("22:00 to 04:00+1", "2026-10-04", shift: none)
    expect sides.supplement(night).status() == 204
    for (from, code) in [("03:00", "overlap"), ("05:00", "same_day"), ("05:01", "takes_away")] {
      expect is_refused(sides.supplement(timesheet("{from} to 08:00")), 409, code)
    }

    expect sides.count_versions() == 2
  })
}

test "a supplement for a month that was closed empty ends a signature, and changes no closed month" {
  with_server(() => {
    sides = closed_october()
    closed = ["2026-08", "2026-09", "2026-10"]
    before = closed.map(month => sides.council.get("/months/{month}").body)
    seen = sides.fingerprint("2026-11")
    expect sign(sides.council, "2026-11", seen).text_at("status") == "open"
    free_day = timesheet("08:00 to 10:00", "2026-09-07", "bo", shift: none)
    expect sides.supplement(free_day).status() == 204
    expect is_refused(sign(sides.manager, "2026-11", seen), 409, "report_changed")
    expect sides.rows("2026-11", "without_consent", ["date", "minutes"]) == ["2026-09-07 120"]

    expect sides.supplement(timesheet("06:00 to 13:00", "2026-08-03", "bo", off: 60)).status()
      == 204
    expect closed.map(month => sides.council.get("/months/{month}").body) == before
  })
}

// ## Signed places

test "a month's supplements share the free places, in whichever order they come" {
  bos = timesheet("06:00 to 15:00", employee: "bo")
  cems = timesheet("06:00 to 16:30", employee: "cem")
  supplements = each([bos, cems], [cems, bos])
  with_server(() => {
    sides = closed_october()
    for sheet in supplements { expect sides.supplement(sheet).status() == 204 }
    expect sides.rows("2026-11", "with_consent") == ["cem 120"]
    expect sides.rows("2026-11", "without_consent") == ["bo 60", "cem 30"]
    expect sides.rows("2026-11", "time_off_owed") == ["ann 77", "cem 150"]
    expect sides.page_of(1) == ["ann 61 from 14:00 in advance", "cem 120 from 14:00 in advance"]
  })
}

test "a place that was signed for a supplement isn't taken by a later one" {
  with_server(() => {
    sides = closed_october()
    _ = sides.supplement(timesheet("06:00 to 15:00", employee: "bo"))
    sides.expect_closed("2026-11")
    _ = sides.supplement(timesheet("06:00 to 16:30", employee: "cem"))
    expect sides.rows("2026-12", "with_consent").is_empty()
    expect sides.rows("2026-12", "without_consent") == ["cem 150"]
    expect sides.rows("2026-12", "time_off_owed") == ["ann 77", "bo 75"]
    expect sides.page_of(1) == ["ann 61 from 14:00 in advance", "bo 60 from 14:00 in advance"]
    expect is_refused(
      sides.supplement(timesheet("06:00 to 14:59", employee: "bo")),
      409,
      "takes_away",
    )
  })
}

test "a place that was signed in two months counts once, beside a colleague's with no supplement" {
  with_server(() => {
    sides = plant_with_consent(head_count: 3)
    _ = sides.manager.put("/employees/dora", `{"name":"Dora"}`)
    for employee in ["ann", "bo"] {
      sides.record(timesheet("06:00 to 14:30", employee: employee))
    }

    sides.expect_closed("2026-10")
    expect sides.supplement(timesheet("06:00 to 15:00")).status() == 204
    sides.expect_closed("2026-11")
    for (employee, until) in [("ann", "16:30"), ("cem", "15:00"), ("dora", "15:30")] {
      expect sides.supplement(timesheet("06:00 to {until}", employee: employee)).status() == 204
    }

    expect sides.with_consent("2026-12")
      == ["ann 60 from 14:00 in advance", "dora 90 from 14:00 in advance"]
    expect sides.rows("2026-12", "without_consent") == ["ann 30", "cem 60"]
    expect sides.page_of(1) == [
      "ann 120 from 14:00 in advance",
      "bo 30 from 14:00 in advance",
      "dora 90 from 14:00 in advance",
    ]
  })
}

// ## Late consent stays late

test "a supplement that shows a signed consent to be late says so" {
  with_server(() => {
    sides = closed_october(consent_at: at(usual_date, "10:00"))
    expect sides.total("2026-10", "with_consent_in_advance") == 61
    expect sides.supplement(timesheet("05:00 to 15:01")).status() == 204
    for (name, minutes) in [
      ("overtime", 60),
      ("with_consent_in_advance", 0),
      ("with_late_consent", 59),
      ("without_consent", 1),
      ("time_off_earned", 73),
    ] {
      expect sides.total("2026-11", name) == minutes
    }

    expect sides.rows("2026-11", "supplements", ["now_late_minutes"]) == ["61"]
    expect sides.page_of(1) == ["ann 120 from 05:00 late"]
    expect sides.approval_at(1, "is_late") == "true"

    // It does even if it adds nothing.
    expect sides.supplement(timesheet("05:00 to 14:01")).status() == 204
    expect sides.rows("2026-11", "supplements", ["now_late_minutes"]) == ["61"]
    expect sides.page_of(1) == ["ann 61 from 05:00 late"]
  })
}

test "a supplement can't make consent that was signed as late look timely" {
  with_server(() => {
    sides = plant_with_consent()
    sides.record(timesheet("05:00 to 14:30"))
    sides.expect_closed("2026-10")
    expect sides.total("2026-10", "with_late_consent") == 90
    expect sides.supplement(timesheet("06:00 to 15:30")).status() == 204
    expect sides.total("2026-11", "overtime") == 0
    expect sides.page_of(1) == ["ann 90 from 05:00 late"]
    expect sides.approval_at(1, "is_late") == "true"

    // The signed start stands even if the new one is before the consent too.
    _ = sides.supplement(timesheet("05:30 to 15:00"))
    expect sides.page_of(1) == ["ann 90 from 05:00 late"]
  })
}

test "a day that was supplemented in two months has the earliest start that was signed" {
  with_server(() => {
    sides = plant_with_consent()
    sides.record(timesheet("05:00 to 14:00"))
    sides.record(timesheet("06:00 to 14:10", employee: "bo"))
    sides.expect_closed("2026-10")
    for (month, from, until) in [("2026-11", "04:30", "14:00"), ("2026-12", "06:00", "15:40")] {
      expect sides.supplement(timesheet("{from} to {until}")).status() == 204
      sides.expect_closed(month)
    }

    expect sides.page_of(1) == ["ann 100 from 04:30 late", "bo 10 from 14:00 in advance"]
  })
}

test "consent that was signed as now late stays late after another supplement" {
  with_server(() => {
    sides = plant_with_consent()
    sides.record(timesheet("06:00 to 16:00"))
    sides.expect_closed("2026-10")
    _ = sides.supplement(timesheet("05:00 to 16:00"))
    sides.expect_closed("2026-11")
    expect sides.supplement(timesheet("06:00 to 17:00")).status() == 204
    expect sides.page_of(1) == ["ann 120 from 05:00 late"]
    expect sides.approval_at(1, "is_late") == "true"
    expect sides.added("2026-12") == ["ann 0 120"]
    expect sides.council.get("/timesheets?is_current=true").text_at("items.0.overtime_began_at")
      == "2026-10-05T12:00:00.000Z"
  })
}

test "added minutes are late if a signed version was, but not for one that was never signed" {
  with_server(() => {
    sides = plant_with_consent()
    sides.record(timesheet("05:00 to 14:30"))
    for from in ["04:00", "06:00"] { sides.record(timesheet("{from} to 16:00", employee: "bo")) }
    sides.expect_closed("2026-10")
    for (employee, from) in [("ann", "06:00"), ("bo", "05:00"), ("bo", "06:00")] {
      expect sides.supplement(timesheet("{from} to 16:00", employee: employee)).status() == 204
    }

    expect sides.with_consent("2026-11") == ["ann 30 from 05:00 late"]
    expect sides.added("2026-11") == ["ann 30 0", "bo 0 0"]
    expect sides.page_of(1) == ["ann 120 from 05:00 late", "bo 120 from 14:00 in advance"]
  })
}

test "a signed version that had no overtime gives the day no start" {
  with_server(() => {
    sides = plant_with_consent()
    sides.record(timesheet("05:00 to 13:00"))
    sides.expect_closed("2026-10")
    expect sides.supplement(timesheet("06:00 to 15:00")).status() == 204
    expect sides.with_consent("2026-11") == ["ann 60 from 14:00 in advance"]
  })
}

// ## Time off

test "added time off settles only overtime from an earlier date" {
  (date, unmatched, owed) = each(("2026-10-12", 0, 17), ("2026-10-02", 60, 77))
  with_server(() => {
    sides = closed_october()
    expect sides.supplement(timesheet("06:00 to 13:00", date, off: 60)).status() == 204
    expect sides.rows("2026-11", "time_off_taken", ["date", "minutes", "unmatched_minutes"])
      == ["{date} 60 {unmatched}"]
    expect sides.total("2026-11", "time_off_settled") == 60 - unmatched
    expect sides.total("2026-11", "time_off_owed") == owed
  })
}

test "added time off is unmatched if a later day off was signed as settling the earlier overtime" {
  with_server(() => {
    sides = set_up_plant()
    for date in ["2026-10-01", "2026-10-07"] {
      _ = sides.agree(date, 1, 60, (100, "2026-11-30"))
      sides.record(timesheet("06:00 to 15:00", date))
    }

    sides.record(timesheet("06:00 to 13:00", "2026-10-09", off: 60))
    sides.expect_closed("2026-10")
    expect sides.supplement(timesheet("06:00 to 13:00", off: 60)).status() == 204
    expect sides.rows("2026-11", "time_off_taken", ["date", "minutes", "unmatched_minutes"])
      == ["2026-10-05 60 60"]
    expect sides.rows("2026-11", "time_off_owed", ["worked_on", "minutes"]) == ["2026-10-07 60"]
    expect sides.owed_today() == ["ann 60"]
  })
}

test "unmatched time off settles a supplement's earlier overtime, and each minute of it once" {
  with_server(() => {
    sides = closed_october([
      timesheet("06:00 to 13:30", "2026-10-02", "bo", off: 30),
      timesheet("06:00 to 12:20", "2026-10-20", "bo", off: 100),
    ])
    fields = ["date", "minutes", "unmatched_minutes", "employee"]

    expect sides.supplement(timesheet("06:00 to 15:00", employee: "bo")).status() == 204
    expect sides.total("2026-11", "time_off_earned") == 75
    expect sides.rows("2026-11", "time_off_taken", fields) == ["2026-10-20 75 0 bo"]
    sides.expect_closed("2026-11")

    expect sides.supplement(timesheet("06:00 to 16:00", employee: "bo")).status() == 204
    expect sides.total("2026-12", "time_off_earned") == 75
    expect sides.rows("2026-12", "time_off_taken", fields) == ["2026-10-20 25 0 bo"]
    expect sides.rows("2026-12", "time_off_owed", ["employee", "minutes", "is_overdue"])
      == ["ann 77 true", "bo 50 true"]
  })
}

test "a supplement can't take signed time off away, but may move a day that has no overtime" {
  date = "2026-10-12"
  with_server(() => {
    sides = closed_october([timesheet("06:00 to 13:00", date, off: 30)])
    for less in [timesheet("06:00 to 13:00", date, off: 29), timesheet("06:00 to 15:00", date)] {
      expect is_refused(sides.supplement(less), 409, "takes_away")
    }

    moved = timesheet("06:00 to 13:00", date, department: "press", off: 50)
    expect sides.supplement(moved).status() == 204
    expect sides.rows("2026-11", "time_off_taken") == ["ann 20"]
    expect sides.rows("2026-11", "time_off_owed") == ["ann 27"]
  })
}

// ## Races

// November has a supplement of Ann's, and lacks only the council's signature.
fn half_sign_november(sides: Sides) -> Text {
  _ = sides.supplement(timesheet("06:00 to 15:30"))
  seen = sides.fingerprint("2026-11")
  _ = sign(sides.manager, "2026-11", seen)
  seen
}

// The council signs while Ann's supplement is replaced and Bo gets one. Returns the three statuses.
fn race_november(sides: Sides, seen: Str, head_start: Duration = 0s) -> List<Int> {
  tasks.map_index(3, i => {
    if i == 0 { return sign(sides.council, "2026-11", seen).status() }

    wait(head_start)
    (employee, until) = if i == 1 { ("ann", "15:40") } else { ("bo", "15:00") }
    sides.supplement(timesheet("06:00 to {until}", employee: employee)).status()
  })
}

fn expect_each_booked_once(sides: Sides, statuses: [Int]) {
  if statuses == [200, 204, 204] {
    expect sides.rows("2026-11", "with_consent") == ["ann 29"]
    expect sides.rows("2026-12", "with_consent") == ["ann 10", "bo 60"]
  } else {
    expect statuses == [409, 204, 204]
    expect sides.rows("2026-11", "with_consent") == ["ann 39", "bo 60"]
    expect sides.total("2026-12", "overtime") == 0
  }
}

test "supplements that race the last signature are in the signed report, or in the next month" {
  with_server(() => {
    sides = closed_october()
    seen = half_sign_november(sides)
    expect_each_booked_once(sides, simulate(only: [], () => race_november(sides, seen)))
  })
}

test "supplements are each booked once, whenever they come during a slow closing" {
  head_start = 150ms * each(0..20)
  with_server(() => {
    sides = closed_october()
    seen = half_sign_november(sides)
    set_peer("sql", :slow(100ms))
    expect_each_booked_once(sides, race_november(sides, seen, head_start))
  })
}

test "of two supplements for one day at once, one is current and counts" {
  with_server(() => {
    sides = closed_october()
    statuses = simulate(only: [], () => tasks.map_index(2, i => {
      sides.supplement(timesheet("06:00 to 15:{11 + 10 * i}")).status()
    }))

    expect statuses == [204, 204] and sides.count_versions() == 3
    current = sides.council.get("/timesheets?is_current=true").int_at("items.0.overtime_minutes")
    expect sides.total("2026-11", "overtime") == current - 61
  })
}
