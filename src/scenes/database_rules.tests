// The database refuses a bad write, even one that no route would send.
import sql
import time { Date }
import ./helpers {
  Sides, Timesheet, approval, line, plant_with_consent, rule_against, rule_against_timesheet,
  set_up_plant, timesheet, with_server,
}

with helpers

// ## Requests and decisions

test "the database keeps a decision within the request, the council's, and final" {
  with_server(() => {
    sides = set_up_plant()
    for _ in 0..2 { _ = sides.ask([line("2027-03-02", 3, 120)]) }
    _ = sides.decide(1, [approval(1, 2, 60)])
    expect rule_against("update approval set head_count = 3") == "approval_is_never_edited"
    expect rule_against("delete from approval") == "approval_is_never_removed"
    expect rule_against("update request_line set date = '2027-03-09'") == "line_is_never_edited"
    expect rule_against("update request set ended_at = '2027-01-01' where id = 1")
      == "request_ends_once"
    expect rule_against("insert into approval values (2, 1, 4, 120)")
      == "approval_is_within_request"
    expect rule_against("insert into approval values (2, 1, 3, 121)")
      == "approval_is_within_request"
    expect rule_against(
      "update request set status = 'decided', ended_by = 2, ended_at = now() where id = 2"
    ) == "only_the_council_decides"
    expect rule_against(
      "update request set status = 'decided', ended_by = 3, ended_at = now() where id = 2"
    ) is none
  })
}

test "the database takes consent only as a part of the decision, at the time that it's made" {
  with_server(() => {
    sides = set_up_plant()
    for _ in 0..3 {
      _ = sides.ask([line("2027-03-02", 3, 120), line("2027-03-03", 1, 30)])
    }

    _ = sides.decide(1, [approval(1, 2, 60)], [2])
    _ = sides.manager.post("/requests/2/withdrawal", "")

    // The line was refused in the first, withdrawn in the second, and is pending in the third.
    for id in 1..=3 {
      expect rule_against("insert into approval values ({id}, 2, 1, 30)")
        == "approval_comes_with_its_decision"
      expect rule_against("insert into request_line values ({id}, 3, 'paint', '2027-03-04', 1, 1)")
        == "line_comes_with_its_request"
      expect rule_against("delete from request_line where request_id = {id} and line = 2")
        == "line_is_never_removed"
    }

    expect rule_against("""
      insert into request (reason, status, asked_by, ended_by, ended_at)
      values ('Decided from the start', 'decided', 2, 2, now())
      """)
      == "request_begins_pending"
    expect rule_against("""
      update request set status = 'decided', ended_by = 3, ended_at = asked_at where id = 3
      """)
      == "request_is_only_ended_now"
    expect rule_against("""
      update request set status = 'decided', ended_by = 3, ended_at = now(), asked_at = now()
      where id = 3
      """)
      == "request_is_only_ended_now"
    expect sides.decide(3, [approval(2, 1, 30)], [1]).status() == 204
  })
}

// ## Closing

// A month's current report, as it would be saved.
data Closing { last_day: Date, report: Text, fingerprint: Text }

fn closing_of(sides: Sides, month: Str) -> Closing {
  shown = sides.council.get("/months/{month}")
  Closing {
    last_day: Date.parse("{month}-01")?.year_month().last_day() else panic("that's a month"),
    report: shown.json_at("report"),
    fingerprint: shown.text_at("fingerprint"),
  }
}

// Signs a month's current report for both sides without closing it, as no route would.
fn sign_in_database(sides: Sides, month: Str) -> Closing {
  closing = closing_of(sides, month)
  expect rule_against("""
    insert into signature
    select {closing.last_day}, {closing.fingerprint}, role, id from account where role <> 'admin'
    """)
    is none
  closing
}

// It may carry over a promise of 60 minutes for January 4th, which is for a person and a due date.
fn rule_against_closing(closing: Closing, grace: Int = 0, carrying: (Str, Str)? = none) -> Text? {
  Closing { last_day, report, fingerprint } = closing
  (employee, due_on) = (carrying?.0, carrying?.1)
  rule_against("""
    with closed as (
      insert into closing values ({last_day}, {fingerprint}, {report}::text::json, {grace})
    )
    insert into carried_time_off
    select {last_day}, {employee}, 1, 1, '2027-01-04', {due_on}::text::date, 60
    where {carrying is not none}
    """)
}

test "the database keeps a closed month as it is" {
  with_server(() => {
    sides = set_up_plant()
    _ = sides.agree("2027-01-04", 1, 60, (100, "2027-03-31"))
    sides.record(timesheet("06:00 to 15:00", "2027-01-04"))
    sides.expect_closed("2027-01")
    expect rule_against("delete from carried_time_off") == "carried_is_never_removed"
    expect rule_against("update carried_time_off set minutes = 1") == "carried_is_never_edited"
    expect rule_against("update closing set fingerprint = 'another'")
      == "closing_keeps_the_signed_report"
    expect rule_against("update closing set report = report") == "closing_is_never_edited"
    expect rule_against("insert into request_line values (1, 2, 'paint', '2027-01-31', 1, 1)")
      == "no_request_in_closed_month"
    expect rule_against_timesheet(timesheet("06:00 to 15:00", "2027-01-04", "bo"))
      == "closed_date_gains_by_its_own_grace"

    // One closing has no signatures, and the next has them but carries nothing.
    expect rule_against_closing(closing_of(sides, "2027-02")) == "both_sides_close"
    expect rule_against_closing(sign_in_database(sides, "2027-02")) == "closing_carries_its_total"
  })
}

test "the database lets a timesheet be replaced only by another, and only in an open month" {
  with_server(() => {
    sides = set_up_plant()
    for date in ["2027-01-31", "2027-02-01"] { sides.record(timesheet("06:00 to 15:00", date)) }
    sides.expect_closed("2027-01")
    expect rule_against("update timesheet set is_current = false where date = '2027-01-31'")
      == "replaced_timesheet_has_a_successor"
    expect rule_against_timesheet(timesheet("", "2027-01-31", shift: none))
      == "closed_date_gains_by_its_own_grace"
    expect rule_against("update timesheet set is_current = false where date = '2027-02-01'")
      == "replaced_timesheet_has_a_successor"
    expect rule_against("""
      update timesheet set is_current = false, overtime_minutes = 1 where date = '2027-02-01'
      """)
      == "replaced_timesheet_is_kept_as_it_was"
    expect sides.submit(timesheet("06:00 to 14:30", "2027-02-01")).status() == 204
  })
}

test "the database keeps each signature, and takes one only from its side, for an open month" {
  with_server(() => {
    sides = set_up_plant()
    sides.expect_closed("2027-01")
    expect rule_against("delete from signature") == "signature_is_never_removed"
    expect rule_against("update signature set signed_at = now()") == "signature_is_never_edited"
    expect rule_against("insert into signature values ('2027-02-28', 'f', 'council', 2)")
      == "each_side_signs_for_itself"
    expect rule_against("insert into signature values ('2027-01-31', 'f', 'council', 3)")
      == "no_signature_in_closed_month"
    expect rule_against("""
      insert into signature select '2026-12-31', fingerprint, side, signed_by from signature
      """)
      == "no_signature_in_closed_month"
  })
}

test "the database closes no month that has a request pending" {
  with_server(() => {
    sides = set_up_plant()
    for date in ["2027-01-31", "2027-03-01"] { _ = sides.ask([line(date, 1, 60)]) }
    signed = sign_in_database(sides, "2027-02")
    expect rule_against_closing(signed) == "closing_leaves_no_request_pending"
    _ = sides.decide(1, [], [1])
    expect rule_against_closing(signed) is none
  })
}

test "the database closes a month only with the signed report, and each promise that it shows" {
  with_server(() => {
    sides = set_up_plant()
    _ = sides.agree("2027-01-04", 2, 60, (100, "2027-03-31"))
    sides.record(timesheet("06:00 to 15:00", "2027-01-04"))
    signed = sign_in_database(sides, "2027-01")
    for wrong in [("bo", "2027-03-31"), ("ann", "2027-04-30")] {
      expect rule_against_closing(signed, carrying: wrong) == "closing_carries_each_promise"
    }

    forged = Closing { ..signed, report: signed.report.replace("ann", "bo") }
    expect rule_against_closing(forged, carrying: ("bo", "2027-03-31"))
      == "closing_keeps_the_signed_report"
    expect rule_against_closing(signed, carrying: ("ann", "2027-03-31")) is none
    expect rule_against("""
      insert into carried_time_off values ('2027-01-31', 'bo', 1, 1, '2027-01-04', '2027-03-31', 60)
      """)
      == "closing_carries_its_total"
  })
}

// ## Supplements

test "the database takes a supplement only for the next month, and on top of what was signed" {
  with_server(() => {
    sides = set_up_plant()
    expect rule_against_timesheet(timesheet("", "2027-01-04"), booked_in: "2027-02")
      == "closed_date_gains_by_its_own_grace"
    for until in ["15:30", "15:00"] { sides.record(timesheet("06:00 to {until}", "2027-01-04")) }
    sides.record(timesheet("06:00 to 13:30", "2027-01-05", off: 30))
    sides.expect_closed("2027-01")

    longer = timesheet("06:00 to 15:10", "2027-01-04")
    more_off = timesheet("06:00 to 13:20", "2027-01-05", off: 40)
    for rule in [
      rule_against_timesheet(longer, "2027-01", signed_overtime: 60),
      rule_against_timesheet(longer, "2027-03", signed_overtime: 60),
      rule_against_timesheet(Timesheet { ..longer, department: "press" }, "2027-02", 60),
      rule_against_timesheet(longer, "2027-02", signed_overtime: 0),
      rule_against_timesheet(more_off, "2027-02", signed_time_off: 20),
      rule_against_timesheet(timesheet("06:00 to 15:10", "2027-01-06"), "2027-02", 60),
      rule_against_timesheet(timesheet("", "2027-02-01"), "2027-02"),
    ] {
      expect rule == "closed_date_gains_by_its_own_grace"
    }

    shorter = timesheet("06:00 to 14:59", "2027-01-04")
    expect rule_against_timesheet(shorter, "2027-02", signed_overtime: 60) == "supplement_only_adds"
    same = timesheet("06:00 to 15:00", "2027-01-04")
    for good in [longer, same] {
      expect rule_against_timesheet(good, "2027-02", signed_overtime: 60) is none
    }

    moved = Timesheet { ..more_off, department: "press" }
    expect rule_against_timesheet(moved, "2027-02", signed_time_off: 30) is none
    expect rule_against_timesheet(
      same,
      "2027-02",
      60,
      replacing: "is_current = false, reason = 'Another'",
    ) == "replaced_supplement_is_kept_as_it_was"
  })
}

test "the database closes no month that leaves out a supplement, or skips its month" {
  month = each("2026-11", "2026-12")
  with_server(() => {
    sides = set_up_plant()
    sides.expect_closed("2026-10")
    signed = sign_in_database(sides, month)
    expect rule_against_timesheet(timesheet("", shift: none), booked_in: "2026-11") is none
    expect rule_against_closing(signed) == "closing_counts_supplements_by_date"
  })
}

test "the database lets only a closing write the copies of signed rows" {
  with_server(() => {
    sides = plant_with_consent()
    sides.record(timesheet("06:00 to 15:00"))
    sides.expect_closed("2026-10")
    writes: List<sql.Statement> = [
      "insert into signed_use select * from signed_use",
      "update signed_use set is_late = false",
      "delete from signed_use",
      "insert into signed_day_off values ('2026-10-06', 'ann', 60, 0)",
      "update signed_day_off set minutes = 0",
      "delete from signed_day_off",
    ]
    for write in writes { expect rule_against(write) == "only_a_closing_writes_it" }
  })
}

// ## Grace

test "the database keeps one grace, which only a council account sets" {
  with_server(() => {
    _ = set_up_plant()
    expect rule_against("update grace set minutes = 5, set_by = 2")
      == "only_the_council_sets_the_grace"
    expect rule_against("delete from grace") == "grace_is_never_removed"
    expect rule_against("insert into grace values (false, 5, 3)") == "grace_is_the_one_check"
    expect rule_against("update grace set minutes = 5, set_by = 3") is none
  })
}

test "the database closes a month only with the current grace, as its report gives it" {
  with_server(() => {
    sides = set_up_plant()
    sides.set_grace(5)
    signed = sign_in_database(sides, "2027-01")
    for (current, kept) in [(4, 5), (4, 4), (5, 0), (5, 5)] {
      sides.set_grace(current)
      expect rule_against_closing(signed, grace: kept)
        == if (current, kept) == (5, 5) { none } else { some("closing_keeps_the_current_grace") }
    }
  })
}

test "the database checks a supplement, and its month's closing, by the overtime that counts" {
  current = each(5, 0)
  with_server(() => {
    sides = set_up_plant()
    sides.set_grace(5)
    same = timesheet("05:57 to 16:00")  // 123 minutes by the clock, of which 120 count
    sides.record(same)
    sides.expect_closed("2026-10")
    sides.set_grace(current)
    for (worked, signed_overtime) in [("05:57 to 16:07", 123), ("05:57 to 15:59", 120)] {
      expect rule_against_timesheet(timesheet(worked), "2026-11", signed_overtime)
        == "closed_date_gains_by_its_own_grace"
    }

    expect rule_against_timesheet(same, "2026-11", signed_overtime: 120) is none
    signed = sign_in_database(sides, "2026-11")
    longer = timesheet("05:57 to 16:01")
    expect rule_against_timesheet(longer, "2026-11", signed_overtime: 120) is none
    expect rule_against_closing(signed, grace: current) == "closing_counts_supplements_by_date"
    expect rule_against_timesheet(same, "2026-11", signed_overtime: 120) is none
    expect rule_against_closing(signed, grace: current) is none
  })
}
