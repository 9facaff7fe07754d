// The few minutes at the clock that don't count as overtime.
import tasks
import server/scenarios { kill, set_peer, start, wait }
import ./helpers {
  Sides, admin, at, is_refused, plant_with_consent, set_up_plant, sign, timesheet, usual_date,
  with_server,
}

with helpers

fn both_read_grace(sides: Sides, body: Str) -> Bool {
  sides.manager.get("/grace").body == body and sides.council.get("/grace").body == body
}

test "only the council sets the grace, from 0 to 15 minutes, and both sides read it" {
  with_server(() => {
    sides = set_up_plant()
    expect both_read_grace(sides, `{"minutes":0}`)
    for other in [sides.manager, admin()] {
      expect other.put("/grace", `{"minutes":5}`).status() == 403
    }

    for bad in [`{"minutes":16}`, `{"minutes":-1}`, `{"minutes":2.5}`, `{}`] {
      expect sides.council.put("/grace", bad).status() == 400
    }

    expect both_read_grace(sides, `{"minutes":0}`)
    for minutes in [15, 5] { sides.set_grace(minutes) }
    expect both_read_grace(sides, `{"minutes":5}`)
    kill()
    start([])
    expect both_read_grace(sides, `{"minutes":5}`)
  })
}

// ## Open months

test "an open month follows the grace at once, and the list of timesheets stays as clocked" {
  with_server(() => {
    sides = plant_with_consent()
    sides.record(timesheet("05:57 to 16:00"))
    first = sides.council.get("/months/2026-10")
    expect sides.with_consent("2026-10") == ["ann 120 from 05:57 late"]
    expect sides.total("2026-10", "without_consent") == 3 and not first.contains("grace_minutes")

    sides.set_grace(5)
    expect sides.council.get("/months/2026-10").int_at("report.grace_minutes") == 5
    expect sides.total("2026-10", "overtime") == 120
    expect sides.with_consent("2026-10") == ["ann 120 from 14:00 in advance"]
    expect sides.page_of(1) == ["ann 120 from 14:00 in advance"]
    listed = sides.council.get("/timesheets")
    expect listed.int_at("items.0.overtime_minutes") == 123
    expect listed.text_at("items.0.overtime_began_at") == "2026-10-05T03:57:00.000Z"

    sides.set_grace(0)
    expect sides.council.get("/months/2026-10").body == first.body
  })
}

// The grace is 5.
fn plant_with_grace(consent_at: Str = "10:00") -> Sides {
  sides = plant_with_consent(given_at: at(usual_date, consent_at))
  sides.set_grace(5)
  sides
}

test "someone who comes a minute earlier than the grace has all of their minutes counted" {
  with_server(() => {
    sides = plant_with_grace()
    sides.record(timesheet("05:55 to 15:00"))
    sides.record(timesheet("05:54 to 15:00", employee: "bo"))
    expect sides.with_consent("2026-10")
      == ["ann 60 from 14:00 in advance", "bo 66 from 05:54 late"]
    expect sides.total("2026-10", "unused_approvals") == 114
    expect sides.total("2026-10", "time_off_owed") == 126
  })
}

test "overtime within the grace is none, except on a day without a shift" {
  with_server(() => {
    sides = plant_with_grace()
    date = "2026-10-06"
    sides.record(timesheet("05:55 to 14:05", date))
    sides.record(timesheet("06:00 to 14:06", date, "bo"))
    sides.record(timesheet("08:00 to 08:04", date, "cem", shift: none))
    expect sides.total("2026-10", "overtime") == 10
    expect sides.rows("2026-10", "without_consent") == ["bo 6", "cem 4"]
  })
}

test "within the grace, overtime begins once the schedule is worked from the shift's start" {
  (consent_at, when) = each(("14:28", "in advance"), ("14:31", "late"))
  with_server(() => {
    sides = plant_with_grace(consent_at: consent_at)
    sides.record(timesheet("05:57 to 10:00, 10:30 to 15:30"))
    expect sides.with_consent("2026-10") == ["ann 60 from 14:30 {when}"]
  })
}

test "a timesheet is checked by its clocked times, whatever the grace" {
  with_server(() => {
    sides = plant_with_grace()
    expect is_refused(sides.submit(timesheet("05:57 to 13:00", off: 60)), 400, "time_off_not_free")
    expect sides.submit(timesheet("05:57 to 13:00", off: 57)).status() == 204
  })
}

// There's one place and no grace, so Bo's two minutes in advance take it from Ann.
fn one_place_for_two() -> Sides {
  sides = plant_with_consent(head_count: 1)
  sides.record(timesheet("05:57 to 16:00"))
  sides.record(timesheet("06:00 to 14:02", employee: "bo"))
  sides
}

test "a new grace can move a place and its time off, and ends a signature" {
  with_server(() => {
    sides = one_place_for_two()
    expect sides.owed_today() == ["bo 2"]
    expect sides.rows("2026-10", "without_consent") == ["ann 123"]
    seen = sides.fingerprint("2026-10")
    expect sign(sides.council, "2026-10", seen).text_at("status") == "open"

    sides.set_grace(5)
    expect is_refused(sign(sides.manager, "2026-10", seen), 409, "report_changed")
    expect sides.with_consent("2026-10") == ["ann 120 from 14:00 in advance"]
    expect sides.owed_today() == ["ann 120"]
    expect not sides.council.get("/months/2026-10").contains(`"bo"`)
  })
}

// ## Closed months

test "a new grace changes nothing of a closed month, even one that was closed empty" {
  (closed_with, later) = each((0, 5), (5, 0), (5, 1))
  with_server(() => {
    sides = one_place_for_two()
    sides.set_grace(closed_with)
    paths = ["/months/2026-09", "/months/2026-10", "/requests/1", "/time-off"]
    sides.expect_closed("2026-10")
    signed = paths.map(path => sides.council.get(path).body)

    sides.set_grace(later)
    expect paths.map(path => sides.council.get(path).body) == signed
    sides.expect_closed("2026-12")
    expect paths.map(path => sides.council.get(path).body) == signed
  })
}

test "a grace that races the last signature keeps the month open, or leaves it as signed" {
  head_start = 200ms * each(0..10)
  with_server(() => {
    sides = one_place_for_two()
    seen = sides.fingerprint("2026-10")
    _ = sign(sides.manager, "2026-10", seen)
    set_peer("sql", :slow(100ms))
    statuses = tasks.map_index(2, i => {
      if i == 0 { return sign(sides.council, "2026-10", seen).status() }

      wait(head_start)
      sides.council.put("/grace", `{"minutes":5}`).status()
    })

    is_closed = statuses == [200, 204]
    expect is_closed or statuses == [409, 204]
    expect (sides.fingerprint("2026-10") == seen) == is_closed
    expect sides.page_of(1) == sides.with_consent("2026-10")
    expect sides.owed_today() == [if is_closed { "bo 2" } else { "ann 120" }]
  })
}

// ## Supplements

test "a supplement adds, or takes away, by the overtime that counts" {
  with_server(() => {
    sides = plant_with_grace()
    sides.record(timesheet("05:57 to 14:04"))
    sides.record(timesheet("06:00 to 14:30", employee: "bo"))
    sides.expect_closed("2026-10")
    expect sides.with_consent("2026-10") == ["bo 30 from 14:00 in advance"]
    expect sides.total("2026-10", "overtime") == 30

    less = timesheet("05:57 to 14:27", employee: "bo")
    expect is_refused(sides.supplement(less), 409, "takes_away")
    expect sides.supplement(timesheet("05:57 to 14:30")).status() == 204
    expect sides.with_consent("2026-11") == ["ann 30 from 14:00 in advance"]
    expect sides.added("2026-11") == ["ann 30 0"]
    expect sides.total("2026-11", "time_off_earned") == 30
    expect sides.total("2026-11", "time_off_owed") == 60
    sides.expect_closed("2026-11")
  })
}

test "a supplement may drop or move minutes that never counted" {
  with_server(() => {
    sides = plant_with_grace()
    sides.record(timesheet("05:57 to 14:04"))
    sides.record(timesheet("05:57 to 14:30", employee: "bo"))
    sides.expect_closed("2026-10")
    expect sides.supplement(timesheet("06:00 to 14:00", department: "press")).status() == 204
    expect sides.supplement(timesheet("06:00 to 14:30", employee: "bo")).status() == 204
    expect sides.added("2026-11") == ["ann 0 0", "bo 0 0"]
    sides.expect_closed("2026-11")
  })
}

test "after the grace is raised, a supplement is set against all that was signed" {
  with_server(() => {
    sides = one_place_for_two()
    sides.expect_closed("2026-10")
    sides.set_grace(5)
    less = timesheet("05:57 to 15:59")
    expect is_refused(sides.supplement(less), 409, "takes_away")
    expect sides.supplement(timesheet("05:57 to 16:30")).status() == 204
    expect sides.rows("2026-11", "without_consent") == ["ann 30"]
    expect sides.page_of(1) == ["bo 2 from 14:00 in advance"]
    sides.expect_closed("2026-11")
  })
}

test "after the grace is lowered, a closed day gains nothing by the same times" {
  with_server(() => {
    sides = plant_with_grace()
    anns = timesheet("05:57 to 15:00")
    sides.record(anns)
    sides.record(timesheet("06:00 to 14:04", employee: "bo"))
    sides.expect_closed("2026-10")
    sides.set_grace(0)
    expect sides.supplement(anns).status() == 204
    expect sides.added("2026-11") == ["ann 0 0"] and sides.total("2026-11", "overtime") == 0
    expect sides.page_of(1) == ["ann 60 from 14:00 in advance"]
    sides.expect_closed("2026-11")

    sides.set_grace(5)
    expect sides.page_of(1) == ["ann 60 from 14:00 in advance"]
  })
}

test "a grace that's raised under a waiting supplement takes nothing from it" {
  with_server(() => {
    sides = plant_with_consent()
    sides.record(timesheet("05:57 to 15:00"))
    sides.record(timesheet("06:00 to 14:03", employee: "bo"))
    sides.expect_closed("2026-10")
    shown: List<Text> = ["ann 64 from 05:57 late", "bo 5 from 14:00 in advance"]
    _ = sides.supplement(timesheet("05:57 to 15:01"))
    _ = sides.supplement(timesheet("06:00 to 14:05", employee: "bo"))
    _ = sides.supplement(timesheet("06:00 to 14:30", employee: "cem"))
    expect sides.added("2026-11") == ["ann 1 0", "bo 2 0", "cem 30 0"]

    sides.set_grace(5)
    expect sides.added("2026-11") == ["ann 1 0", "bo 2 0", "cem 30 0"]
    expect sides.rows("2026-11", "without_consent") == ["cem 30"]
    expect sides.page_of(1) == shown and sides.owed_today() == ["ann 64", "bo 5"]
    sides.expect_closed("2026-11")
    expect sides.page_of(1) == shown

    // Those minutes can't be added a second time, nor be moved.
    for less in [
      timesheet("06:00 to 14:00", employee: "bo"),
      timesheet("06:00 to 14:10", employee: "bo", department: "press"),
    ] {
      expect is_refused(sides.supplement(less), 409, "takes_away")
    }

    expect sides.supplement(timesheet("06:00 to 14:10", employee: "bo")).status() == 204
    expect sides.added("2026-12") == ["bo 5 0"]
    sides.expect_closed("2026-12")
  })
}

test "a supplement counts by the grace that its date was closed with" {
  (closed_with, later, use) = each((0, 5, "05:57 late"), (5, 0, "14:00 in advance"))
  with_server(() => {
    sides = plant_with_consent(minutes_each: 240)
    sides.set_grace(closed_with)
    sides.record(timesheet("05:57 to 16:00"))
    sides.expect_closed("2026-10")
    sides.set_grace(later)
    for (until, added) in [("16:00", 0), ("16:02", 2), ("16:30", 30)] {
      expect sides.supplement(timesheet("05:57 to {until}")).status() == 204
      expect sides.added("2026-11") == ["ann {added} 0"]
      expect sides.with_consent("2026-11").join("")
        == if added == 0 { "" } else { "ann {added} from {use}" }
    }

    // It still does once it's signed, in a month that has the other grace.
    sides.expect_closed("2026-11")
    expect sides.supplement(timesheet("05:57 to 16:31")).status() == 204
    expect sides.with_consent("2026-12") == ["ann 1 from {use}"]
    sides.expect_closed("2026-12")
  })
}

test "a supplement for a month that was closed empty counts by the grace of the one that closed it" {
  with_server(() => {
    sides = set_up_plant()
    sides.set_grace(5)
    sides.expect_closed("2026-10")
    sides.set_grace(0)
    expect sides.supplement(timesheet("05:57 to 14:04", "2026-09-07")).status() == 204
    expect sides.added("2026-11") == ["ann 0 0"] and sides.total("2026-11", "overtime") == 0
    expect sides.supplement(timesheet("05:57 to 14:30", "2026-09-07")).status() == 204
    expect sides.added("2026-11") == ["ann 30 0"]
    expect sides.rows("2026-11", "without_consent") == ["ann 30"]
    sides.expect_closed("2026-11")
  })
}
