// Which date work goes on, and what happens when a date has two shifts.
import server/scenarios { move_clock }
import ./helpers {
  Timesheet, at, is_refused, plant_with_consent, set_up_plant, skip_to, timesheet, usual_date,
  with_server,
}

with helpers

// ## Clocking in across midnight

test "clocking in just before a midnight shift loses no day" {
  first = timesheet("00:00 to 10:00", "2026-10-05", shift: "00:00")
  second = timesheet("23:57-1 to 10:00", "2026-10-06", shift: "00:00")
  second_on_the_first = Timesheet { ..second, date: first.date }
  with_server(() => {
    move_clock(at("2026-10-04", "10:00") - Clock.now())
    sides = set_up_plant()
    sides.set_grace(5)
    for date in ["2026-10-05", "2026-10-06"] { _ = sides.agree(date, 1, 120, (100, "2026-11-30")) }
    skip_to(at("2027-01-09", "09:00"))
    expect sides.submit(first).status() == 204
    expect is_refused(sides.submit(second_on_the_first), 400, "wrong_date")
    expect sides.submit(second).status() == 204
    expect sides.total("2026-10", "with_consent_in_advance") == 240
    expect sides.total("2026-10", "unused_approvals") == 0
    expect sides.total("2026-10", "time_off_owed") == 240

    // Nor can a supplement put the second day in the place of the first.
    sides.expect_closed("2026-10")
    expect is_refused(sides.supplement(second_on_the_first), 400, "wrong_date")
    expect sides.supplement(second).status() == 204
  })
}

test "arriving after midnight for a night shift loses no day" {
  with_server(() => {
    sides = plant_with_consent()
    late = timesheet("00:05+1 to 09:05+1", shift: "22:00")
    expect is_refused(sides.submit(Timesheet { ..late, date: "2026-10-06" }), 400, "wrong_date")
    expect sides.submit(late).status() == 204
    expect sides.submit(timesheet("22:00 to 06:00+1", "2026-10-06", shift: "22:00")).status() == 204
    expect sides.rows("2026-10", "with_consent", ["date", "minutes", "is_late"])
      == ["2026-10-05 60 false"]
  })
}

test "work has its shift's date from four hours before it, if some of that shift is worked" {
  (worked, accepted) = each(
    ("22:00-1 to 10:00", "2026-10-08"),
    ("21:59-1 to 10:00", "2026-10-07"),
    ("22:00-1 to 23:00-1", "neither"),
  )
  sheet = timesheet(worked, "2026-10-08", shift: "02:00")
  with_server(() => {
    sides = set_up_plant()
    for date in ["2026-10-07", "2026-10-08"] {
      reply = sides.submit(Timesheet { ..sheet, date })
      expect if date == accepted {
        reply.status() == 204
      } else {
        is_refused(reply, 400, "wrong_date")
      }
    }
  })
}

// ## Two shifts on one date

test "a second shift on one date doesn't make late consent look timely" {
  grace = each(0, 5)
  with_server(() => {
    sides = plant_with_consent(head_count: 3, given_at: at(usual_date, "18:00"))
    sides.set_grace(grace)
    sides.record(timesheet("06:00 to 16:00, 22:00 to 06:00+1", scheduled: 960))
    sides.record(timesheet("06:00 to 12:00, 13:00 to 01:00+1", employee: "bo", scheduled: 960))
    sides.record(timesheet("06:00 to 12:00, 14:00 to 21:00", employee: "cem", scheduled: 720))
    shown: List<Text> = [
      "ann 120 from 06:00 late",
      "bo 120 from 23:00 in advance",
      "cem 60 from 20:00 in advance",
    ]
    expect sides.with_consent("2026-10") == shown and sides.page_of(1) == shown
  })
}

test "a second shift that's begun after midnight and a rest only fits the later date, from 00:00" {
  with_server(() => {
    sides = set_up_plant()
    sides.record(timesheet("06:00 to 12:00", scheduled: 360))
    for as_scheduled in [
      timesheet("06:00 to 12:00, 00:05+1 to 06:00+1", scheduled: 840),
      timesheet("00:05 to 06:00", "2026-10-06", shift: "22:00-1"),
    ] {
      expect is_refused(sides.submit(as_scheduled), 400, "wrong_date")
    }

    from_midnight = timesheet("00:05 to 06:00", "2026-10-06", shift: "00:00", scheduled: 360)
    expect sides.submit(from_midnight).status() == 204
    expect sides.total("2026-10", "overtime") == 0
  })
}
