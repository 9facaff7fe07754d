// Handing in, correcting and listing timesheets.
import json
import tasks
import ./helpers {
  Sides, Timesheet, fields_of, is_refused, rule_against, rule_against_timesheet, set_up_plant,
  timesheet, usual_date, with_server,
}

with helpers

test "a correction replaces a timesheet, and the council sees both versions" {
  with_server(() => {
    sides = set_up_plant()
    for worked in ["06:00 to 15:30", "06:00 to 14:30"] {
      expect sides.submit(timesheet(worked, "2027-02-01")).status() == 204
    }

    expect sides.submit(timesheet("06:00 to 14:00", "2027-02-02", "bo", "press")).status() == 204

    listed = sides.council.get("/timesheets?employee=ann")
    expect listed.int_at("items.size") == 2
    expect listed.int_at("items.0.overtime_minutes") == 90
    expect listed.json_at("items.0.is_current") == "false"
    expect listed.int_at("items.1.overtime_minutes") == 30
    expect listed.text_at("items.1.workday.worked.0.end") == "2027-02-01T13:30:00.000Z"
    for filter in ["department=press", "from=2027-02-02", "to=2027-02-01&is_current=true"] {
      expect sides.council.get("/timesheets?{filter}").int_at("items.size") == 1
    }
  })
}

test "timesheets are listed by date and then in the order in which they came, a page at a time" {
  with_server(() => {
    sides = set_up_plant()
    sides.record(timesheet("06:00 to 16:00", "2026-10-06"))
    for until in ["16:00", "15:00"] { sides.record(timesheet("06:00 to {until}", "2026-10-05")) }

    fields = ["date", "overtime_minutes", "is_current"]
    first = sides.council.get("/timesheets?limit=2")
    expect fields_of(first.json_at("items"), fields)
      == ["2026-10-05 120 false", "2026-10-05 60 true"]
    second = sides.council.get("/timesheets?limit=2&after={first.text_at("next")}")
    expect fields_of(second.json_at("items"), fields) == ["2026-10-06 120 true"]
    expect json.parse(second.body).at("next").opt_text() is none
  })
}

test "a timesheet takes 50 periods, and no more" {
  periods = List.filled_by(50, n => "06:{n.zero_pad(2)} to 06:{(n + 1).zero_pad(2)}")
  fifty = timesheet(periods.join(", "))
  with_server(() => {
    sides = set_up_plant()
    expect sides.submit(fifty).status() == 204

    // A Timesheet can't hold another, so this goes into its body.
    earlier = json.encode(timesheet("05:59 to 06:00").workday.worked[0])
    one_more = fifty.body().replace(`"worked":[`, `"worked":[` + "{earlier},")
    refusal = sides.manager.put("/timesheets/ann/{usual_date}", one_more)
    expect refusal.status() == 400 and refusal.text_at("error").contains("50")
  })
}

test "a timesheet is a manager's, for known people and past time" {
  with_server(() => {
    sides = set_up_plant()
    good = timesheet("06:00 to 14:00", "2027-02-01")
    expect Sides { ..sides, manager: sides.council }.submit(good).status() == 403
    expect sides.submit(Timesheet { ..good, employee: "nobody" }).status() == 404
    unknown = Timesheet { ..good, department: "foundry" }
    expect is_refused(sides.submit(unknown), 400, "unknown_department")
    expect is_refused(sides.submit(timesheet("06:00 to 14:00", "2027-03-01")), 400, "in_the_future")
    next_day = timesheet("00:00+1 to 08:00+1", "2027-02-01", shift: "00:00+1")
    expect is_refused(sides.submit(next_day), 400, "wrong_date")
    expect sides.council.get("/timesheets").int_at("items.size") == 0
  })
}

test "no minute is on two timesheets, even if they come at once" {
  with_server(() => {
    sides = set_up_plant()
    night = timesheet("22:00 to 07:01+1", "2027-02-01", shift: "22:00")
    morning = timesheet("07:00 to 15:00", "2027-02-02", shift: "07:00")
    replies = simulate(only: [], () => tasks.map_index(2, i => sides.submit([night, morning][i])))
    expect replies.count(reply => reply.status() == 204) == 1
    expect replies.count(reply => is_refused(reply, 409, "overlap")) == 1

    expect sides.submit(timesheet("22:00 to 07:00+1", "2027-02-01", shift: "22:00")).status() == 204
    expect sides.submit(morning).status() == 204
    expect rule_against_timesheet(Timesheet { ..morning, date: "2027-02-03" })
      == "timesheets_share_no_time"
    expect rule_against("update timesheet set department = 'press'") == "timesheet_is_only_replaced"
    expect rule_against("delete from timesheet") == "timesheet_is_never_removed"
  })
}

// ## No shift counts twice

test "a shift can't be taken off twice, after it was worked, or before it has passed" {
  with_server(() => {
    sides = set_up_plant()
    _ = sides.agree("2027-02-01", 1, 480, (200, "2027-03-31"))
    sides.record(timesheet("06:00 to 22:00", "2027-02-01"))
    day_off = timesheet("", "2027-02-08", off: 480)
    expect sides.submit(day_off).status() == 204
    expect is_refused(sides.submit(Timesheet { ..day_off, date: "2027-02-09" }), 400, "wrong_date")

    sides.record(timesheet("06:00 to 16:00", "2027-02-10"))
    worked = timesheet("", "2027-02-11", shift: "06:00-1", off: 120)
    expect is_refused(sides.submit(worked), 400, "wrong_date")

    for shift in ["06:00", "22:00+1"] {
      ahead = timesheet("", "2027-03-01", shift: shift, off: 120)
      expect is_refused(sides.submit(ahead), 400, "in_the_future")
    }

    expect sides.total("2027-03", "time_off_owed") == 480
  })
}

fn night_off() -> Timesheet { timesheet("", "2027-02-08", shift: "22:00", off: 480) }

test "a shift with time off is on no other timesheet, whichever comes first" {
  other = each(
    timesheet("", "2027-02-09", shift: "05:00", off: 480),
    timesheet("02:00 to 06:00", "2027-02-09", shift: "02:00", off: 240),
    timesheet("06:00 to 14:00", "2027-02-09", shift: "05:00"),
    timesheet("05:00 to 07:00", "2027-02-09", shift: none),
    timesheet("23:00 to 23:00+1", "2027-02-07", shift: none),
  )
  (first, second) = each((night_off(), other), (other, night_off()))
  with_server(() => {
    sides = set_up_plant()
    expect sides.submit(first).status() == 204
    expect is_refused(sides.submit(second), 409, "overlap")
    expect rule_against_timesheet(second) == "timesheets_share_no_time"

    // Voiding the first frees its shift.
    expect sides.submit(first.voided()).status() == 204
    expect sides.submit(second).status() == 204
    expect sides.submit(first.voided()).status() == 204
  })
}

test "a shift with time off clashes with one that an earlier build stored under the next date" {
  late = timesheet("02:00 to 06:00", "2027-02-09", shift: "22:00-1", off: 240)
  with_server(() => {
    sides = set_up_plant()
    expect rule_against_timesheet(late) is none
    expect is_refused(sides.submit(night_off()), 409, "overlap")
    expect rule_against_timesheet(night_off()) == "timesheets_share_no_time"

    expect sides.submit(late.voided()).status() == 204
    expect sides.submit(night_off()).status() == 204
    expect is_refused(sides.submit(late), 400, "wrong_date")
    expect rule_against_timesheet(late) == "timesheets_share_no_time"
  })
}

test "work on a free day can't be set against the shift of the day before or after" {
  with_server(() => {
    sides = set_up_plant()
    expect sides.submit(timesheet("07:00 to 15:00", "2027-02-06", shift: none)).status() == 204
    for shift in ["07:00-1", "07:00+1"] {
      excused = timesheet("07:00 to 15:00", "2027-02-06", shift: shift)
      expect is_refused(sides.submit(excused), 400, "wrong_date")
    }

    expect sides.total("2027-02", "without_consent") == 480
  })
}

test "a night shift can't count on both of its dates, whichever comes first" {
  evening = timesheet("22:00 to 00:00+1", "2027-02-08", shift: "22:00")
  morning = timesheet("00:00 to 08:00", "2027-02-09", shift: "22:00-1")
  is_morning_stored = each(false, true)
  with_server(() => {
    sides = set_up_plant()
    if is_morning_stored {
      expect rule_against_timesheet(morning) is none
      expect is_refused(sides.submit(evening), 409, "overlap")
    } else {
      expect sides.submit(evening).status() == 204
      expect is_refused(sides.submit(morning), 400, "wrong_date")
    }

    // As one day, its ten hours show their overtime.
    expect sides.submit(morning.voided()).status() == 204
    expect sides.submit(timesheet("22:00 to 08:00+1", "2027-02-08", shift: "22:00")).status() == 204
    expect sides.total("2027-02", "without_consent") == 120
  })
}

test "the longest shift with time off is still seen from four dates later" {
  longest = timesheet("23:00 to 00:00+2", "2027-02-08", shift: "23:00+1", scheduled: 2880, off: 60)
  later = timesheet("22:00-1 to 06:00", "2027-02-12", shift: "00:00")
  with_server(() => {
    sides = set_up_plant()
    expect sides.submit(longest).status() == 204
    expect is_refused(sides.submit(later), 409, "overlap")
    expect rule_against_timesheet(later) == "timesheets_share_no_time"
  })
}

test "a shift with time off may touch the days around it, and can be corrected" {
  before = timesheet("23:00 to 22:00+1", "2027-02-07", shift: none)
  after = timesheet("06:00 to 08:00", "2027-02-09", off: 360)
  corrected = timesheet("", "2027-02-08", shift: "22:00", off: 60)
  with_server(() => {
    sides = set_up_plant()
    for sheet in [before, after, night_off(), corrected, before, after] {
      expect sides.submit(sheet).status() == 204
    }

    expect sides.submit(Timesheet { ..night_off(), employee: "bo" }).status() == 204
  })
}

test "of time off and work in the same shift at once, only one counts" {
  sheets = [night_off(), timesheet("01:00 to 03:00", "2027-02-09", shift: none)]
  with_server(() => {
    sides = set_up_plant()
    statuses = simulate(only: [], () => tasks.map_index(2, i => sides.submit(sheets[i]).status()))
    expect statuses.sorted() == [204, 409]
  })
}
