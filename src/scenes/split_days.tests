// One day's work stays on one date, even if the clock ends its day at midnight.
import tasks
import server/scenarios { move_clock }
import ./helpers {
  Timesheet, at, is_refused, rule_against_timesheet, set_up_plant, skip_to, timesheet, with_server,
}

with helpers

fn late_shift() -> Timesheet { timesheet("14:00 to 00:00+1", "2026-11-02", shift: "14:00") }
fn small_hours() -> Timesheet { timesheet("00:00 to 02:00", "2026-11-03", shift: none) }

fn small_hours_and_next_shift() -> Timesheet {
  timesheet("00:00 to 02:00, 16:00 to 22:00", "2026-11-03", shift: "14:00")
}

test "a night that's cut at midnight is refused, and counts in full once it's sent whole" {
  with_server(() => {
    move_clock(at("2026-11-01", "12:00") - Clock.now())
    sides = set_up_plant()
    _ = sides.agree("2026-11-02", 1, 240, (100, "2027-01-31"))
    skip_to(at("2026-11-04", "09:00"))
    sides.record(late_shift())
    refusal = sides.submit(small_hours_and_next_shift())
    expect is_refused(refusal, 409, "same_day")
    expect refusal.text_at("error")
      == "This and timesheet 1 are one day's work. Put that work on the date on which it began."

    expect sides.submit(timesheet("14:00 to 02:00+1", "2026-11-02", shift: "14:00")).status() == 204
    expect sides.submit(timesheet("16:00 to 22:00", "2026-11-03", shift: "14:00")).status() == 204
    expect sides.total("2026-11", "with_consent_in_advance") == 240
    expect sides.total("2026-11", "unused_approvals") == 0
    expect sides.total("2026-11", "time_off_owed") == 240
  })
}

test "the first half of a night is refused if it comes second, whatever its department" {
  department = each("paint", "press")
  with_server(() => {
    sides = set_up_plant()
    sides.record(small_hours_and_next_shift())
    expect is_refused(sides.submit(Timesheet { ..late_shift(), department }), 409, "same_day")
    expect sides.count_versions() == 1

    // Someone else's night has nothing to do with hers.
    expect sides.submit(Timesheet { ..late_shift(), employee: "bo" }).status() == 204
  })
}

test "half of a night shift can't pass for a free day's work, whichever half has the shift" {
  (fridays, saturdays, status, code) =
    each((some("22:00"), none, 409, "same_day"), (none, some("22:00-1"), 400, "wrong_date"))
  with_server(() => {
    sides = set_up_plant()
    sides.record(timesheet("22:00 to 00:00+1", "2026-11-06", shift: fridays))
    saturday = timesheet("00:00 to 06:00", "2026-11-07", shift: saturdays)
    expect is_refused(sides.submit(saturday), status, code)
  })
}

test "a break of more than 60 minutes begins a new day, and a correction can't shorten it" {
  with_server(() => {
    sides = set_up_plant()
    sides.record(timesheet("14:00 to 23:30", "2026-11-02", shift: "14:00"))
    after_60 = timesheet("00:30 to 02:00", "2026-11-03", shift: none)
    expect is_refused(sides.submit(after_60), 409, "same_day")
    after_61 = timesheet("00:31 to 02:00", "2026-11-03", shift: none)
    expect sides.submit(after_61).status() == 204
    shown = sides.council.get("/months/2026-11")
    expect shown.json_at("report.without_consent")
      == `[{"date":"2026-11-02","department":"paint","employee":"ann","minutes":90},`
        + `{"date":"2026-11-03","department":"paint","employee":"ann","minutes":89}]`

    longer = timesheet("14:00 to 23:31", "2026-11-02", shift: "14:00")
    expect is_refused(sides.submit(longer), 409, "same_day")
    expect sides.council.get("/months/2026-11").body == shown.body
  })
}

test "a break between two dates decides just the same if the later date's work came first" {
  (until, is_split) = each(("03:00", true), ("02:00", false))
  night = timesheet("04:00+1 to 06:00+1", "2026-11-02", shift: "22:00")
  before_it = timesheet("00:00 to {until}", "2026-11-03", shift: none)
  (first, second) = each((night, before_it), (before_it, night))
  with_server(() => {
    sides = set_up_plant()
    sides.record(first)
    if is_split {
      expect is_refused(sides.submit(second), 409, "same_day")
      expect rule_against_timesheet(second) == "one_day_is_never_split"
    } else {
      expect sides.submit(second).status() == 204
    }
  })
}

test "a double shift is two days, if it's cut where the second shift begins" {
  night = timesheet("22:00 to 06:00+1", "2026-11-02", shift: "22:00")
  morning = timesheet("06:00 to 14:00", "2026-11-03")
  (first, second) = each((night, morning), (morning, night))
  with_server(() => {
    sides = set_up_plant()
    for sheet in [first, second] { expect sides.submit(sheet).status() == 204 }
    for version in 0..2 {
      expect sides.council.get("/timesheets").int_at("items.{version}.overtime_minutes") == 0
    }
  })
}

test "a double shift can't be cut at midnight" {
  night = timesheet("22:00 to 00:00+1", "2026-11-02", shift: "22:00")
  morning = timesheet("00:00 to 14:00", "2026-11-03")
  (first, second) = each((night, morning), (morning, night))
  with_server(() => {
    sides = set_up_plant()
    sides.record(first)
    expect is_refused(sides.submit(second), 409, "same_day")
  })
}

test "a voided day doesn't keep the rest of its night off the next date" {
  with_server(() => {
    sides = set_up_plant()
    sides.record(late_shift())
    expect is_refused(sides.submit(small_hours()), 409, "same_day")
    sides.record(late_shift().voided())
    expect sides.submit(small_hours()).status() == 204
  })
}

test "the rest of a night takes a supplement once the month in which it began is closed" {
  with_server(() => {
    sides = set_up_plant()
    sides.record(timesheet("14:00 to 00:00+1", "2026-10-31", shift: "14:00"))
    rest = timesheet("00:00 to 02:00", "2026-11-01", shift: none)
    expect is_refused(sides.submit(rest), 409, "same_day")
    signed = sides.council.get("/months/2026-10").json_at("report")
    sides.expect_closed("2026-10")
    expect is_refused(sides.submit(rest), 409, "same_day")

    whole = timesheet("14:00 to 02:00+1", "2026-10-31", shift: "14:00")
    expect sides.supplement(whole).status() == 204
    expect sides.rows("2026-11", "without_consent", ["date", "minutes"]) == ["2026-10-31 120"]
    expect sides.council.get("/months/2026-10").json_at("report") == signed
  })
}

test "a day that goes on from another, and has an overlap too, is refused for the overlap" {
  between = each(
    timesheet("00:00 to 07:00+1", "2026-11-03", shift: none),
    timesheet("00:00 to 06:00+1", "2026-11-03", shift: "23:00"),
  )
  with_server(() => {
    sides = set_up_plant()
    for sheet in [late_shift(), timesheet("06:00 to 14:00", "2026-11-04")] { sides.record(sheet) }
    expect is_refused(sides.submit(between), 409, "overlap")
  })
}

test "of two halves of a night at once, only one counts" {
  sheets = [late_shift(), small_hours()]
  with_server(() => {
    sides = set_up_plant()
    replies = simulate(only: [], () => tasks.map_index(2, i => sides.submit(sheets[i])))
    expect replies.count(reply => reply.status() == 204) == 1
    expect replies.count(reply => is_refused(reply, 409, "same_day")) == 1
    expect sides.count_versions() == 1
  })
}

test "the route and the database refuse to split a day's work, even three dates later" {
  longest = timesheet("23:30 to 23:30+2", "2026-11-02", shift: none)
  an_hour_later = timesheet("00:30 to 02:00", "2026-11-05", shift: none)
  (first, second) = each((longest, an_hour_later), (an_hour_later, longest))
  with_server(() => {
    sides = set_up_plant()
    sides.record(first)
    expect is_refused(sides.submit(second), 409, "same_day")
    expect rule_against_timesheet(second) == "one_day_is_never_split"
  })
}

test "work that began late in the longest shift can't be split either, even five dates later" {
  longest = timesheet("22:00+2 to 22:00+4", "2026-11-02", shift: "23:00", scheduled: 2880)
  an_hour_later = timesheet("23:00-1 to 08:00", "2026-11-07", shift: "00:00")
  (first, second) = each((longest, an_hour_later), (an_hour_later, longest))
  with_server(() => {
    sides = set_up_plant()
    sides.record(first)
    expect is_refused(sides.submit(second), 409, "same_day")
    expect rule_against_timesheet(second) == "one_day_is_never_split"
  })
}
