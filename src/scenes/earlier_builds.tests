// What earlier builds stored and signed stands, and today's build goes on from it.
import json
import sql
import server/scenarios { anonymous, becomes_true, start }
import server/test_db
import /src/database { Migrations }
import /src/main
import /src/matching { Overtime }
import ./helpers {
  Timesheet, at, is_refused, plant_with_consent, rule_against, rule_against_timesheet, set_up_plant,
  timesheet, usual_date, with_server,
}

with helpers

// How many migrations these builds had. The second could still split a day's work over two dates.
// Under the third, a supplement took the grace of the month that it was booked in.
const first_release = 26
const build_with_split_days = 47
const build_with_booked_grace = 65

// Starts today's server on a database that has had this many migrations, and then the `inserts`.
fn with_database_of(build: Int, inserts: [Sql], scene: fn()) {
  plant: List<Sql> = [
    """
      insert into account (name, role) values ('Meier', 'manager'), ('Roth', 'council');
      insert into department values ('paint', 'Paint');
      insert into employee values ('ann', 'Ann'), ('bo', 'Bo')
      """,
  ]

  // On the simulated network, all the later migrations take longer than `autostart` would wait.
  test_db.run(
    main.main,
    Migrations.steps[..build],
    autostart: false,
    inserts: plant + inserts,
    () => {
      start([])
      expect becomes_true(1m, () => anonymous().get("/healthz").end is :status(200))
      scene()
    },
  )
}

// A timesheet, in the columns that every build has had. Unless it's `stored_with` other overtime,
// that follows from its periods.
fn insert_timesheet(sheet: Timesheet, stored_with: Overtime? = none) -> Sql {
  Timesheet { employee, date, department, workday } = sheet
  overtime = stored_with else workday.counted_overtime(0, as_one_shift: true)
  """
    insert into timesheet (employee, date, department, workday, started_at, ended_at,
      overtime_minutes, overtime_began_at, time_off_minutes, submitted_by)
    values ({employee}, {date}::text::date, {department}, {json.encode(workday)}::text::jsonb,
      {workday.worked.first()?.start}, {workday.worked.last()?.end}, {overtime?.minutes else 0},
      {overtime?.began_at}, {workday.time_off_minutes}, 2)
    """
}

// ## The first release

test "a database from the first release takes the later rules, and keeps what's owed" {
  inserts: List<Sql> = [
    """
      insert into request (reason, status, asked_by, ended_by, ended_at)
        values ('A rush order', 'decided', 2, 3, '2027-01-02');
      insert into request_line values (1, 1, 'paint', '2027-01-04', 1, 60);
      insert into approval values (1, 1, 1, 60, 100, '2027-03-31');
      with closed as (
        insert into closing
        select '2027-01-31', encode(sha256(report::bytea), 'hex'), report::json
        from (values ('\{"total_minutes":\{"time_off_owed":60}}')) kept (report) returning *
      ), signed as (
        insert into signature
        select last_day, fingerprint, role, id from closed, account where role <> 'admin'
      )
      insert into carried_time_off values ('2027-01-31', 'ann', 1, 1, '2027-01-04', '2027-03-31', 60)
      """,
  ]
  with_database_of(first_release, inserts, () => {
    sides = set_up_plant()
    sides.record(timesheet("06:00 to 13:40", "2027-02-01", off: 20))
    sides.expect_closed("2027-02")
    expect sides.total("2027-03", "time_off_owed") == 40
    expect rule_against("delete from signature") == "signature_is_never_removed"
  })
}

// As the build from before supplements made it.
const old_october: Str = `{"month":"2026-10","total_minutes":{"overtime":61,"with_consent_in_advance":61,"with_late_consent":0,"without_consent":0,"unused_approvals":179,"time_off_carried_in":0,"time_off_earned":77,"time_off_settled":0,"time_off_owed":77,"time_off_overdue":0},"with_consent":[{"date":"2026-10-05","department":"paint","request_id":1,"line":1,"employee":"ann","minutes":61,"overtime_began_at":"2026-10-05T12:00:00.000Z","consent_given_at":"2026-10-01T08:00:00.000Z","is_late":false}],"without_consent":[],"unused_approvals":[{"date":"2026-10-05","department":"paint","request_id":1,"line":1,"unused_heads":1,"unused_minutes":179,"is_late":false}],"time_off_taken":[],"time_off_owed":[{"employee":"ann","request_id":1,"line":1,"worked_on":"2026-10-05","due_on":"2026-11-30","minutes":77,"is_overdue":false}]}`

test "a month that an older build signed keeps its report, and takes supplements once it's closed" {
  // With no grace, the overtime counts as that build stored it, and isn't worked out again.
  stored_with = Overtime { minutes: 61, began_at: at(usual_date, "14:00") }
  var inserts: List<Sql> = [
    insert_timesheet(timesheet("", shift: none), stored_with),
    """
      insert into request (reason, status, asked_by, ended_by, ended_at)
        values ('A rush order', 'decided', 2, 3, '2026-10-01T08:00:00Z');
      insert into request_line values (1, 1, 'paint', '2026-10-05', 2, 120);
      insert into approval values (1, 1, 2, 120, 125, '2026-11-30')
      """,
  ]
  is_closed = each(false, true)
  if is_closed {
    inserts.push("""
      with closed as (
        insert into closing
        select '2026-10-31', encode(sha256(report::bytea), 'hex'), report::json
        from (values ({old_october}::text)) kept (report) returning *
      ), signed as (
        insert into signature
        select last_day, fingerprint, role, id from closed, account where role <> 'admin'
      )
      insert into carried_time_off values ('2026-10-31', 'ann', 1, 1, '2026-10-05', '2026-11-30', 77)
      """)
  }

  with_database_of(first_release, inserts, () => {
    sides = set_up_plant()
    if not is_closed { sides.expect_closed("2026-10") }
    expect sides.supplement(timesheet("06:00 to 15:30")).status() == 204
    expect sides.rows("2026-11", "time_off_owed") == ["ann 113"]
    expect sides.page_of(1) == ["ann 90 from 14:00 in advance"]
    expect sides.council.get("/months/2026-10").json_at("report") == old_october
  })
}

// ## Dates and shifts

test "a night that was stored in halves can be closed as it is, or mended from its later date" {
  evening = timesheet("22:00 to 00:00+1", "2026-11-02", shift: none)
  small_hours = timesheet("00:00 to 02:00", "2026-11-03", shift: none)
  inserts = [evening, small_hours].map(half => insert_timesheet(half))
  is_mended = each(false, true)
  with_database_of(build_with_split_days, inserts, () => {
    sides = set_up_plant()
    for half in [evening, small_hours] { expect is_refused(sides.submit(half), 409, "same_day") }
    expect sides.submit(timesheet("06:00 to 14:00", "2026-11-04")).status() == 204
    if is_mended {
      expect sides.submit(small_hours.voided()).status() == 204
      expect sides.submit(timesheet("22:00 to 02:00+1", "2026-11-02", shift: none)).status() == 204
    }

    sides.expect_closed("2026-11")
    expect sides.rows("2026-11", "without_consent").join(", ")
      == if is_mended { "ann 240" } else { "ann 120, ann 120" }

    // A half that was signed stays where it is, so its minutes can't count a second time.
    reply = sides.supplement(timesheet("22:00 to 03:00+1", "2026-11-02", shift: none))
    expect if is_mended { reply.status() == 204 } else { is_refused(reply, 409, "overlap") }
    if not is_mended {
      expect is_refused(sides.supplement(small_hours.voided()), 409, "takes_away")
    }
  })
}

test "a timesheet that's stored under another date than its shift's is supplemented there" {
  stored = timesheet("23:57 to 10:00+1", "2026-10-07", shift: "00:00+1")
  longer = timesheet("23:57 to 10:30+1", "2026-10-07", shift: "00:00+1")
  with_server(() => {
    sides = set_up_plant()
    expect rule_against_timesheet(stored) is none
    expect is_refused(sides.submit(longer), 400, "wrong_date")
    sides.expect_closed("2026-10")

    expect is_refused(sides.supplement(Timesheet { ..longer, date: "2026-10-08" }), 409, "overlap")
    expect sides.supplement(longer).status() == 204
    expect sides.rows("2026-11", "without_consent", ["date", "minutes"]) == ["2026-10-07 30"]
    sides.expect_closed("2026-11")
    expect sides.supplement(longer).status() == 204
  })
}

test "a stored day with two shifts keeps its start, whatever the grace, until it's sent again" {
  grace = each(0, 5)
  two_shifts = timesheet("06:00 to 16:00, 22:00 to 06:00+1", scheduled: 960)
  with_server(() => {
    sides = plant_with_consent(given_at: at(usual_date, "18:00"))
    sides.set_grace(grace)
    expect rule_against_timesheet(two_shifts) is none
    sides.expect_closed("2026-10")
    expect sides.page_of(1) == ["ann 120 from 04:00+1 in advance"]
    expect rule_against_timesheet(
      two_shifts,
      "2026-11",
      signed_overtime: 120,
      replacing: "is_current = false, counts_as_one_shift = false",
    ) == "replaced_timesheet_keeps_its_start"

    expect sides.supplement(two_shifts).status() == 204
    expect sides.added("2026-11") == ["ann 0 120"]
    expect sides.page_of(1) == ["ann 120 from 06:00 late"]
  })
}

// ## A supplement that took the grace of the month that it was booked in

// Two reports that that build made.
const october_with_5: Str = `{"month":"2026-10","grace_minutes":5,"total_minutes":{"overtime":240,"with_consent_in_advance":120,"with_late_consent":0,"without_consent":120,"unused_approvals":360,"time_off_carried_in":0,"time_off_earned":120,"time_off_settled":0,"time_off_owed":120,"time_off_overdue":0},"with_consent":[{"date":"2026-10-05","department":"paint","request_id":1,"line":1,"employee":"ann","minutes":120,"overtime_began_at":"2026-10-05T12:00:00.000Z","consent_given_at":"2026-10-05T08:00:00.000Z","is_late":false}],"without_consent":[{"date":"2026-10-07","department":"paint","employee":"bo","minutes":120}],"unused_approvals":[{"date":"2026-10-05","department":"paint","request_id":1,"line":1,"unused_heads":1,"unused_minutes":360,"is_late":false}],"time_off_taken":[],"time_off_owed":[{"employee":"ann","request_id":1,"line":1,"worked_on":"2026-10-05","due_on":"2026-11-30","minutes":120,"is_overdue":false}]}`
const november_with_0: Str = `{"month":"2026-11","total_minutes":{"overtime":3,"with_consent_in_advance":0,"with_late_consent":3,"without_consent":0,"unused_approvals":0,"time_off_carried_in":120,"time_off_earned":3,"time_off_settled":0,"time_off_owed":123,"time_off_overdue":123},"with_consent":[{"date":"2026-10-05","department":"paint","request_id":1,"line":1,"employee":"ann","minutes":3,"overtime_began_at":"2026-10-05T03:57:00.000Z","consent_given_at":"2026-10-05T08:00:00.000Z","is_late":true}],"without_consent":[],"unused_approvals":[],"time_off_taken":[],"time_off_owed":[{"employee":"ann","request_id":1,"line":1,"worked_on":"2026-10-05","due_on":"2026-11-30","minutes":123,"is_overdue":true}],"supplements":[{"date":"2026-10-05","employee":"ann","reason":"Forgotten","added_overtime_minutes":3,"added_time_off_minutes":0,"now_late_minutes":120}]}`

// October was closed with a grace of 5, which is now 0. It has Ann's 05:57 to 16:00, and Bo's night
// from 23:57 on the 7th for a shift on the 8th. Ann then got a supplement with the same times.
fn with_an_earlier_supplement(is_signed: Bool, scene: fn()) {
  inserts: List<Sql> = [
    """
      alter table request disable trigger user;
      alter table request_line disable trigger user;
      alter table approval disable trigger user;
      alter table timesheet disable trigger user;
      alter table closing disable trigger user;
      insert into request (reason, status, asked_by, ended_by, ended_at)
        values ('A rush order', 'decided', 2, 3, '2026-10-05T08:00:00Z');
      insert into request_line values (1, 1, 'paint', '2026-10-05', 2, 240);
      insert into approval values (1, 1, 2, 240, 100, '2026-11-30')
      """,
    insert_timesheet(timesheet("05:57 to 16:00")),
    "update timesheet set is_current = false",
    insert_timesheet(timesheet("05:57 to 16:00")),
    """
      update timesheet set reason = 'Forgotten', booked_in = '2026-11', signed_overtime_minutes = 120
      where is_current
      """,
    insert_timesheet(timesheet("23:57 to 10:00+1", "2026-10-07", "bo", shift: "00:00+1")),
    """
      with closed as (
        insert into closing
        select last_day::date, encode(sha256(report::bytea), 'hex'), report::json, grace
        from (values
          ('2026-10-31', {october_with_5}::text, 5), ('2026-11-30', {november_with_0}::text, 0)
        ) kept (last_day, report, grace)
        where (grace = 5 or {is_signed}) returning *
      )
      insert into carried_time_off
      select last_day, 'ann', 1, 1, '2026-10-05', '2026-11-30',
        (report -> 'total_minutes' ->> 'time_off_owed')::bigint
      from closed
      """,
    "alter table timesheet enable trigger user; alter table closing enable trigger user",
  ]
  with_database_of(build_with_booked_grace, inserts, scene)
}

test "what was signed under another grace stands, and later supplements are compared with it all" {
  with_an_earlier_supplement(is_signed: true, () => {
    sides = set_up_plant()
    expect sides.page_of(1) == ["ann 123 from 05:57 late"]
    expect is_refused(sides.supplement(timesheet("05:57 to 16:02")), 409, "takes_away")
    expect sides.supplement(timesheet("05:57 to 16:30")).status() == 204
    expect sides.with_consent("2026-12") == ["ann 27 from 05:57 late"]

    bos = timesheet("23:57 to 10:30+1", "2026-10-07", "bo", shift: "00:00+1")
    expect sides.supplement(bos).status() == 204
    expect sides.added("2026-12") == ["ann 27 120", "bo 30 0"]
    sides.expect_closed("2026-12")
    expect sides.council.get("/months/2026-10").json_at("report") == october_with_5
    expect sides.council.get("/months/2026-11").json_at("report") == november_with_0
  })
}

test "a supplement that was waiting at the upgrade follows its date's grace at once" {
  with_an_earlier_supplement(is_signed: false, () => {
    sides = set_up_plant()
    expect sides.added("2026-11") == ["ann 0 0"]
    sides.expect_closed("2026-11")
    expect sides.page_of(1) == ["ann 120 from 14:00 in advance"]
    expect sides.supplement(timesheet("05:57 to 16:02")).status() == 204
    expect sides.added("2026-12") == ["ann 2 0"]
  })
}
