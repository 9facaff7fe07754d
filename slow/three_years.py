#!/usr/bin/env python3
"""Closes three years at a plant of 3,000 people, and checks that supplements for those years leave
the open months quick to read and close. It takes about ten minutes, so the gate doesn't run it.

    stet build && DATA=$(mktemp -d) PROGRAM=tmp/main kit/bin/with-database slow/three_years.py

To try an upgrade, name an older build in OLD_PROGRAM, which then closes the three years.
"""
import os
import subprocess
import sys
from pathlib import Path

sys.path.insert(0, str(Path(__file__).resolve().parent.parent / "test"))
from service import add_sides, call, serving, timed

CLOSED = [f"{year}-{month:02}" for year in (2023, 2024, 2025) for month in range(1, 13)]


def sql(statement):
    subprocess.run(["psql", "-q", "-v", "ON_ERROR_STOP=1", "-c", statement, os.environ["DATABASE_URL"]], check=True)


# On 23 days everyone has 90 minutes of overtime, 60 of them with consent, and 30 with time off. They
# take all of that on the next two days. Sending the timesheets over HTTP would take an hour.
def work(sides, month):
    lines = [
        {"department": f"d{department}", "date": f"{month}-{day:02}", "head_count": 150, "minutes_each": 30}
        for day in range(1, 24) for department in range(20) for _ in range(2)
    ]
    request = call(sides.manager, "POST", "/requests", {"reason": "A rush order", "lines": lines})
    approved = [{"line": n + 1, "head_count": 150, "minutes_each": 30} for n in range(len(lines))]
    for line in approved[::2]:
        line["time_off"] = {"percent": 100, "due_on": f"{month}-28"}
    call(sides.council, "POST", f"/requests/{request['id']}/decision", {"approved": approved})
    sql(f"""
        alter table timesheet disable trigger user;
        insert into timesheet (employee, date, department, workday, started_at, ended_at, overtime_minutes,
          overtime_began_at, time_off_minutes, submitted_by)
        select employee, date, 'd' || employee % 20,
          jsonb_build_object('scheduled', jsonb_build_object('start', since, 'minutes', 480), 'time_off_minutes', off,
            'worked', jsonb_build_array(jsonb_build_object('start', since, 'end', until))),
          since, until, overtime, case when overtime > 0 then since + interval '8 hours' end, off, 2
        from generate_series(1, 25) day, generate_series(0, 2999) employee,
          lateral (select date '{month}-01' + day - 1, (day <= 23)::int * 90, (day > 23)::int * 345) a (date, overtime, off),
          lateral (select (date + time '05:00') at time zone 'UTC') b (since),
          lateral (select since + (480 + overtime - off) * interval '1 minute') c (until)
        order by date;
        alter table timesheet enable trigger user""")


def close(sides, month):
    signing = sides.sign_first(month, sides.month(month)["fingerprint"])
    timed(f"close {month}", lambda: sides.sign_last(signing), limit=200)


def add_15_minutes(sides, employee, date):
    start, end = f"{date}T05:00:00Z", f"{date}T14:45:00Z"
    sheet = {"department": f"d{employee % 20}", "scheduled": {"start": start, "minutes": 480},
             "worked": [{"start": start, "end": end}], "reason": "A claim"}
    call(sides.manager, "PUT", f"/supplements/{employee}/{date}", sheet)


def fill(sides):
    for department in range(20):
        call(sides.manager, "PUT", f"/departments/d{department}", {"name": "A department"})
    sql("insert into employee select number, 'An employee' from generate_series(0, 2999) number")
    for month in CLOSED:
        work(sides, month)
        close(sides, month)
    work(sides, "2026-01")
    for month in CLOSED:
        add_15_minutes(sides, 0, f"{month}-03")


def read_and_close(sides, month, supplements, without_consent):
    report = timed(month, lambda: sides.month(month), limit=10)["report"]
    assert len(report["supplements"]) == supplements
    assert report["total_minutes"]["without_consent"] == without_consent
    timed("a later month", lambda: sides.month("2026-03"), limit=10)
    assert timed("time off", lambda: call(sides.council, "GET", "/time-off"), limit=10) == {"owed": []}
    close(sides, month)


def check(sides):
    timed("2026-02", lambda: sides.month("2026-02"), limit=10)
    read_and_close(sides, "2026-01", 36, 2_070_540)

    # Now every department has a supplement on every day with overtime, from nearly everyone.
    dates = [f"{month}-{day:02}" for month in CLOSED for day in range(1, 24)]
    for at, date in enumerate(dates):
        for department in range(20):
            add_15_minutes(sides, (at % 149 + 1) * 20 + department, date)
    read_and_close(sides, "2026-02", 20 * len(dates), 15 * 20 * len(dates))
    timed("the oldest request", lambda: call(sides.council, "GET", "/requests/1"), limit=10)


if __name__ == "__main__":
    with serving(os.environ.get("OLD_PROGRAM", os.environ["PROGRAM"])):
        fill(add_sides())
    with serving():
        check(add_sides())
