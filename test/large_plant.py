#!/usr/bin/env python3
"""Runs a busy month through two copies of the built server, from the largest request to closing,
and then supplements for some of its days, with a grace. `main` lists the stages.

EMPLOYEES, DAYS and SUPPLEMENTED_DAYS make the plant larger, for timing it by hand.
"""
import os
import threading
import time
from concurrent.futures import ThreadPoolExecutor
from datetime import datetime, timedelta

from service import add_sides, call, send, serving, timed

EMPLOYEES = int(os.environ.get("EMPLOYEES", 400))
SHEETS = EMPLOYEES * int(os.environ.get("DAYS", 10))
SUPPLEMENTS = EMPLOYEES * int(os.environ.get("SUPPLEMENTED_DAYS", 2))
DEPARTMENTS = 20


def main():
    sides = set_up_plant()
    request = agree_to_the_largest_request(sides)
    page, report = work_january(sides, request)
    january = set_the_largest_grace(sides, request, page, report)
    close_january_among_other_writes(sides, january)
    supplement_january(sides, request, page)
    close_february_with_supplements(sides, january)
    split_days_over_both_copies(sides)
    race_a_supplement_with_a_closing(sides)


def in_parallel(label, action, count):
    with ThreadPoolExecutor(8) as pool:
        return timed(label, lambda: list(pool.map(action, range(count))))


def submit(sides, number, route="timesheets", since="07:00", until="16:30", **more):
    """January's timesheets are numbered by day and then by person, and go to each copy in turn."""
    employee, day = number % EMPLOYEES, number // EMPLOYEES + 1
    shift, start, end = (f"2025-01-{day:02}T{clock}:00+01:00" for clock in ("07:00", since, until))
    sheet = {"department": f"d{employee % DEPARTMENTS}", "scheduled": {"start": shift, "minutes": 480},
             "worked": [{"start": start, "end": end}], **more}
    call(sides.manager, "PUT", f"/{route}/{employee}/2025-01-{day:02}", sheet, copy=number % 2)


def supplement(sides, number, until="16:40"):
    submit(sides, number, "supplements", "06:55", until, reason="ü" * (2000 if number < EMPLOYEES else 20))


def set_up_plant():
    sides = add_sides()
    for department in range(DEPARTMENTS):
        call(sides.manager, "PUT", f"/departments/d{department}", {"name": "A department"})
    for employee in range(EMPLOYEES):
        call(sides.manager, "PUT", f"/employees/{employee}", {"name": "An employee"})
    return sides


def agree_to_the_largest_request(sides):
    """Its lines are trimmed to 30-minute places for everyone. They go round the month's 25 first
    dates twice, so each person has 60 of their 90 minutes covered. Returns the request's path."""
    lines = [
        {"department": f"d{n % DEPARTMENTS}", "date": f"2025-01-{n // DEPARTMENTS % 25 + 1:02}",
         "head_count": 100_000, "minutes_each": 2880}
        for n in range(1000)
    ]
    added = timed("ask", lambda: call(sides.manager, "POST", "/requests", {"reason": "ü" * 2000, "lines": lines}))
    request = f"/requests/{added['id']}"
    approved = [
        {"line": n + 1, "head_count": 100_000, "minutes_each": 30,
         "time_off": {"percent": 150, "due_on": "2025-03-31"}}
        for n in range(1000)
    ]
    timed("decide", lambda: call(sides.council, "POST", f"{request}/decision", {"approved": approved}))
    return request


def work_january(sides, request):
    """Returns the request's page and the month's report."""
    in_parallel(f"{SHEETS} timesheets", lambda number: submit(sides, number), SHEETS)
    page = timed("show the request", lambda: call(sides.council, "GET", request))
    assert sum(len(line["approval"]["used_by"]) for line in page["lines"]) == 2 * SHEETS

    report = timed("report", lambda: sides.month("2025-01"))["report"]
    totals = report["total_minutes"]
    assert totals["with_late_consent"] == 60 * SHEETS and totals["without_consent"] == 30 * SHEETS, totals
    return page, report


def set_the_largest_grace(sides, request, page, report):
    """Everyone came on time and stayed long, so it takes nothing. Returns the month as it's shown."""
    call(sides.council, "PUT", "/grace", {"minutes": 15}, copy=1)
    january = timed("report with a grace", lambda: sides.month("2025-01"))
    assert january["report"] == {**report, "grace_minutes": 15}
    assert timed("show the request with a grace", lambda: call(sides.council, "GET", request)) == page
    return january


def close_january_among_other_writes(sides, january):
    """The next month's timesheets keep coming, to both copies, while this one closes."""
    signing = timed("sign", lambda: sides.sign_first("2025-01", january["fingerprint"]))
    is_done = threading.Event()

    def feed(employee):
        while not is_done.wait(0.2):
            call(sides.manager, "PUT", f"/timesheets/{employee}/2025-02-03", {"department": "d0", "worked": []},
                 copy=employee % 2)

    with ThreadPoolExecutor(4) as pool:
        feeds = [pool.submit(feed, employee) for employee in range(4)]
        try:
            timed("close", lambda: sides.sign_last(signing, copy=1))
        finally:
            is_done.set()
    for one in feeds:
        one.result()

    kept = timed("closed report", lambda: call(sides.manager, "GET", "/months/2025-01"))
    assert kept["report"] == january["report"]
    owed = timed("time off", lambda: call(sides.council, "GET", "/time-off"))["owed"]
    assert sum(row["minutes"] for row in owed) == 90 * SHEETS


def supplement_january(sides, request, page):
    """The first days were ten minutes longer. Everyone's places are full, so none of that has consent.
    They also began five minutes early, which doesn't count, by the grace that January was closed with."""
    call(sides.council, "PUT", "/grace", {"minutes": 0})
    supplement(sides, 0)
    timed("report with one supplement", lambda: sides.month("2025-02"))
    in_parallel(f"{SUPPLEMENTS} supplements", lambda number: supplement(sides, number), SUPPLEMENTS)
    assert timed("show the supplemented request", lambda: call(sides.council, "GET", request)) == page


def close_february_with_supplements(sides, january):
    february = timed("report with supplements", lambda: sides.month("2025-02"))
    assert len(february["report"]["supplements"]) == SUPPLEMENTS
    assert february["report"]["total_minutes"]["without_consent"] == 10 * SUPPLEMENTS
    signing = sides.sign_first("2025-02", february["fingerprint"])
    timed("close with supplements", lambda: sides.sign_last(signing))
    assert call(sides.manager, "GET", "/months/2025-01")["report"] == january["report"]


def split_days_over_both_copies(sides):
    """Two of the longest days, with the most periods and an hour between them, go to both copies at once."""

    def submit_half(number):
        employee, half = divmod(number, 2)
        start = datetime.fromisoformat("2025-03-03T22:00:00+01:00") + timedelta(hours=49 * half)
        marks = [(start + timedelta(minutes=2880 * n // 99)).isoformat() for n in range(100)]
        sheet = {"department": "d0", "worked": [{"start": marks[n], "end": marks[n + 1]} for n in range(0, 100, 2)]}
        status, answer = send(sides.manager, "PUT", f"/timesheets/{employee}/{start.date()}", sheet, copy=half)
        return status, answer and answer.get("code")

    answers = in_parallel("split days", submit_half, 2 * EMPLOYEES)
    for pair in zip(answers[::2], answers[1::2]):
        assert set(pair) == {(204, None), (409, "same_day")}, pair


def race_a_supplement_with_a_closing(sides):
    """A supplement goes to one copy while March closes on the other. It counts in March or in April."""
    signing = sides.sign_first("2025-03", sides.month("2025-03")["fingerprint"])
    with ThreadPoolExecutor(1) as pool:
        closing = pool.submit(send, sides.council, "POST", *signing, copy=1)
        time.sleep(0.05)
        supplement(sides, 0, "16:45")
    booked = [len(sides.month(month)["report"].get("supplements", [])) for month in ("2025-03", "2025-04")]
    assert (closing.result()[0], booked) in [(200, [0, 1]), (409, [1, 0])], (closing.result(), booked)


if __name__ == "__main__":
    with serving(copies=2):
        main()
