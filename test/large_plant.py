#!/usr/bin/env python3
"""Runs a busy month through two copies of the built server, from the largest request to closing,
and then supplements for some of its days, with a grace.

EMPLOYEES, DAYS and SUPPLEMENTED_DAYS make the plant larger, for timing it by hand.
"""
import http.client
import json
import os
import subprocess
import threading
import time
from concurrent.futures import ThreadPoolExecutor
from datetime import datetime, timedelta

EMPLOYEES = int(os.environ.get("EMPLOYEES", 400))
DAYS = int(os.environ.get("DAYS", 10))
SUPPLEMENTS = EMPLOYEES * int(os.environ.get("SUPPLEMENTED_DAYS", 2))
DEPARTMENTS = 20
PORTS = [int(os.environ["PORT"]) + copy for copy in range(2)]
ADMIN = "the admin's token for this script"
local = threading.local()


def send(token, method, path, body, copy):
    if not hasattr(local, "connections"):
        local.connections = [http.client.HTTPConnection("127.0.0.1", port, timeout=200) for port in PORTS]
    connection = local.connections[copy]
    headers = {"authorization": f"Bearer {token}", "content-type": "application/json"}
    connection.request(method, path, None if body is None else json.dumps(body), headers)
    reply = connection.getresponse()
    text = reply.read()
    return reply.status, json.loads(text) if text else None


def call(token, method, path, body=None, copy=0):
    status, answer = send(token, method, path, body, copy)
    assert status < 300, (method, path, status, answer)
    return answer


def timed(label, action):
    began = time.monotonic()
    result = action()
    print(f"{label}: {time.monotonic() - began:.2f} s", flush=True)

    # The server drops a connection that's idle for minutes, as this thread's are in a large run.
    for connection in local.connections:
        connection.close()
    return result


def wait_for(port):
    for _ in range(600):
        try:
            connection = http.client.HTTPConnection("127.0.0.1", port, timeout=5)
            connection.request("GET", "/healthz")
            if connection.getresponse().status == 200:
                return
        except OSError:
            pass
        time.sleep(0.1)
    raise SystemExit("the server didn't start")


def add_account(role):
    account = call(ADMIN, "POST", "/accounts", {"name": role, "role": role})
    return call(ADMIN, "POST", f"/accounts/{account['id']}/token")["token"]


def run():
    manager, council = add_account("manager"), add_account("council")
    for department in range(DEPARTMENTS):
        call(manager, "PUT", f"/departments/d{department}", {"name": "A department"})
    for employee in range(EMPLOYEES):
        call(manager, "PUT", f"/employees/{employee}", {"name": "An employee"})

    # The most lines that a request takes, as 30-minute places for everyone. They go round the
    # month's 25 first dates twice, so each person has 60 of their 90 minutes covered.
    lines = [
        {"department": f"d{n % DEPARTMENTS}", "date": f"2025-01-{n // DEPARTMENTS % 25 + 1:02}",
         "head_count": 100_000, "minutes_each": 2880}
        for n in range(1000)
    ]
    request = timed("ask", lambda: call(manager, "POST", "/requests", {"reason": "ü" * 2000, "lines": lines}))
    approved = [
        {"line": n + 1, "head_count": 100_000, "minutes_each": 30,
         "time_off": {"percent": 150, "due_on": "2025-03-31"}}
        for n in range(1000)
    ]
    timed("decide", lambda: call(council, "POST", f"/requests/{request['id']}/decision", {"approved": approved}))

    def submit(job, route="timesheets", since="07:00", until="16:30", **more):
        employee, day = job % EMPLOYEES, job // EMPLOYEES + 1
        shift, start, end = (f"2025-01-{day:02}T{clock}:00+01:00" for clock in ("07:00", since, until))
        sheet = {"department": f"d{employee % DEPARTMENTS}", "scheduled": {"start": shift, "minutes": 480},
                 "worked": [{"start": start, "end": end}], **more}
        call(manager, "PUT", f"/{route}/{employee}/2025-01-{day:02}", sheet, copy=job % 2)

    sheets = EMPLOYEES * DAYS
    with ThreadPoolExecutor(8) as pool:
        timed(f"{sheets} timesheets", lambda: list(pool.map(submit, range(sheets))))

    shown = timed("show the request", lambda: call(council, "GET", f"/requests/{request['id']}"))
    assert sum(len(line["approval"]["used_by"]) for line in shown["lines"]) == 2 * sheets

    month = timed("report", lambda: call(council, "GET", "/months/2025-01"))
    totals = month["report"]["total_minutes"]
    assert totals["with_late_consent"] == 60 * sheets and totals["without_consent"] == 30 * sheets, totals

    # Everyone came on time and stayed long, so the largest grace takes nothing.
    call(council, "PUT", "/grace", {"minutes": 15}, copy=1)
    with_grace = timed("report with a grace", lambda: call(council, "GET", "/months/2025-01"))
    assert with_grace["report"] == {**month["report"], "grace_minutes": 15}
    assert timed("show the request with a grace", lambda: call(council, "GET", f"/requests/{request['id']}")) == shown

    month = with_grace
    signing = {"fingerprint": month["fingerprint"]}
    timed("sign", lambda: call(manager, "POST", "/months/2025-01/signatures", signing))

    # The next month's timesheets keep coming, to both copies, while this one closes.
    is_done = threading.Event()

    def feed(employee):
        while not is_done.wait(0.2):
            call(manager, "PUT", f"/timesheets/{employee}/2025-02-03", {"department": "d0", "worked": []},
                 copy=employee % 2)

    with ThreadPoolExecutor(4) as pool:
        feeds = [pool.submit(feed, employee) for employee in range(4)]
        try:
            signed = timed("close", lambda: call(council, "POST", "/months/2025-01/signatures", signing, copy=1))
        finally:
            is_done.set()
    for one in feeds:
        one.result()
    assert signed == {"status": "closed"}
    assert timed("closed report", lambda: call(manager, "GET", "/months/2025-01"))["report"] == month["report"]

    owed = timed("time off", lambda: call(council, "GET", "/time-off"))["owed"]
    assert sum(row["minutes"] for row in owed) == 90 * sheets

    # The first days were ten minutes longer. Everyone's places are full, so none of that has consent.
    # They also began five minutes early, which doesn't count, by the grace that January was closed with.
    call(council, "PUT", "/grace", {"minutes": 0})

    def add(job, until="16:40"):
        submit(job, "supplements", "06:55", until, reason="ü" * (2000 if job < EMPLOYEES else 20))

    add(0)
    timed("report with one supplement", lambda: call(council, "GET", "/months/2025-02"))
    with ThreadPoolExecutor(8) as pool:
        timed(f"{SUPPLEMENTS} supplements", lambda: list(pool.map(add, range(SUPPLEMENTS))))

    again = timed("show the supplemented request", lambda: call(council, "GET", f"/requests/{request['id']}"))
    assert again == shown
    february = timed("report with supplements", lambda: call(council, "GET", "/months/2025-02"))
    assert len(february["report"]["supplements"]) == SUPPLEMENTS
    assert february["report"]["total_minutes"]["without_consent"] == 10 * SUPPLEMENTS
    signing = {"fingerprint": february["fingerprint"]}
    call(manager, "POST", "/months/2025-02/signatures", signing)
    signed = timed("close with supplements", lambda: call(council, "POST", "/months/2025-02/signatures", signing))
    assert signed == {"status": "closed"}
    assert call(manager, "GET", "/months/2025-01")["report"] == month["report"]

    # Two of the longest days, with the most periods and an hour between them, go to both copies at once.
    def submit_half(job):
        employee, half = divmod(job, 2)
        start = datetime.fromisoformat("2025-03-03T22:00:00+01:00") + timedelta(hours=49 * half)
        marks = [(start + timedelta(minutes=2880 * n // 99)).isoformat() for n in range(100)]
        sheet = {"department": "d0", "worked": [{"start": marks[n], "end": marks[n + 1]} for n in range(0, 100, 2)]}
        status, answer = send(manager, "PUT", f"/timesheets/{employee}/{start.date()}", sheet, copy=half)
        return status, answer and answer.get("code")

    with ThreadPoolExecutor(8) as pool:
        answers = timed("split days", lambda: list(pool.map(submit_half, range(2 * EMPLOYEES))))
    for pair in zip(answers[::2], answers[1::2]):
        assert set(pair) == {(204, None), (409, "same_day")}, pair

    # A supplement goes to one copy while March closes on the other. It counts in March or in April.
    signing = {"fingerprint": call(council, "GET", "/months/2025-03")["fingerprint"]}
    call(manager, "POST", "/months/2025-03/signatures", signing)
    with ThreadPoolExecutor(1) as pool:
        closing = pool.submit(send, council, "POST", "/months/2025-03/signatures", signing, 1)
        time.sleep(0.05)
        add(0, "16:45")
    booked = [len(call(council, "GET", f"/months/2025-0{n}")["report"].get("supplements", [])) for n in (3, 4)]
    assert (closing.result()[0], booked) in [(200, [0, 1]), (409, [1, 0])], (closing.result(), booked)


servers = [
    subprocess.Popen([os.environ["PROGRAM"]], env={**os.environ, "PORT": str(port), "ADMIN_TOKEN": ADMIN})
    for port in PORTS
]
try:
    for port in PORTS:
        wait_for(port)
    run()
finally:
    for server in servers:
        server.terminate()
    for server in servers:
        server.wait()
