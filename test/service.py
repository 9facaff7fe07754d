"""Starts the built server and calls it, for the scripts here and in slow/."""
import contextlib
import http.client
import json
import os
import subprocess
import threading
import time
from typing import NamedTuple

PORT = int(os.environ.get("PORT", 8471))
ADMIN = "the admin's token for this script"


class Connections(threading.local):
    """Each thread keeps one to each copy of the server. The copies are numbered from 0."""

    def __init__(self):
        self.by_copy = {}

    def to(self, copy):
        if copy not in self.by_copy:
            self.by_copy[copy] = http.client.HTTPConnection("127.0.0.1", PORT + copy, timeout=200)
        return self.by_copy[copy]

    def close(self):
        for connection in self.by_copy.values():
            connection.close()


connections = Connections()


def send(token, method, path, body=None, copy=0):
    """Returns the reply's status and its JSON."""
    connection = connections.to(copy)
    headers = {"authorization": f"Bearer {token}", "content-type": "application/json"}
    connection.request(method, path, None if body is None else json.dumps(body), headers)
    reply = connection.getresponse()
    text = reply.read()
    return reply.status, json.loads(text) if text else None


def call(token, method, path, body=None, copy=0):
    """Returns the JSON of a call that has to succeed."""
    status, answer = send(token, method, path, body, copy)
    assert status < 300, (method, path, status, answer)
    return answer


def timed(label, action, limit=None):
    began = time.monotonic()
    result = action()
    seconds = time.monotonic() - began
    print(f"{label}: {seconds:.2f} s", flush=True)
    assert limit is None or seconds < limit, f"{label} took over {limit} s"

    # The server drops a connection that's idle for minutes, as this thread's are in a large run.
    connections.close()
    return result


def wait_until_healthy(server, copy):
    deadline = time.monotonic() + 200
    while server.poll() is None and time.monotonic() < deadline:
        with contextlib.suppress(OSError):
            connections.to(copy).request("GET", "/healthz")
            if connections.to(copy).getresponse().status == 200:
                return
        connections.close()
        time.sleep(0.1)
    raise SystemExit("the server didn't start")


@contextlib.contextmanager
def serving(program=os.environ["PROGRAM"], copies=1):
    servers = [
        subprocess.Popen([program], env={**os.environ, "PORT": str(PORT + copy), "ADMIN_TOKEN": ADMIN})
        for copy in range(copies)
    ]
    try:
        for copy, server in enumerate(servers):
            timed("start", lambda: wait_until_healthy(server, copy))
        yield
    finally:
        for server in servers:
            server.terminate()
        for server in servers:
            server.wait()


class Sides(NamedTuple):
    """A manager's token and a council member's."""

    manager: str
    council: str

    def month(self, month):
        return call(self.council, "GET", f"/months/{month}")

    def sign_first(self, month, fingerprint):
        """The manager signs. Returns the path and the body of the council's signature."""
        signing = f"/months/{month}/signatures", {"fingerprint": fingerprint}
        call(self.manager, "POST", *signing)
        return signing

    def sign_last(self, signing, copy=0):
        assert call(self.council, "POST", *signing, copy) == {"status": "closed"}


def add_account(role):
    account = call(ADMIN, "POST", "/accounts", {"name": role, "role": role})
    return call(ADMIN, "POST", f"/accounts/{account['id']}/token")["token"]


def add_sides():
    return Sides(add_account("manager"), add_account("council"))
