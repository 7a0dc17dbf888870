#!/usr/bin/env python3
"""Checks that requests get their replies while the built server is short of memory."""
import itertools, tempfile, time
from harness import Client, running_server

FULL = "ERR full the server has no room for this"
TOO_OLD = "ERR too_old the time is before 1971"


def event(case, hour, activity="notat", office="oslo"):
    """The hours count from the start of 2024."""
    at = time.strftime("%Y-%m-%dT%H:%M:%SZ", time.gmtime(1_704_067_200 + 3_600 * hour))
    return f"EVENT {case} {activity} {office} {at}"


def store(client, lines):
    assert client.send_together(lines) == ["OK new"] * len(lines)


def run_backlog(memory, cases, events):
    """A batch that touches many long cases doesn't fit, though each of its events does."""
    with running_server(STET_MEMORY=memory):
        system = Client("system")
        for case in range(cases):
            store(system, [event(case, hour) for hour in range(events)])

        backlog = [f"EVENT {case} vedtak oslo 2026-01-01T00:00:00Z" for case in range(200)]
        replies = system.send_together(["EVENT 0 notat oslo 1970-01-01T00:00:00Z", *backlog])
        assert replies == [TOO_OLD] + ["OK new"] * 200, replies


def fill(client):
    """Sends short cases until an event gets ERR full."""
    for first in itertools.count(0, 20):
        replies = client.send_together([event(case, hour) for case in range(first, first + 20) for hour in range(10)])
        assert set(replies) <= {"OK new", FULL}, replies
        if FULL in replies:
            return


def check_long_case(lines):
    staff = Client("staff")
    status = staff.send("CASE long")
    assert status in ["OK 1001", FULL], status
    if status != FULL:
        assert all(staff.replies.readline().endswith("\n") for _ in range(1_001))

    assert staff.send(lines[0]) == "OK duplicate"
    assert staff.send("FORGET long") == "OK"
    assert staff.send("CASE long").startswith("ERR no_such_case ")


def run_long_case(restarts):
    """On a full server, there's no room to copy a long case."""
    lines = [event("long", hour, "a" * 100, "o" * 100) for hour in range(1_000)]
    with tempfile.TemporaryDirectory() as data:
        with running_server(data, STET_MEMORY="32M"):
            store(Client("system"), lines)
            fill(Client("system"))
            if not restarts:
                return check_long_case(lines)

        with running_server(data, STET_MEMORY="32M"):
            check_long_case(lines)


run_long_case(restarts=False)
run_long_case(restarts=True)
run_backlog("64M", 200, 990)
run_backlog("256M", 5_600, 300)
