#!/usr/bin/env python3
"""Checks that requests get their replies while the built server is short of memory."""
import itertools, tempfile, time
from harness import Client, running_server

FULL = "ERR full the server has no room for this"
TOO_OLD = "ERR too_old the time is before 1971"


def event(case, hour, activity="notat", office="oslo"):
    """The hours count from the start of 2024."""
    at = time.strftime("%Y-%m-%dT%H:%M:%SZ", time.gmtime(1_704_067_200 + 3_600 * hour))
    return f"EVENT {case} {activity} {office} {at}"


def store(client, lines):
    assert client.send_together(lines) == ["OK new"] * len(lines)


def run_backlog(memory, cases, events):
    """A batch that touches many long cases doesn't fit, though each of its events does."""
    with running_server(STET_MEMORY=memory):
        system = Client("system")
        for case in range(cases):
            store(system, [event(case, hour) for hour in range(events)])

        backlog = [f"EVENT {case} vedtak oslo 2026-01-01T00:00:00Z" for case in range(200)]
        replies = system.send_together(["EVENT 0 notat oslo 1970-01-01T00:00:00Z", *backlog])
        assert replies == [TOO_OLD] + ["OK new"] * 200, replies


run_backlog("64M", 200, 990)
run_backlog("256M", 5_600, 300)
