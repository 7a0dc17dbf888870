#!/usr/bin/env python3
"""Checks that a batch gets through when memory has room for each of its events, but not for all at once."""
from concurrent.futures import ThreadPoolExecutor
from harness import Client, event, running_server


def store_cases(cases, events):
    system = Client("system")
    for case in range(cases):
        system.store([event(case, hour) for hour in range(events)])


def run_backlog(memory, cases, events):
    with running_server(STET_MEMORY=memory):
        store_cases(cases, events)
        backlog = [f"EVENT {case} vedtak oslo 2026-01-01T00:00:00Z" for case in range(200)]
        replies = Client("system").send_together(["EVENT 0 notat oslo 1970-01-01T00:00:00Z", *backlog])
        assert replies == ["ERR too_old the time is before 1971"] + ["OK new"] * 200, replies


def run_backlogs_at_once(systems):
    """Each event is sent by two systems, and is new to just one."""
    def send(system):
        return Client("system").send_together([event(case, 1_000 + system // 2) for case in range(200)])

    with running_server(STET_MEMORY="64M"), ThreadPoolExecutor(systems) as pool:
        store_cases(200, 990)
        replies = list(pool.map(send, range(systems)))
        for first, second in zip(replies[::2], replies[1::2]):
            assert all(sorted(pair) == ["OK duplicate", "OK new"] for pair in zip(first, second)), (first, second)

        events = 200 * (990 + systems // 2)
        assert Client("staff").report("ACTIVITIES") == [f"activity name=notat role=work events={events}"]


run_backlog("64M", 200, 990)
run_backlog("256M", 5_600, 300)
run_backlogs_at_once(8)
