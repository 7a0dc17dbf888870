#!/usr/bin/env python3
"""Checks that every request gets its reply from a server that's full at the least memory limit."""
import itertools, tempfile
from collections import Counter
from concurrent.futures import ThreadPoolExecutor
from harness import FULL, Client, event, running_server

LEAST_MEMORY = "32M"
REPORTS = ["ACTIVITIES", "VARIATIONS 9999", "WORKFLOW 0", "DURATIONS", "DELAYS 9999", "HANDOFFS 9999", "REQUESTS"]


def long_name(word):
    return f"{word:x>100}"


def long_event(case, hour, activity="step", office="office"):
    return event(long_name(case), hour, long_name(activity), long_name(office))


# Each has the most events that a case may have, and the longest names. With `notat`, they use up the
# quota of activities.
LONGEST_CASES = {
    "varied": [long_event("varied", n, n % 998, n) for n in range(1_000)],
    "tied": [long_event("tied", n // 50, n % 998, n) for n in range(1_000)],
    "repeated": [long_event("repeated", n) for n in range(1_000)],
}


def fill(client):
    """Sends short cases until an event gets ERR full, and returns how many events were confirmed."""
    confirmed = 0
    for first in itertools.count(0, 20):
        replies = client.send_together([event(case, hour) for case in range(first, first + 20) for hour in range(10)])
        assert set(replies) <= {"OK new", FULL}, replies
        confirmed += replies.count("OK new")
        if FULL in replies:
            return confirmed


def expect_report_or_full(staff, request):
    status = staff.send(request)
    if status != FULL:
        assert status.startswith("OK "), (request, status)
        assert all(staff.replies.readline().endswith("\n") for _ in range(int(status[3:]))), request


def run_full(prepare, check, restarts):
    with tempfile.TemporaryDirectory() as data:
        with running_server(data, STET_MEMORY=LEAST_MEMORY):
            prepare(Client("staff"))
            fill(Client("system"))
            if not restarts:
                return check(Client("staff"))

        with running_server(data, STET_MEMORY=LEAST_MEMORY):
            check(Client("staff"))


def expect_forgotten(staff, case):
    assert staff.send(f"FORGET {case}") == "OK", case
    assert staff.send(f"CASE {case}").startswith("ERR no_such_case "), case


def run_long_case(restarts):
    lines = [event("long", hour, "a" * 100, "o" * 100) for hour in range(1_000)]

    def check(staff):
        expect_report_or_full(staff, "CASE long")
        assert staff.send(lines[0]) == "OK duplicate"
        expect_forgotten(staff, "long")

    run_full(lambda staff: staff.store(lines), check, restarts)


def run_every_request(restarts):
    """Each kind of request is tried on the largest data that it can be about."""
    def prepare(staff):
        assert all(staff.send(f"MARK {long_name(n)} asks {long_name(n)}") == "OK" for n in range(998))
        for lines in LONGEST_CASES.values():
            staff.store(lines)

    def check(staff):
        for request in REPORTS + [f"CASE {long_name(case)}" for case in LONGEST_CASES]:
            expect_report_or_full(staff, request)
        assert staff.send(f"MARK {long_name('step')} answers {long_name('topic')}") in ["OK", FULL]

        for case, lines in LONGEST_CASES.items():
            refused = [long_event(case, hour) for hour in [-500_000, 5_000_000, 2_000]]
            replies = staff.send_together(refused + lines[::5])
            assert [reply.split()[1] for reply in replies] == ["too_old", "future", "case_full"] + ["duplicate"] * 200

        for case in LONGEST_CASES:
            expect_forgotten(staff, long_name(case))

    run_full(prepare, check, restarts)


def run_crowd(callers):
    """Each caller is turned away or has all its replies, and just the confirmed events are counted."""
    known = LONGEST_CASES["repeated"][:900]

    def call(number):
        staff, replies = Client(), Counter()
        if staff.sign_in("staff") == "ERR busy try again later":
            return replies

        expect_report_or_full(staff, f"CASE {long_name('repeated')}")
        assert staff.send_together(known[:100]) == ["OK duplicate"] * 100
        replies.update(staff.send_together([long_event(f"{number}-{n}", 0) for n in range(200)]))
        replies.update(staff.send_together([event(f"{number}-{n}", 0) for n in range(400)]))
        assert staff.send(f"FORGET {number}") == "OK"
        return replies + Counter(forgotten=10)

    with tempfile.TemporaryDirectory() as data, ThreadPoolExecutor(callers) as pool:
        with running_server(data, STET_MEMORY=LEAST_MEMORY):
            Client("system").store(known)
            before = len(known) + fill(Client("system"))
            replies = sum(pool.map(call, range(callers)), Counter())
            assert "forgotten" in replies and set(replies) <= {"OK new", FULL, "forgotten"}, replies

        with running_server(data):
            events = sum(int(line.split("events=")[1]) for line in Client("staff").report("ACTIVITIES"))
            assert events == before + replies["OK new"] - replies["forgotten"], (events, before, replies)


for restarts in [False, True]:
    run_long_case(restarts)
    run_every_request(restarts)
run_crowd(200)
