#!/usr/bin/env python3
"""Checks that every request gets its reply from a server that's full.

Usage: memory.py [LIMIT]. PROGRAM and PORT say what to run, and where.
"""
import sys, tempfile, time
from collections import Counter
from concurrent.futures import ThreadPoolExecutor
from harness import BUSY, FULL, Client, event, expect_forgotten, expect_report_or_full, fill, read_report_or_full, run_full, running_server

# Without --thorough, stet test runs a development build, whose code takes nearly twice the memory.
# slow/largest.sh gives the real build the least limit, of 32M.
MEMORY = sys.argv[1] if len(sys.argv) > 1 else "64M"
REPORTS = ["ACTIVITIES", "VARIATIONS 9999", "WORKFLOW 0", "DURATIONS", "DELAYS 9999", "HANDOFFS 9999", "REQUESTS"]


def long_name(word):
    return f"{word:x>100}"


def long_event(case, hour, activity="step", office="office"):
    return event(long_name(case), hour, long_name(activity), long_name(office))


# Each has the most events that a case may have, and the longest names. They nearly use up the quota
# of activities.
LONGEST_CASES = {
    "varied": [long_event("varied", n, n % 998, n) for n in range(1_000)],
    "tied": [long_event("tied", n // 50, n % 998, n) for n in range(1_000)],
    "repeated": [long_event("repeated", n) for n in range(1_000)],
}


def run_every_request(restarts):
    """Each kind of request is tried on the largest data that it can be about."""
    def prepare(staff):
        assert all(staff.send(f"MARK {long_name(n)} asks {long_name(n)}") == "OK" for n in range(998))
        for lines in LONGEST_CASES.values():
            staff.store(lines)

    def check(staff):
        for request in REPORTS + [f"CASE {long_name(case)}" for case in LONGEST_CASES]:
            expect_report_or_full(staff, request)
        assert staff.send(f"MARK {long_name('step')} answers {long_name('topic')}") in ["OK", FULL]

        for case, lines in LONGEST_CASES.items():
            refused = [long_event(case, hour) for hour in [-500_000, 5_000_000, 2_000]]
            replies = staff.send_together(refused + lines[::5])
            assert [reply.split()[1] for reply in replies] == ["too_old", "future", "case_full"] + ["duplicate"] * 200

        for case in LONGEST_CASES:
            expect_forgotten(staff, long_name(case))

    run_full(MEMORY, long_event, prepare, check, restarts)


def run_crowd(callers):
    """Each caller is turned away or has all its replies, and just the confirmed events are counted."""
    known = LONGEST_CASES["repeated"][:900]

    def call(number):
        staff, replies = Client(), Counter()
        if staff.sign_in("staff") == BUSY:
            return replies

        expect_report_or_full(staff, f"CASE {long_name('repeated')}")
        assert staff.send_together(known[:100]) == ["OK duplicate"] * 100
        replies.update(staff.send_together([long_event(f"{number}-{n}", 0) for n in range(200)]))
        replies.update(staff.send_together([event(f"{number}-{n}", 0) for n in range(400)]))
        assert staff.send(f"FORGET {long_name(number)}") == "OK"
        return replies + Counter(forgotten=10)

    with tempfile.TemporaryDirectory() as data, ThreadPoolExecutor(callers) as pool:
        with running_server(data, STET_MEMORY=MEMORY):
            Client("system").store(known)
            before = len(known) + fill(Client("system"), long_event)
            replies = sum(pool.map(call, range(callers)), Counter())
            assert "forgotten" in replies and set(replies) <= {"OK new", FULL, "forgotten"}, replies

        with running_server(data):
            events = sum(int(line.split("events=")[1]) for line in Client("staff").report("ACTIVITIES"))
            assert events == before + replies["OK new"] - replies["forgotten"], (events, before, replies)


def run_unread_reports():
    """Reports that are still on their way out don't take the room that others need for a reply."""
    with running_server(STET_MEMORY=MEMORY):
        system, readers = Client("system"), [Client("staff") for _ in range(4)]
        for case in range(int(MEMORY.removesuffix("M")) * 40):
            system.store([long_event(f"moved-{case}", hour, office=f"{case}-{hour}") for hour in range(10)])

        for staff in readers:
            staff.socket.sendall(b"HANDOFFS 999999\n" * 3)
            staff.replies.buffer.peek(1)

        fill(system, long_event)
        for staff in readers * 3:
            read_report_or_full(staff, staff.replies.readline().rstrip("\n"))


def run_one_connection_per_mb():
    """A caller too many is turned away until another has left, and the rest are still answered."""
    with running_server(STET_MEMORY="64M"):
        staff = [Client("staff") for _ in range(64)]
        assert Client().sign_in("staff") == BUSY
        assert all(client.send("ACTIVITIES") == "OK 0" for client in staff)

        staff[0].close()
        deadline = time.monotonic() + 10
        while (reply := Client().sign_in("staff")) == BUSY and time.monotonic() < deadline:
            time.sleep(0.05)
        assert reply == "OK staff", reply


run_every_request(restarts=False)
run_every_request(restarts=True)
run_crowd(200)
run_unread_reports()
run_one_connection_per_mb()
