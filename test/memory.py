#!/usr/bin/env python3
"""Checks that every request gets its reply from a server that's short of memory.

Usage: memory.py [LIMIT]. PROGRAM and PORT say what to run, and where. It takes the next two ports too.
"""
import itertools, multiprocessing, sys, tempfile, time
from collections import Counter
from concurrent.futures import ThreadPoolExecutor
import harness, shapes
from harness import BUSY, Client, event, running_server
from shapes import send_cases

# Without --thorough, stet test runs a development build, whose code takes nearly twice the memory.
# slow/largest.sh gives the real build the least limit, of 32M.
MEMORY = sys.argv[1] if len(sys.argv) > 1 else "64M"
FULL = "ERR full the server has no room for this"
REPORTS = ["ACTIVITIES", "VARIATIONS 9999", "WORKFLOW 0", "DURATIONS", "DELAYS 9999", "HANDOFFS 9999", "REQUESTS"]


def long_name(word):
    return f"{word:x>100}"


def long_event(case, hour, activity="step", office="office"):
    return event(long_name(case), hour, long_name(activity), long_name(office))


# Each has the most events that a case may have, and the longest names. They nearly use up the quota
# of activities.
LONGEST_CASES = {
    "varied": [long_event("varied", n, n % 998, n) for n in range(1_000)],
    "tied": [long_event("tied", n // 50, n % 998, n) for n in range(1_000)],
    "repeated": [long_event("repeated", n) for n in range(1_000)],
}


def fill(client, make_event):
    """Sends cases of ten events until one gets ERR full, and returns how many events were confirmed."""
    confirmed = 0
    for first in itertools.count(0, 20):
        replies = client.send_together([make_event(case, hour) for case in range(first, first + 20) for hour in range(10)])
        assert set(replies) <= {"OK new", FULL}, replies
        confirmed += replies.count("OK new")
        if FULL in replies:
            return confirmed


def read_report_or_full(staff, status):
    if status != FULL:
        assert status.startswith("OK "), status
        assert all(staff.replies.readline().endswith("\n") for _ in range(int(status[3:]))), status


def expect_report_or_full(staff, request):
    read_report_or_full(staff, staff.send(request))


def run_full(memory, filler, prepare, check, restarts):
    """Prepares a server, fills its memory, and then checks it."""
    with tempfile.TemporaryDirectory() as data:
        with running_server(data, STET_MEMORY=memory):
            prepare(Client("staff"))
            fill(Client("system"), filler)
            if not restarts:
                return check(Client("staff"))

        with running_server(data, STET_MEMORY=memory):
            check(Client("staff"))


def expect_forgotten(staff, case):
    assert staff.send(f"FORGET {case}") == "OK", case
    assert staff.send(f"CASE {case}").startswith("ERR no_such_case "), case


def run_long_case(restarts):
    """A long case can be asked for and forgotten on a server that's full at the least limit."""
    lines = [event("long", hour, "a" * 100, "o" * 100) for hour in range(1_000)]

    def check(staff):
        expect_report_or_full(staff, "CASE long")
        assert staff.send(lines[0]) == "OK duplicate"
        expect_forgotten(staff, "long")

    run_full("32M", event, lambda staff: staff.store(lines), check, restarts)


def run_every_request(restarts):
    """Each kind of request is tried on the largest data that it can be about."""
    def prepare(staff):
        staff.mark(f"{long_name(n)} asks {long_name(n)}" for n in range(998))
        for lines in LONGEST_CASES.values():
            staff.store(lines)

    def check(staff):
        for request in REPORTS + [f"CASE {long_name(case)}" for case in LONGEST_CASES]:
            expect_report_or_full(staff, request)
        assert staff.send(f"MARK {long_name('step')} answers {long_name('topic')}") in ["OK", FULL]

        for case, lines in LONGEST_CASES.items():
            refused = [long_event(case, hour) for hour in [-500_000, 5_000_000, 2_000]]
            replies = staff.send_together(refused + lines[::5])
            assert [reply.split()[1] for reply in replies] == ["too_old", "future", "case_full"] + ["duplicate"] * 200

        for case in LONGEST_CASES:
            expect_forgotten(staff, long_name(case))

    run_full(MEMORY, long_event, prepare, check, restarts)


def store_cases(cases, events):
    system = Client("system")
    for case in range(cases):
        system.store([event(case, hour) for hour in range(events)])


def run_backlog(memory, cases, events):
    """A batch gets through when there's room for each of its events, but not for all at once."""
    with running_server(STET_MEMORY=memory):
        store_cases(cases, events)
        backlog = [f"EVENT {case} vedtak oslo 2026-01-01T00:00:00Z" for case in range(200)]
        replies = Client("system").send_together(["EVENT 0 notat oslo 1970-01-01T00:00:00Z", *backlog])
        assert replies == ["ERR too_old the time is before 1971"] + ["OK new"] * 200, replies


def run_backlogs_at_once(systems):
    """Each event is sent by two systems, and is new to just one."""
    def send(system):
        return Client("system").send_together([event(case, 1_000 + system // 2) for case in range(200)])

    with running_server(STET_MEMORY="64M"), ThreadPoolExecutor(systems) as pool:
        store_cases(200, 990)
        replies = list(pool.map(send, range(systems)))
        for first, second in zip(replies[::2], replies[1::2]):
            assert all(sorted(pair) == ["OK duplicate", "OK new"] for pair in zip(first, second)), (first, second)

        events = 200 * (990 + systems // 2)
        assert Client("staff").report("ACTIVITIES") == [f"activity name=notat role=work events={events}"]


def run_crowd(callers):
    """Each caller is turned away or has all its replies, and just the confirmed events are counted."""
    known = LONGEST_CASES["repeated"][:900]

    def call(number):
        staff, replies = Client(), Counter()
        if staff.sign_in("staff") == BUSY:
            return replies

        expect_report_or_full(staff, f"CASE {long_name('repeated')}")
        assert staff.send_together(known[:100]) == ["OK duplicate"] * 100
        replies.update(staff.send_together([long_event(f"{number}-{n}", 0) for n in range(200)]))
        replies.update(staff.send_together([event(f"{number}-{n}", 0) for n in range(400)]))
        assert staff.send(f"FORGET {long_name(number)}") == "OK"
        return replies + Counter(forgotten=10)

    with tempfile.TemporaryDirectory() as data, ThreadPoolExecutor(callers) as pool:
        with running_server(data, STET_MEMORY=MEMORY):
            Client("system").store(known)
            before = len(known) + fill(Client("system"), long_event)
            replies = sum(pool.map(call, range(callers)), Counter())
            assert "forgotten" in replies and set(replies) <= {"OK new", FULL, "forgotten"}, replies

        with running_server(data):
            events = sum(int(line.split("events=")[1]) for line in Client("staff").report("ACTIVITIES"))
            assert events == before + replies["OK new"] - replies["forgotten"], (events, before, replies)


def run_reports_too_large(cases):
    """The cases fit in memory, but a list of their variations doesn't."""
    with running_server(STET_MEMORY="64M"):
        send_cases(shapes.wandering_case, range(cases))
        staff = Client("staff")
        for request in ["VARIATIONS", "WORKFLOW"]:
            reply = staff.send(request)
            assert reply.startswith("ERR full "), f"{request} gave {reply!r}"

        send_cases(shapes.wandering_case, [cases])
        assert staff.report("DURATIONS")[1].startswith(f"open cases={cases + 1} ")


def run_unread_reports():
    """Reports that are still on their way out don't take the room that others need for a reply."""
    with running_server(STET_MEMORY=MEMORY):
        system, readers = Client("system"), [Client("staff") for _ in range(4)]
        for case in range(int(MEMORY.removesuffix("M")) * 40):
            system.store([long_event(f"moved-{case}", hour, office=f"{case}-{hour}") for hour in range(10)])

        for staff in readers:
            staff.socket.sendall(b"HANDOFFS 999999\n" * 3)
            staff.replies.buffer.peek(1)

        fill(system, long_event)
        for staff in readers * 3:
            read_report_or_full(staff, staff.replies.readline().rstrip("\n"))


def run_one_connection_per_mb():
    """A caller too many is turned away until another has left, and the rest are still answered."""
    with running_server(STET_MEMORY="64M"):
        staff = [Client("staff") for _ in range(64)]
        assert Client().sign_in("staff") == BUSY
        assert all(client.send("ACTIVITIES") == "OK 0" for client in staff)

        staff[0].close()
        deadline = time.monotonic() + 10
        while (reply := Client().sign_in("staff")) == BUSY and time.monotonic() < deadline:
            time.sleep(0.05)
        assert reply == "OK staff", reply


def check_long_case():
    run_long_case(restarts=False)
    run_long_case(restarts=True)


def check_batches():
    run_backlog("64M", 200, 990)
    run_backlog("256M", 5_600, 300)
    run_backlogs_at_once(8)


def check_reports_and_callers():
    run_every_request(restarts=False)
    run_every_request(restarts=True)
    run_reports_too_large(50_000)
    run_unread_reports()
    run_crowd(200)
    run_one_connection_per_mb()


def run_on_port(port, check):
    harness.PORT = port
    check()


# Filling memory is slow, so these run side by side.
if __name__ == "__main__":
    checks = [check_long_case, check_batches, check_reports_and_callers]
    with multiprocessing.Pool(len(checks)) as pool:
        pool.starmap(run_on_port, enumerate(checks, harness.PORT))
