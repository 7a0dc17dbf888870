#!/usr/bin/env python3
"""Loads the built server with many cases, and checks its reports and how long they take.

Usage: load.py [RUN SIZE], with a name from RUNS. PROGRAM and PORT say what to run, and where.
"""
import resource, select, sys, tempfile, time
from concurrent.futures import ThreadPoolExecutor
from functools import partial
import shapes
from harness import BUSY, Client, running_server
from shapes import MARKS, TOPIC_MARKS, TOPICS, send_cases

SENDERS = 4


def print_time(label, began):
    seconds = time.monotonic() - began
    print(f"{label}: {seconds:.1f} s", flush=True)
    return seconds


def load(shape, cases, marks=MARKS):
    """Marks the activities, and sends the cases from several systems at once."""
    Client("staff").mark(marks)
    began = time.monotonic()
    with ThreadPoolExecutor(SENDERS) as pool:
        list(pool.map(lambda first: send_cases(shape, range(first, cases, SENDERS)), range(SENDERS)))
    print_time("load", began)


def time_reports(requests, note=""):
    """Returns each request's report, and the seconds that each took."""
    staff, reports, seconds = Client("staff"), {}, {}
    for request in requests:
        began = time.monotonic()
        reports[request] = staff.report(request)
        seconds[request] = print_time(request + note, began)
    return reports, seconds


def count_of(field, lines, starts):
    words = [word for line in lines if line.startswith(starts) for word in line.split()]
    return sum(int(word.removeprefix(field)) for word in words if word.startswith(field))


def longest_pause_during(running):
    """Returns the longest that a system had to wait for a reply until `running` was done."""
    client, longest = Client("system"), 0
    line = "EVENT 0 receive nowhere 9999-01-01T00:00:00Z"
    while not running.done():
        began = time.monotonic()
        assert client.send(line).startswith("ERR future")
        longest = max(longest, time.monotonic() - began)
        time.sleep(0.01)
    return longest


def check_every_report(cases):
    for request in ["VARIATIONS", "WORKFLOW", "WORKFLOW 0", "DELAYS", "HANDOFFS", "DURATIONS", "REQUESTS"]:
        with ThreadPoolExecutor(1) as pool:
            running = pool.submit(time_reports, [request])
            pause = longest_pause_during(running)
        assert pause < 10, f"{request} held up a system for {pause:.1f} s"
        print(f"  longest pause for a system: {pause:.2f} s")
        reports, _ = running.result()
        expected = "completed cases" if request == "DURATIONS" else "cases total"
        assert reports[request][0].startswith(f"{expected}={cases} "), reports[request][0]

    coverage, *variations = Client("staff").report(f"VARIATIONS {cases}")
    assert coverage == f"cases total={cases} shown={cases} left_out=0", coverage
    assert count_of("cases=", variations, "variation ") == cases


def run_with_restart(shape, cases):
    """After a kill, every report covers every case, and none holds up a system."""
    with tempfile.TemporaryDirectory() as data:
        with running_server(data):
            load(shape, cases)

        began = time.monotonic()
        with running_server(data) as server:
            print_time("restart", began)
            check_every_report(cases)
            server.terminate()
            assert server.wait(30) == 0, "the server didn't stop cleanly"


def run_with_topics(shape, cases):
    """However many topics there are, REQUESTS agrees with DELAYS and takes about as long."""
    with running_server():
        load(shape, cases, MARKS + TOPIC_MARKS)
        reports, seconds = time_reports(["DELAYS", "HANDOFFS", "REQUESTS"])

    assert reports["REQUESTS"][0] == f"cases total={cases} asked={cases}"
    assert sum(line.startswith("topic ") for line in reports["REQUESTS"]) == len(TOPICS) + 1
    waits = count_of("waits=", reports["REQUESTS"], ("alone ", "shared "))
    assert waits == count_of("waits=", reports["DELAYS"], "waited on=applicant ") > 0
    assert seconds["REQUESTS"] < 2 * seconds["DELAYS"] + 2, seconds


def run_with_notes(cases):
    """Setting notes aside leaves the two true routes, and no report gets much slower."""
    requests = ["VARIATIONS", "WORKFLOW", "DURATIONS", "DELAYS", "HANDOFFS", "REQUESTS"]
    with running_server():
        load(shapes.noted_case, cases)
        _, as_work = time_reports(requests, ", notes as work")
        Client("staff").mark(["note aside", "call aside"])
        reports, aside = time_reports(requests, ", notes aside")

    coverage, *variations = reports["VARIATIONS"]
    assert coverage == f"cases total={cases} shown={cases} left_out=0" and len(variations) == 2
    assert reports["DURATIONS"][0].startswith(f"completed cases={cases} ")
    assert count_of("waits=", reports["DELAYS"], "waited ") == 7 * cases
    assert all(aside[request] < 2 * as_work[request] + 2 for request in requests), (aside, as_work)


def run_behind_slow_workflows(cases):
    """Tangled cases make WORKFLOW slow, and the other reports don't wait for it."""
    with running_server():
        send_cases(shapes.tangled_case, range(cases))
        slow = [Client("staff").socket for _ in range(5)]
        for connection in slow:
            connection.sendall(b"WORKFLOW 0\n")
        time.sleep(0.2)

        staff = Client("staff")
        for request in ["ACTIVITIES", "CASE 0", "VARIATIONS", "DURATIONS", "DELAYS", "HANDOFFS", "REQUESTS"]:
            staff.report(request)
            assert not select.select(slow, [], [], 0)[0], f"{request} waited for a workflow"


def run_short_of_files(files):
    """A client that there's no room for is told so, and those that had signed in carry on."""
    with running_server(prepare=lambda: resource.setrlimit(resource.RLIMIT_NOFILE, (files, files))):
        clients = []
        for _ in range(files):
            clients.append(Client())
            reply = clients[-1].sign_in("staff")
            if reply != "OK staff":
                break
        assert reply == BUSY, reply
        assert all(client.report("ACTIVITIES") == [] for client in clients[:-1])


# Each run, and the size that it's given when none is named. slow/largest.sh gives larger ones.
RUNS = {
    "usual": (partial(run_with_restart, shapes.usual_case), 20_000),
    "wandering": (partial(run_with_restart, shapes.wandering_case), 1_000),
    "tangled": (partial(run_with_restart, shapes.tangled_case), 10),
    "asking": (partial(run_with_topics, shapes.asking_case), 10_000),
    "demanding": (partial(run_with_topics, shapes.demanding_case), 200),
    "doubtful": (partial(run_with_topics, shapes.doubtful_case), 100),
    "noted": (run_with_notes, 10_000),
    "slow-workflows": (run_behind_slow_workflows, 100),
    "few-files": (run_short_of_files, 256),
}

if sys.argv[1:]:
    name, size = sys.argv[1:]
    run, _ = RUNS[name]
    run(int(size))
else:
    for run, size in RUNS.values():
        run(size)
