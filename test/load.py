#!/usr/bin/env python3
"""Loads the built server from several systems at once, kills it, and then runs every report.

Usage: load.py [SHAPE CASES]. PROGRAM and PORT say what to run, and where.
"""
import random, resource, select, sys, tempfile, time
from concurrent.futures import ThreadPoolExecutor
from harness import Client, start_server

MARKS = ["receive opens", "ask asks", "answer answers", "decide closes"]
SENDERS = 4

# With these, the marks fill the quota of activities. The names are as long as they can be.
TOPICS = [f"{n:t>100}" for n in range(498)]
TOPIC_MARKS = [f"{role}-{n} {role} {topic}" for n, topic in enumerate(TOPICS) for role in ["asks", "answers"]]


def usual_case(rng):
    """Ten events, each with a timestamp of its own."""
    checks = rng.sample(["income", "medical", "residence"], 3)
    extra = rng.choice([["ask", "answer"], ["review", "assess"], ["review", f"rare-{rng.randrange(200)}"]])
    return [[step] for step in ["receive", "sort", *checks, "assess", *extra, "sign", "decide"]]


def wandering_case(rng):
    """Ten events, on a route that no other case takes."""
    return [["receive"], *([f"step-{rng.randrange(30)}"] for _ in range(8)), ["decide"]]


def tangled_case(rng):
    """The most events and ties that a case may have, on a route that no other case takes."""
    ties = [[f"step-{n}" for n in rng.sample(range(996), 50)] for _ in range(20)]
    return [["receive"], *ties[:-1], ties[-1][:48], ["decide"]]


def noted_case(rng):
    """Ten events, of which two are notes that come at any point or tie with a step."""
    stages = [[step] for step in ["receive", "sort", *rng.sample(["income", "medical"], 2), "ask", "answer", "sign", "decide"]]
    rng.choice(stages).append("call")
    stages.insert(rng.randrange(len(stages) + 1), ["note"])
    return stages


def asking_case(rng):
    """Ten events, in which four of the many topics are asked for and answered in any order."""
    topics = rng.sample(range(len(TOPICS)), 4)
    steps = [f"{role}-{n}" for role in ["asks", "answers"] for n in rng.sample(topics, len(topics))]
    return [["receive"], *([step] for step in steps), ["decide"]]


def demanding_case(rng):
    """The most events that a case may have, with every topic out at once."""
    topics = range(len(TOPICS))
    steps = [f"{role}-{n}" for role in ["asks", "answers"] for n in rng.sample(topics, len(topics))]
    return [["receive"], ["ask"], *([step] for step in steps), ["answer"], ["decide"]]


def doubtful_case(rng):
    """The most events and ties that a case may have, nearly all of them requests and answers."""
    return [[f"{role}-{n}" for role in ["asks", "answers"] for n in rng.sample(range(len(TOPICS)), 25)]
            for _ in range(20)]


def event_lines(shape, case):
    rng = random.Random(case)
    second = 1_600_000_000 + case
    lines = []
    stages = shape(rng)
    longest_gap = min(1_000_000, 100_000_000 // len(stages))  # so that a long case ends in the past
    for stage in stages:
        second += rng.randrange(1, longest_gap)
        at = time.strftime("%Y-%m-%dT%H:%M:%SZ", time.gmtime(second))
        lines += [f"EVENT {case} {step} office-{rng.randrange(40)} {at}\n" for step in stage]
    rng.shuffle(lines)
    return lines


def send_cases(shape, cases):
    client, lines = Client("system"), []
    for case in cases:
        lines += event_lines(shape, case)
        if len(lines) >= 1_000:
            client.stream(lines)
            lines = []
    client.stream(lines)


def timed(label, work):
    began = time.monotonic()
    result = work()
    print(f"{label}: {time.monotonic() - began:.1f} s", flush=True)
    return result


def longest_pause_during(running):
    """Returns the longest that a system had to wait for a reply until `running` was done."""
    client, longest = Client("system"), 0
    line = "EVENT 0 receive nowhere 9999-01-01T00:00:00Z"
    while not running.done():
        began = time.monotonic()
        assert client.send(line).startswith("ERR future")
        longest = max(longest, time.monotonic() - began)
        time.sleep(0.01)
    return longest


def check_reports(pool, cases):
    staff = Client("staff")
    for request in ["VARIATIONS", "WORKFLOW", "WORKFLOW 0", "DELAYS", "HANDOFFS", "DURATIONS", "REQUESTS"]:
        running = pool.submit(timed, request, lambda: staff.report(request))
        pause = longest_pause_during(running)
        assert pause < 10, f"{request} held up a system for {pause:.1f} s"
        print(f"  longest pause for a system: {pause:.2f} s")
        first_line = running.result()[0]
        expected = "completed cases" if request == "DURATIONS" else "cases total"
        assert first_line.startswith(f"{expected}={cases} "), first_line

    coverage, *variations = staff.report(f"VARIATIONS {cases}")
    assert coverage == f"cases total={cases} shown={cases} left_out=0", coverage
    assert sum(int(line.split()[1].removeprefix("cases=")) for line in variations) == cases


def run(shape, cases):
    with tempfile.TemporaryDirectory() as data, ThreadPoolExecutor(SENDERS) as pool:
        server = start_server(data)
        try:
            staff = Client("staff")
            assert all(staff.send(f"MARK {mark}") == "OK" for mark in MARKS)
            shares = [range(first, cases, SENDERS) for first in range(SENDERS)]
            timed("load", lambda: list(pool.map(lambda share: send_cases(shape, share), shares)))

            server.kill()
            server.wait()
            server = timed("restart", lambda: start_server(data))
            check_reports(pool, cases)

            server.terminate()
            assert server.wait(30) == 0, "the server didn't stop cleanly"
        finally:
            server.kill()


def count_of(field, lines, starts):
    words = [word for line in lines if line.startswith(starts) for word in line.split()]
    return sum(int(word.removeprefix(field)) for word in words if word.startswith(field))


def run_with_topics(shape, cases):
    """However many topics there are, REQUESTS agrees with DELAYS and takes about as long."""
    with tempfile.TemporaryDirectory() as data, ThreadPoolExecutor(SENDERS) as pool:
        server = start_server(data)
        try:
            staff = Client("staff")
            assert all(staff.send(f"MARK {mark}") == "OK" for mark in MARKS + TOPIC_MARKS)
            shares = [range(first, cases, SENDERS) for first in range(SENDERS)]
            timed("load", lambda: list(pool.map(lambda share: send_cases(shape, share), shares)))

            replies, seconds = {}, {}
            for request in ["DELAYS", "HANDOFFS", "REQUESTS"]:
                began = time.monotonic()
                replies[request] = timed(request, lambda: staff.report(request))
                seconds[request] = time.monotonic() - began

            assert replies["REQUESTS"][0] == f"cases total={cases} asked={cases}"
            assert sum(line.startswith("topic ") for line in replies["REQUESTS"]) == len(TOPICS) + 1
            waits = count_of("waits=", replies["REQUESTS"], ("alone ", "shared "))
            assert waits == count_of("waits=", replies["DELAYS"], "waited on=applicant ") > 0
            assert seconds["REQUESTS"] < 2 * seconds["DELAYS"] + 2, seconds
        finally:
            server.kill()
            server.wait()


def run_with_notes(cases):
    """Setting notes aside leaves the two true routes, and no report gets much slower."""
    with tempfile.TemporaryDirectory() as data, ThreadPoolExecutor(SENDERS) as pool:
        server = start_server(data)
        try:
            staff = Client("staff")
            assert all(staff.send(f"MARK {mark}") == "OK" for mark in MARKS)
            shares = [range(first, cases, SENDERS) for first in range(SENDERS)]
            timed("load", lambda: list(pool.map(lambda share: send_cases(noted_case, share), shares)))

            replies, seconds = {}, {}
            for role in ["work", "aside"]:
                assert all(staff.send(f"MARK {name} {role}") == "OK" for name in ["note", "call"])
                for request in ["VARIATIONS", "WORKFLOW", "DURATIONS", "DELAYS", "HANDOFFS", "REQUESTS"]:
                    began = time.monotonic()
                    replies[request] = timed(f"{request}, notes as {role}", lambda: staff.report(request))
                    seconds[request, role] = time.monotonic() - began

            coverage, *variations = replies["VARIATIONS"]
            assert coverage == f"cases total={cases} shown={cases} left_out=0" and len(variations) == 2
            assert replies["DURATIONS"][0].startswith(f"completed cases={cases} ")
            assert count_of("waits=", replies["DELAYS"], "waited ") == 7 * cases
            assert all(seconds[request, "aside"] < 2 * seconds[request, "work"] + 2 for request in replies), seconds
        finally:
            server.kill()
            server.wait()


def run_behind_slow_workflows(cases):
    """Tangled cases make WORKFLOW slow, and the other reports don't wait for it."""
    with tempfile.TemporaryDirectory() as data:
        server = start_server(data)
        try:
            send_cases(tangled_case, range(cases))
            slow = [Client("staff").socket for _ in range(5)]
            for connection in slow:
                connection.sendall(b"WORKFLOW 0\n")
            time.sleep(0.2)

            staff = Client("staff")
            for request in ["ACTIVITIES", "CASE 0", "VARIATIONS", "DURATIONS", "DELAYS", "HANDOFFS", "REQUESTS"]:
                staff.report(request)
                assert not select.select(slow, [], [], 0)[0], f"{request} waited for a workflow"
        finally:
            server.kill()
            server.wait()


def run_short_of_memory(cases):
    """The cases fit in memory, but a list of their variations doesn't."""
    with tempfile.TemporaryDirectory() as data:
        server = start_server(data, STET_MEMORY="64M")
        try:
            send_cases(wandering_case, range(cases))
            staff = Client("staff")
            for request in ["VARIATIONS", "WORKFLOW"]:
                reply = staff.send(request)
                assert reply.startswith("ERR full "), f"{request} gave {reply!r}"

            send_cases(wandering_case, [cases])
            assert staff.report("DURATIONS")[1].startswith(f"open cases={cases + 1} ")
        finally:
            server.kill()
            server.wait()


def run_short_of_connections(files):
    """A client that there's no room for is told so, and those that had signed in carry on."""
    with tempfile.TemporaryDirectory() as data:
        server = start_server(data, lambda: resource.setrlimit(resource.RLIMIT_NOFILE, (files, files)))
        try:
            clients = []
            for _ in range(files):
                clients.append(Client())
                reply = clients[-1].sign_in("staff")
                if reply != "OK staff":
                    break
            assert reply == "ERR busy try again later", reply
            assert all(client.report("ACTIVITIES") == [] for client in clients[:-1])
        finally:
            server.kill()
            server.wait()


SHAPES = {"usual": usual_case, "wandering": wandering_case, "tangled": tangled_case}
TOPIC_SHAPES = {"asking": asking_case, "demanding": demanding_case, "doubtful": doubtful_case}
if len(sys.argv) > 1 and sys.argv[1] in TOPIC_SHAPES:
    run_with_topics(TOPIC_SHAPES[sys.argv[1]], int(sys.argv[2]))
elif len(sys.argv) > 1 and sys.argv[1] == "noted":
    run_with_notes(int(sys.argv[2]))
elif len(sys.argv) > 1:
    run(SHAPES[sys.argv[1]], int(sys.argv[2]))
else:
    run(usual_case, 20_000)
    run(tangled_case, 10)
    run_with_topics(asking_case, 10_000)
    run_with_topics(demanding_case, 200)
    run_with_topics(doubtful_case, 100)
    run_with_notes(10_000)
    run_behind_slow_workflows(100)
    run_short_of_memory(50_000)
    run_short_of_connections(256)
