#!/usr/bin/env python3
"""Runs demo/client.py against the built server."""
import os, subprocess
from pathlib import Path
from harness import PORT, TOKENS, running_server

CLIENT = Path(__file__).resolve().parent.parent / "demo" / "client.py"
UNANSWERED = "not every line was answered\n"


def start_client(port):
    environment = os.environ | {"TOKEN": TOKENS["staff"]}
    pipes = dict.fromkeys(["stdin", "stdout", "stderr"], subprocess.PIPE)
    return subprocess.Popen([CLIENT, f"127.0.0.1:{port}", "staff"], env=environment, text=True, **pipes)


def finish(client, lines):
    """Gives the client the last of its input, and returns its exit code, output and errors."""
    output, errors = client.communicate(lines, timeout=60)
    return client.returncode, output, errors


def expect_run(lines, code, output):
    result = finish(start_client(PORT), lines)
    assert result == (code, output, UNANSWERED if code else ""), (lines[:200], result)


def event(case):
    return f"EVENT {case} søknad oslo 2026-01-01T00:00:00Z"


def run_examples():
    with running_server():
        expect_run("CASE nobody\nDURATIONS\n", 0, "OK staff\nERR no_such_case no event has that case number\n"
                   "OK 4\ncompleted cases=0\nopen cases=0\nunclear cases=0\npartial cases=0\n")
        expect_run(f"{event(1)}\n{event(2)}", 0, "OK staff\nOK new\nOK new\n")
        expect_run(f"{event(3)}\n\n{event(4)}\n", 1, "OK staff\nOK new\nERR unknown there's no such command\n")


run_examples()
