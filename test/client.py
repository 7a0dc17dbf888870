#!/usr/bin/env python3
"""Runs demo/client.py against the built server, and against one that breaks off its replies."""
import itertools, os, socket, struct, subprocess, time
from pathlib import Path
from harness import PORT, TOKENS, running_server

CLIENT = Path(__file__).resolve().parent.parent / "demo" / "client.py"
UNANSWERED = "not every line was answered\n"


def start_client(port):
    environment = os.environ | {"TOKEN": TOKENS["staff"]}
    pipes = dict.fromkeys(["stdin", "stdout", "stderr"], subprocess.PIPE)
    return subprocess.Popen([CLIENT, f"127.0.0.1:{port}", "staff"], env=environment, text=True, **pipes)


def finish(client, lines):
    """Gives the client the last of its input, and returns its exit code, output and errors."""
    output, errors = client.communicate(lines, timeout=60)
    return client.returncode, output, errors


def expect_run(lines, code, output):
    result = finish(start_client(PORT), lines)
    assert result == (code, output, UNANSWERED if code else ""), (lines[:200], result)


def event(case):
    return f"EVENT {case} søknad oslo 2026-01-01T00:00:00Z"


def run_examples():
    with running_server():
        expect_run("CASE nobody\nDURATIONS\n", 0, "OK staff\nERR no_such_case no event has that case number\n"
                   "OK 4\ncompleted cases=0\nopen cases=0\nunclear cases=0\npartial cases=0\n")
        expect_run(f"{event(1)}\n{event(2)}", 0, "OK staff\nOK new\nOK new\n")
        expect_run(f"{event(3)}\n\n{event(4)}\n", 1, "OK staff\nOK new\nERR unknown there's no such command\n")


def run_short_inputs():
    """Any input is answered up to a line that closes the connection, and fails if it has more."""
    replies = {
        "ACTIVITIES": "OK 1\nactivity name=a role=opens events=0\n",
        "MARK a opens\r": "OK\n",
        "CASE": "ERR arguments the command has the wrong number of arguments\n",
        "": "ERR unknown there's no such command\n",
    }
    with running_server():
        expect_run("MARK a opens\n", 0, "OK staff\nOK\n")
        for lines in itertools.chain(*(itertools.product(replies, repeat=n) for n in range(4))):
            answered = lines[:lines.index("") + 1] if "" in lines else lines
            output = "OK staff\n" + "".join(replies[line] for line in answered)
            ended = "".join(f"{line}\n" for line in lines)
            for text in [ended, ended[:-1]] if lines and lines[-1] else [ended]:
                expect_run(text, int(answered != lines), output)


def run_long_and_slow_inputs():
    """It makes no difference how much input is left when the server closes, or when that arrives."""
    unknown = "ERR unknown there's no such command\n"
    with running_server():
        events = "\n".join(event(case) for case in range(20_000))
        expect_run(events, 0, "OK staff\n" + "OK new\n" * 20_000)
        expect_run(f"\n{events}", 1, f"OK staff\n{unknown}")

        for rest, result in [("", (0, "", "")), (event(1), (1, "", UNANSWERED))]:
            client = start_client(PORT)
            print(file=client.stdin, flush=True)
            assert [client.stdout.readline() for _ in range(2)] == ["OK staff\n", unknown]
            time.sleep(0.5)
            assert finish(client, rest) == result, rest


def run_broken_replies():
    """Wherever the replies stop, by a close or a reset, the client succeeds only if it had them all."""
    replies = "OK staff\nOK 0\nOK 2\nOK\nb\nERR c\nOK 1\nd\n"
    with socket.create_server(("127.0.0.1", 0)) as listener:
        listener.settimeout(60)
        for size, resets in itertools.product(range(len(replies) + 1), [False, True]):
            client = start_client(listener.getsockname()[1])
            print("A\nB\nC\nD", file=client.stdin, flush=True)
            with listener.accept()[0] as connection, connection.makefile() as requests:
                assert [requests.readline() for _ in range(5)][-1] == "D\n"
                connection.sendall(replies[:size].encode())
                assert client.stdout.read(size) == replies[:size]
                connection.setsockopt(socket.SOL_SOCKET, socket.SO_LINGER, struct.pack("ii", resets, 0))

            result = finish(client, "")
            assert result == ((0, "", "") if size == len(replies) else (1, "", UNANSWERED)), (size, result)


run_examples()
run_short_inputs()
run_long_and_slow_inputs()
run_broken_replies()
