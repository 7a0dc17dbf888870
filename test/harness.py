"""Starts the built server and talks to it. PROGRAM and PORT say what to run, and where."""
import os, socket, subprocess, tempfile, time
from contextlib import contextmanager
from functools import cache

PORT = int(os.environ["PORT"])
TOKENS = {"system": "token-for-the-systems", "staff": "token-for-the-staff"}
BUSY = "ERR busy try again later"


@cache
def hours_into_2024(hours):
    return time.strftime("%Y-%m-%dT%H:%M:%SZ", time.gmtime(1_704_067_200 + 3_600 * hours))


def event(case, hour, activity="notat", office="oslo"):
    return f"EVENT {case} {activity} {office} {hours_into_2024(hour)}"


class Client:
    def __init__(self, kind=None):
        self.socket = socket.create_connection(("127.0.0.1", PORT), timeout=900)
        self.replies = self.socket.makefile("r", encoding="utf-8")
        if kind:
            assert self.sign_in(kind) == f"OK {kind}"

    def close(self):
        self.replies.close()
        self.socket.close()

    def sign_in(self, kind):
        return self.send(f"AUTH {kind} {TOKENS[kind]}")

    def send(self, line):
        self.socket.sendall(f"{line}\n".encode())
        return self.replies.readline().rstrip("\n")

    def report(self, line):
        status = self.send(line)
        assert status.startswith("OK "), f"{line} gave {status!r}"
        return [self.replies.readline().rstrip("\n") for _ in range(int(status[3:]))]

    def send_together(self, lines):
        """Sends the lines in one write, and returns a reply of one line for each."""
        self.socket.sendall("".join(f"{line}\n" for line in lines).encode())
        return [self.replies.readline().rstrip("\n") for _ in lines]

    def store(self, lines):
        replies = self.send_together(lines)
        assert replies == ["OK new"] * len(lines), set(replies)

    def mark(self, marks):
        assert all(self.send(f"MARK {mark}") == "OK" for mark in marks)


def launch(data, port=None, prepare=None, **settings):
    """Starts the program with these environment variables, and doesn't wait for it to listen."""
    tokens = {f"{kind.upper()}_TOKENS": f"test:{token}" for kind, token in TOKENS.items()}
    command = [os.environ["PROGRAM"], "--listen", f"127.0.0.1:{port or PORT}", "--data", data]
    environment = os.environ | tokens | settings
    return subprocess.Popen(command, env=environment, stdout=subprocess.PIPE, preexec_fn=prepare)


@contextmanager
def running_server(data=None, **options):
    """Runs a server on that folder, or else on an empty one, and kills it at the end."""
    with tempfile.TemporaryDirectory() as empty, launch(data or empty, **options) as server:
        try:
            assert server.stdout.readline().startswith(b"listening"), "the server didn't start"
            yield server
        finally:
            server.kill()
