#!/usr/bin/env python3
"""Checks the exit codes of a server that can't start, and of one that's told to stop."""
import tempfile
from pathlib import Path
from harness import PORT, Client, event, launch, running_server


def exit_code_of(server):
    try:
        return server.wait(60)
    finally:
        server.kill()


with tempfile.TemporaryDirectory() as data, tempfile.TemporaryDirectory() as other_data:
    with running_server(data) as first:
        assert exit_code_of(launch(other_data)) == 1, "the port is in use"
        assert exit_code_of(launch(other_data, PORT + 1, STAFF_TOKENS="")) == 2, "a setting is bad"
        assert exit_code_of(launch(data, PORT + 1)) == 3, "the data is in use"
        Client("system").store([event(1, 0)])

        first.terminate()
        assert exit_code_of(first) == 0, "it was told to stop"

    for file in Path(data).glob("state.[0-9]*"):
        file.write_bytes(b"x" * file.stat().st_size)
    assert exit_code_of(launch(data)) == 4, "the data is damaged"
