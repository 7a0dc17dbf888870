#!/usr/bin/env python3
"""Signs in, sends the lines of standard input, and prints the replies.

It exits with 1 if any line gets no whole reply. An ERR is a reply.

Usage: TOKEN=… client.py HOST:PORT system|staff
"""
import os, socket, sys, threading
from contextlib import suppress

address, kind = sys.argv[1:]
host, port = address.rsplit(":", 1)
greeting = f"AUTH {kind} {os.environ['TOKEN']}\n"
server = socket.create_connection((host, int(port)))
asked = 0
has_read_all = False


def requests():
    """Yields all that there is to send, in pieces, and ends the last line if need be."""
    piece = greeting.encode()
    yield piece
    while more := os.read(sys.stdin.fileno(), 65536):
        yield (piece := more)
    if not piece.endswith(b"\n"):
        yield b"\n"


def send_requests():
    global asked, has_read_all
    with suppress(OSError):
        for piece in requests():
            asked += piece.count(b"\n")
            server.sendall(piece)
        has_read_all = True
    with suppress(OSError):
        server.shutdown(socket.SHUT_WR)


def receive():
    """Returns the next piece of the replies, which is empty once the connection has ended."""
    with suppress(OSError):
        return server.recv(65536)
    return b""


def print_replies():
    """Returns the number of whole replies. A report is `OK n` and n more lines."""
    answered, lines_left, unended = 0, 0, b""
    while piece := receive():
        sys.stdout.buffer.write(piece)
        sys.stdout.buffer.flush()
        *lines, unended = (unended + piece).split(b"\n")
        for line in lines:
            if lines_left > 0:
                lines_left -= 1
            elif line.startswith(b"OK ") and line[3:].isdigit():
                lines_left = int(line[3:])
            if lines_left == 0:
                answered += 1
    return answered


# Replies have to be read while requests are sent, or each side would wait for the other.
sender = threading.Thread(target=send_requests, daemon=True)
sender.start()
answered = print_replies()

# If the server closed first, only the rest of the input can show whether a line was left.
while sender.is_alive() and asked <= answered:
    sender.join(0.1)
if asked > answered or not has_read_all:
    sys.exit("not every line was answered")
