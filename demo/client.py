#!/usr/bin/env python3
"""Signs in, sends the lines of standard input, and prints the replies.

Usage: TOKEN=… client.py HOST:PORT system|staff
"""
import os, socket, sys, threading

address, kind = sys.argv[1:]
host, port = address.rsplit(":", 1)
greeting = f"AUTH {kind} {os.environ['TOKEN']}\n"
server = socket.create_connection((host, int(port)))


def send_requests():
    server.sendall(greeting.encode())
    while chunk := os.read(sys.stdin.fileno(), 65536):
        server.sendall(chunk)
    server.shutdown(socket.SHUT_WR)


# Replies have to be read while requests are sent, or each side would wait for the other.
threading.Thread(target=send_requests, daemon=True).start()
while replies := server.recv(65536):
    sys.stdout.buffer.write(replies)
    sys.stdout.buffer.flush()
