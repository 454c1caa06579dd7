#!/usr/bin/env python3
"""Tries the built server on real sockets with rushes of new connections."""
import os
import random
import signal
import socket
import subprocess
from contextlib import contextmanager

ADDRESS = ("127.0.0.1", int(os.environ["PORT"]))
STUDIOS = [f"studio-{index}" for index in range(100)]


def hello(name):
    return f"HELLO the-secret-token-of-{name}\n".encode()


def connect():
    return socket.create_connection(ADDRESS, timeout=30)


def read_until(connection, ending):
    received = b""
    while not received.endswith(ending):
        piece = connection.recv(4096)
        assert piece, (ending, received)
        received += piece
    return received


def the_last_connection_of_a_rush_stays(server):
    server.send_signal(signal.SIGSTOP)  # It then finds all the connections waiting at once.
    opened = [(name, connect()) for name in STUDIOS for _ in range(3)]
    for name, connection in random.Random(1).sample(opened, len(opened)):
        connection.sendall(hello(name))
    server.send_signal(signal.SIGCONT)

    latest = dict(opened)
    for name, connection in opened:
        if connection is not latest[name]:
            read_until(connection, b"BYE replaced\n")
    for connection in latest.values():
        connection.sendall(b"DANCE\n")
        read_until(connection, b"ERR bad_command\n")
    for _, connection in opened:
        connection.close()


@contextmanager
def running_server():
    names = ["automation", "north", *STUDIOS]
    with open("server.log", "a") as log:
        server = subprocess.Popen(
            [os.environ["PROGRAM"], "--listen", "%s:%d" % ADDRESS, "--heartbeat-timeout", "500ms"],
            env={**os.environ, "TOKENS": ",".join(f"{n}:the-secret-token-of-{n}" for n in names)},
            stdout=subprocess.PIPE, stderr=log)
    try:
        assert server.stdout.readline().startswith(b"listening on ")
        yield server
        server.terminate()
        assert server.wait(10) == 0
    finally:
        server.kill()


def main():
    with running_server() as server:
        for _ in range(5):
            the_last_connection_of_a_rush_stays(server)


main()
