"""What the scripts here share: tokens, a client that signs in, and a running server.

This has no #! line, so it isn't run as a script itself.
"""
import os
import resource
import socket
import subprocess
import time
from contextlib import contextmanager

ADDRESS = ("127.0.0.1", int(os.environ["PORT"]))


def token(name):
    return f"the-secret-token-of-{name}"


def hello(name):
    return f"HELLO {token(name)}\n".encode()


def connect(has_small_buffers=False):
    connection = socket.socket()
    if has_small_buffers:  # Then the system holds much less of what it doesn't read.
        connection.setsockopt(socket.SOL_SOCKET, socket.SO_RCVBUF, 2048)
        connection.setsockopt(socket.IPPROTO_TCP, socket.TCP_MAXSEG, 536)
    connection.settimeout(30)
    connection.connect(ADDRESS)
    return connection


class ServerFull(Exception):
    pass


class Client:
    def __init__(self, name, down_systems=(), has_small_buffers=False):
        """Signs in while there's no handover. With `down_systems`, the turn has to be dead air."""
        self.socket = connect(has_small_buffers)
        self.lines = self.socket.makefile("r")
        self.socket.sendall(hello(name))
        self.live_notice = self.read()
        if self.live_notice == "BYE full":
            raise ServerFull()
        self.turn = int(self.live_notice.split()[1])
        if down_systems:
            self.expect(f"DEADAIR {self.turn}", *(f"DOWN {system}" for system in down_systems))
        self.expect(f"OK {name}")

    def send(self, line):
        self.socket.sendall(f"{line}\n".encode())

    def read(self):
        line = self.lines.readline()
        assert line.endswith("\n"), f"the connection ended with {line!r}"
        return line[:-1]

    def expect(self, *lines):
        for expected in lines:
            line = self.read()
            assert line == expected, (expected, line)

    def run(self, command, *notices):
        """Sends a command that has to succeed, after just these notices."""
        self.send(command)
        self.expect(*notices, "OK")

    def close(self):
        self.lines.close()
        self.socket.close()


def expect_timeout_since(started, seconds):
    elapsed = time.monotonic() - started
    assert seconds <= elapsed < seconds + 2, elapsed


@contextmanager
def running_server(names, *options, max_files=None, variables=None):
    """Runs a server with a token for each name. It logs to server.log, and has to stop cleanly."""
    def limit_files():
        if max_files:
            resource.setrlimit(resource.RLIMIT_NOFILE, (max_files, max_files))

    tokens = ",".join(f"{name}:{token(name)}" for name in names)
    with open("server.log", "a") as log:
        server = subprocess.Popen(
            [os.environ["PROGRAM"], "--listen", "%s:%d" % ADDRESS, *options],
            env={**os.environ, **(variables or {}), "TOKENS": tokens},
            stdout=subprocess.PIPE, stderr=log, preexec_fn=limit_files)
    try:
        assert server.stdout.readline().startswith(b"listening on ")
        yield server
        server.terminate()
        assert server.wait(10) == 0
    finally:
        server.kill()
