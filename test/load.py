#!/usr/bin/env python3
"""Tries the built server on real sockets: many clients, a flood, and clients that misbehave."""
import os
import socket
import subprocess
import time
from concurrent.futures import ThreadPoolExecutor

PORT = int(os.environ["PORT"])
HEARTBEAT_SECONDS = 2
LISTENERS = [f"{index:064}" for index in range(200)]  # These are the longest names allowed.


def token(name):
    return f"the-secret-token-of-{name}"


class Client:
    def __init__(self, name):
        self.socket = socket.create_connection(("127.0.0.1", PORT), timeout=30)
        self.lines = self.socket.makefile("r")
        self.send(f"HELLO {token(name)}")
        self.turn = int(self.read().split()[1])
        assert self.read() == f"OK {name}"

    def send(self, line):
        self.socket.sendall(f"{line}\n".encode())

    def read(self):
        return self.lines.readline().rstrip("\n")

    def close(self):
        self.lines.close()
        self.socket.close()


def flood(studio, switch_count, others):
    """The studio goes on and off air without waiting for replies, and all must hear each switch."""
    commands, notices = [], []
    for turn in range(studio.turn, studio.turn + switch_count, 2):
        commands += [f"TAKE {turn}", f"SIGNOFF {turn + 1}"]
        notices += [f"LIVE {turn + 1} north takeover", f"LIVE {turn + 2} automation signoff"]
    studio.turn += switch_count

    with ThreadPoolExecutor() as pool:
        sent = pool.submit(studio.send, "\n".join(commands))
        for notice in notices:
            assert [studio.read(), studio.read()] == [notice, "OK"]
            for client in others:
                assert client.read() == notice
        sent.result()


def many_clients_hear_every_switch(north):
    listeners = [Client(name) for name in LISTENERS]
    flood(north, 1000, listeners)
    for listener in listeners:
        listener.close()


def the_longest_line_is_read_and_a_longer_one_is_not():
    south = Client("south")
    south.send("x" * 1024)
    assert south.read() == "ERR bad_command"
    south.send("x" * 1025)
    assert south.read() == "BYE too_long"
    south.close()


def a_client_that_stops_reading_holds_nobody_up(north):
    stalled = Client("south")
    flood(north, 200_000, [])  # This is more than the system's socket buffers hold.

    automation = Client("automation")
    started = time.monotonic()
    north.send(f"TAKE {north.turn}")
    assert automation.read() == f"LIVE {north.turn + 1} north takeover"
    assert automation.read() == f"LIVE {north.turn + 2} automation silence"
    elapsed = time.monotonic() - started
    assert HEARTBEAT_SECONDS <= elapsed < HEARTBEAT_SECONDS + 2, elapsed

    # It hears an unbroken run of switches, and then why the rest are missing.
    *notices, goodbye = stalled.lines.read().splitlines()
    assert goodbye == "BYE too_slow", goodbye
    turns = [int(notice.split()[1]) for notice in notices]
    assert turns == list(range(stalled.turn + 1, stalled.turn + 1 + len(turns)))


def main():
    tokens = ",".join(f"{name}:{token(name)}" for name in ["automation", "north", "south", *LISTENERS])
    with open("server.log", "w") as log:
        server = subprocess.Popen(
            [os.environ["PROGRAM"], "--listen", f"127.0.0.1:{PORT}",
             "--heartbeat-timeout", f"{HEARTBEAT_SECONDS}s"],
            env={**os.environ, "TOKENS": tokens}, stdout=subprocess.PIPE, stderr=log)
    try:
        assert server.stdout.readline().startswith(b"listening on ")
        north = Client("north")
        many_clients_hear_every_switch(north)
        the_longest_line_is_read_and_a_longer_one_is_not()
        a_client_that_stops_reading_holds_nobody_up(north)
        server.terminate()
        assert server.wait(10) == 0
    finally:
        server.kill()


main()
