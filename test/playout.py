#!/usr/bin/env python3
"""Tries the built server with the longest list of playout systems, on real sockets and a real clock."""
import os
import socket
import subprocess
import time

PORT = int(os.environ["PORT"])
HEARTBEAT_SECONDS = 4
NORTH_SECONDS = 6  # This is north's own timeout.
SYSTEMS = ["automation", *(f"{index:064}" for index in reversed(range(199)))]


def token(name):
    return f"the-secret-token-of-{name[-10:]}"


class Client:
    def __init__(self, name):
        """Signs in during the dead air at the start."""
        self.socket = socket.create_connection(("127.0.0.1", PORT), timeout=30)
        self.lines = self.socket.makefile("r")
        self.send(f"HELLO {token(name)}")
        self.first_turn = int(self.lines.readline().split()[1])
        self.expect(f"DEADAIR {self.first_turn}", *notices("DOWN", SYSTEMS), f"OK {name}")

    def send(self, line):
        self.socket.sendall(f"{line}\n".encode())

    def expect(self, *lines):
        for expected in lines:
            line = self.lines.readline()
            assert line == f"{expected}\n", (expected, line)


def notices(word, names):
    return [f"{word} {name}" for name in names]


def expect_one_timeout_since(started, seconds=HEARTBEAT_SECONDS):
    elapsed = time.monotonic() - started
    assert seconds <= elapsed < seconds + 2, elapsed


def the_last_standby_steps_in_when_all_the_others_hang(systems, north):
    turn = north.first_turn + 1
    systems[0].send(f"HEARTBEAT {turn - 1}")
    north.expect("UP automation", f"LIVE {turn} automation recovered")
    for system in systems[1:]:
        system.send(f"HEARTBEAT {turn}")
    assert {north.lines.readline().strip() for _ in systems[1:]} == set(notices("UP", SYSTEMS[1:]))

    time.sleep(HEARTBEAT_SECONDS / 2)
    automation_heard_at = time.monotonic()
    for system in [systems[0], systems[-1]]:
        system.send(f"HEARTBEAT {turn}")
    hung = SYSTEMS[1:-1]
    assert {north.lines.readline().strip() for _ in hung} == set(notices("DOWN", hung))

    systems[-1].send(f"HEARTBEAT {turn}")
    north.expect("DOWN automation", f"LIVE {turn + 1} {SYSTEMS[-1]} silence")
    expect_one_timeout_since(automation_heard_at)

    standby_heard_at = time.monotonic()
    systems[-1].send(f"HEARTBEAT {turn + 1}")
    north.expect(f"DOWN {SYSTEMS[-1]}", f"LIVE {turn + 2} automation silence", f"DEADAIR {turn + 2}")
    expect_one_timeout_since(standby_heard_at)


def a_listed_studio_raises_no_alarm_until_its_own_timeout(north, turn):
    taken_at = time.monotonic()
    north.send(f"TAKE {turn}")
    north.expect(f"LIVE {turn + 1} north takeover", "OK")
    north.expect(f"LIVE {turn + 2} automation silence", f"DEADAIR {turn + 2}")
    expect_one_timeout_since(taken_at, NORTH_SECONDS)


def main():
    tokens = ",".join(f"{name}:{token(name)}" for name in ["north", *SYSTEMS])
    with open("server.log", "w") as log:
        server = subprocess.Popen(
            [os.environ["PROGRAM"], "--listen", f"127.0.0.1:{PORT}",
             "--heartbeat-timeout", f"{HEARTBEAT_SECONDS}s", "--playout", ",".join(SYSTEMS),
             "--studio-timeout", f"north={NORTH_SECONDS}s"],
            env={**os.environ, "TOKENS": tokens}, stdout=subprocess.PIPE, stderr=log)
    try:
        assert server.stdout.readline().startswith(b"listening on ")
        systems = [Client(name) for name in SYSTEMS]
        north = Client("north")
        the_last_standby_steps_in_when_all_the_others_hang(systems, north)
        a_listed_studio_raises_no_alarm_until_its_own_timeout(north, north.first_turn + 3)
        server.terminate()
        assert server.wait(10) == 0
    finally:
        server.kill()


main()
