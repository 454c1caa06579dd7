#!/usr/bin/env python3
"""Tries the built server with the longest list of playout systems, on real sockets and a real clock."""
import time

from harness import Client, expect_timeout_since, running_server

HEARTBEAT_SECONDS = 4
NORTH_SECONDS = 6  # This is north's own timeout.
SYSTEMS = ["automation", *(f"{index:064}" for index in reversed(range(199)))]


def notices(word, names):
    return [f"{word} {name}" for name in names]


def the_last_standby_steps_in_when_all_the_others_hang(systems, north):
    turn = north.turn + 1
    systems[0].send(f"HEARTBEAT {turn - 1}")
    north.expect("UP automation", f"LIVE {turn} automation recovered")
    for system in systems[1:]:
        system.send(f"HEARTBEAT {turn}")
    assert {north.read() for _ in systems[1:]} == set(notices("UP", SYSTEMS[1:]))

    time.sleep(HEARTBEAT_SECONDS / 2)
    automation_heard_at = time.monotonic()
    for system in [systems[0], systems[-1]]:
        system.send(f"HEARTBEAT {turn}")
    hung = SYSTEMS[1:-1]
    assert {north.read() for _ in hung} == set(notices("DOWN", hung))

    systems[-1].send(f"HEARTBEAT {turn}")
    north.expect("DOWN automation", f"LIVE {turn + 1} {SYSTEMS[-1]} silence")
    expect_timeout_since(automation_heard_at, HEARTBEAT_SECONDS)

    standby_heard_at = time.monotonic()
    systems[-1].send(f"HEARTBEAT {turn + 1}")
    north.expect(f"DOWN {SYSTEMS[-1]}", f"LIVE {turn + 2} automation silence", f"DEADAIR {turn + 2}")
    expect_timeout_since(standby_heard_at, HEARTBEAT_SECONDS)


def a_listed_studio_raises_no_alarm_until_its_own_timeout(north, turn):
    taken_at = time.monotonic()
    north.run(f"TAKE {turn}", f"LIVE {turn + 1} north takeover")
    north.expect(f"LIVE {turn + 2} automation silence", f"DEADAIR {turn + 2}")
    expect_timeout_since(taken_at, NORTH_SECONDS)


def main():
    with running_server(
            ["north", *SYSTEMS], "--heartbeat-timeout", f"{HEARTBEAT_SECONDS}s",
            "--playout", ",".join(SYSTEMS), "--studio-timeout", f"north={NORTH_SECONDS}s"):
        systems = [Client(name, down_systems=SYSTEMS) for name in SYSTEMS]
        north = Client("north", down_systems=SYSTEMS)
        the_last_standby_steps_in_when_all_the_others_hang(systems, north)
        a_listed_studio_raises_no_alarm_until_its_own_timeout(north, north.turn + 3)


main()
