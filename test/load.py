#!/usr/bin/env python3
"""Tries the built server on real sockets: many clients, many switches, and clients that misbehave."""
import os
import select
import socket
import threading
import time
from concurrent.futures import ThreadPoolExecutor
from contextlib import suppress

from harness import Client, ServerFull, connect, expect_timeout_since, running_server

HEARTBEAT_SECONDS = 2
FEW_FILES = 200  # With this limit, a few hundred connections fill the server.
LISTENERS = [f"{index:064}" for index in range(200)]  # These are the longest names allowed.
NAMES = ["automation", "north", "south", *LISTENERS]
OPTIONS = ["--heartbeat-timeout", f"{HEARTBEAT_SECONDS}s"]


def switch_often(studio, switch_count, others):
    """The studio goes on and off air without waiting for replies, and all must hear each switch."""
    commands, notices = [], []
    for turn in range(studio.turn, studio.turn + switch_count, 2):
        commands += [f"TAKE {turn}", f"SIGNOFF {turn + 1}"]
        notices += [f"LIVE {turn + 1} north takeover", f"LIVE {turn + 2} automation signoff"]
    studio.turn += switch_count

    with ThreadPoolExecutor() as pool:
        sent = pool.submit(studio.send, "\n".join(commands))
        for notice in notices:
            studio.expect(notice, "OK")
            for client in others:
                client.expect(notice)
        sent.result()


def many_clients_hear_every_switch(north):
    listeners = [Client(name) for name in LISTENERS]
    switch_often(north, 1000, listeners)
    for listener in listeners:
        listener.close()


def the_longest_line_is_read_and_a_longer_one_is_not():
    south = Client("south")
    south.send("x" * 1024)
    south.expect("ERR bad_command")
    south.send("x" * 1025)
    south.expect("BYE too_long")
    south.close()


def a_client_that_stops_reading_holds_nobody_up(north):
    stalled = Client("south")
    switch_often(north, 200_000, [])  # This is more than the system's socket buffers hold.

    automation = Client("automation")
    started = time.monotonic()
    north.send(f"TAKE {north.turn}")
    automation.expect(f"LIVE {north.turn + 1} north takeover")
    automation.expect(f"LIVE {north.turn + 2} automation silence")
    expect_timeout_since(started, HEARTBEAT_SECONDS)

    # It hears an unbroken run of switches, and then why the rest are missing.
    *notices, goodbye = stalled.lines.read().splitlines()
    assert goodbye == "BYE too_slow", goodbye
    turns = [int(notice.split()[1]) for notice in notices]
    assert turns == list(range(stalled.turn + 1, stalled.turn + 1 + len(turns)))


def take_every_kind_of_step(north, south, ends_in_silence):
    """Causes each notice by each route, and checks all that north hears. Returns the new south."""
    turn = north.turn + 1
    north.run(f"TAKE {north.turn}", f"LIVE {turn} north takeover")
    north.run(f"HEARTBEAT {turn}")

    north.run(f"OFFER {turn} south", f"OFFERED {turn + 1} south")
    north.run(f"CANCEL {turn + 1}", f"CANCELED {turn + 1} withdrawn")

    north.run(f"OFFER {turn} south", f"OFFERED {turn + 2} south")
    south.close()
    north.expect(f"CANCELED {turn + 2} disconnected")

    replaced = Client("south")
    north.run(f"OFFER {turn} south", f"OFFERED {turn + 3} south")
    south = Client("south")
    north.expect(f"CANCELED {turn + 3} disconnected")
    replaced.close()

    turn += 4
    north.run(f"OFFER {turn - 4} south", f"OFFERED {turn} south")
    south.run(f"ACCEPT {turn}", f"OFFERED {turn} south", f"ACCEPTED {turn} south")
    north.run(f"RELEASE {turn}", f"ACCEPTED {turn} south", f"LIVE {turn} south handover")

    north.turn = turn + 1
    if ends_in_silence:
        north.expect(f"LIVE {north.turn} automation silence")
    else:
        signoff = f"LIVE {north.turn} automation signoff"
        south.run(f"SIGNOFF {turn}", f"LIVE {turn} south handover", signoff)
        north.expect(signoff)
    return south


def crowd_of(size):
    return [Client(name, has_small_buffers=True) for name in LISTENERS[:size]]


def crowd_that_nearly_fills_the_server():
    room = [Client(name) for name in ["automation", "north", "south"]]
    crowd = []
    with suppress(ServerFull):
        for name in LISTENERS:
            crowd.append(Client(name, has_small_buffers=True))
    assert 20 <= len(crowd) < len(LISTENERS), len(crowd)

    for client in room + crowd[-2:]:
        client.socket.shutdown(socket.SHUT_WR)
        client.lines.read()  # This waits until the server has closed its end.
        client.close()
    return crowd[:-2]


def a_crowd_that_stops_reading_changes_nothing_for_the_others(crowd):
    """Every step has to work at each size of the crowd's backlog, from none up to the limit."""
    for stalled in crowd:
        stalled.socket.sendall(b"STATUS\n" * 5000)  # The replies fill the system's buffers.

    north, south = Client("north"), Client("south")
    with open("server.log", "rb") as log:
        log.seek(0, os.SEEK_END)
        logged, cycle = b"", 0
        while logged.count(b'signed out: "0') < len(crowd):  # Only the crowd's names start with 0.
            cycle += 1  # Each adds 330 bytes. Only one waits for the fallback, which takes seconds.
            assert cycle < 20_000, "the crowd was never dropped"
            south = take_every_kind_of_step(north, south, ends_in_silence=cycle == 150)
            logged += log.read()

    for stalled in crowd:
        assert stalled.lines.read().endswith("\nBYE too_slow\n")
        stalled.close()


def a_client_that_never_stops_sending_holds_nobody_up():
    babbler, north = Client("south"), Client("north")
    is_over = threading.Event()

    def babble():
        while not is_over.is_set():
            babbler.socket.sendall(b"STATUS\n" * 1000)
        babbler.socket.shutdown(socket.SHUT_WR)

    def discard_replies():
        while babbler.socket.recv(1 << 20):
            pass

    with ThreadPoolExecutor() as pool:
        jobs = [pool.submit(babble), pool.submit(discard_replies)]
        try:
            north.run(f"TAKE {north.turn}", f"LIVE {north.turn + 1} north takeover")
            for _ in range(3 * HEARTBEAT_SECONDS):  # These outlast the timeout.
                time.sleep(0.5)
                last_heartbeat = time.monotonic()
                north.run(f"HEARTBEAT {north.turn + 1}")

            north.expect(f"LIVE {north.turn + 2} automation silence")
            expect_timeout_since(last_heartbeat, HEARTBEAT_SECONDS)
        finally:
            is_over.set()
        for job in jobs:
            job.result()


def strangers_who_fill_the_server_lock_nobody_out():
    automation = Client("automation")
    strangers = []
    for _ in range(2 * FEW_FILES):
        strangers.append(connect())
        strangers[-1].sendall(b"HEL")

    switch_often(Client("north"), 2, [automation])
    turned_away, _, _ = select.select(strangers, [], [], 30)
    goodbyes = set()
    for stranger in turned_away:
        with suppress(ConnectionResetError):  # In a rush, the listener resets some without a word.
            goodbyes.add(stranger.recv(100))
    assert goodbyes == {b"BYE full\n"}, goodbyes


def main():
    with running_server(NAMES, *OPTIONS):
        north = Client("north")
        many_clients_hear_every_switch(north)
        the_longest_line_is_read_and_a_longer_one_is_not()
        a_client_that_stops_reading_holds_nobody_up(north)
        a_client_that_never_stops_sending_holds_nobody_up()

    for crowd_size in [1, 40, len(LISTENERS)]:
        with running_server(NAMES, *OPTIONS):
            a_crowd_that_stops_reading_changes_nothing_for_the_others(crowd_of(crowd_size))

    with running_server(NAMES, *OPTIONS, variables={"STET_MEMORY": "32M"}):
        crowd = crowd_that_nearly_fills_the_server()
        a_crowd_that_stops_reading_changes_nothing_for_the_others(crowd)

    with running_server(NAMES, *OPTIONS, max_files=FEW_FILES):
        strangers_who_fill_the_server_lock_nobody_out()


main()
