#!/usr/bin/env python3
"""Tries the built server on real sockets with connections that come in a rush or end oddly."""
import random
import resource
import signal
import socket
import threading
import time
from concurrent.futures import ThreadPoolExecutor
from contextlib import contextmanager

from harness import Client, connect, hello, running_server

STUDIOS = [f"studio-{index}" for index in range(100)]
NAMES = ["automation", "north", "south", "van", *STUDIOS]
MAX_FILES = 1024
STRANGER_COUNT = 1044


def read_until(connection, ending):
    received = b""
    while not received.endswith(ending):
        piece = connection.recv(4096)
        assert piece, (ending, received)
        received += piece
    return received


def the_last_connection_of_a_rush_stays(server):
    server.send_signal(signal.SIGSTOP)  # It then finds all the connections waiting at once.
    opened = [(name, connect()) for name in STUDIOS for _ in range(3)]
    for name, connection in random.Random(1).sample(opened, len(opened)):
        connection.sendall(hello(name))
    server.send_signal(signal.SIGCONT)

    latest = dict(opened)
    for name, connection in opened:
        if connection is not latest[name]:
            read_until(connection, b"BYE replaced\n")
    for connection in latest.values():
        connection.sendall(b"DANCE\n")
        read_until(connection, b"ERR bad_command\n")
    for _, connection in opened:
        connection.close()


def keep_strangers_connected(first, more, is_over):
    """Each sends `first`, and then `more` every 50 ms. One that's cut off connects again."""
    strangers = []
    while not is_over.wait(0.05):
        while len(strangers) < STRANGER_COUNT:
            strangers.append([connect(), first])
        for stranger in list(strangers):
            connection, unsent = stranger
            try:
                connection.sendall(unsent)
                stranger[1] = more
            except ConnectionError:
                connection.close()
                strangers.remove(stranger)
    for connection, _ in strangers:
        connection.close()


@contextmanager
def flood_of_strangers(first, more):
    is_over = threading.Event()
    with ThreadPoolExecutor() as pool:
        job = pool.submit(keep_strangers_connected, first, more, is_over)
        try:
            time.sleep(1)
            yield
        finally:
            is_over.set()
        job.result()


def expect_goodbye(line, reason):
    with connect() as client:
        client.sendall(line)
        assert client.makefile().read() == f"BYE {reason}\n"


def refused_strangers_lock_nobody_out(first, more):
    north = Client("north")
    turn = north.turn + 1
    north.run(f"TAKE {turn - 1}", f"LIVE {turn} north takeover")
    with flood_of_strangers(first, more):
        for _ in range(5):
            north.close()
            started = time.monotonic()
            north = Client("north")
            assert time.monotonic() - started < 2
            assert north.live_notice == f"LIVE {turn} north takeover", north.live_notice
            north.run(f"HEARTBEAT {turn}")
            expect_goodbye(b"wrong\n", "hello_first")
            expect_goodbye(b"x" * 5000 + b"\n", "too_long")
            time.sleep(0.1)
    north.run(f"SIGNOFF {turn}", f"LIVE {turn + 1} automation signoff")
    north.close()


def only_a_whole_line_counts_before_a_half_close():
    north, south, van = Client("north"), Client("south"), Client("van")
    south.socket.sendall(f"TAKE {south.turn}".encode())
    south.socket.shutdown(socket.SHUT_WR)
    assert south.lines.read() == ""

    van.send(f"TAKE {van.turn}")
    van.socket.shutdown(socket.SHUT_WR)
    notice = f"LIVE {van.turn + 1} van takeover"
    assert van.lines.read() == f"{notice}\nOK\n"
    north.expect(notice)


def a_long_line_that_never_ends_barely_delays_a_shutdown(server):
    north = Client("north")
    with connect() as stranger:
        started = time.monotonic()
        stranger.sendall(b"x" * 2000)
        assert stranger.makefile().readline() == "BYE too_long\n"
        assert time.monotonic() - started < 1

        server.terminate()
        assert server.wait(3) == 0
        north.expect("BYE shutdown")


def main():
    _, most_files = resource.getrlimit(resource.RLIMIT_NOFILE)
    resource.setrlimit(resource.RLIMIT_NOFILE, (2 * STRANGER_COUNT, most_files))
    with running_server(NAMES, max_files=MAX_FILES) as server:
        for _ in range(5):
            the_last_connection_of_a_rush_stays(server)
        expect_goodbye(b"x" * 20_000_000 + b"\n", "too_long")  # The system can't buffer this.
        for first in [b"wrong\n", hello("nobody"), b"x" * 2000 + b"\n", b"GET / HTTP/1.1\r\n"]:
            refused_strangers_lock_nobody_out(first, b"more\n")
        refused_strangers_lock_nobody_out(b"x" * 2000, b"the line never ends")

    with running_server(NAMES):
        only_a_whole_line_counts_before_a_half_close()

    with running_server(NAMES) as server:
        a_long_line_that_never_ends_barely_delays_a_shutdown(server)


main()
