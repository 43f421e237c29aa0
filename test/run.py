#!/usr/bin/env python3
"""Checks the built server's exit codes, signals, real sockets and standard error."""
import contextlib
import os
import signal
import socket
import time

from harness import (
    MAX_CLIENTS, MAX_LINE, PORT, Client, allow_crowds, connect, launch, running, sign_in_crowd,
    stop_cleanly, token,
)


def refusal_to_start(data, **options):
    """Returns the exit code of a server that has to stop by itself, with no standard output."""
    server = launch(data, **options)
    try:
        assert server.communicate(timeout=60)[0] == b""
    finally:
        server.kill()
    return server.returncode


def check_token_sizes():
    for size in [15, MAX_LINE - 5]:
        assert refusal_to_start("tokens", TOKENS=f"ann:{'x' * size}") == 2
    for size in [16, MAX_LINE - 6]:
        with running(data="tokens", TOKENS=f"ann:{'x' * size}"), connect() as link:
            link.sendall(f"HELLO {'x' * size}\n".encode())
            assert link.makefile("rb").readline() == b"OK ann\n"


def check_data_in_use():
    with running(data="in-use"):
        assert refusal_to_start("in-use", port=PORT + 1) == 3, "a second server opened the data"
        ann = Client("ann")
        assert ann.ask("JOIN tea") == "OK 0" and ann.ask("POST tea hi") == "OK 1"


def check_failed_starts_and_sigint():
    """Servers that can't start leave a running one alone, and SIGINT stops that one cleanly."""
    # A shell's background job ignores SIGINT, and the server mustn't inherit that.
    signal.signal(signal.SIGINT, signal.default_int_handler)
    with running(data="first") as server:
        ann = Client("ann")
        assert ann.ask("JOIN tea") == "OK 0"
        assert ann.ask("POST tea hi") == "OK 1" and ann.line() == "POSTED tea 1 ann hi"
        assert refusal_to_start("second") == 1, "a second server took the same port"
        assert refusal_to_start("second", port=None) == 2
        assert refusal_to_start("second", port=PORT + 1, TOKENS=None) == 2
        assert ann.ask("PING") == "OK"
        server.send_signal(signal.SIGINT)
        assert ann.line() == "BYE shutdown"
        assert server.wait(timeout=30) == 0
    with running(data="first"):
        ann = Client("ann")
        assert ann.ask("JOIN tea") == "OK 1" and ann.line() == "POSTED tea 1 ann hi"


def check_shutdown():
    """SIGTERM stops a full server cleanly, and every client is told."""
    with running(data="shutdown") as server:
        crowd = sign_in_crowd(MAX_CLIENTS)
        for client in crowd:
            assert client.ask("JOIN hall") == "OK 0"
        server.terminate()
        for client in crowd:
            assert client.line() == "BYE shutdown"
        assert server.wait(timeout=30) == 0


def check_line_limit():
    with running(data="long-lines"):
        ann = Client("ann")
        assert ann.ask("JOIN long") == "OK 0"
        longest = "POST long ".ljust(MAX_LINE, "x")
        assert ann.ask(longest + "x").startswith("ERR too_long ")
        assert ann.ask(longest + "x" * 50_000_000).startswith("ERR too_long ")
        assert ann.ask(longest) == "OK 1"
        assert ann.line() == "POSTED long 1 ann " + longest.removeprefix("POST long ")


def check_crowd():
    """Members take every place from strangers, and a post reaches them all."""
    with running(data="crowd"):
        strangers = [connect() for _ in range(MAX_CLIENTS + 200)]
        crowd = sign_in_crowd(MAX_CLIENTS)
        for client in crowd:
            assert client.ask("JOIN hall") == "OK 0"
        assert crowd[0].ask("POST hall hello") == "OK 1"
        for client in crowd:
            assert client.line() == "POSTED hall 1 member0 hello"
        for stranger in strangers:
            stranger.close()


@contextlib.contextmanager
def logging_to(lines):
    """Runs a server and stops it cleanly, and then adds what it logged to `lines`."""
    with running(data="floods") as server, open("server.log") as log:
        log.seek(0, os.SEEK_END)
        yield
        stop_cleanly(server)
        lines += log.read().splitlines()


def check_share(lines, count_line, expected, began):
    """At most 1,000 of a caller's lines were logged in each minute, and the rest were counted."""
    counts = [int(line.removeprefix(count_line)) for line in lines if line.startswith(count_line)]
    logged = len(lines) - len(counts)
    assert logged <= 1000 * (2 + (time.monotonic() - began) // 60), logged
    assert logged + sum(counts) == expected, (logged, counts)


def check_log_floods():
    anns_count = 'warn: left lines out of the log member="ann" count='
    lines, began = [], time.monotonic()
    with logging_to(lines):
        ann = Client("ann")
        ann.send_in_background([""] * 100_000)
        for n in range(100_000):
            assert ann.line().startswith("ERR empty_line ")
            if n == 50_000:
                assert Client("bob").ask("JOIN tea") == "OK 0"
        ann.socket.shutdown(socket.SHUT_WR)
    check_share([line for line in lines if '"ann"' in line], anns_count, 100_001, began)
    assert len([line for line in lines if '"bob"' in line]) == 2

    lines, began = [], time.monotonic()
    with logging_to(lines):
        for _ in range(10_000):
            with connect() as link:
                link.sendall(b"\n")
                assert link.makefile("rb").read().startswith(b"ERR empty_line ")
        for _ in range(5000):
            with connect() as link:
                link.sendall(f"HELLO {token('ann')}\nJOIN tea\nLEAVE tea\n".encode())
                link.shutdown(socket.SHUT_WR)
                assert link.makefile("rb").read() == b"OK ann\nOK 0\nOK\n"
    check_share([line for line in lines if '"ann"' in line], anns_count, 15_000, began)
    strangers_count = "warn: left lines out of the log source=strangers count="
    check_share([line for line in lines if '"ann"' not in line], strangers_count, 10_000, began)


def main():
    allow_crowds()
    check_token_sizes()
    check_data_in_use()
    check_failed_starts_and_sigint()
    check_shutdown()
    check_line_limit()
    check_crowd()
    check_log_floods()


main()
