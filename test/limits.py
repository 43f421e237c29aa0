#!/usr/bin/env python3
"""Checks the built server under low limits on its memory and descriptors, which a scene lacks."""
import contextlib
import signal
import socket

from harness import (
    MAX_CLIENTS, MEMBERS, PORT, Client, allow_crowds, connect, running, sign_in_crowd, token,
)


def check_file_limit(max_files):
    """Silent strangers can't use up the descriptors that members need."""
    with running(data="few-files", max_files=max_files):
        ann = Client("ann")
        strangers = [connect() for _ in range(max_files + 100)]
        crowd = sign_in_crowd(max_files // 2)
        for client in [ann] + crowd:
            assert client.ask("PING") == "OK"
        for stranger in strangers:
            stranger.close()


def connect_slowly():
    """On loopback, the kernel would otherwise hold megabytes of what the server sends."""
    link = socket.socket()
    link.setsockopt(socket.SOL_SOCKET, socket.SO_RCVBUF, 4096)
    link.setsockopt(socket.IPPROTO_TCP, socket.TCP_MAXSEG, 1200)
    link.settimeout(60)
    link.connect(("127.0.0.1", PORT))
    return link


def check_unread_replies():
    """A member who never reads their errors can't use up the memory that others' posts need."""
    with running(data="unread", STET_MEMORY="32M"):
        links = [connect_slowly() for _ in range(32)]
        for link in links:
            link.sendall(f"HELLO {token('bob')}".encode() + b"\n" * 60_000)
        for link in links:
            assert link.recv(1) == b"O"
        ann = Client("ann")
        assert ann.ask("JOIN tea") == "OK 0"
        assert (reply := ann.ask("POST tea hello")) == "OK 1", reply


def peak_memory(server):
    with open(f"/proc/{server.pid}/status") as status:
        return next(int(line.split()[1]) << 10 for line in status if line.startswith("VmHWM:"))


def check_crowd_memory(kind, connector, opening):
    """Whatever a crowd does with its connections, there's memory left for a member's post."""
    with running(data=f"crowd-{kind}", STET_MEMORY="32M") as server:
        ann = Client("ann")
        assert ann.ask("JOIN attic") == "OK 0"
        for id in range(1, 101):
            assert ann.ask(f"POST attic {'x' * 4000}") == f"OK {id}" and ann.line()
        links = [connector() for _ in range(MAX_CLIENTS - 1)]
        assert ann.ask("PING") == "OK"

        # The server is held up, as by a slow disk, and then finds that all of them have sent at once.
        server.send_signal(signal.SIGSTOP)
        for n, link in enumerate(links):
            link.setblocking(False)
            with contextlib.suppress(ConnectionError):  # The server had no room for this one.
                link.send(opening(MEMBERS[2 + n % 70]).encode())
        server.send_signal(signal.SIGCONT)

        for id in range(101, 121):
            assert (reply := ann.ask("POST attic hello")) == f"OK {id}", f"{kind}: {reply}"
            assert ann.line() == f"POSTED attic {id} ann hello"
        assert peak_memory(server) < 32 << 20, f"{kind}: {peak_memory(server)} bytes"
        for link in links:
            link.close()


CROWDS = [
    ("strangers", connect, lambda _: "x" * 150_000),
    ("resumes", connect_slowly, lambda member: f"HELLO {token(member)}\nJOIN attic\n"),
    ("errors", connect_slowly, lambda member: f"HELLO {token(member)}" + "\n" * 70_000),
]


def fill_memory(text, limit):
    """Posts until the server is full, and returns how many posts it took."""
    ann = Client("ann")
    assert ann.ask("JOIN attic") == "OK 0"
    posts = 0
    while not (reply := ann.ask(f"POST attic {text}")).startswith("ERR full "):
        posts += 1
        assert reply == f"OK {posts}" and ann.line() == f"POSTED attic {posts} ann {text}"
        assert posts * len(text) < 0.7 * limit, "nothing was refused at 70% of the limit"
    assert posts * len(text) > 0.5 * limit, f"it was full after only {posts} posts"
    return posts


def check_full_server(text, posts):
    ann = Client("ann")
    assert ann.ask("JOIN attic") == f"OK {posts}"
    for id in range(1, posts + 1):
        assert ann.line() == f"POSTED attic {id} ann {text}"
    assert ann.ask("POST attic refused").startswith("ERR full ")
    assert ann.ask("REPLY attic 1 refused").startswith("ERR full ")
    assert ann.ask("EDIT attic 1 refused").startswith("ERR full ")

    # The refusals used up no ids, and deleting makes room again.
    deletions = posts // 2
    for id in range(1, deletions + 1):
        assert ann.ask(f"DELETE attic {id}") == f"OK {posts + id}"
        assert ann.line() == f"DELETED attic {posts + id} {id}"
    assert ann.ask("POST attic room again") == f"OK {posts + deletions + 1}"


def check_memory_limit():
    text = "x" * 4000
    with running(data="small", STET_MEMORY="32M"):
        posts = fill_memory(text, 32 << 20)

    # With a lower limit it's well past full, so no buffer that's freed can let a post in.
    with running(data="small", STET_MEMORY="28M"):
        check_full_server(text, posts)


def check_numbers_when_full():
    with running(data="numbers", STET_MEMORY="32M"):
        ann = Client("ann")
        assert ann.ask("JOIN tea") == "OK 0"
        assert ann.ask("CANCEL tea laptop 5") == "OK canceled"
        for id in [1, 2]:
            assert ann.ask(f"ONCE phone {id} POST tea hi") == f"OK {id}" and ann.line()
        fill_memory("x" * 4000, 32 << 20)

    with running(data="numbers", STET_MEMORY="28M"):
        ann = Client("ann")
        assert ann.ask("JOIN tea 2") == "OK 2"
        assert ann.ask("ONCE phone 2 POST tea hi") == "OK 2 again"
        assert ann.ask("CANCEL tea phone 2") == "OK made 2"
        assert ann.ask("CANCEL tea laptop 5") == "OK canceled"
        assert ann.ask("ONCE laptop 5 POST tea c").startswith("ERR overtaken ")
        assert ann.ask("ONCE phone 3 POST tea c").startswith("ERR full ")
        assert ann.ask("CANCEL tea phone 3").startswith("ERR full ")
        assert ann.ask("ONCE phone 3 DELETE tea 1") == "OK 3"


def main():
    allow_crowds()
    for limit in [128, 256, 1024, MAX_CLIENTS]:
        check_file_limit(limit)
    check_unread_replies()
    for crowd in CROWDS:
        check_crowd_memory(*crowd)
    check_memory_limit()
    check_numbers_when_full()


main()
