#!/usr/bin/env python3
"""Checks the built server for what a simulation can't show: real sockets, signals, sizes and memory."""
import concurrent.futures
import contextlib
import os
import random
import re
import resource
import signal
import socket
import time

from harness import MAX_CLIENTS, MAX_LINE, MEMBERS, PORT, Client, connect, launch, running, stop_cleanly, token


def check_line_limit():
    with running(data="long-lines"):
        ann = Client("ann")
        assert ann.ask("JOIN long") == "OK 0"
        longest = "POST long ".ljust(MAX_LINE, "x")
        assert ann.ask(longest + "x").startswith("ERR too_long ")
        assert ann.ask(longest + "x" * 50_000_000).startswith("ERR too_long ")
        assert ann.ask(longest) == "OK 1"
        assert ann.line() == "POSTED long 1 ann " + longest.removeprefix("POST long ")


def check_replies(count=100_000):
    """A chain of replies, some of them the longest, is whole after a replay and a checkpoint."""

    def words(id):
        space = MAX_LINE - len(f"REPLY tea {id - 1} ")
        return "🍵" * (space // 4) + "x" * (space % 4) if id % 50 < 2 else str(id)

    def posted(id):
        quote = words(id - 1)[:40] + ("..." if len(words(id - 1)) > 40 else "")
        return f"POSTED tea {id} ann [re {id - 1} ann: {quote}] {words(id)}"

    ids = range(2, count + 1)
    with running(data="replies"):
        ann = Client("ann")
        assert ann.ask("JOIN tea") == "OK 0"
        assert ann.ask(f"POST tea {words(1)}") == "OK 1"
        ann.send_in_background(f"REPLY tea {id - 1} {words(id)}" for id in ids)
        for id in ids:
            assert ann.reply() == f"OK {id}"
    for _ in range(2):
        with running(data="replies"):
            bob = Client("bob")
            assert bob.ask("JOIN tea 1") == f"OK {count}"
            for id in ids:
                assert bob.line() == posted(id)


def check_resume_after_kill(confirmed=100_000):
    """A kill amid posts loses none that was confirmed, read back over connections that each drop."""

    def text(id):
        return str(id).ljust(4000 if id % 20 == 0 else 50, ".")

    with running(data="many-posts") as server:
        ann = Client("ann")
        mark = ann.mark()
        assert ann.ask("JOIN tea") == "OK 0"
        ann.send_in_background(f"POST tea {text(id)}" for id in range(1, confirmed + 20_001))
        while ann.line() != f"OK {confirmed}":
            assert server.poll() is None

    with running(data="many-posts"):
        seen, last = 0, confirmed
        while seen < last:
            bob = Client("bob")
            last = int(bob.ask(f"JOIN tea {seen} {mark}").removeprefix("OK "))
            assert last >= confirmed
            for seen in range(seen + 1, min(seen + 7001, last) + 1):
                assert bob.line() == f"POSTED tea {seen} ann {text(seen)}"
        assert bob.ask("POST tea after") == f"OK {last + 1}"
        assert Client("bob").ask(f"JOIN tea {last + 1} {mark}").startswith("ERR history_changed ")


@contextlib.contextmanager
def logging_to(lines):
    """Runs a server and stops it cleanly, and then adds what it logged to `lines`."""
    with running(data="floods") as server, open("server.log") as log:
        log.seek(0, os.SEEK_END)
        yield
        stop_cleanly(server)
        lines += log.read().splitlines()


def check_share(lines, count_line, expected, began):
    """At most 1,000 of a caller's lines were logged in each minute, and the rest were counted."""
    counts = [int(line.removeprefix(count_line)) for line in lines if line.startswith(count_line)]
    logged = len(lines) - len(counts)
    assert logged <= 1000 * (2 + (time.monotonic() - began) // 60), logged
    assert logged + sum(counts) == expected, (logged, counts)


def check_log_floods():
    anns_count = 'warn: left lines out of the log member="ann" count='
    lines, began = [], time.monotonic()
    with logging_to(lines):
        ann = Client("ann")
        ann.send_in_background([""] * 100_000)
        for n in range(100_000):
            assert ann.line().startswith("ERR empty_line ")
            if n == 50_000:
                assert Client("bob").ask("JOIN tea") == "OK 0"
        ann.socket.shutdown(socket.SHUT_WR)
    check_share([line for line in lines if '"ann"' in line], anns_count, 100_001, began)
    assert len([line for line in lines if '"bob"' in line]) == 2

    lines, began = [], time.monotonic()
    with logging_to(lines):
        for _ in range(10_000):
            with connect() as link:
                link.sendall(b"\n")
                assert link.makefile("rb").read().startswith(b"ERR empty_line ")
        for _ in range(5000):
            with connect() as link:
                link.sendall(f"HELLO {token('ann')}\nJOIN tea\nLEAVE tea\n".encode())
                link.shutdown(socket.SHUT_WR)
                assert link.makefile("rb").read() == b"OK ann\nOK 0\nOK\n"
    check_share([line for line in lines if '"ann"' in line], anns_count, 15_000, began)
    strangers_count = "warn: left lines out of the log source=strangers count="
    check_share([line for line in lines if '"ann"' not in line], strangers_count, 10_000, began)


def check_token_sizes():
    for size in [15, MAX_LINE - 5]:
        server = launch(PORT, data="tokens", TOKENS=f"ann:{'x' * size}")
        assert server.stdout.readline() == b"" and server.wait(timeout=60) == 2
    for size in [16, MAX_LINE - 6]:
        with running(data="tokens", TOKENS=f"ann:{'x' * size}"), connect() as link:
            link.sendall(f"HELLO {'x' * size}\n".encode())
            assert link.makefile("rb").readline() == b"OK ann\n"


def check_data_in_use():
    with running(data="in-use"):
        assert launch(PORT + 1, "in-use").wait(timeout=60) == 3, "a second server opened the data"
        ann = Client("ann")
        assert ann.ask("JOIN tea") == "OK 0" and ann.ask("POST tea hi") == "OK 1"


def sign_in_crowd(count):
    """Returns this many clients, which are spread over the members other than Ann and Bob."""
    return [Client(MEMBERS[2 + n % 70]) for n in range(count)]


def check_crowd():
    """Members take every place from strangers, and a post reaches them all."""
    with running(data="crowd"):
        strangers = [connect() for _ in range(MAX_CLIENTS + 200)]
        crowd = sign_in_crowd(MAX_CLIENTS)
        for client in crowd:
            assert client.ask("JOIN hall") == "OK 0"
        assert crowd[0].ask("POST hall hello") == "OK 1"
        for client in crowd:
            assert client.line() == "POSTED hall 1 member0 hello"
        for stranger in strangers:
            stranger.close()


def check_shutdown():
    """SIGTERM stops a full server cleanly, and every client is told."""
    with running(data="shutdown") as server:
        crowd = sign_in_crowd(MAX_CLIENTS)
        for client in crowd:
            assert client.ask("JOIN hall") == "OK 0"
        server.terminate()
        for client in crowd:
            assert client.line() == "BYE shutdown"
        assert server.wait(timeout=30) == 0


def check_file_limit(max_files):
    """Silent strangers can't use up the descriptors that members need."""
    with running(data="few-files", max_files=max_files):
        ann = Client("ann")
        strangers = [connect() for _ in range(max_files + 100)]
        crowd = sign_in_crowd(max_files // 2)
        for client in [ann] + crowd:
            assert client.ask("PING") == "OK"
        for stranger in strangers:
            stranger.close()


def connect_slowly():
    """On loopback, the kernel would otherwise hold megabytes of what the server sends."""
    link = socket.socket()
    link.setsockopt(socket.SOL_SOCKET, socket.SO_RCVBUF, 4096)
    link.setsockopt(socket.IPPROTO_TCP, socket.TCP_MAXSEG, 1200)
    link.settimeout(60)
    link.connect(("127.0.0.1", PORT))
    return link


def check_unread_replies():
    """A member who never reads their errors can't use up the memory that others' posts need."""
    with running(data="unread", STET_MEMORY="32M"):
        links = [connect_slowly() for _ in range(32)]
        for link in links:
            link.sendall(f"HELLO {token('bob')}".encode() + b"\n" * 60_000)
        for link in links:
            assert link.recv(1) == b"O"
        ann = Client("ann")
        assert ann.ask("JOIN tea") == "OK 0"
        assert (reply := ann.ask("POST tea hello")) == "OK 1", reply


def peak_memory(server):
    with open(f"/proc/{server.pid}/status") as status:
        return next(int(line.split()[1]) << 10 for line in status if line.startswith("VmHWM:"))


def check_crowd_memory(kind, connector, opening):
    """Whatever a crowd does with its connections, there's memory left for a member's post."""
    with running(data=f"crowd-{kind}", STET_MEMORY="32M") as server:
        ann = Client("ann")
        assert ann.ask("JOIN attic") == "OK 0"
        for id in range(1, 101):
            assert ann.ask(f"POST attic {'x' * 4000}") == f"OK {id}" and ann.line()
        links = [connector() for _ in range(MAX_CLIENTS - 1)]
        assert ann.ask("PING") == "OK"

        # The server is held up, as by a slow disk, and then finds that all of them have sent at once.
        server.send_signal(signal.SIGSTOP)
        for n, link in enumerate(links):
            link.setblocking(False)
            with contextlib.suppress(ConnectionError):  # The server had no room for this one.
                link.send(opening(MEMBERS[2 + n % 70]).encode())
        server.send_signal(signal.SIGCONT)

        for id in range(101, 121):
            assert (reply := ann.ask("POST attic hello")) == f"OK {id}", f"{kind}: {reply}"
            assert ann.line() == f"POSTED attic {id} ann hello"
        assert peak_memory(server) < 32 << 20, f"{kind}: {peak_memory(server)} bytes"
        for link in links:
            link.close()


CROWDS = [
    ("strangers", connect, lambda _: "x" * 150_000),
    ("resumes", connect_slowly, lambda member: f"HELLO {token(member)}\nJOIN attic\n"),
    ("errors", connect_slowly, lambda member: f"HELLO {token(member)}" + "\n" * 70_000),
]


def fill_memory(text, limit):
    """Posts until the server is full, and returns how many posts it took."""
    ann = Client("ann")
    assert ann.ask("JOIN attic") == "OK 0"
    posts = 0
    while not (reply := ann.ask(f"POST attic {text}")).startswith("ERR full "):
        posts += 1
        assert reply == f"OK {posts}" and ann.line() == f"POSTED attic {posts} ann {text}"
        assert posts * len(text) < 0.7 * limit, "nothing was refused at 70% of the limit"
    assert posts * len(text) > 0.5 * limit, f"it was full after only {posts} posts"
    return posts


def check_full_server(text, posts):
    ann = Client("ann")
    assert ann.ask("JOIN attic") == f"OK {posts}"
    for id in range(1, posts + 1):
        assert ann.line() == f"POSTED attic {id} ann {text}"
    assert ann.ask("POST attic refused").startswith("ERR full ")
    assert ann.ask("REPLY attic 1 refused").startswith("ERR full ")
    assert ann.ask("EDIT attic 1 refused").startswith("ERR full ")

    # The refusals used up no ids, and deleting makes room again.
    deletions = posts // 2
    for id in range(1, deletions + 1):
        assert ann.ask(f"DELETE attic {id}") == f"OK {posts + id}"
        assert ann.line() == f"DELETED attic {posts + id} {id}"
    assert ann.ask("POST attic room again") == f"OK {posts + deletions + 1}"


def check_memory_limit():
    text = "x" * 4000
    with running(data="small", STET_MEMORY="32M"):
        posts = fill_memory(text, 32 << 20)

    # With a lower limit it's well past full, so no buffer that's freed can let a post in.
    with running(data="small", STET_MEMORY="28M"):
        check_full_server(text, posts)


def check_numbers_when_full():
    with running(data="numbers", STET_MEMORY="32M"):
        ann = Client("ann")
        assert ann.ask("JOIN tea") == "OK 0"
        assert ann.ask("CANCEL tea laptop 5") == "OK canceled"
        for id in [1, 2]:
            assert ann.ask(f"ONCE phone {id} POST tea hi") == f"OK {id}" and ann.line()
        fill_memory("x" * 4000, 32 << 20)

    with running(data="numbers", STET_MEMORY="28M"):
        ann = Client("ann")
        assert ann.ask("JOIN tea 2") == "OK 2"
        assert ann.ask("ONCE phone 2 POST tea hi") == "OK 2 again"
        assert ann.ask("CANCEL tea phone 2") == "OK made 2"
        assert ann.ask("CANCEL tea laptop 5") == "OK canceled"
        assert ann.ask("ONCE laptop 5 POST tea c").startswith("ERR overtaken ")
        assert ann.ask("ONCE phone 3 POST tea c").startswith("ERR full ")
        assert ann.ask("CANCEL tea phone 3").startswith("ERR full ")
        assert ann.ask("ONCE phone 3 DELETE tea 1") == "OK 3"


def check_many_numbers(count=100_000):
    """Each number is still known after a replay of the log, and then of a checkpoint."""
    ids = range(1, count + 1)
    commands = [f"ONCE phone {2 * id} POST tea {id}" for id in ids]
    commands += [f"CANCEL tea {id:064} {1 << 56}" for id in ids]
    expected = [f"OK {id}" for id in ids] + ["OK canceled"] * count
    for _ in range(3):
        with running(data="many-numbers"):
            ann = Client("ann")
            assert ann.ask("JOIN tea").startswith("OK ")
            ann.send_in_background(commands)
            for wanted in expected:
                reply = ann.reply()
                assert (reply[:14] if reply.startswith("ERR ") else reply) == wanted, reply
        commands[count:] = [f"ONCE {id:064} {1 << 56} POST tea late" for id in ids]
        expected = [f"OK {id} again" for id in ids] + ["ERR overtaken "] * count


class Resender:
    """Posts under the numbers 1 to `count`, on connections that drop or are held up."""

    def __init__(self, member, count):
        self.member, self.count = member, count
        self.random = random.Random(member)
        self.ids = {}
        self.repeats = 0

    def run(self, deadline):
        held_up = []
        while len(self.ids) < self.count:
            assert time.monotonic() < deadline
            with contextlib.suppress(ConnectionError):  # The server was killed.
                if held_up and self.random.random() < 0.4:
                    self.deliver(*held_up.pop(0))
                    continue
                client = Client(self.member)
                assert client.ask("JOIN tea").startswith("OK ")
                first = len(self.ids) + 1
                numbers = range(first, min(first + self.random.randint(2, 20), self.count + 1))
                if len(held_up) < 5 and self.random.random() < 0.2:
                    held_up.append((client, numbers))
                else:
                    self.deliver(client, numbers)
                continue
            time.sleep(0.02)

    def deliver(self, client, numbers):
        """Sends all of the posts, and may hang up before it has read their replies."""
        with client.socket, client.reader:
            lines = (f"ONCE phone {number} POST tea {number}\n" for number in numbers)
            client.socket.sendall("".join(lines).encode())
            for number in numbers[: self.random.randint(0, 30)]:
                reply = client.reply()
                assert (found := re.fullmatch(r"OK (\d+)( again)?", reply)), reply
                assert self.ids.setdefault(number, int(found[1])) == int(found[1])
                self.repeats += found[2] is not None


def check_resends(count=1000):
    senders = [Resender(member, count) for member in MEMBERS[:4]]
    deadline = time.monotonic() + 120
    with concurrent.futures.ThreadPoolExecutor(len(senders)) as pool:
        runs = [pool.submit(sender.run, deadline) for sender in senders]
        for kill_at in range(400, 4 * count + 1, 400):
            with running(data="resends"):
                while sum(len(sender.ids) for sender in senders) < kill_at:
                    for run in concurrent.futures.wait(runs, timeout=0.002).done:
                        run.result()
        for run in runs:
            run.result()

    posts = {}
    for sender in senders:
        ids = [sender.ids[number] for number in range(1, count + 1)]
        assert ids == sorted(ids) and sender.repeats > 0
        posts |= {id: f"{sender.member} {number}" for number, id in sender.ids.items()}
    with running(data="resends"):
        bob = Client("bob")
        assert bob.ask("JOIN tea") == f"OK {4 * count}"
        for id in range(1, 4 * count + 1):
            assert bob.line() == f"POSTED tea {id} {posts[id]}"


def main():
    _, max_files = resource.getrlimit(resource.RLIMIT_NOFILE)
    resource.setrlimit(resource.RLIMIT_NOFILE, (min(max_files, 8192), max_files))
    check_token_sizes()
    check_log_floods()
    check_memory_limit()
    check_numbers_when_full()
    check_many_numbers()
    check_resends()
    check_replies()
    for limit in [128, 256, 1024, MAX_CLIENTS]:
        check_file_limit(limit)
    check_unread_replies()
    for crowd in CROWDS:
        check_crowd_memory(*crowd)
    check_data_in_use()
    check_line_limit()
    check_resume_after_kill()
    check_crowd()
    check_shutdown()


main()
