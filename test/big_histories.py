#!/usr/bin/env python3
"""Checks that histories too big for a scene come through kills of the built server."""
import concurrent.futures
import contextlib
import random
import re
import time

from harness import MAX_LINE, MEMBERS, Client, running


def check_resume_after_kill(confirmed=100_000):
    """A kill amid posts loses none that was confirmed, read back over connections that each drop."""

    def text(id):
        return str(id).ljust(4000 if id % 20 == 0 else 50, ".")

    with running(data="many-posts") as server:
        ann = Client("ann")
        mark = ann.mark()
        assert ann.ask("JOIN tea") == "OK 0"
        ann.send_in_background(f"POST tea {text(id)}" for id in range(1, confirmed + 20_001))
        while ann.line() != f"OK {confirmed}":
            assert server.poll() is None

    with running(data="many-posts"):
        seen, last = 0, confirmed
        while seen < last:
            bob = Client("bob")
            last = int(bob.ask(f"JOIN tea {seen} {mark}").removeprefix("OK "))
            assert last >= confirmed
            for seen in range(seen + 1, min(seen + 7001, last) + 1):
                assert bob.line() == f"POSTED tea {seen} ann {text(seen)}"
        assert bob.ask("POST tea after") == f"OK {last + 1}"
        assert Client("bob").ask(f"JOIN tea {last + 1} {mark}").startswith("ERR history_changed ")


def check_replies(count=100_000):
    """A chain of replies, some of them the longest, is whole after a replay and a checkpoint."""

    def words(id):
        space = MAX_LINE - len(f"REPLY tea {id - 1} ")
        return "🍵" * (space // 4) + "x" * (space % 4) if id % 50 < 2 else str(id)

    def posted(id):
        quote = words(id - 1)[:40] + ("..." if len(words(id - 1)) > 40 else "")
        return f"POSTED tea {id} ann [re {id - 1} ann: {quote}] {words(id)}"

    ids = range(2, count + 1)
    with running(data="replies"):
        ann = Client("ann")
        assert ann.ask("JOIN tea") == "OK 0"
        assert ann.ask(f"POST tea {words(1)}") == "OK 1"
        ann.send_in_background(f"REPLY tea {id - 1} {words(id)}" for id in ids)
        for id in ids:
            assert ann.reply() == f"OK {id}"
    for _ in range(2):
        with running(data="replies"):
            bob = Client("bob")
            assert bob.ask("JOIN tea 1") == f"OK {count}"
            for id in ids:
                assert bob.line() == posted(id)


def check_many_numbers(count=100_000):
    """Each number is still known after a replay of the log, and then of a checkpoint."""
    ids = range(1, count + 1)
    commands = [f"ONCE phone {2 * id} POST tea {id}" for id in ids]
    commands += [f"CANCEL tea {id:064} {1 << 56}" for id in ids]
    expected = [f"OK {id}" for id in ids] + ["OK canceled"] * count
    for _ in range(3):
        with running(data="many-numbers"):
            ann = Client("ann")
            assert ann.ask("JOIN tea").startswith("OK ")
            ann.send_in_background(commands)
            for wanted in expected:
                reply = ann.reply()
                assert (reply[:14] if reply.startswith("ERR ") else reply) == wanted, reply
        commands[count:] = [f"ONCE {id:064} {1 << 56} POST tea late" for id in ids]
        expected = [f"OK {id} again" for id in ids] + ["ERR overtaken "] * count


class Resender:
    """Posts under the numbers 1 to `count`, on connections that drop or are held up."""

    def __init__(self, member, count):
        self.member, self.count = member, count
        self.random = random.Random(member)
        self.ids = {}
        self.repeats = 0

    def run(self, deadline):
        held_up = []
        while len(self.ids) < self.count:
            assert time.monotonic() < deadline
            with contextlib.suppress(ConnectionError):  # The server was killed.
                if held_up and self.random.random() < 0.4:
                    self.deliver(*held_up.pop(0))
                    continue
                client = Client(self.member)
                assert client.ask("JOIN tea").startswith("OK ")
                first = len(self.ids) + 1
                numbers = range(first, min(first + self.random.randint(2, 20), self.count + 1))
                if len(held_up) < 5 and self.random.random() < 0.2:
                    held_up.append((client, numbers))
                else:
                    self.deliver(client, numbers)
                continue
            time.sleep(0.02)

    def deliver(self, client, numbers):
        """Sends all of the posts, and may hang up before it has read their replies."""
        with client.socket, client.reader:
            lines = (f"ONCE phone {number} POST tea {number}\n" for number in numbers)
            client.socket.sendall("".join(lines).encode())
            for number in numbers[: self.random.randint(0, 30)]:
                reply = client.reply()
                assert (found := re.fullmatch(r"OK (\d+)( again)?", reply)), reply
                assert self.ids.setdefault(number, int(found[1])) == int(found[1])
                self.repeats += found[2] is not None


def check_resends(count=1000):
    senders = [Resender(member, count) for member in MEMBERS[:4]]
    deadline = time.monotonic() + 120
    with concurrent.futures.ThreadPoolExecutor(len(senders)) as pool:
        runs = [pool.submit(sender.run, deadline) for sender in senders]
        for kill_at in range(400, 4 * count + 1, 400):
            with running(data="resends"):
                while sum(len(sender.ids) for sender in senders) < kill_at:
                    for run in concurrent.futures.wait(runs, timeout=0.002).done:
                        run.result()
        for run in runs:
            run.result()

    posts = {}
    for sender in senders:
        ids = [sender.ids[number] for number in range(1, count + 1)]
        assert ids == sorted(ids) and sender.repeats > 0
        posts |= {id: f"{sender.member} {number}" for number, id in sender.ids.items()}
    with running(data="resends"):
        bob = Client("bob")
        assert bob.ask("JOIN tea") == f"OK {4 * count}"
        for id in range(1, 4 * count + 1):
            assert bob.line() == f"POSTED tea {id} {posts[id]}"


def main():
    check_resume_after_kill()
    check_replies()
    check_many_numbers()
    check_resends()


main()
