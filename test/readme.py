#!/usr/bin/env python3
"""Runs README.md's examples, and its shell steps for a backup and a restore, as they're written."""
import pathlib
import random
import re
import resource
import shutil
import signal
import socket
import subprocess

from harness import Client, connect, running, stop_cleanly

README = (pathlib.Path(__file__).resolve().parent.parent / "README.md").read_text()
SAMPLE_MARK = "5d1f0c9ab37e4862"


def indented_blocks(text):
    return re.findall(r"(?:^    .*\n)+", text, re.MULTILINE)


BACK_UP, RESTORE = indented_blocks(README.split("# Backing up and restoring\n")[1].split("\n#")[0])


def check_examples():
    """Plays the conversations in order, on a new connection at each HELLO, with this start's mark."""
    [tokens] = re.findall(r"TOKENS=(\S+) tmp/main --listen 127.0.0.1:7000 --data data\n", README)
    examples = [block for block in indented_blocks(README) if block.startswith("    > ")]
    assert examples
    with running(data="examples", TOKENS=tokens):
        mark = Client("ann").mark()
        for example in examples:
            if example.startswith("    > HELLO "):
                link = connect()
                reader = link.makefile("rb")
            for line in example.replace(SAMPLE_MARK, mark).splitlines(keepends=True):
                if line.startswith("    > "):
                    link.sendall(line.removeprefix("    > ").encode())
                else:
                    assert (got := reader.readline().decode()) == line.lstrip(), (got, line)
            link.sendall(b"PING\n")
            assert reader.readline() == b"OK\n", f"the server sent more than this:\n{example}"


def succeeds(commands, folder, room=None):
    """Runs commands in a folder. With `room`, a write fails once its file has that many bytes."""

    def limit_room():
        signal.signal(signal.SIGXFSZ, signal.SIG_IGN)
        resource.setrlimit(resource.RLIMIT_FSIZE, (room, room))

    shell = subprocess.run(
        ["sh", "-c", commands],
        cwd=folder,
        capture_output=True,
        preexec_fn=None if room is None else limit_room,
    )
    return shell.returncode == 0


def post_and_stop(data, text):
    """Starts the server, posts once, stops it cleanly, and returns its mark."""
    with running(data=data) as server:
        ann = Client("ann")
        mark = ann.mark()
        ann.socket.sendall(f"JOIN tea\nPOST tea {text}\n".encode())
        ann.socket.shutdown(socket.SHUT_WR)
        assert ann.reader.read().endswith(f" ann {text}\n".encode())
        stop_cleanly(server)
    return mark


def posts_in(data):
    """Returns the texts of Ann's posts in "tea"."""
    with running(data=data) as server:
        bob = Client("bob")
        ids = range(1, int(bob.ask("JOIN tea").removeprefix("OK ")) + 1)
        texts = [bob.line().removeprefix(f"POSTED tea {id} ann ") for id in ids]
        bob.socket.shutdown(socket.SHUT_WR)
        stop_cleanly(server)
    return texts


def check_latest_backup():
    for day in ["monday", "tuesday"]:
        post_and_stop("week/data", day)
        assert succeeds(BACK_UP, "week")
    post_and_stop("week/data", "wednesday")
    for _ in range(4):
        assert succeeds(RESTORE, "week")
        assert (posts := posts_in("week/data")) == ["monday", "tuesday"], posts
    kept = [posts_in(folder) for folder in pathlib.Path("week").glob("data?*")]
    assert len(kept) == 4 and ["monday", "tuesday", "wednesday"] in kept, kept


def check_failed_backup():
    post_and_stop("cramped/data", "monday")
    assert not succeeds(RESTORE, "cramped")
    assert posts_in("cramped/data") == ["monday"]
    assert succeeds(BACK_UP, "cramped")
    post_and_stop("cramped/data", "tuesday")
    assert not succeeds(BACK_UP, "cramped", room=100)
    assert succeeds(RESTORE, "cramped")
    assert posts_in("cramped/data") == ["monday"]


def check_marks_after_restore():
    first = post_and_stop("club/data", "kept")
    assert succeeds(BACK_UP, "club")
    lost = post_and_stop("club/data", "lost")
    assert succeeds(RESTORE, "club")
    assert post_and_stop("club/data", "new") not in [first, lost]
    with running(data="club/data"):
        bob = Client("bob")
        assert bob.ask(f"JOIN tea 2 {lost}").startswith("ERR history_changed ")
        assert bob.ask(f"JOIN tea 1 {first}") == "OK 2"
        assert bob.line() == "POSTED tea 2 ann new"


def check_restore_undoes_deletion():
    post_and_stop("undone/data", "oops")
    assert succeeds(BACK_UP, "undone")
    with running(data="undone/data") as server:
        mark = Client("bob").mark()
        ann = Client("ann")
        assert ann.ask("JOIN tea 1") == "OK 1" and ann.ask("DELETE tea 1") == "OK 2"
        ann.socket.shutdown(socket.SHUT_WR)
        stop_cleanly(server)
    assert succeeds(RESTORE, "undone")
    with running(data="undone/data"):
        bob = Client("bob")
        assert bob.ask(f"JOIN tea 2 {mark}").startswith("ERR history_changed ")
        assert bob.ask("JOIN tea") == "OK 1" and bob.line() == "POSTED tea 1 ann oops"


def files_in(folder):
    """Returns each file's bytes and mode, and the folder's own mode. None if there's no folder."""
    if not folder.is_dir():
        return None
    return {
        path.relative_to(folder): (path.is_file() and path.read_bytes(), path.stat().st_mode)
        for path in [folder, *folder.rglob("*")]
    }


def with_broken_programs(commands, first, last):
    """Makes these of the programs that the commands run fail, counting from 1 as they're run.

    If all fail from some point on, it's as if the shell had been killed there.
    """
    programs = {word for word in re.findall("[a-z]+", commands) if shutil.which(word)}
    wrappers = "".join(
        f'{name}() {{ is_working && command {name} "$@"; }}\n'
        for name in sorted(programs - {"false", "true"})
    )
    return f"""
        : > ../programs-run
        is_working() {{
          command echo >> ../programs-run
          [ $(command wc -l < ../programs-run) -lt {first} ] ||
            [ $(command wc -l < ../programs-run) -gt {last} ]
        }}
        {wrappers}{commands}"""


def check_drawn_backups(seed):
    """Whatever was done or failed before, a restore gives the last backup, and destroys nothing."""
    draw = random.Random(seed)
    folder = pathlib.Path(f"drawn-{seed}")
    data = folder / "data"
    folder.mkdir()

    def run(commands):
        """Returns whether the commands succeeded, and whether anything was done to stop them."""
        first = draw.randint(1, 7)
        fault = draw.choice(["none", "none", "no room", "error", "kill"])
        if fault in ["error", "kill"]:
            commands = with_broken_programs(commands, first, first if fault == "error" else 99)
        room = 500 * first if fault == "no room" else None
        return succeeds(commands, folder, room), fault != "none"

    backups = [None]  # What a restore may give. A backup can fail after it has taken effect.
    for _ in range(30):
        before = files_in(data)
        step = draw.choice(["change"] * 3 + ["back up"] * 3 + ["restore"] * 3 + ["lose"])
        if step in ["change", "lose"]:
            shutil.rmtree(data, ignore_errors=True)
        if step == "change":
            data.mkdir(mode=0o700)
            for name in draw.sample(["history.0", "history.1", "history.end"], draw.randint(1, 3)):
                (data / name).touch(mode=0o600)
                (data / name).write_bytes(draw.randbytes(draw.randint(0, 4000)))
        elif step == "back up":
            is_done, had_fault = run(BACK_UP)
            assert files_in(data) == before, f"{seed}: a backup changed the data"
            assert is_done == bool(before) or (had_fault and not is_done), f"{seed}: wrong status"
            if before:
                backups = [before] if is_done else backups + [before]
            for path in folder.glob("backup*"):
                assert path.stat().st_mode & 0o077 == 0, f"{seed}: others can read a backup"
        elif step == "restore":
            kept = [files_in(path) for path in folder.glob("data.before-restore*")] + [before]
            is_done, had_fault = run(RESTORE)
            after = files_in(data)
            if is_done:
                assert after and after in backups, f"{seed}: that isn't the last backup"
                backups = [after]
            elif had_fault:
                assert after in [before, None] + backups, f"{seed}: the data is partly restored"
            else:
                assert None in backups, f"{seed}: a backup can't be restored"
                assert after == before, f"{seed}: with no backup, the data was moved"
            now = [files_in(path) for path in folder.iterdir()]
            assert all(files in now for files in kept if files), f"{seed}: a folder was destroyed"


def main():
    check_examples()
    check_latest_backup()
    check_failed_backup()
    check_marks_after_restore()
    check_restore_undoes_deletion()
    for seed in range(20):
        check_drawn_backups(seed)


main()
