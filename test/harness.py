"""Starts the built server and talks to it, for the scripts beside this file.

The test runner starts each script in an empty folder, and sets PROGRAM and PORT.
"""
import contextlib
import os
import re
import resource
import socket
import subprocess
import threading

PORT = int(os.environ["PORT"])
MAX_LINE = 4096
MAX_CLIENTS = 2048
MEMBERS = ["ann", "bob"] + [f"member{n}" for n in range(70)]


def token(member):
    return f"{member}-0123456789abcdef"


def launch(data, port=PORT, max_files=None, **settings):
    """Starts a server. A port or a setting that's None is left out."""

    def limit_files():
        resource.setrlimit(resource.RLIMIT_NOFILE, (max_files, max_files))

    tokens = ",".join(f"{member}:{token(member)}" for member in MEMBERS)
    variables = {**os.environ, "TOKENS": tokens, **settings}
    listen = [] if port is None else ["--listen", f"127.0.0.1:{port}"]
    with open("server.log", "a") as log:
        return subprocess.Popen(
            [os.environ["PROGRAM"], *listen, "--data", data],
            env={name: value for name, value in variables.items() if value is not None},
            stdout=subprocess.PIPE,
            stderr=log,
            preexec_fn=limit_files if max_files else None,
        )


@contextlib.contextmanager
def running(data, **options):
    """Starts a server on this data folder, and kills it at the end unless it has stopped."""
    server = launch(data, **options)
    try:
        assert server.stdout.readline().startswith(b"listening on "), open("server.log").read()
        yield server
    finally:
        server.kill()
        server.wait()


def stop_cleanly(server):
    server.terminate()
    assert server.wait(timeout=30) == 0


def connect():
    return socket.create_connection(("127.0.0.1", PORT), timeout=60)


class Client:
    def __init__(self, member):
        self.socket = connect()
        self.reader = self.socket.makefile("rb")
        assert self.ask(f"HELLO {token(member)}") == f"OK {member}"

    def line(self):
        line = self.reader.readline().decode()
        if not line.endswith("\n"):
            raise ConnectionError("the server hung up")
        return line.removesuffix("\n")

    def reply(self):
        while (line := self.line()).startswith("POSTED "):
            pass
        return line

    def ask(self, command):
        self.socket.sendall(f"{command}\n".encode())
        return self.line()

    def mark(self):
        reply = self.ask("MARK")
        assert re.fullmatch("OK [0-9a-f]{16}", reply), reply
        return reply.removeprefix("OK ")

    def send_in_background(self, commands):
        def send():
            try:
                self.socket.sendall("".join(f"{command}\n" for command in commands).encode())
            except OSError:
                pass  # The server was killed, which the reader notices too.

        threading.Thread(target=send, daemon=True).start()


def sign_in_crowd(count):
    """Returns this many clients, which are spread over the members other than Ann and Bob."""
    return [Client(MEMBERS[2 + n % 70]) for n in range(count)]


def allow_crowds():
    """Lets this script, and the servers that it starts, have a descriptor for each connection."""
    _, max_files = resource.getrlimit(resource.RLIMIT_NOFILE)
    resource.setrlimit(resource.RLIMIT_NOFILE, (min(max_files, 8192), max_files))
