"""Starts the built server, and talks to it.

The test runner sets PROGRAM and PORT, and starts each script in an empty folder.
"""
import os
import resource
import socket
import subprocess
from concurrent.futures import ThreadPoolExecutor
from contextlib import contextmanager, suppress

PORT = int(os.environ["PORT"])
TOKEN = "token-of-supervisor-sue"


@contextmanager
def server_process(port=PORT, data="data", max_files=None, **settings):
    """Starts a server, and kills it afterward. With no `data`, it chooses its own folder."""

    def limit_files():
        resource.setrlimit(resource.RLIMIT_NOFILE, (max_files, max_files))

    folder = ["--data", data] if data else []
    with subprocess.Popen(
        [os.environ["PROGRAM"], "--listen", f"127.0.0.1:{port}", *folder],
        env={**os.environ, "SUPERVISORS": f"sue:{TOKEN}", **settings},
        stdout=subprocess.PIPE,
        preexec_fn=limit_files if max_files else None,
    ) as server:
        try:
            yield server
        finally:
            server.kill()


@contextmanager
def running_server(**options):
    """As `server_process`, but waits until the server is listening."""
    with server_process(**options) as server:
        assert server.stdout.readline().startswith(b"listening")
        yield server


def allow_sockets(count):
    """Call this before starting the server, which inherits the limit."""
    soft, hard = resource.getrlimit(resource.RLIMIT_NOFILE)
    resource.setrlimit(resource.RLIMIT_NOFILE, (max(soft, 2 * count), hard))


class Client:
    """A connection, and the copy of the district that it has been sent.

    It signs in at once, unless `token` is None.
    """

    def __init__(self, token=TOKEN, timeout=120, receive_buffer=None):
        self.socket = socket.socket()
        if receive_buffer:
            self.socket.setsockopt(socket.SOL_SOCKET, socket.SO_RCVBUF, receive_buffer)
        self.socket.settimeout(timeout)
        self.socket.connect(("127.0.0.1", PORT))
        self.input = self.socket.makefile("r")
        self.lines, self.revision, self.resets = {}, None, 0
        if token:
            self.run(f"AUTH {token}")

    def ask(self, request):
        self.socket.sendall(f"{request}\n".encode())
        while (reply := self.read_line()) is None:
            pass
        return reply

    def run(self, request):
        reply = self.ask(request)
        assert reply.startswith("OK"), (request[:80], reply)
        return reply[3:]

    def read_line(self):
        """Returns a reply, or applies a line to the copy and returns None."""
        line = self.input.readline().rstrip("\n")
        assert line, "the server closed the connection"
        match line.split(" ", 2):
            case ["OK" | "ERR" | "BYE", *_]:
                return line
            case ["reset"]:
                self.lines, self.resets = {}, self.resets + 1
            case ["sync", revision]:
                self.revision = int(revision)
            case ["drop", kind, name]:
                self.lines.pop((kind, name), None)
            case [kind, name, rest]:
                self.lines[kind, name] = rest

    def catch_up(self, revision):
        while self.revision < revision:
            assert self.read_line() is None

    def send_unread(self, text):
        """Sends what fits without waiting, whether or not the server is still there."""
        self.socket.setblocking(False)
        with suppress(BlockingIOError, ConnectionError):
            self.socket.send(text.encode())


def sign_in_all(tokens):
    with ThreadPoolExecutor(50) as pool:
        return list(pool.map(Client, tokens))


def run_together(requests, connections=50):
    """Shares the requests among many supervisors, and returns the replies in no particular order."""

    def run_share(index):
        client = Client()
        return [client.run(request) for request in requests[index::connections]]

    with ThreadPoolExecutor(connections) as pool:
        return [reply for share in pool.map(run_share, range(connections)) for reply in share]


def snapshot(token=TOKEN):
    client = Client(token)
    client.run("SHOW")
    return client
