#!/usr/bin/env python3
"""Has a phone send its backlog of visits to the built server, while 2,000 workers watch.

slow/whole_crew_watching.py has all 5,000, whose snapshots take too long for the gate.
"""
import re
import selectors
from itertools import pairwise

from grid import WORKERS, blocks_of
from support.server import TOKEN, Client, allow_sockets, running_server, sign_in_all
from support.timing import within


class Crew:
    """Reads what every watcher is sent. Their snapshots are too large to parse or to keep."""

    def __init__(self, tokens, revision):
        self.selector, self.received, self.start = selectors.DefaultSelector(), {}, revision
        for client in sign_in_all(tokens):
            phone = client.socket
            phone.sendall(b"WATCH\n")
            self.selector.register(phone, selectors.EVENT_READ)
            self.received[phone] = bytearray()
            self.read_until(phone, f"\nsync {revision}\nOK\n")
            self.received[phone] = bytearray()

    def read_until(self, phone, ending):
        while not self.received[phone].endswith(ending.encode()):
            ready = self.selector.select(120)
            assert ready, "the server has gone quiet"
            for key, _ in ready:
                piece = key.fileobj.recv(1 << 16)
                assert piece, "the server closed a connection"
                self.received[key.fileobj] += piece


def totals(visits):
    return f"territory w0 working 10 {600 - visits} 30 {630 - visits}"


def send_backlog(crew):
    sender, *others = crew.received
    visits = [(name, address) for name in blocks_of(0) for address in range(1, 21)]
    with within(5, "record 200 visits"):
        sender.sendall("".join(f"VISIT {name} {address}\n" for name, address in visits).encode())
        crew.read_until(sender, f"\nsync {crew.start + 200}\nOK\n")
    with within(5, "bring every mirror up to date"):
        for phone in others:
            crew.read_until(phone, f"{totals(200)}\nsync {crew.start + 200}\n")

    lines = iter(crew.received[sender].decode().splitlines())
    for done, (name, address) in enumerate(visits, 1):
        assert next(lines) == totals(done)
        assert next(lines).startswith(f"block {name} w0 w0 3 {address + 1}-60 ")
        assert [next(lines), next(lines)] == [f"sync {crew.start + done}", "OK"]


def send_flood(crew):
    """So many commands in one update would take seconds to reach the last watcher."""
    desks = sign_in_all([TOKEN] * 50)
    for phone in crew.received:
        crew.received[phone] = bytearray(f"sync {crew.start + 200}\n".encode())
    for at, desk in enumerate(desks):
        desk.socket.sendall("".join(f"BLOCK d{at}-{n} 0 1 -\n" for n in range(100)).encode())
    for phone in crew.received:
        crew.read_until(phone, f"sync {crew.start + 5_200}\n")
        revisions = [int(found) for found in re.findall(rb"sync (\d+)", crew.received[phone])]
        assert max(later - earlier for earlier, later in pairwise(revisions)) <= 1_000, revisions


if __name__ == "__main__":
    allow_sockets(WORKERS)
    with running_server():
        sue, row = Client(), blocks_of(0)
        for block, previous in zip(row, ["-", *row]):
            sue.run(f"BLOCK {block} 3 1-60 {previous}")
        hired = [sue.run(f"HIRE w{n}") for n in range(2_000)]
        sue.run(f"MOVE pool w0 {','.join(row)}")
        watchers = Crew(hired, 2_011)
        send_backlog(watchers)
        send_flood(watchers)
