#!/usr/bin/env python3
"""Has a phone send its backlog of visits to the built server, while 2,000 workers watch.

slow/whole_crew_watching.py has all 5,000, whose snapshots take too long for the gate.
"""
import re
from itertools import pairwise

from support.maps import WORKERS, blocks_of, draw_row
from support.server import TOKEN, Client, allow_sockets, running_server, sign_in_all
from support.watchers import Crew, send_backlog


def send_flood(crew):
    """So many commands in one update would take seconds to reach the last watcher."""
    desks = sign_in_all([TOKEN] * 50)
    for phone in crew.received:
        crew.received[phone] = bytearray(f"sync {crew.start + 200}\n".encode())
    for at, desk in enumerate(desks):
        desk.socket.sendall("".join(f"BLOCK d{at}-{n} 0 1 -\n" for n in range(100)).encode())
    for phone in crew.received:
        crew.read_until(phone, f"sync {crew.start + 5_200}\n")
        revisions = [int(found) for found in re.findall(rb"sync (\d+)", crew.received[phone])]
        assert max(later - earlier for earlier, later in pairwise(revisions)) <= 1_000, revisions


allow_sockets(WORKERS)
with running_server():
    sue, row = Client(), blocks_of(0)
    draw_row(row, "3 1-60")
    hired = [sue.run(f"HIRE w{n}") for n in range(2_000)]
    sue.run(f"MOVE pool w0 {','.join(row)}")
    watchers = Crew(hired, 2_011)
    send_backlog(watchers)
    send_flood(watchers)
