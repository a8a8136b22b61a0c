#!/usr/bin/env python3
"""No small command gets slow as blocks pile up, whichever come between the departures."""
import random

from support.maps import WORKERS, blocks_of, set_up_crew
from support.server import Client, allow_sockets, running_server, sign_in_all
from support.timing import within


def leave(sue, phone, n, rng):
    """A worker's last visit and departure, and one more command that leaves the proposal alone."""
    blocks = blocks_of(n)
    phone.run(f"VISIT {rng.choice(blocks)} {rng.randint(1, 60)}")
    for client, request in rng.choice([
        [(phone, "RESIGN")],
        [(sue, f"DISMISS w{n}")],
        [(sue, f"DISMISS w{n}"), (phone, f"RELEASE {','.join(blocks)}")],
        [(sue, f"TOKEN w{n}"), (sue, f"DISMISS w{n}"), (sue, f"OVERRIDE w{n} *")],
        [(phone, "RESIGN"), (sue, f"HIRE new-{n}")],
    ]):
        client.run(request)

    request, reply = rng.choice([
        ("ACCEPT 0", "ERR stale proposal"),
        ("DECLINE 0", "ERR stale proposal"),
        (f"MOVE w{n} pool {blocks[0]}", f"ERR stale {blocks[0]}"),
        ("REMOVE nowhere", "ERR no_block nowhere"),
        ("UNLINK b0 b2", "ERR no_border"),
    ])
    assert sue.ask(request) == reply


allow_sockets(WORKERS)
with running_server():
    phones = sign_in_all(set_up_crew())
    supervisor, draws = Client(), random.Random(1)

    # This has over three times the commands of 5,000 plain dismissals, which may take 30 s.
    with within(90, "let 5,000 workers go, in any order and any way"):
        for worker in draws.sample(range(WORKERS), WORKERS):
            leave(supervisor, phones[worker], worker, draws)
