#!/usr/bin/env python3
"""Has the built server dismiss a worker who has thousands of the largest blocks.

They take more than the 64 MiB that a store lets one change write by default.
slow/heavy_territory.py tries the other commands on them.
"""
from largest import MOST_RUNS
from support.server import Client, run_together, running_server, snapshot
from support.timing import timed

BLOCKS = 4_000


def neighbors(n):
    return ",".join(f"b{other}" for other in [n - 1, n + 1] if other < BLOCKS)


def heavy_dismissal():
    with timed("add a row of 4,000 blocks with the most runs"):
        run_together([f"BLOCK b{n} 0 {MOST_RUNS} -" for n in range(0, BLOCKS, 2)])
        run_together([f"BLOCK b{n} 0 {MOST_RUNS} {neighbors(n)}" for n in range(1, BLOCKS, 2)])

    sue = Client()
    sue.run("HIRE ann")
    with timed("move them to one worker"):
        assert sue.ask("MOVE pool ann " + ",".join(f"b{n}" for n in range(BLOCKS))) == "OK"
    with timed("dismiss that worker"):
        assert sue.ask("DISMISS ann") == "OK"

    # A new worker's snapshot has the totals without 100 MB of addresses.
    totals = snapshot(sue.run("HIRE bo")).lines
    assert totals["territory", "pool"] == "unassigned 4000 20000000 0 20000000"


with running_server():
    heavy_dismissal()
