#!/usr/bin/env python3
"""Has the built server dismiss a worker who has thousands of the largest blocks.

slow/heavy_territory.py tries the other commands on them.
"""
from support.maps import HEAVY_ROW, draw_heavy_row
from support.server import Client, running_server, snapshot
from support.timing import timed


def heavy_dismissal():
    with timed("add a row of 4,000 blocks with the most runs"):
        draw_heavy_row()

    sue = Client()
    sue.run("HIRE ann")
    with timed("move them to one worker"):
        assert sue.ask(f"MOVE pool ann {','.join(HEAVY_ROW)}") == "OK"
    with timed("dismiss that worker"):
        assert sue.ask("DISMISS ann") == "OK"

    # A new worker's snapshot has the totals without 100 MB of addresses.
    totals = snapshot(sue.run("HIRE bo")).lines
    assert totals["territory", "pool"] == "unassigned 4000 20000000 0 20000000"


with running_server():
    heavy_dismissal()
