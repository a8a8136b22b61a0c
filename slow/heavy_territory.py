#!/usr/bin/env python3
"""Runs the built server with thousands of the largest blocks in one command.

This takes over a minute, so the gate doesn't run it. Set PROGRAM and PORT, and start it in an empty
folder.
"""
import sys
from pathlib import Path

sys.path.insert(0, str(Path(__file__).resolve().parent.parent / "test"))
from support.maps import HEAVY_ROW, MOST_RUNS, draw_heavy_row
from support.server import Client, running_server, snapshot
from support.timing import timed


def heavy_territory():
    with timed("add a row of 4,000 blocks with the most runs"):
        draw_heavy_row()

    sue = Client()
    ann, bo = Client(sue.run("HIRE ann")), Client(sue.run("HIRE bo"))
    sue.run("BLOCK edge 0 - b0")
    row = ",".join(HEAVY_ROW)

    # Every command that can rewrite many blocks, each with the whole row.
    for client, request in [
        (sue, f"MOVE pool ann {row}"),
        (sue, f"MOVE ann bo {row}"),
        (ann, f"RELEASE {row}"),
        (sue, f"MOVE bo ann {row} pool bo edge"),
        (sue, f"OVERRIDE bo {row}"),
        (sue, "DISMISS ann"),
        (sue, "ACCEPT 1"),
        (sue, "OVERRIDE ann *"),
        (bo, "RESIGN"),
        (sue, "HIRE cy"),
        (sue, "HIRE di"),
        (sue, "BALANCE 1"),
    ]:
        with timed(request[:20]):
            client.run(request)

    final = snapshot()
    assert final.lines["territory", "pool"] == "unassigned 4001 20000000 0 20000000"
    assert final.lines["block", "b0"] == f"pool - 0 {MOST_RUNS} b1,edge"
    assert ("proposal", "3") in final.lines  # The RESIGN skipped a number.
    return final


with running_server():
    before_kill = heavy_territory()

with timed("restart after those changes"), running_server():
    assert snapshot().lines == before_kill.lines
