#!/usr/bin/env python3
"""Runs the built server at its limits: 50,000 blocks, 5,000 workers and the longest lines."""
import socket

from support.maps import COLUMNS, MOST_RUNS, ROWS, WORKERS, draw_grid, is_white
from support.maps import longest_name as block
from support.server import TOKEN, Client, run_together, running_server, snapshot
from support.timing import timed


def row_of(row):
    return ",".join(block(row, column) for column in range(COLUMNS))


def largest_district():
    stalled = Client()
    stalled.run("WATCH")  # This client reads nothing more until the map is drawn.
    with timed("add 50,000 blocks"):
        draw_grid(block, lambda *square: "1000000 1-10000" if is_white(*square) else "5 1-40")
    sue = snapshot()
    stalled.catch_up(sue.revision)
    assert stalled.lines == sue.lines
    assert stalled.resets > 1, "the stalled client never fell out of the store's history"
    stalled.socket.shutdown(socket.SHUT_RDWR)
    assert sue.ask("BLOCK extra 0 - -") == "ERR full blocks"

    ann_token, bo_token = sue.run("HIRE ann"), sue.run("HIRE bo")
    with timed("hire 5,000 workers"):
        tokens = run_together([f"HIRE worker-{n}" for n in range(WORKERS - 2)])
    assert sue.ask("HIRE extra") == "ERR full workers"

    with timed("give one worker the whole map, in lines of almost 64 KB"):
        for first in range(0, ROWS, 7):
            rows = range(first, min(first + 7, ROWS))
            sue.run("MOVE pool ann " + ",".join(row_of(row) for row in rows))
    with timed("refuse to cut it in two"):
        assert sue.ask(f"MOVE ann bo {row_of(100)}") == "ERR split ann"
    corner = block(ROWS - 1, 0)
    with timed("remove one of a corner's borders, and refuse to remove the other"):
        sue.run(f"UNLINK {corner} {block(ROWS - 1, 1)}")
        assert sue.ask(f"UNLINK {corner} {block(ROWS - 2, 0)}") == "ERR split ann"
    sue.run(f"MOVE ann bo {row_of(0)}")

    ann, bo = Client(ann_token), Client(bo_token)
    ann.run(f"RELEASE {row_of(0)}")
    with timed("take three snapshots"):
        for client in [sue, ann, bo]:
            client.run("WATCH")
    assert ann.lines["territory", "ann"].startswith("working 49750 ")
    with timed("dismiss that worker"):
        sue.run("DISMISS ann")
    with timed("remove a border that the proposal can do without"):
        sue.run(f"UNLINK {block(100, 0)} {block(100, 1)}")
    with timed("accept the proposal"):
        sue.run("ACCEPT 1")
    with timed("override the handover"):
        sue.run("OVERRIDE ann *")
    work = 25_000 * (10_000 + 1_000_000) + 25_000 * (40 + 5)
    assert sue.lines["territory", "bo"] == f"working 50000 251000000 25000125000 {work}"

    # The most runs that one block can have.
    sue.run(f"MOVE bo pool {block(0, 0)}")
    bo.run(f"RELEASE {block(0, 0)}")
    sue.run(f"REMOVE {block(0, 0)}")
    sue.run(f"BLOCK {block(0, 0)} 0 {MOST_RUNS} {block(0, 1)}")
    sue.run(f"MOVE pool bo {block(0, 0)}")

    watchers = [Client(token) for token in tokens[:300]]
    for watcher in watchers:
        watcher.run("WATCH")
    with timed("record 200 visits, one at a time, while 300 workers watch"):
        for address in range(1, 400, 2):
            bo.run(f"VISIT {block(0, 0)} {address}")

    final = snapshot()
    for client, token in [(sue, TOKEN), (bo, bo_token), (watchers[0], tokens[0])]:
        client.catch_up(final.revision)
        assert client.lines == snapshot(token).lines
    return final


with running_server():
    before_kill = largest_district()

with timed("restart after a kill, and shut down"), running_server() as restarted:
    assert snapshot().lines == before_kill.lines
    restarted.terminate()
    assert restarted.wait(20) == 0
