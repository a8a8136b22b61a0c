#!/usr/bin/env python3
"""Has the built server run out of memory in a command, with a very heavy territory and 1 GB."""
from largest import MOST_RUNS, Client, running_server

ROW = [f"b{n}" for n in range(4_000)]


def in_parts(client, request, blocks=ROW):
    for start in range(0, len(blocks), 50):
        client.run(f"{request} {','.join(blocks[start:start + 50])}")


def short_of_memory():
    sue = Client()
    for name, previous in zip(ROW, ["-", *ROW]):
        sue.run(f"BLOCK {name} 0 {MOST_RUNS} {previous}")
    ann = Client(sue.run("HIRE ann"))
    in_parts(sue, "MOVE pool ann")

    assert sue.ask("DISMISS ann") == "ERR unavailable"
    sue.run("SHOW")
    assert sue.lines["territory", "ann"] == "working 4000 20000000 0 20000000"
    assert sue.revision == 4_081
    assert ann.ask("RESIGN") == "ERR unavailable"
    assert ann.ask("VISIT b0 1") == "OK"

    in_parts(sue, "MOVE ann pool")
    assert sue.ask("DISMISS ann") == "OK"


with running_server(STET_MEMORY="1G"):
    short_of_memory()
