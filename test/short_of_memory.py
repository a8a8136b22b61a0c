#!/usr/bin/env python3
"""Has the built server run out of memory in a command, with a very heavy territory."""
from support.maps import HEAVY_ROW, draw_heavy_row
from support.server import Client, running_server, snapshot


def in_parts(client, request):
    for start in range(0, len(HEAVY_ROW), 50):
        client.run(f"{request} {','.join(HEAVY_ROW[start:start + 50])}")


def dismiss_in_parts():
    """Returns Ann's token."""
    draw_heavy_row()
    sue = Client()
    token = sue.run("HIRE ann")
    ann = Client(token)
    in_parts(sue, "MOVE pool ann")

    assert sue.ask("DISMISS ann") == "ERR unavailable"
    sue.run("SHOW")
    assert sue.lines["territory", "ann"] == "working 4000 20000000 0 20000000"
    assert sue.revision == 4_081
    assert ann.ask("RESIGN") == "ERR unavailable"
    assert ann.ask("VISIT b0 1") == "OK"

    in_parts(sue, "MOVE ann pool")
    assert sue.ask("DISMISS ann") == "OK"
    return token


def every_large_command(sue, ann):
    """Ann holds the row, which is in the pool. Returns Bo's token, and what he last saw."""
    token = sue.run("HIRE bo")
    plan = sue.run("BALANCE 1 all").split()[0]
    bo = Client(token)
    bo.run("WATCH")
    before = dict(bo.lines), bo.revision
    row = ",".join(HEAVY_ROW)
    for client, request in [
        (sue, f"ACCEPT {plan}"),
        (sue, f"MOVE pool bo {row}"),
        (sue, f"OVERRIDE ann {row}"),
        (sue, "OVERRIDE ann *"),
        (ann, f"RELEASE {row}"),
    ]:
        assert client.ask(request) == "ERR unavailable", request[:20]
        bo.run("SHOW")
        assert (bo.lines, bo.revision) == before

    in_parts(sue, "OVERRIDE ann")
    bo.run("SHOW")
    assert ("territory", "ann") not in bo.lines
    return token, bo


with running_server(STET_MEMORY="1G"):
    anns_token = dismiss_in_parts()

# A restart frees the old rows that were kept for mirrors, so it takes a lower limit to run out.
with running_server(STET_MEMORY="600M"):
    bos_token, before_kill = every_large_command(Client(), Client(anns_token))

with running_server():
    after = snapshot(bos_token)
    assert (after.lines, after.revision) == (before_kill.lines, before_kill.revision)
