#!/usr/bin/env python3
"""Has the built server let a large crew go, quickly and without changing what's proposed."""
import shutil
import time
from concurrent.futures import ThreadPoolExecutor

from support.maps import WORKERS, blocks_of, draw_row, set_up_crew
from support.server import Client, allow_sockets, running_server, sign_in_all, snapshot
from support.timing import within


def proposals(client):
    return {number: rest for (kind, number), rest in client.lines.items() if kind == "proposal"}


def dismiss_everyone():
    with running_server():
        set_up_crew()
        sue = Client()
        with within(30, "dismiss 5,000 workers in turn"):
            for n in range(WORKERS):
                assert sue.ask(f"DISMISS w{n}") == "OK"

        sue.run("SHOW")
        assert sue.lines["territory", "pool"] == "unassigned 50000 3000000 150000 3150000"
        assert not proposals(sue) and sue.revision == 65_000


def resign_at_once():
    with ThreadPoolExecutor() as background, running_server():
        tokens = set_up_crew()
        sue, visitor = Client(), Client(tokens[1])
        sue.run("WATCH")
        leavers = dict(zip(range(0, 4_500, 3), sign_in_all(tokens[:4_500:3])))
        reading = background.submit(sue.catch_up, 61_501)
        for leaver in leavers.values():
            leaver.socket.sendall(b"RESIGN\n")
        time.sleep(0.5)
        with within(5, "record a visit behind 1,500 resignations"):
            assert visitor.ask("VISIT b10 1") == "OK"

        assert all(leaver.read_line() == "OK" for leaver in leavers.values())
        reading.result()
        assert sue.lines["territory", "pool"] == "unassigned 15000 900000 45000 945000"
        [(number, transfers)] = proposals(sue).items()
        proposed = ",".join(transfers.split()[2::3]).split(",")
        assert sorted(proposed) == sorted(name for n in leavers for name in blocks_of(n))
        assert sue.ask(f"ACCEPT {number}") == "OK"


def visit_before_anyone_looks():
    def row(first, last):
        return ",".join(sorted(f"r{n}" for n in range(first, last + 1)))

    with running_server():
        draw_row([f"r{n}" for n in range(2_002)], "0 1-10")
        sue = Client()
        ann, _, _ = (Client(sue.run(f"HIRE {name}")) for name in ["ann", "bo", "cy"])
        sue.run(f"MOVE pool ann r0 pool bo {row(1, 2_000)} pool cy r2001")
        sue.run("DISMISS bo")
        for address in range(1, 11):
            ann.run(f"VISIT r0 {address}")

        [(number, transfers)] = proposals(snapshot()).items()
        assert transfers == f"pool ann {row(1, 1_000)} pool cy {row(1_001, 2_000)}"

    with running_server():
        sue = snapshot()
        assert proposals(sue) == {number: transfers}
        assert sue.ask(f"ACCEPT {number}") == "OK"


allow_sockets(WORKERS)
for case in [visit_before_anyone_looks, resign_at_once, dismiss_everyone]:
    case()
    shutil.rmtree("data")
