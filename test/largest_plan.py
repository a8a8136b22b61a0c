#!/usr/bin/env python3
"""Has the built server plan for 50,000 ordinary blocks and 5,000 workers, within ten seconds."""
import random

from support.maps import WORKERS, draw_grid, longest_name
from support.server import Client, run_together, running_server
from support.timing import timed, within


def plan_and_accept(sue, request):
    before = {name: rest.split()[0] for (kind, name), rest in sue.lines.items() if kind == "block"}
    with within(10, f"answer {request}"):
        number, moved, largest = sue.run(request).split()
    with timed("accept the plan"):
        sue.run(f"ACCEPT {number}")

    workloads = [rest.split()[-1] for (kind, _), rest in sue.lines.items() if kind == "territory"]
    assert sue.lines["territory", "pool"] == "unassigned 0 0 0 0"
    assert int(largest) == max(map(int, workloads))
    assert int(moved) == sum(sue.lines["block", name].split()[0] != before[name] for name in before)


def largest_plan():
    rng = random.Random(1)
    draw_grid(longest_name, lambda *_: f"2 1-{rng.randint(1, 300)}")
    run_together([f"HIRE worker-{n}" for n in range(WORKERS)])
    sue = Client()
    sue.run("WATCH")
    plan_and_accept(sue, "BALANCE 1 all")
    plan_and_accept(sue, "BALANCE 1")  # Twenty rounds leave more to do.


with running_server():
    largest_plan()
