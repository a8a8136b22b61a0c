#!/usr/bin/env python3
"""Has a phone send its backlog of visits to the built server, while all 5,000 workers watch.

This takes over a minute, so the gate doesn't run it. Set PROGRAM and PORT, and start it in an empty
folder.
"""
import sys
from pathlib import Path

sys.path.insert(0, str(Path(__file__).resolve().parent.parent / "test"))
from crew_watching import Crew, send_backlog
from grid import allow_a_socket_for_each_worker, set_up_grid
from largest import running_server

allow_a_socket_for_each_worker()
with running_server():
    send_backlog(Crew(set_up_grid(), 60_000))
