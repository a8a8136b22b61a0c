#!/usr/bin/env python3
"""Has a phone send its backlog of visits to the built server, while all 5,000 workers watch.

This takes over a minute, so the gate doesn't run it. Set PROGRAM and PORT, and start it in an empty
folder.
"""
import sys
from pathlib import Path

sys.path.insert(0, str(Path(__file__).resolve().parent.parent / "test"))
from support.maps import WORKERS, set_up_crew
from support.server import allow_sockets, running_server
from support.watchers import Crew, send_backlog

allow_sockets(WORKERS)
with running_server():
    send_backlog(Crew(set_up_crew(), 60_000))
