#!/usr/bin/env python3
"""A worker signs in more often than the built server has room for, and closes nothing."""
import os
import sys
import time
from contextlib import suppress
from pathlib import Path

from support.server import TOKEN, Client, allow_sockets, running_server

MAX_FILES, SIGN_INS = 1_024, 1_200


def connect():
    return Client(token=None, timeout=60, receive_buffer=4_096)


def count_sockets(server):
    count = 0
    for file in Path(f"/proc/{server.pid}/fd").iterdir():
        with suppress(FileNotFoundError):
            count += os.readlink(file).startswith("socket:")
    return count


def flood(server):
    sue = connect()
    for request in [f"AUTH {TOKEN}", "BLOCK elm 4 1-20 -", "BLOCK oak 2 1-12 elm"]:
        sue.run(request)
    token = sue.run("HIRE ann")

    # Ash makes each of Ann's snapshots 24 KB, so that a few hundred fill a socket's buffers.
    addresses = ",".join(str(address) for address in range(1, 10_000, 2))
    for request in ["HIRE bo", f"BLOCK ash 1 {addresses} elm", "MOVE pool ann elm,ash pool bo oak"]:
        sue.run(request)
    others = count_sockets(server)

    phones, deaf_phones = [], []
    for n in range(SIGN_INS):
        phones.append(phone := connect())
        reply = phone.ask(f"AUTH {token}")
        if reply == "BYE full":  # A burst may come faster than connections close.
            continue
        assert reply == "OK worker ann", reply
        match n % 4:
            case 1:
                phone.run("WATCH")
            case 2:
                phone.send_unread("VISIT elm 1")
            case 3:
                phone.send_unread("SHOW\n" * (1_000 if n % 100 == 95 else 5))
                deaf_phones.append(phone)
        if n % 100 == 95:
            time.sleep(0.3)  # so that the server is stuck writing to that one

    deadline = time.monotonic() + 5
    while time.monotonic() < deadline - 0.1:
        for phone in deaf_phones:
            phone.send_unread("SHOW\n")
        time.sleep(0.05)
    still_open = count_sockets(server) - others

    afresh = connect()
    assert afresh.run(f"AUTH {TOKEN}") == "supervisor sue"
    afresh.run("TOKEN ann")
    assert still_open <= 4, f"the server still had {still_open} of Ann's connections open"


if not Path("/proc/self/fd").exists():
    Path(os.environ["SKIP_FILE"]).write_text("it needs /proc to count the server's sockets")
    sys.exit()

allow_sockets(SIGN_INS)
with running_server(data=None, max_files=MAX_FILES) as running:
    flood(running)
