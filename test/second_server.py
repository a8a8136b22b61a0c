#!/usr/bin/env python3
"""A second server can't use the first one's data, and the first says goodbye as it shuts down."""
from support.server import PORT, Client, running_server, server_process

with running_server() as first:
    sue = Client()
    for name, neighbors in zip("abcdef", ["-", "a", "b", "a", "b,d", "c,e"]):
        sue.run(f"BLOCK {name} 2 1-8 {neighbors}")
    ann = Client(sue.run("HIRE ann"))
    sue.run("HIRE bo")
    sue.run("MOVE pool ann a,b,d,e pool bo c,f")
    ann.run("WATCH")

    with server_process(port=PORT + 1) as second:
        assert second.wait(60) == 3
    sue.run("SHOW")
    assert sue.revision == 9

    first.terminate()
    for client in [sue, ann]:
        assert client.input.read() == "BYE shutdown\n"
    assert first.wait(20) == 0
