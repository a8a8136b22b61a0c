"""A crew that watches, and a backlog of visits for them to hear of."""
import selectors

from .maps import blocks_of
from .server import sign_in_all
from .timing import within


class Crew:
    """Reads what every watcher is sent. Their snapshots are too large to parse or to keep."""

    def __init__(self, tokens, revision):
        self.selector, self.received, self.start = selectors.DefaultSelector(), {}, revision
        for client in sign_in_all(tokens):
            phone = client.socket
            phone.sendall(b"WATCH\n")
            self.selector.register(phone, selectors.EVENT_READ)
            self.received[phone] = bytearray()
            self.read_until(phone, f"\nsync {revision}\nOK\n")
            self.received[phone] = bytearray()

    def read_until(self, phone, ending):
        while not self.received[phone].endswith(ending.encode()):
            ready = self.selector.select(120)
            assert ready, "the server has gone quiet"
            for key, _ in ready:
                piece = key.fileobj.recv(1 << 16)
                assert piece, "the server closed a connection"
                self.received[key.fileobj] += piece


def totals(visits):
    return f"territory w0 working 10 {600 - visits} 30 {630 - visits}"


def send_backlog(crew):
    sender, *others = crew.received
    visits = [(name, address) for name in blocks_of(0) for address in range(1, 21)]
    with within(5, "record 200 visits"):
        sender.sendall("".join(f"VISIT {name} {address}\n" for name, address in visits).encode())
        crew.read_until(sender, f"\nsync {crew.start + 200}\nOK\n")
    with within(5, "bring every mirror up to date"):
        for phone in others:
            crew.read_until(phone, f"{totals(200)}\nsync {crew.start + 200}\n")

    lines = iter(crew.received[sender].decode().splitlines())
    for done, (name, address) in enumerate(visits, 1):
        assert next(lines) == totals(done)
        assert next(lines).startswith(f"block {name} w0 w0 3 {address + 1}-60 ")
        assert [next(lines), next(lines)] == [f"sync {crew.start + done}", "OK"]
