"""Prints how long a step takes, and fails one that takes too long."""
import signal
import time
from contextlib import contextmanager


@contextmanager
def timed(what):
    start = time.monotonic()
    yield
    print(f"{what}: {time.monotonic() - start:.2f} s", flush=True)


@contextmanager
def within(seconds, what):
    def give_up(*_):
        raise AssertionError(f"it took over {seconds} s to {what}")

    signal.signal(signal.SIGALRM, give_up)
    signal.alarm(seconds)
    with timed(what):
        yield
    signal.alarm(0)
