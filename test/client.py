#!/usr/bin/env python3
"""Checks that the Python client stands up to what people do in a notebook."""
import os
import signal
import sys

here = os.path.dirname(os.path.abspath(__file__))
sys.path[:0] = [os.path.join(here, "../client"), os.path.join(here, "support")]
from server import Server


def check_interrupted_wait(server):
    """Stopping a cell that waits for one call mustn't cost another its pieces."""
    client = server.connect()
    planes = client.slice("heat", ":16", ":512", ":", window=2**30)
    endless = client.sum("fine", 0, ":")
    signal.signal(signal.SIGALRM, lambda *_: signal.raise_signal(signal.SIGINT))
    while not planes.is_over:
        try:
            signal.setitimer(signal.ITIMER_REAL, 0.002)
            endless.result()
        except KeyboardInterrupt:
            pass
        finally:
            signal.setitimer(signal.ITIMER_REAL, 0)
    endless.cancel()
    assert sum(len(piece.values) for piece in planes.pieces()) == 16 * 512 * 4096


signal.signal(signal.SIGINT, signal.default_int_handler)  # A background job starts with it ignored.
with Server("--array=heat:100000x4096x4096:16x64x64", "--array=fine:2147483648:1") as running:
    check_interrupted_wait(running)
