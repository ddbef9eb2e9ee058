#!/usr/bin/env python3
"""Collects whole frames of 2048x2048 values, and checks the client's time and memory."""
import resource
import sys
import time

from support.server import HEAT, Server

FRAME = ":2048", ":2048"


def collect(call):
    """Returns the first and last values. It counts CPU time, which a busy machine doesn't stretch."""
    started = time.process_time()
    values = call.result()
    seconds = time.process_time() - started
    assert len(values) == 2048 * 2048 and seconds <= 3, seconds
    return values[0], values[-1]


# The arrays have the same name, and so the same values. Thin chunks give the most rows to copy.
for array in [HEAT, HEAT.replace("16x64x64", "2x2048x1")]:
    with Server(array) as server:
        client = server.connect()
        greatest = collect(client.max("heat", 0, ":2", *FRAME))
        least = collect(client.min("heat", 0, ":2", *FRAME))
        assert greatest == (1832589508, 252789805)
        assert collect(client.sum("heat", 0, ":2", *FRAME)) == (greatest[0] + least[0], greatest[1] + least[1])
        assert collect(client.slice("heat", 0, *FRAME))[0] == 1832589508

peak = resource.getrusage(resource.RUSAGE_SELF).ru_maxrss / (1 << 20 if sys.platform == "darwin" else 1 << 10)
print(f"the client's peak was {peak:.0f} MiB")
assert peak <= 400
