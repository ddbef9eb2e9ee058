#!/usr/bin/env python3
"""Checks the built server's answers against the formula in README.md, through the Python client."""
import itertools
import os
import random
import sys

sys.path[:0] = [os.path.join(os.path.dirname(os.path.abspath(__file__)), folder) for folder in ("../client", "support")]
from server import Server
from slices import CallError

ARRAYS = {
    "line": ([2**31], [1000]),
    "heat": ([100000, 4096, 4096], [16, 64, 64]),
    "odd": ([13, 17, 11, 7], [5, 3, 11, 20]),
    "deep": ([128] * 4 + [256] * 4, [2, 3, 1, 2, 3, 1, 2, 3]),  # 8 axes and 2^60 elements
}


def value(name, point):
    mask = 2**64 - 1
    seed = 0xCBF29CE484222325
    for byte in name.encode():
        seed = (seed ^ byte) * 0x100000001B3 & mask
    at = 0
    for extent, index in zip(ARRAYS[name][0], point):
        at = at * extent + index
    z = (seed + at) & mask
    z = (z ^ z >> 30) * 0xBF58476D1CE4E5B9 & mask
    z = (z ^ z >> 27) * 0x94D049BB133111EB & mask
    return ((z ^ z >> 31) + 2**31) % 2**32 - 2**31


def expected(name, ranges, axis):
    """Returns sorted (coordinates, value) pairs."""
    totals = {}
    for point in itertools.product(*ranges):
        key = point if axis is None else point[:axis] + point[axis + 1:]
        totals[key] = totals.get(key, 0) + value(name, point)
    return sorted(totals.items())


def random_range(rng, extent, most):
    step = rng.choice([1, 1, 2, 7, 64, max(extent // 3, 1), 2**31])
    start = rng.choice([0, rng.randrange(extent), max(extent - most, 0), extent - 1])
    return range(start, min(start + step * rng.randint(1, most), extent), step)


def check_random_calls(server):
    rng = random.Random(1)
    clients = [server.connect() for _ in range(3)]
    calls = []
    for _ in range(400):
        name = rng.choice(list(ARRAYS))
        extents = ARRAYS[name][0]
        ranges = [random_range(rng, extent, int(6000 ** (1 / len(extents))) + 1) for extent in extents]
        words = [f"{r.start}:{r.stop}:{r.step}" for r in ranges]
        axis = rng.choice([None, rng.randrange(len(extents))])
        client, window = rng.choice(clients), rng.choice([1, 10, 1000, 1 << 20])
        if axis is None:
            call = client.slice(name, *words, window=window)
        else:
            call = client.sum(name, axis, *words, window=window)
        calls.append((call, name, ranges, axis))

    rng.shuffle(calls)
    for call, name, ranges, axis in calls:
        cells = sorted(cell for piece in call.pieces() for cell in piece.cells())
        assert cells == expected(name, ranges, axis), (name, ranges, axis)


def check_largest_calls(server):
    """The whole of the largest array starts at once, and can be canceled in full flow."""
    client = server.connect()
    total = client.sum("line", 0, ":")
    whole = client.slice("deep", *[":"] * 8, window=2**59)
    seen = set()
    try:
        for number, piece in enumerate(whole.pieces()):
            if number == 100:
                whole.cancel()
            if number <= 100:
                for point, element in piece.cells():
                    assert point not in seen and element == value("deep", point)
                    seen.add(point)
    except CallError as error:
        assert error.args == ("canceled",)
    assert whole.error and not total.is_over


def describe(name):
    return ":".join([name] + ["x".join(map(str, sides)) for sides in ARRAYS[name]])


with Server(*[f"--array={describe(name)}" for name in ARRAYS]) as running:
    check_random_calls(running)
    check_largest_calls(running)
