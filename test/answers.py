#!/usr/bin/env python3
"""Checks the built server's answers against the formula in README.md, through the Python client."""
import itertools
import random

from support.server import Server
from slices import CallError

ARRAYS = {
    "line": ([2**31], [1000]),
    "heat": ([100000, 4096, 4096], [16, 64, 64]),
    "odd": ([13, 17, 11, 7], [5, 3, 11, 20]),
    "deep": ([128] * 4 + [256] * 4, [2, 3, 1, 2, 3, 1, 2, 3]),  # 8 axes and 2^60 elements
}
KINDS = ["sum", "min", "max", "argmin", "argmax"]


def position(name, point):
    at = 0
    for extent, index in zip(ARRAYS[name][0], point):
        at = at * extent + index
    return at


def value(name, point):
    mask = 2**64 - 1
    seed = 0xCBF29CE484222325
    for byte in name.encode():
        seed = (seed ^ byte) * 0x100000001B3 & mask
    z = (seed + position(name, point)) & mask
    z = (z ^ z >> 30) * 0xBF58476D1CE4E5B9 & mask
    z = (z ^ z >> 27) * 0x94D049BB133111EB & mask
    return ((z ^ z >> 31) + 2**31) % 2**32 - 2**31


def summary(kind, name, covered):
    values = [value(name, point) for point in covered]
    if kind in ("slice", "sum"):
        return sum(values)
    extreme = min(values) if kind.endswith("min") else max(values)
    return covered[values.index(extreme)] if kind.startswith("arg") else extreme


def expected(kind, name, ranges, axes):
    """Returns sorted (coordinates, value) pairs. A place is given as its coordinates."""
    groups = {}
    for point in itertools.product(*ranges):
        groups.setdefault(tuple(index for d, index in enumerate(point) if d not in axes), []).append(point)
    return sorted((key, summary(kind, name, covered)) for key, covered in groups.items())


def random_range(rng, extent, most):
    step = rng.choice([1, 1, 2, 7, 64, max(extent // 3, 1), 2**31])
    start = rng.choice([0, rng.randrange(extent), max(extent - most, 0), extent - 1])
    return range(start, min(start + step * rng.randint(1, most), extent), step)


def check_random_calls(server):
    rng = random.Random(1)
    clients = [server.connect() for _ in range(4)]
    calls = []
    for _ in range(800):
        name = rng.choice(list(ARRAYS))
        extents = ARRAYS[name][0]
        ranges = [random_range(rng, extent, int(6000 ** (1 / len(extents))) + 1) for extent in extents]
        words = [f"{r.start}:{r.stop}:{r.step}" for r in ranges]
        kind = rng.choice(["slice", "slice", *KINDS])
        client, window = rng.choice(clients), rng.choice([1, 10, 1000, 1 << 20])
        if kind == "slice":
            axes = []
            call = client.slice(name, *words, window=window)
        else:
            axes = rng.sample(range(len(extents)), rng.choice([1, rng.randint(1, len(extents))]))
            call = getattr(client, kind)(name, axes if len(axes) > 1 else axes[0], *words, window=window)
        calls.append((call, kind, name, ranges, axes))

    rng.shuffle(calls)
    for call, kind, name, ranges, axes in calls:
        wanted = expected(kind, name, ranges, axes)
        if rng.random() < 0.5:
            assert call.result() == [answer for _, answer in wanted], (kind, name, ranges, axes)
        if kind.startswith("arg"):
            wanted = [(key, position(name, place)) for key, place in wanted]
        cells = sorted(cell for piece in call.pieces() for cell in piece.cells())
        assert cells == wanted, (kind, name, ranges, axes)


def check_largest_calls(server):
    """The whole of the largest array starts at once, and can be canceled in full flow."""
    client = server.connect()
    total = client.sum("line", 0, ":")
    whole = client.slice("deep", *[":"] * 8, window=2**59)
    seen = set()
    try:
        for number, piece in enumerate(whole.pieces()):
            if number == 100:
                whole.cancel()
            if number <= 100:
                for point, element in piece.cells():
                    assert point not in seen and element == value("deep", point)
                    seen.add(point)
    except CallError as error:
        assert error.args == ("canceled",)
    assert whole.error and not total.is_over


def describe(name):
    return ":".join([name] + ["x".join(map(str, sides)) for sides in ARRAYS[name]])


with Server(*[f"--array={describe(name)}" for name in ARRAYS]) as running:
    check_random_calls(running)
    check_largest_calls(running)
