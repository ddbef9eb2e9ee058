#!/usr/bin/env python3
"""Checks that short summaries which don't fit in their connection's pool together wait for it, and
only for each other. Each is of a week of whole frames."""
import time

from support.checks import check_beside_stalled_calls
from support.server import DELAY, FRAMES, Server

FRAME = 1024 * 1024


def open_week(client, week, window=FRAME, kind="sum"):
    return getattr(client, kind)("f", 0, f"{7 * week}:{7 * week + 7}", ":", ":", window=window)


def corners(call):
    """Returns the first and last results, and keeps no others."""
    count = 0
    for piece in call.pieces():
        assert piece.offset == count
        if count == 0:
            first = piece.values[0]
        count += len(piece.values)
    assert count == FRAME
    return first, piece.values[-1]


def check_together(kind, weeks, max_reads):
    with Server(FRAMES, DELAY) as server:
        client, watcher = server.connect(), server.connect()
        results = []
        for call in [open_week(client, week, kind=kind) for week in range(weeks)]:
            while not call.is_over:
                client._connection.exchange()
                assert watcher.stats()["reads"] <= max_reads
            results.append(corners(call))
        return results


def check_out_of_credit():
    with Server(FRAMES, DELAY) as server:
        _, last = check_beside_stalled_calls(server.connect(), open_week, 52)
        assert corners(last)[1] == 1519727734


def check_beside_wide_sums():
    with Server(FRAMES, DELAY) as server:
        client = server.connect()
        for i in range(16):
            client.sum("f", 0, f"{5000 * i}:{5000 * i + 5000}", ":", ":")
        started = time.monotonic()
        assert corners(client.sum("f", 0, "90000:90007", ":", ":"))[0] == 71319627
        assert time.monotonic() - started < 2


totals = check_together("sum", 52, 546)
assert (totals[0][0], totals[51][1]) == (1312534162, 1519727734)
check_together("argmax", 52, 546)
assert check_together("sum", 104, 1092)[:52] == totals
check_out_of_credit()
check_beside_wide_sums()
