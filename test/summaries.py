#!/usr/bin/env python3
"""Checks summaries along several axes at their real sizes, for their values and their reads."""
import time

from support.checks import counts, wait_until_over
from support.server import HEAT, Server


def positions(call):
    wait_until_over(call)
    cells = sorted(cell for piece in call.pieces() for cell in piece.cells())
    assert len({point for point, _ in cells}) == len(cells)
    return [value for _, value in cells]


def check_all_kinds_share_reads():
    with Server(HEAT) as server:
        client = server.connect()
        kinds = [client.sum, client.min, client.max, client.argmin, client.argmax]
        calls = [kind("heat", (1, 2), ":256", ":1024", ":1024", window=256) for kind in kinds]
        assert [positions(call)[0] for call in calls] == [-155155062006, -2147481337, 2147482508, 3007079, 62236]
        assert client.stats()["reads"] <= 4500


def check_sums_of_2_to_the_32():
    with Server(HEAT) as server:
        client = server.connect()
        calls = [client.sum("heat", (0, 1, 2), steps, ":", ":", window=1) for steps in ["256:512", "256:513"]]
        assert [call.result() for call in calls] == [[-17092930327621], [-24572315057039]]

        # The client keeps i64 values in an array, and i128 values in a list.
        [fitting], [larger] = (call.pieces() for call in calls)
        assert fitting.values.itemsize == 8 and isinstance(larger.values, list)


def check_2_to_the_60_chunks():
    with Server("--array=big:2147483648x536870912:1x1") as server:
        client = server.connect()
        deadline = time.monotonic() + 2
        endless = client.sum("big", (0, 1), ":", ":", window=1)
        client.stats()
        assert endless.ranges == []
        assert client.max("big", (0, 1), ":3", ":3", window=1).result() == [max(client.slice("big", ":3", ":3").result())]
        assert time.monotonic() < deadline
        endless.cancel()
        assert counts(client) == (0, 0) and endless.error == "canceled"


check_all_kinds_share_reads()
check_2_to_the_60_chunks()
check_sums_of_2_to_the_32()
