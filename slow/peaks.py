#!/usr/bin/env python3
"""Finds the extremes of just 2^32 elements and of more, which take 8 and 16 bytes. After `stet build`:

    PROGRAM=tmp/main PORT=7400 slow/peaks.py
"""
import os
import sys

sys.path.insert(0, os.path.join(os.path.dirname(os.path.abspath(__file__)), "../test"))
from support.server import HEAT, Server

with Server(HEAT) as server:
    client = server.connect()
    client.socket.settimeout(900)
    kinds = [client.min, client.argmin, client.max, client.argmax]
    by_step = [kind("heat", (1, 2), "256:513", ":", ":") for kind in kinds]
    wholes = {count: [kind("heat", (0, 1, 2), f"256:{256 + count}", ":", ":") for kind in kinds] for count in (256, 257)}

    lows, low_places, highs, high_places = (call.result() for call in by_step)
    for count, calls in wholes.items():
        low, high = min(lows[:count]), max(highs[:count])
        expected = [low, low_places[lows.index(low)], high, high_places[highs.index(high)]]
        assert [call.result()[0] for call in calls] == expected, count
