#!/usr/bin/env python3
"""Opens sums of whole frames that don't fit in their connection's pool together."""
import os
import sys

here = os.path.dirname(os.path.abspath(__file__))
sys.path[:0] = [os.path.join(here, "../client"), os.path.join(here, "support")]
from server import Server

FRAME = 256 * 256
SHORT = [f"{20 * i}:{20 * i + 20}" for i in range(16)]


def fresh_server():
    return Server("--array=f:1000000x256x256:1x256x256", "--memory=64", "--connections=4")


def sum_frames(client, frames, window=FRAME):
    return client.sum("f", 0, frames, ":", ":", window=window)


def check_in_turn():
    with fresh_server() as server:
        client = server.connect()
        totals = [sum_frames(client, frames).result() for frames in SHORT]
        return totals, client.stats()["reads"]


def check_together(totals, reads_in_turn):
    with fresh_server() as server:
        client = server.connect()
        calls = [sum_frames(client, frames) for frames in SHORT]
        assert [call.result() for call in calls] == totals
        reads = client.stats()["reads"]
        print(f"{reads} reads together, and {reads_in_turn} in turn")
        assert reads <= min(3900, 1.5 * reads_in_turn)


totals, reads_in_turn = check_in_turn()
check_together(totals, reads_in_turn)
