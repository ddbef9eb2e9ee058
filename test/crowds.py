#!/usr/bin/env python3
"""Times one notebook's work beside another that has piled its calls onto the same chunks."""
import os
import sys
import time

here = os.path.dirname(os.path.abspath(__file__))
sys.path[:0] = [os.path.join(here, "../client"), os.path.join(here, "support")]
from server import Server

HEAT = "--array=heat:100000x4096x4096:16x64x64"
FRAMES = "--array=f:100000x1024x1024:1x1024x1024"
DELAY = "--read-delay=5ms"


def busy_seconds(server):
    """The CPU time of the server's main thread. A crowd keeps that busy, so this is a clock that
    a busy machine doesn't stretch."""
    with open(f"/proc/{server.process.pid}/task/{server.process.pid}/stat") as stat:
        return sum(map(int, stat.read().split()[13:15])) / os.sysconf("SC_CLK_TCK")


def finish(server, call, limit):
    """Returns how long the call took, and gives up at the limit."""
    started = busy_seconds(server)
    while not call.is_over:
        call.client.stats()
        assert busy_seconds(server) - started <= limit, f"it was unfinished after {limit} s"
        time.sleep(0.01)
    return busy_seconds(server) - started


def check_small_chunks():
    with Server(HEAT, DELAY) as server:
        crowd = server.connect()
        for i in range(256):
            crowd.max("heat", (0, 1, 2), f":{300 * (i + 1)}", ":1024", ":1024", window=1)
        time.sleep(1)
        total = server.connect().sum("heat", 0, ":1024", 4000, 4000, window=1)
        finish(server, total, 3)
        assert total.result() == [25318703038]


def check_large_chunks():
    with Server(FRAMES, DELAY) as server:
        crowd = server.connect()
        for i in range(256):
            crowd.argmax("f", (0, 1, 2), f":{300 * (i + 1)}", f"{i}:", ":", window=1)
        time.sleep(1)
        started = busy_seconds(server)
        mine = server.connect()
        mine.stats()
        assert busy_seconds(server) - started <= 0.2
        total = mine.sum("f", 0, "90000:90064", 5, 5, window=1)
        finish(server, total, 5)
        assert total.result() == [-12083450376]


if not os.path.exists("/proc/self/task"):
    with open(os.environ["SKIP_FILE"], "w") as reason:
        reason.write("the server's CPU time is read from /proc")
    sys.exit()

check_small_chunks()
check_large_chunks()
