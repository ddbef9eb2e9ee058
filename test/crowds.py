#!/usr/bin/env python3
"""Times one notebook's work beside another that has piled its calls onto the same chunks."""
import itertools
import os
import random
import time

from support.checks import skip_without_proc
from support.server import DELAY, FRAMES, HEAT, Server


def busy_seconds(server):
    """The CPU time of the server's main thread. A crowd keeps that busy, so this is a clock that
    a busy machine doesn't stretch."""
    with open(f"/proc/{server.process.pid}/task/{server.process.pid}/stat") as stat:
        return sum(map(int, stat.read().split()[13:15])) / os.sysconf("SC_CLK_TCK")


def finish(server, call, limit):
    """Returns how long the call took, and gives up at the limit."""
    started = busy_seconds(server)
    while not call.is_over:
        call.client.stats()
        assert busy_seconds(server) - started <= limit, f"it was unfinished after {limit} s"
        time.sleep(0.01)
    return busy_seconds(server) - started


def check_small_chunks():
    with Server(HEAT, DELAY) as server:
        crowd = server.connect()
        for i in range(256):
            crowd.max("heat", (0, 1, 2), f":{300 * (i + 1)}", ":1024", ":1024", window=1)
        time.sleep(1)
        total = server.connect().sum("heat", 0, ":1024", 4000, 4000, window=1)
        finish(server, total, 3)
        assert total.result() == [25318703038]


def check_large_chunks():
    with Server(FRAMES, DELAY) as server:
        crowd = server.connect()
        for i in range(256):
            crowd.argmax("f", (0, 1, 2), f":{300 * (i + 1)}", f"{i}:", ":", window=1)
        time.sleep(1)
        started = busy_seconds(server)
        mine = server.connect()
        mine.stats()
        assert busy_seconds(server) - started <= 0.2
        total = mine.sum("f", 0, "90000:90064", 5, 5, window=1)
        finish(server, total, 5)
        assert total.result() == [-12083450376]


def check_new_crowd():
    """Work that takes some milliseconds isn't put off until a new connection has had its run."""
    with Server(FRAMES, DELAY) as server:
        mine = server.connect()
        mine.sum("f", 0, "90000:90002", 5, 5).result()
        crowd = server.connect()
        for i in range(256):
            crowd.argmax("f", (0, 1, 2), ":", f"{i}:", ":", window=1)
        time.sleep(0.05)
        finish(server, mine.argmax("f", (0, 1, 2), "90000:90002", ":", ":"), 0.2)


def wait_beside(count, kind, options, is_cached, first_frame, limit):
    """Returns how long a sum over 8 frames takes, beside `count` calls that all begin at frame 0."""
    with Server(FRAMES, DELAY, *options) as server:
        crowd, mine = server.connect(), server.connect()
        if is_cached:
            crowd.sum("f", 0, ":32", 0, 0).result()
        calls = [getattr(crowd, kind)("f", (0, 1, 2), ":", f"{i}:", ":", window=0) for i in range(count)]
        crowd.socket.sendall(b"".join(b"credit %d 1\n" % call.id for call in calls))
        time.sleep(0.2)
        return finish(server, mine.sum("f", 0, f"{first_frame}:{first_frame + 8}", 5, 5), limit)


def check_any_pile():
    """However the chunks are read and kept, a wait beside 256 calls is about as long as beside 8."""
    rng = random.Random(1)
    for cache, first_frame in itertools.product(["none", "cold", "warm"], [0, 90000]):
        for readers in [1, rng.choice([2, 4, 8])]:
            # This is the least that starts, and leaves no room for a chunk in the cache.
            memory = 161 + 48 * (readers + 1) if cache == "none" else 1024
            case = rng.choice(["sum", "min", "argmax"]), [f"--readers={readers}", f"--memory={memory}"]
            print(*case, cache, first_frame)
            few = wait_beside(8, *case, cache == "warm", first_frame, 5)
            wait_beside(256, *case, cache == "warm", first_frame, 2 * few + 0.75)


def check_shared_reads():
    """Alone, the calls share one read of each chunk, even with no cache."""
    with Server(FRAMES, DELAY, "--memory=401") as server:
        crowd = server.connect()
        calls = [crowd.argmax("f", (0, 1, 2), ":6", f"{i}:", ":", window=0) for i in range(32)]
        crowd.socket.sendall(b"".join(b"credit %d 1\n" % call.id for call in calls))
        for call in calls:
            call.result()
        assert crowd.stats()["reads"] == 6


skip_without_proc("the server's CPU time is read from /proc")
check_shared_reads()
check_any_pile()
check_new_crowd()
check_small_chunks()
check_large_chunks()
