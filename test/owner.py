#!/usr/bin/env python3
"""Checks that a client belongs to the process that made it, and to one thread at a time."""
import multiprocessing
import os
import sys
import time
from concurrent.futures import ThreadPoolExecutor

here = os.path.dirname(os.path.abspath(__file__))
sys.path[:0] = [os.path.join(here, "../client"), os.path.join(here, "support")]
from server import Server

HEAT = "--array=heat:100000x4096x4096:16x64x64"


def is_refused(use):
    started = time.monotonic()
    try:
        use()
    except RuntimeError as error:
        return "this client" in str(error) and time.monotonic() - started < 0.5
    return False


def in_worker(work):
    worker = multiprocessing.get_context("fork").Process(target=work, daemon=True)
    worker.start()
    worker.join(30)
    assert worker.exitcode == 0


def check_forked_worker(server):
    client = server.connect()
    probe = client.slice("heat", ":20000", "100", "100")
    probe.pause()

    def work():
        for use in [lambda: client.slice("heat", 1, 0, 0), client.stats, probe.result, probe.pause, probe.cancel]:
            assert is_refused(use), use
        client.close()
        assert server.connect().slice("heat", 1, 0, 0).result() == [-633573551]

    in_worker(work)
    values = probe.result()
    assert (len(values), sum(values)) == (20000, 166523611095)


def check_second_thread(server):
    client = server.connect()
    with ThreadPoolExecutor(1) as first:
        waiting = first.submit(lambda: client.slice("heat", 0, 0, ":2").result())
        time.sleep(0.5)
        assert is_refused(lambda: client.slice("heat", 1, 0, 0))
        assert waiting.result() == [1832589508, 1095986668]
    assert client.slice("heat", 1, 0, 0).result() == [-633573551]


with Server(HEAT) as running:
    check_forked_worker(running)
with Server(HEAT, "--read-delay=2s") as running:
    check_second_thread(running)
