#!/usr/bin/env python3
"""Checks that a slip in one call's arguments costs no other call."""
import os
import sys
import time

here = os.path.dirname(os.path.abspath(__file__))
sys.path[:0] = [os.path.join(here, "../client"), os.path.join(here, "support")]
from server import Server
from slices import CallError


def raised(kind, work):
    try:
        work()
    except kind as error:
        return error
    return None


def check_slips(client):
    slips = [
        lambda: client.slice("heat", 0, 0, 0, window=1e6),
        lambda: client.slice("heat", 0, 0, 0, window=-1),
        lambda: client.slice("heat", ":1e3", 0, 0),
        lambda: client.slice("heat", 1.0, 0, 0),
        lambda: client.slice("heat", "0" * 2000, 0, 0),
        lambda: client.slice("heat", 0, 0, "0\ncancel 1"),
        lambda: client.slice("my heat", 0, 0, 0),
        lambda: client.sum("heat", ":10", 0, 0, 0),
    ]
    for number, slip in enumerate(slips):
        assert raised(ValueError, slip), number
    assert raised(CallError, client.slice("heat", "-1", 0, 0).result).args == ("bad_range",)
    assert raised(CallError, client.sum("heat", -1, 0, 0, 0).result).args == ("no_such_axis",)


def check_no_window(client):
    client.socket.settimeout(1)
    call = client.slice("heat", 0, 0, 0, window=0)
    for wait in [call.result, lambda: list(call.pieces())]:
        started, used = time.monotonic(), time.process_time()
        assert raised(TimeoutError, wait)
        assert 0.9 < time.monotonic() - started < 3 and time.process_time() - used < 0.1
    client.socket.settimeout(120)


with Server("--array=heat:100000x4096x4096:16x64x64", "--read-delay=5ms") as server:
    notebook = server.connect()
    probe = notebook.slice("heat", ":20000", "100", "100")
    probe.pause()
    check_slips(notebook)
    check_no_window(notebook)
    values = probe.result()
    assert (len(values), sum(values)) == (20000, 166523611095)
