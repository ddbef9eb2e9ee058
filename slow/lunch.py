#!/usr/bin/env python3
"""Leaves clients of the built server away for 70 real seconds. After `stet build`, run it as

    PROGRAM=tmp/main PORT=7400 slow/lunch.py
"""
import os
import signal
import socket
import sys
import time

sys.path.insert(0, os.path.join(os.path.dirname(os.path.abspath(__file__)), "../test"))
from support.server import HEAT, Server

PLANE = 4096 * 4096
SUMS = [-12345415964, -5548273331]


def small_sum(client):
    return client.sum("heat", 0, ":1000", "5", "0:2")


with Server(HEAT) as server:
    watcher = server.connect()
    corner = server.connect().slice("heat", "0", ":512", ":512")
    forgotten = server.connect().slice("heat", "0", ":", ":")
    whole, canceled, closed, half_closed, _still_away = (
        server.connect().slice("heat", "0", ":", ":", window=PLANE) for _ in range(5)
    )
    time.sleep(10)
    assert small_sum(watcher).result() == SUMS
    before = watcher.stats()
    canceled.cancel()
    sent_meanwhile = small_sum(canceled.client)
    time.sleep(60)
    assert watcher.stats() == before

    closed.client.close()
    half_closed.client.socket.shutdown(socket.SHUT_WR)
    time.sleep(2)
    assert watcher.stats()["calls"] == before["calls"] - 2

    values = corner.result()
    assert (len(values), values[0], values[-1], sum(values)) == (262144, 1832589508, -1277985456, 24385898969)
    assert small_sum(forgotten.client).result() == SUMS
    assert sum(len(piece.values) for piece in whole.pieces()) == PLANE
    assert sent_meanwhile.result() == SUMS and canceled.error == "canceled"

    started = time.monotonic()
    server.process.send_signal(signal.SIGTERM)
    assert server.process.wait(5) == 0
    print(f"the shutdown took {time.monotonic() - started:.1f} s")
