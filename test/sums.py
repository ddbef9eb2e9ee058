#!/usr/bin/env python3
"""Opens sums of whole frames that don't fit in their connection's pool together."""
import time

from support.checks import counts, wait_until_over
from support.server import Server

FRAME = 256 * 256
SHORT = [f"{20 * i}:{20 * i + 20}" for i in range(16)]
LONG = [f"{60000 * i}:{60000 * i + 60000}" for i in range(16)]


def fresh_server():
    return Server("--array=f:1000000x256x256:1x256x256", "--memory=64", "--connections=4")


def sum_frames(client, frames, window=FRAME):
    return client.sum("f", 0, frames, ":", ":", window=window)


def check_in_turn():
    with fresh_server() as server:
        client = server.connect()
        totals = [sum_frames(client, frames).result() for frames in SHORT]
        return totals, client.stats()["reads"]


def check_together(totals, reads_in_turn):
    with fresh_server() as server:
        client = server.connect()
        calls = [sum_frames(client, frames) for frames in SHORT]
        assert [call.result() for call in calls] == totals
        reads = client.stats()["reads"]
        print(f"{reads} reads together, and {reads_in_turn} in turn")
        assert reads <= min(3900, 1.5 * reads_in_turn)


def prompt_result(call):
    deadline = time.monotonic() + 2
    while not call.is_over:
        call.client.exchange()
        assert time.monotonic() < deadline, "a call waited for the long sums"
    return call.result()


def check_calls_that_never_wait():
    with fresh_server() as server:
        client = server.connect()
        for frames in LONG:
            sum_frames(client, frames)
        assert prompt_result(client.slice("f", 999999, ":", ":", window=FRAME))[0] == -1130152323
        assert prompt_result(client.sum("f", 0, "990000:990100", 5, ":2", window=2)) == [-2345944151, -8817191019]
        assert prompt_result(sum_frames(client, "980000:980002"))[0] == -1179698123
        assert prompt_result(sum_frames(server.connect(), "970000:970020"))[0] == -1303339968


def check_cancels(totals):
    with fresh_server() as server:
        client = server.connect()
        ahead = [sum_frames(client, frames) for frames in LONG]
        kept, dropped = sum_frames(client, SHORT[0]), sum_frames(client, SHORT[1])
        client.stats()
        assert kept.ranges and dropped.ranges
        for call in [dropped, *ahead]:
            call.cancel()
        wait_until_over(kept)
        assert all(call.error == "canceled" for call in [dropped, *ahead])
        assert kept.result() == totals[0] and counts(client) == (0, 0)


def check_short_of_credit(totals):
    with fresh_server() as server:
        client = server.connect()
        short = [sum_frames(client, frames, window=5000) for frames in SHORT[:15]]
        assert sum_frames(client, SHORT[15]).result() == totals[15]
        assert counts(client) == (15, 0) and all(call.arrived == 5000 for call in short)
        for call in short:
            client.send("credit", call.id, FRAME - 5000)
        while client.calls:
            client.exchange()
        assert [call.result() for call in short] == totals[:15]


totals, reads_in_turn = check_in_turn()
check_together(totals, reads_in_turn)
check_calls_that_never_wait()
check_cancels(totals)
check_short_of_credit(totals)
