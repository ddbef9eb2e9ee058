#!/usr/bin/env python3
"""Checks that wide summaries which don't fit in their connection's pool together wait for it."""
import time

from support.checks import check_beside_stalled_calls, counts, wait_until_over
from support.server import Server

FRAME = 256 * 256
CALLS = 16


def tight_server():
    arrays = ["--array=f:1000000x256x256:1x256x256", "--array=g:1000x1000x256x256:1x1x256x256"]
    return Server(*arrays, "--memory=64", "--connections=4")


def sum_frames(client, first, count, window=FRAME):
    return client.sum("f", 0, f"{first}:{first + count}", ":", ":", window=window)


# Each of these two draws on 20 chunks for each result, and shares none with another number's.
def open_sum(client, number, window=FRAME):
    return sum_frames(client, 20 * number, 20, window)


def open_argmax(client, number, window=FRAME):
    return client.argmax("g", (0, 1), f"{4 * number}:{4 * number + 4}", ":5", ":", ":", window=window)


def open_long_sums(client):
    """These take far longer than any check does."""
    return [sum_frames(client, 60000 * number, 60000) for number in range(CALLS)]


def values(call):
    """Returns them in row-major order, with places as positions. The call gets no more credit."""
    wait_until_over(call)
    cells = sorted(cell for piece in call.pieces() for cell in piece.cells())
    assert len({point for point, _ in cells}) == len(cells) == FRAME
    return [value for _, value in cells]


def check_together_and_in_turn(open_call):
    """Returns each call's values, and the reads that the calls took together."""
    with tight_server() as server:
        client = server.connect()
        results = [values(open_call(client, number)) for number in range(CALLS)]
        in_turn = client.stats()["reads"]

    with tight_server() as server:
        client = server.connect()
        calls = [open_call(client, number) for number in range(CALLS)]
        assert [values(call) for call in calls] == results
        together = client.stats()["reads"]

    print(f"{together} reads together, and {in_turn} in turn")
    assert together <= 1.5 * in_turn
    return results, together


def check_out_of_credit(open_call, results):
    with tight_server() as server:
        client = server.connect()
        stalled, last = check_beside_stalled_calls(client, open_call, CALLS)
        assert values(last) == results[-1]
        for call in stalled:
            client._connection.send("credit", call.id, FRAME - call.window)
        assert [values(call) for call in stalled] == results[:-1]


def prompt_result(call):
    deadline = time.monotonic() + 2
    while not call.is_over:
        call.client._connection.exchange()
        assert time.monotonic() < deadline, "a call waited for the long sums"
    return call.result()


def check_who_passes_them():
    """A slice, a sum with few results, a short sum and another connection's wide one don't wait for them."""
    with tight_server() as server:
        client = server.connect()
        open_long_sums(client)
        assert prompt_result(client.slice("f", 999999, ":", ":", window=FRAME))[0] == -1130152323
        assert prompt_result(client.sum("f", 0, "990000:990100", 5, ":2", window=2)) == [-2345944151, -8817191019]
        assert prompt_result(sum_frames(client, 980000, 2))[0] == -1179698123
        assert prompt_result(sum_frames(server.connect(), 970000, 20))[0] == -1303339968


def check_cancels(first_totals):
    with tight_server() as server:
        client = server.connect()
        ahead = open_long_sums(client)
        kept, dropped = open_sum(client, 0), open_sum(client, 1)
        client.stats()
        assert kept.ranges and dropped.ranges
        for call in [dropped, *ahead]:
            call.cancel()
        wait_until_over(kept)
        assert all(call.error == "canceled" for call in [dropped, *ahead])
        assert kept.result() == first_totals and counts(client) == (0, 0)


totals, reads = check_together_and_in_turn(open_sum)
assert reads <= 3900
check_out_of_credit(open_sum, totals)
check_who_passes_them()
check_cancels(totals[0])

places, _ = check_together_and_in_turn(open_argmax)
assert (places[0][0], places[15][0]) == (131137536, 3997827072)
check_out_of_credit(open_argmax, places)
