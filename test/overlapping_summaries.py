#!/usr/bin/env python3
"""Counts the reads of short summaries that have several blocks, and use each other's chunks.

The results come to over a gigabyte, so this reads the socket itself and keeps only two of them.
"""
from support.server import Server

CALLS = 40
FRAME = 1024 * 1024


def total(data):
    return int.from_bytes(data, "little", signed=True)


with Server("--array=g:100000x2x1024x1024:1x1x1024x1024") as server:
    raw = server.connect().socket
    raw.sendall(b"".join(b"sum %d 4194304 g 1 %d:%d : : :\n" % (i, i, i + 4) for i in range(CALLS)))
    arrived, finished = [0] * CALLS, 0
    with raw.makefile("rb") as messages:
        while finished < CALLS:
            match messages.readline().decode().split():
                case ["piece", id, "i64", count, offset, frame, "0:1024:1", "0:1024:1"]:
                    values = messages.read(8 * int(count))
                    arrived[int(id)] += int(count)
                    if (id, frame, offset) == ("0", "0:1:1", "0"):
                        first = total(values[:8])
                    if (id, frame, int(offset) + int(count)) == ("39", "42:43:1", FRAME):
                        last = total(values[-8:])
                case ["done", _]:
                    finished += 1
                case words:
                    assert words[0] == "open", words

    reads = server.connect().stats()["reads"]
    print(f"{reads} reads")
    assert arrived == [4 * FRAME] * CALLS and reads <= 400
    assert (first, last) == (-908647237, -4157723133)
