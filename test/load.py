#!/usr/bin/env python3
"""Fills every connection with the largest calls, and checks progress and the real peak memory."""
import time

from support.checks import skip_without_proc
from support.server import Server

MAX_CALLS = 256
PLENTY = 2**59


def peak_mebibytes(server):
    with open(f"/proc/{server.process.pid}/status") as status:
        return next(int(line.split()[1]) for line in status if line.startswith("VmHWM:")) / 1024


def wait_until_still(client):
    """Returns the server's counters once they've stopped changing."""
    deadline = time.monotonic() + 50
    before = None
    while (now := client.stats()) != before:
        assert time.monotonic() < deadline, "the server keeps working for clients that have stalled"
        before = now
        time.sleep(1)
    return now


def open_one(client, i, ranges, window):
    """Half are slices, and the rest are summaries of each kind."""
    if i % 2:
        return client.slice("big", *ranges, window=window)
    summary = [client.sum, client.min, client.max, client.argmin, client.argmax][i % 5]
    return summary("big", 0 if i % 3 else (0, 2), *ranges, window=window)


def check(memory, connections, chunk):
    rows, columns = chunk[0], chunk[1]
    array = f"--array=big:1000000x1000000x1:{rows}x{columns}x1"  # the short last axis is the costliest
    with Server(array, f"--memory={memory}", f"--connections={connections}") as server:
        live = server.connect()

        # These run out of credit partway through a chunk or a block, and must then hold nothing.
        for i in range(MAX_CALLS - 2):
            ranges = f"{i % 8 * rows}:{(i % 8 + 2) * rows}", ":", ":"
            open_one(live, i, ranges, window=100)
        stats = wait_until_still(live)
        assert stats["calls"] == MAX_CALLS - 2 and stats["held"] == 0, stats

        # These get endless credit, but never read their sockets. The server takes no commands
        # while it waits to write, so the calls are all opened before any is given credit.
        for n in range(connections - 1):
            deaf = server.connect()
            for i in range(MAX_CALLS):
                first = (n * 8 + i % 8) * rows
                ranges = f"{first}:{first + 2 * rows}", ":", ":"
                open_one(deaf, i, ranges, window=0)
            deaf.socket.sendall(b"".join(b"credit %d %d\n" % (id, PLENTY) for id in deaf._connection.calls))
        stats = wait_until_still(live)
        assert stats["calls"] == connections * MAX_CALLS - 2, stats

        # Now they read in fits and starts, so that batches of every size come and go.
        for _ in range(3):
            for deaf in server.clients[1:]:
                with deaf.socket.makefile("rb") as raw:
                    assert len(raw.read(3 << 20)) == 3 << 20

        # A call beside all of those streams more than the whole budget.
        height = memory * 2**20 // 4 // 100000 + 1
        stream = live.slice("big", f":{height}", ":100000", ":")
        assert sum(len(piece.values) for piece in stream.pieces()) == height * 100000
        assert len(live.sum("big", 0, ":5000", ":5000", ":").result()) == 5000
        assert len(live.argmax("big", (0, 1, 2), ":5000", ":5000", ":").result()) == 1

        peak = peak_mebibytes(server)
        print(f"chunks of {rows}x{columns}: the peak was {peak:.0f} MiB, of {memory}")
        assert peak <= memory


def check_busy_connection():
    """Sums over cached chunks never have to wait, but mustn't shut out commands or other clients."""
    with Server("--array=line:100000:1") as server:
        busy, other = server.connect(), server.connect()
        total = busy.sum("line", 0, ":").result()
        calls = [busy.sum("line", 0, ":") for _ in range(MAX_CALLS)]
        busy.stats()
        assert len(other.slice("line", ":10").result()) == 10
        for call in calls[1:]:
            call.cancel()
        assert calls[0].result() == total
        assert all(call.error == "canceled" for call in calls[1:])
        assert other.stats()["reads"] == 100000

        # Nor may they hide that their client has closed.
        for _ in range(MAX_CALLS):
            busy.sum("line", 0, ":")
        busy.stats()
        busy.close()
        deadline = time.monotonic() + 5
        while other.stats()["calls"] > 0:
            assert time.monotonic() < deadline, "a closed client's calls go on"
            time.sleep(0.1)


skip_without_proc("peak memory is read from /proc")
check_busy_connection()

# Chunks just over a power of two waste the most in the allocator.
check(memory=512, connections=32, chunk=(257, 256))
check(memory=512, connections=2, chunk=(91, 91))
check(memory=384, connections=4, chunk=(1024, 1024))  # the largest chunks
check(memory=44, connections=3, chunk=(65, 64))  # nearly the smallest budget
