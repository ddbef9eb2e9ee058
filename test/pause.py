#!/usr/bin/env python3
"""Pauses calls on the built server, through the Python client."""
import random
import time

from support.server import DELAY, HEAT, Server


def settle(client):
    """Returns the server's counters, once all that was queued has been sent and answered."""
    client.stats()
    return client.stats()


def check_paused_while_waiting():
    with Server(HEAT, DELAY) as server:
        client = server.connect()
        probe = client.slice("heat", ":20000", "100", "100")
        probe.pause()
        assert len(client.slice("heat", "0", "0", ":10").result()) == 10
        time.sleep(1)
        stats = client.stats()
        assert stats["calls"] == 1 and stats["reads"] < 1250, stats
        values = probe.result()
        assert (len(values), values[0], values[-1]) == (20000, 1102797376, -1160602207)


def check_usual_window(server):
    """However its pauses and their answers cross with asking for results, a call keeps one window."""
    rng = random.Random(1)
    client = server.connect()
    for window in [1, 100, 2**60]:
        call = client.slice("heat", ":", "100", "100", window=window)
        pieces = call.pieces()
        for action in rng.choices([call.pause, client.stats, lambda: next(pieces)], k=100):
            action()
        next(pieces)
        settle(client)
        assert call._unspent == 0
        call.pause()
        settle(client)
        assert call._unspent + call._arrived - call._credited == window and not call.is_over
        arrived = call._arrived
        assert len(client.slice("heat", ":2000", "100", "100").result()) == 2000
        assert call._arrived == arrived
        call.cancel()


def check_paused_after_every_piece(server):
    client = server.connect()
    for kind, words in [("slice", [":200", "5", ":3"]), ("argmax", [0, ":200", "5", ":300"])]:
        whole, paused = (getattr(client, kind)("heat", *words, window=window) for window in [1000, 7])
        cells = []
        for piece in paused.pieces():
            cells.extend(piece.cells())
            paused.pause()
        assert sorted(cells) == sorted(cell for piece in whole.pieces() for cell in piece.cells())


def check_busy_connection():
    """The answer doesn't wait for other calls, though they have seconds of work in the cache."""
    with Server("--array=frame:1024x1024:1024x1024") as server:
        client = server.connect()
        peak = client.argmax("frame", (0, 1), ":", ":").result()
        for is_pause_first in [True, False]:
            probe = client.slice("frame", ":", ":", window=0)
            others = [client.argmax("frame", (0, 1), ":", ":", window=0) for _ in range(255)]
            settle(client)

            probe._is_paused = True
            pause = b"credit %d 5\npause %d\n" % (probe.id, probe.id)
            credits = b"".join(b"credit %d 1\n" % call.id for call in others)
            started = time.monotonic()
            if is_pause_first:
                client.socket.sendall(pause + credits)
            else:
                client.socket.sendall(credits)
                time.sleep(0.05)
                client.socket.sendall(pause)
            while not probe._unspent:
                client._connection.exchange()
            waited = time.monotonic() - started
            probe.cancel()
            while client._connection.calls:
                client._connection.exchange()
            assert waited < (time.monotonic() - started) / 2, waited
            assert all(call.result() == peak for call in others)


def check_largest_calls():
    """A full connection of endless calls, on the largest chunks, all stop and hold nothing."""
    with Server("--array=big:1048576x1048576x1048576:1x1024x1024") as server:
        client = server.connect()
        kinds = [client.sum, client.min, client.max, client.argmin, client.argmax]
        calls = [kinds[i % 5]("big", 0 if i % 2 else (0, 1), ":", ":", ":", window=2**60) for i in range(255)]
        calls.append(client.slice("big", ":", ":", ":", window=2**60))
        while not calls[-1]._arrived:
            client._connection.exchange()
        assert client.stats()["held"] > 0
        for call in calls:
            call.pause()
        stats = settle(client)
        assert (stats["calls"], stats["held"]) == (256, 0), stats
        assert all(call._arrived + call._unspent == 2**60 for call in calls)
        time.sleep(1)
        assert client.stats()["reads"] == stats["reads"]


check_paused_while_waiting()
with Server(HEAT, DELAY) as running:
    check_usual_window(running)
    check_paused_after_every_piece(running)
check_busy_connection()
check_largest_calls()
