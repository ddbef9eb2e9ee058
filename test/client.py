#!/usr/bin/env python3
"""Checks that the Python client stands up to what people do in a notebook."""
import itertools
import math
import random
import signal
import socket
import sys
import time

from support.checks import raised, wait_until_over
from support.server import HEAT, Server, with_fake_server
from slices import Call, Client, Piece


def check_interrupted_wait(server):
    """Stopping a cell that waits for one call mustn't cost another its pieces."""
    client = server.connect()
    planes = client.slice("heat", ":16", ":512", ":", window=2**30)
    endless = client.sum("fine", 0, ":")
    while not planes.is_over:
        try:
            signal.setitimer(signal.ITIMER_REAL, 0.002)
            endless.result()
        except KeyboardInterrupt:
            pass
        finally:
            signal.setitimer(signal.ITIMER_REAL, 0)
    endless.cancel()
    assert sum(len(piece.values) for piece in planes.pieces()) == 16 * 512 * 4096


class Interrupter:
    """Sends one signal, once the client has run `count` lines of its code."""

    def __init__(self, signal_number, count):
        self.signal_number = signal_number
        self.lines_left = count
        self.was_raised = False

    def trace(self, frame, event, _):
        if frame.f_globals["__name__"] != "slices":
            return None
        if event == "line":
            self.lines_left -= 1
            if self.lines_left == -1:
                signal.raise_signal(self.signal_number)
        return self.trace

    def run(self, cell):
        """Runs a cell, and runs it again if it was interrupted."""
        sys.settrace(self.trace)
        try:
            return cell()
        except KeyboardInterrupt:
            self.was_raised = True
        finally:
            sys.settrace(None)
        return cell()


def notebook(server, run):
    """The windows are small, so a call would hang if any of its credit were lost."""
    client = server.connect()
    client.socket.settimeout(10)
    row = run(lambda: client.slice("heat", "0", "0", "62:67", window=2))
    totals = run(lambda: client.sum("heat", 0, ":40", "5", "0:2", window=1))
    place = run(lambda: client.argmax("heat", (0, 2), ":3", "5", "0:2"))
    run(totals.pause)
    run(row.pause)
    pieces = []
    run(lambda: pieces.extend(row.pieces()))
    cells = sorted(cell for piece in pieces for cell in piece.cells())
    answers = [cells, run(client.arrays), sorted(run(client.stats)), run(totals.result), run(place.result)]
    client.close()
    return answers


def check_interrupt_at_every_line(server, signal_number):
    expected = notebook(server, lambda cell: cell())
    for count in itertools.count():
        interrupter = Interrupter(signal_number, count)
        assert notebook(server, interrupter.run) == expected, count
        if interrupter.lines_left >= 0:
            return
        assert interrupter.was_raised, count


def backed_up(server):
    """Returns a call with so many unread values that the server is waiting to write."""
    client = server.connect()
    client.socket.setsockopt(socket.SOL_SOCKET, socket.SO_SNDBUF, 1 << 16)
    client.socket.settimeout(20)
    plane = client.slice("heat", "0", ":", ":", window=4096 * 4096)
    time.sleep(1)
    return plane


def check_many_opens(server):
    """The calls that don't fit are refused, and the cell that opens them doesn't hang."""
    plane = backed_up(server)
    calls = [plane.client.slice("fine", index, window=0) for index in range(30000)]
    assert sum(len(piece.values) for piece in plane.pieces()) == 4096 * 4096
    plane.client.stats()
    assert calls[0].ranges == [range(1)] and calls[-1].error == "too_many_calls"


def check_many_commands(server):
    """No run of commands leaves each side waiting for the other, or costs a call anything."""
    rng = random.Random(1)
    plane = backed_up(server)
    client = plane.client
    calls = [client.slice("fine", 0, window=0)]
    commands = [
        lambda: calls.append(client.slice("fine", rng.randrange(2**31), window=0)),
        lambda: calls.append(client.sum("missing", 0, ":")),
        lambda: client._connection.send("credit", rng.choice(calls).id, 0),
        lambda: rng.choice(calls).pause(),
        lambda: rng.choice(calls).cancel(),
    ]
    for command in rng.choices(commands, k=40000):
        command()
    for call in calls:
        call.cancel()
    assert sum(len(piece.values) for piece in plane.pieces()) == 4096 * 4096
    client.stats()
    assert not client._connection.calls


def timed(work):
    """Returns its result, and this process's CPU time, which a busy machine doesn't stretch."""
    started = time.process_time()
    return work(), time.process_time() - started


def check_small_window(server):
    """A chunk that comes in many pieces takes about as long to put together as in one."""
    client = server.connect()
    whole, usual = timed(client.slice("coarse", ":262144").result)
    values, seconds = timed(client.slice("coarse", ":262144", window=1000).result)
    assert values == whole and seconds < 10 * usual, (seconds, usual)


def point_numbered(label, number):
    point = ()
    for indexes in reversed(label):
        number, at = divmod(number, len(indexes))
        point = (indexes[at], *point)
    return point


def check_drawn_pieces():
    """A piece's cells are right, and cost only what it holds, wherever it is in a box of any shape."""
    rng = random.Random(1)
    total = 0
    for _ in range(2000):
        rank = rng.randint(0, 8)
        steps = rng.choices([1, 2, 7], k=rank)
        label = [range(9, 9 + step * rng.randint(1, int(2 ** (20 / rank))), step) for step in steps]
        size = math.prod(map(len, label))
        offset = rng.choice([0, rng.randrange(size), size - 1])
        numbers = range(offset, min(offset + rng.randint(1, 30), size))
        cells, seconds = timed(lambda: list(Piece(label, offset, numbers).cells()))
        assert cells == [(point_numbered(label, number), number) for number in numbers]
        total += seconds
        assert total < 2


def check_huge_sums():
    client, peer = with_fake_server()
    sums = [-(2**91), 2**91 - 2**60, 2**63, -1]
    call = client.sum("big", [1, 0], ":", ":", ":4")
    assert peer.recv(99) == b"sum 1 1048576 big 1,0 : : :4\n"
    data = b"".join(total.to_bytes(16, "little", signed=True) for total in sums)
    peer.sendall(b"open 1 0:4:1\npiece 1 i128 4 0 0:4:1\n" + data + b"done 1\n")
    assert call.result() == sums


def check_places(server):
    """Places come as coordinates, even when they're looked at after the connection has closed."""
    client = server.connect()
    peaks = client.argmax("heat", (1, 2), "15:17", ":100", ":100")
    missing = client.argmin("missing", 0, ":")
    assert "reads" in client.stats() and missing.error == "no_such_array"
    assert raised(ValueError, lambda: client.max("heat", (), ":", ":", ":")), "this would cost the connection"
    wait_until_over(peaks)
    client.close()
    assert peaks.result() == [(15, 76, 70), (16, 80, 95)]


def check_end_while_sending():
    """result() returns when its call ends, even if the server hasn't taken its credit yet."""
    client, peer = with_fake_server()
    call = client.slice("fine", ":2", window=2)
    peer.sendall(b"open 1 0:2:1\npiece 1 i32 2 0 0:2:1\n" + bytes(8))
    while not call._waiting:
        client._connection.exchange()
    client._connection.queue("x" * (32 << 20))  # more than the sockets hold
    peer.sendall(b"done 1\n")
    assert call.result() == [0, 0]


def check_help():
    """A notebook's help() shows only the methods that are for users, and describes each."""
    for kind, expected in [
        (Client, "slice sum min max argmin argmax arrays stats close"),
        (Call, "result pieces pause cancel"),
    ]:
        shown = [name for name in vars(kind) if not name.startswith("_")]
        assert shown == expected.split() and all(getattr(kind, name).__doc__ for name in shown)


def check_result_and_pieces(server):
    """result() takes no piece, but it needs them all."""
    call = server.connect().slice("heat", 0, 0, "63:65")
    assert call.result() == call.result() == [105797191, -925025189]
    first = next(call.pieces())
    assert raised(ValueError, call.result)
    [other] = call.pieces()
    assert sorted([*first.cells(), *other.cells()]) == [((0, 0, 63), 105797191), ((0, 0, 64), -925025189)]


def check_shutdown():
    """A call that had finished keeps its result, and one that hadn't is told why it won't."""
    with Server(HEAT) as server:
        client = server.connect()
        finished, unfinished = client.slice("heat", 0, 0, ":2"), client.slice("heat", 0, 0, ":2", window=0)
        finished.result()
        client.stats()
        server.process.send_signal(signal.SIGTERM)
        assert server.process.wait(30) == 0
        assert raised(ConnectionError, unfinished.result).args == ("shutting_down",)
        assert finished.result() == [1832589508, 1095986668]


signal.signal(signal.SIGINT, signal.default_int_handler)  # A background job starts with it ignored.
signal.signal(signal.SIGALRM, signal.default_int_handler)
check_drawn_pieces()
check_end_while_sending()
check_help()
check_huge_sums()
check_shutdown()
with Server(HEAT, "--array=fine:2147483648:1", "--array=coarse:262144:262144") as running:
    check_interrupt_at_every_line(running, signal.SIGINT)
    check_interrupt_at_every_line(running, signal.SIGALRM)
    check_interrupted_wait(running)
    check_places(running)
    check_result_and_pieces(running)
    check_many_commands(running)
    check_many_opens(running)
    check_small_window(running)
