"""A small client for notebooks. It needs only Python's standard library.

    client = Client("127.0.0.1", 7400)
    row = client.slice("heat", "5", "0:4", "7")
    totals = client.sum("heat", 0, "0:1000", "0:2", "7")
    print(row.result(), totals.result())

Calls run side by side. While you wait for one, the others get up to `window` values ahead and then
pause, so a call that you never look at costs neither side much.
"""
import array
import collections
import contextlib
import itertools
import math
import socket
import sys


class CallError(Exception):
    """The server ended a call early. The argument is its reason."""


def parse_ranges(words):
    return [range(*map(int, word.split(":"))) for word in words]


class Piece(collections.namedtuple("Piece", "label offset values")):
    """A run of the elements of the box `label`, in row-major order from `offset`."""

    def cells(self):
        """Yields (coordinates, value) pairs."""
        points = itertools.islice(itertools.product(*self.label), self.offset, None)
        return zip(points, self.values)


class Call:
    def __init__(self, client, id, window):
        self.client, self.id, self.window = client, id, window
        self.taken = 0  # values whose credit hasn't been given back
        self.ranges = None  # the coordinates of the whole result, once the server has said
        self.waiting = collections.deque()
        self.is_over = False
        self.error = None

    def pieces(self):
        """Yields pieces as they come, and gives their credit back."""
        while self.waiting or not self.is_over:
            if not self.waiting:
                self.client.receive()
                continue
            piece = self.waiting.popleft()
            self.give_back(len(piece.values))
            yield piece
        if self.error:
            raise CallError(self.error)

    def result(self):
        """Returns every value, in row-major order."""
        cells = sorted(cell for piece in self.pieces() for cell in piece.cells())
        if len(cells) != math.prod(map(len, self.ranges)):
            raise ValueError("some of this call's pieces have already been taken")
        return [value for _, value in cells]

    def cancel(self):
        self.client.send("cancel", self.id)

    def give_back(self, count):
        # The server reads nothing while it waits to write, so a line for each piece could fill the
        # socket, and leave each side waiting for the other.
        self.taken += count
        if self.is_over or 2 * self.taken < self.window:
            return
        # The rest may have arrived before the server closed. If it hasn't, `receive` will say so.
        with contextlib.suppress(ConnectionError):
            self.client.send("credit", self.id, self.taken)
        self.taken = 0


class Client:
    def __init__(self, host, port):
        self.socket = socket.create_connection((host, port))
        self.socket.setsockopt(socket.IPPROTO_TCP, socket.TCP_NODELAY, 1)
        self.input = self.socket.makefile("rb")
        self.calls = {}
        self.ids = itertools.count(1)

    def slice(self, name, *ranges, window=1 << 20):
        return self.open("slice", window, name, *ranges)

    def sum(self, name, axis, *ranges, window=1 << 20):
        return self.open("sum", window, name, axis, *ranges)

    def arrays(self):
        return self.ask("list")

    def stats(self):
        return {name: int(n) for name, n in (word.split("=") for word in self.ask("stats"))}

    def close(self):
        self.input.close()
        self.socket.close()

    def open(self, command, window, *words):
        call = Call(self, next(self.ids), window)
        self.calls[call.id] = call
        self.send(command, call.id, window, *words)
        return call

    def ask(self, command):
        self.send(command)
        while (answer := self.receive()) is None:
            pass
        return answer

    def send(self, *words):
        self.socket.sendall(" ".join(map(str, words)).encode() + b"\n")

    def receive(self):
        """Reads one message. Returns its words if it doesn't belong to a call."""
        line = self.input.readline()
        if not line.endswith(b"\n"):
            raise ConnectionError("the server closed the connection")
        kind, *words = line.decode().split()
        if kind == "bye":
            raise ConnectionError(words[0])
        if kind in ("arrays", "stats"):
            return words

        call = self.calls[int(words[0])]
        if kind == "open":
            call.ranges = parse_ranges(words[1:])
        elif kind == "piece":
            values = array.array({"i32": "i", "i64": "q"}[words[1]])
            values.fromfile(self.input, int(words[2]))
            if sys.byteorder == "big":
                values.byteswap()
            call.waiting.append(Piece(parse_ranges(words[4:]), int(words[3]), values))
        else:
            call.is_over = True
            call.error = words[1] if kind == "error" else None
            del self.calls[call.id]
        return None
