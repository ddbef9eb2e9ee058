"""A small client for notebooks. It needs only Python's standard library.

    client = Client("127.0.0.1", 7400)
    row = client.slice("heat", "5", "0:4", "7")
    totals = client.sum("heat", 0, "0:1000", "0:2", "7")
    peak = client.argmax("heat", (1, 2), "5", ":100", ":100")
    print(row.result(), totals.result(), peak.result())

Calls run side by side. While you wait for one, the others get up to `window` values ahead and then
stop, so a call that you never look at costs neither side much. To stop one sooner, `pause()` it.

You can interrupt a wait, or give `client.socket` a timeout, and go on with any call afterward.

A client belongs to the process that made it, and to one thread at a time. Any other use of it or its
calls raises SharingError, so give each worker a client of its own.
"""
import array
import collections
import collections.abc
import contextlib
import functools
import itertools
import math
import os
import re
import selectors
import signal
import socket
import sys
import threading

__all__ = ["Client", "Call", "Piece", "CallError", "SharingError"]

DEFAULT_WINDOW = 1 << 20


class CallError(Exception):
    """The server ended a call early. The argument is its reason."""


class SharingError(RuntimeError):
    """A client or its call was used by another process, or by two threads at once. Nothing was done."""


def owner_only(method):
    """Marks a method that's for users. Their helpers are reached only through those, so need no check."""
    @functools.wraps(method)
    def checked(self, *arguments, **options):
        return self._owner.run(method, self, *arguments, **options)
    return checked


class Client:
    """A connection to a server, on which up to 256 calls can be open at once.

    A call takes the array's `name`, and then a range for each of its axes. That's an index, or text
    such as "0:100:5", where any part can be left out. A summary also takes `axes`, which is one axis or
    several, and each of its results covers the selected elements along those. `window` is how many
    values the server may send ahead of those that you've taken.

    A call is returned at once, and runs while you wait for it or for any other. An argument that's
    malformed raises ValueError. One that doesn't fit the array raises CallError from the call's results.
    """

    def __init__(self, host, port):
        """Connects. To limit each wait, call `client.socket.settimeout`."""
        self.socket = socket.create_connection((host, port))
        self._owner = Owner()
        self._connection = Connection(self.socket)
        self._ids = itertools.count(1)

    @owner_only
    def slice(self, name, *ranges, window=DEFAULT_WINDOW):
        """Opens a call for the selected elements."""
        return self._open("slice", window, name, *ranges)

    @owner_only
    def sum(self, name, axes, *ranges, window=DEFAULT_WINDOW):
        """Opens a call for the exact totals along `axes`."""
        return self._summarize("sum", name, axes, ranges, window)

    @owner_only
    def min(self, name, axes, *ranges, window=DEFAULT_WINDOW):
        """Opens a call for the least elements along `axes`."""
        return self._summarize("min", name, axes, ranges, window)

    @owner_only
    def max(self, name, axes, *ranges, window=DEFAULT_WINDOW):
        """Opens a call for the greatest elements along `axes`."""
        return self._summarize("max", name, axes, ranges, window)

    @owner_only
    def argmin(self, name, axes, *ranges, window=DEFAULT_WINDOW):
        """Opens a call for the places of the least elements along `axes`. Of equal ones, the first wins."""
        return self._summarize("argmin", name, axes, ranges, window)

    @owner_only
    def argmax(self, name, axes, *ranges, window=DEFAULT_WINDOW):
        """Opens a call for the places of the greatest elements along `axes`. Of equal ones, the first wins."""
        return self._summarize("argmax", name, axes, ranges, window)

    @owner_only
    def arrays(self):
        """Returns a list of the server's arrays, each as "NAME:SHAPE:CHUNK"."""
        return self._connection.ask("list")

    @owner_only
    def stats(self):
        """Returns a dict of the whole server's `reads`, open `calls`, `held` bytes and `cached` chunks."""
        return {name: int(n) for name, n in (word.split("=") for word in self._connection.ask("stats"))}

    def close(self):
        """Closes the connection, which ends its open calls. In a forked worker, this closes only its copy."""
        if os.getpid() == self._owner.process:
            self._owner.run(self.socket.close)
        else:
            self.socket.close()

    def _summarize(self, kind, name, axes, ranges, window):
        if isinstance(axes, collections.abc.Iterable) and not isinstance(axes, str):
            axes = ",".join(map(str, axes))
        if axes == "":
            raise ValueError("a summary needs an axis")
        gives_places = kind in ("argmin", "argmax")
        return self._open(kind, window, name, axes, *ranges, places_in=name if gives_places else None)

    def _open(self, command, window, *words, places_in=None):
        call = Call(self, next(self._ids), window, places_in)
        line = " ".join(map(str, [command, call.id, window, *words]))
        check_opening(line)
        if places_in is not None and not self._connection.shapes:
            self._connection.queue_question("list")  # Its answer comes before any of the call's.
        self._connection.calls[call.id] = call
        self._connection.send(line)
        return call


class Call:
    """A slice or a summary that a Client has opened.

    `ranges` has the coordinates of its whole result, once the server has said. `is_over` says whether
    it has ended, and `error` has the server's reason if that was early.
    """

    def __init__(self, client, id, window, places_in):
        """Calls are made by a Client's methods, such as `slice`."""
        self.client, self.id, self.window = client, id, window
        self.ranges = None
        self.is_over = False
        self.error = None
        self._owner, self._connection = client._owner, client._connection
        self._places_in = places_in  # the array's name, if the values are positions in it
        self._arrived = 0  # how many values have come
        self._credited = 0  # how many of those have had their credit given back
        self._is_paused = False
        self._unspent = 0  # the credit that pauses have handed back, until it's given again
        self._waiting = collections.deque()  # each piece, with what it brought `_arrived` up to

    @owner_only
    def result(self):
        """Waits for every value, and returns them in row-major order. A place is given as coordinates.

        You can ask again, but this raises ValueError once any piece has been taken from `pieces`.
        """
        while not self.is_over:
            self._resume()
            self._give_back(self._arrived)
            self._connection.exchange()
        if self.error:
            raise CallError(self.error)
        pieces = [piece for piece, _ in self._waiting]
        if sum(len(piece.values) for piece in pieces) != math.prod(map(len, self.ranges)):
            raise ValueError("some of this call's pieces have already been taken")
        values = assemble(self.ranges, pieces)
        if self._places_in is None:
            return values
        shape = self._connection.shapes[self._places_in]
        return [coordinates(position, shape) for position in values]

    @owner_only
    def pieces(self):
        """Returns an iterator that gives each Piece once, as it comes, for a result that's too large to keep.

        A place is given as its row-major position in the whole array.
        """
        return iter(self._next_piece, None)  # A generator would end for good at a SharingError.

    @owner_only
    def pause(self):
        """Stops the call until you next ask for its results. A summary loses its unfinished ones."""
        with uninterrupted():
            self._is_paused = True
            self._connection.queue("pause", self.id)
        self._connection.flush()

    @owner_only
    def cancel(self):
        """Ends the call early. Unless it had already finished, its results then raise CallError."""
        self._connection.send("cancel", self.id)

    def _next_piece(self):
        """Returns None after the last. An iterator calls this, so it has to take the client itself."""
        # The piece leaves `_waiting` while this thread has the client, or two threads could take it. An
        # interrupt may then come as the client is being released, and lose anything that was returned.
        # So the piece is kept here, from where it can be put back.
        taken = None

        def take():
            nonlocal taken
            if self._wait_for_piece():
                taken = self._waiting.popleft()

        try:
            self._owner.run(take)
            return taken[0] if taken else None
        except BaseException:
            if taken:
                self._waiting.appendleft(taken)
            raise

    def _wait_for_piece(self):
        """Gives back the credit for the first piece that's waiting. Returns False if none is left."""
        while self._waiting or not self.is_over:
            self._resume()
            if not self._waiting:
                self._connection.exchange()
                continue
            self._give_back(self._waiting[0][1])
            # A close is reported only once the pieces that came before it have been taken.
            with contextlib.suppress(ConnectionError):
                self._connection.flush()
            return True
        if self.error:
            raise CallError(self.error)
        return False

    def _receive(self, piece):
        self._arrived += len(piece.values)
        self._waiting.append((piece, self._arrived))

    def _take_back(self, credit):
        """Keeps the credit that a pause has handed back."""
        self._unspent += credit
        if not self._is_paused:
            self._resume()  # Its results were asked for before this answer came.

    def _end(self, error):
        self.is_over, self.error = True, error

    def _resume(self):
        """Queues the credit that pauses have handed back."""
        self._is_paused = False
        if self.is_over or not self._unspent:
            return
        with uninterrupted():
            self._connection.queue("credit", self.id, self._unspent)
            self._unspent = 0

    def _give_back(self, count):
        """Queues the credit for the first `count` values, by half windows."""
        if self.is_over or count == self._credited or 2 * (count - self._credited) < self.window:
            return
        with uninterrupted():
            self._connection.queue("credit", self.id, count - self._credited)
            self._credited = count


class Piece(collections.namedtuple("Piece", "label offset values")):
    """Some of a call's values. `label` is a box, as a range for each axis, and `values` is a run of its
    elements, in row-major order from number `offset`."""

    def cells(self):
        """Yields (coordinates, value) pairs."""
        return zip(points(self.label, self.offset, self.offset + len(self.values)), self.values)


# Nothing below is for users.


class Connection:
    """Sends a client's commands, and hands the server's messages to its calls."""

    def __init__(self, connected):
        self.socket = connected
        self.socket.setsockopt(socket.IPPROTO_TCP, socket.TCP_NODELAY, 1)
        self.unsent = bytearray()
        self.received = bytearray()  # the start of a message that hasn't all come
        self.calls = {}
        self.unanswered = 0  # counts questions, including any that were interrupted
        self.answer = None  # the latest
        self.shapes = {}  # each array's, once they've been listed
        self.end = None  # why the connection closed

    def ask(self, command):
        self.queue_question(command)
        while self.unanswered:
            self.exchange()
        return self.answer

    def queue_question(self, command):
        with uninterrupted():
            self.queue(command)
            self.unanswered += 1

    def send(self, *words):
        self.queue(*words)
        self.flush()

    def queue(self, *words):
        self.unsent += " ".join(map(str, words)).encode() + b"\n"

    def flush(self):
        while self.unsent:
            self.exchange()

    def exchange(self):
        """Waits, and then sends or receives some bytes. The client waits nowhere else."""
        if self.end:
            raise ConnectionError(self.end)

        # The server reads nothing while it waits to write, so never wait only to send.
        events = selectors.EVENT_READ | (selectors.EVENT_WRITE if self.unsent else 0)
        with selectors.DefaultSelector() as selector:
            selector.register(self.socket, events)
            ready = selector.select(self.socket.gettimeout())
        if not ready:
            raise TimeoutError("timed out")

        [(_, events)] = ready
        with uninterrupted():
            if events & selectors.EVENT_WRITE:
                self.write()
            else:
                self.read()

    def write(self):
        try:
            # A socket that's ready takes this much without waiting.
            del self.unsent[:self.socket.send(self.unsent[:1024])]
        except ConnectionError:
            self.unsent.clear()  # Results may have come before the close, which `read` will find.

    def read(self):
        data = self.socket.recv(1 << 18)
        if not data:
            self.end = "the server closed the connection"
        self.received += data
        while message := first_message(self.received):
            kind, words, values, size = message
            self.act_on(kind, words, values)
            del self.received[:size]

    def act_on(self, kind, words, values):
        if kind == "piece":
            id, _, _, offset, *label = words
            self.calls[int(id)]._receive(Piece(parse_ranges(label), int(offset), values))
        elif kind == "open":
            self.calls[int(words[0])].ranges = parse_ranges(words[1:])
        elif kind == "paused":
            self.calls[int(words[0])]._take_back(int(words[1]))
        elif kind == "done":
            self.calls.pop(int(words[0]))._end(error=None)
        elif kind == "error":
            self.calls.pop(int(words[0]))._end(error=words[1])
        elif kind in ("arrays", "stats"):
            self.answer = words
            self.unanswered -= 1
            if kind == "arrays":
                self.shapes = parse_shapes(words)
        elif kind == "bye":
            self.end = words[0]
        else:
            raise ValueError(f"the server sent a message of an unknown kind, {kind!r}")


class Owner:
    """Who may use a client and its calls."""

    def __init__(self):
        self.process = os.getpid()
        self.user = {}  # Unlike a lock, `setdefault` takes the client and says who has it in one step.

    def run(self, work, *arguments, **options):
        if os.getpid() != self.process:
            raise SharingError("this client belongs to another process, so make a new one in this worker")
        thread = threading.get_ident()
        if self.user.get("thread") == thread:
            return work(*arguments, **options)
        try:
            try:
                if self.user.setdefault("thread", thread) != thread:
                    raise SharingError("another thread is using this client, so give each thread its own")
                return work(*arguments, **options)
            finally:
                self.release(thread)
        finally:
            self.release(thread)  # The first try may have been interrupted.

    def release(self, thread):
        if self.user.get("thread") == thread:
            self.user.clear()


@contextlib.contextmanager
def put_off(signal_number):
    handler = signal.getsignal(signal_number)
    if threading.current_thread() is not threading.main_thread() or not callable(handler):
        yield
        return
    held = []
    signal.signal(signal_number, lambda *interrupt: held.append(interrupt))
    try:
        yield
    finally:
        signal.signal(signal_number, handler)
        if held:
            handler(*held[0])


@contextlib.contextmanager
def uninterrupted():
    """Puts off an interrupt or an alarm until the block has ended, so the block mustn't wait."""
    alarm = put_off(signal.SIGALRM) if hasattr(signal, "SIGALRM") else contextlib.nullcontext()
    with put_off(signal.SIGINT), alarm:
        yield


# What the server accepts in a line that opens a call. For anything else, it closes the connection.
MAX_LINE_SIZE = 1024
NUMBER = "[+-]?[0-9]+"
FORMS = {
    "a window": re.compile("[0-9]+"),
    "a name": re.compile(".+"),
    "an axis or a list of them": re.compile(f"{NUMBER}(,{NUMBER})*"),
    "a range": re.compile(f"{NUMBER}|({NUMBER})?(:({NUMBER})?){{1,2}}"),
}


def check_opening(line):
    """Raises ValueError unless the server would answer this line with `open` or `error`."""
    if "\n" in line or "\r" in line:
        raise ValueError(f"an argument holds a line break: {line!r}")
    if len(line.encode()) > MAX_LINE_SIZE:
        raise ValueError(f"the arguments make a command of over {MAX_LINE_SIZE} bytes")
    kind, _, *words = re.findall("[^ \t\f]+", line)
    roles = ["a window", "a name"] + ([] if kind == "slice" else ["an axis or a list of them"])
    for word, role in itertools.zip_longest(words, roles):
        role = role or "a range"
        if word is None or not FORMS[role].fullmatch(word):
            raise ValueError(f"expected {role}, and not {word or ''!r}, in {line!r}")


def first_message(received):
    """Returns its kind, its other words, any values and its size in bytes, or None if it hasn't all come."""
    line_size = received.find(b"\n") + 1
    if line_size == 0:
        return None
    kind, *words = received[:line_size].decode().split()
    if kind != "piece":
        return kind, words, None, line_size
    value_size = {"i32": 4, "i64": 8, "i128": 16}[words[1]]
    size = line_size + int(words[2]) * value_size
    if len(received) < size:
        return None
    return kind, words, parse_values(received[line_size:size], value_size), size


def parse_shapes(words):
    described = (word.split(":") for word in words)
    return {name: [int(n) for n in shape.split("x")] for name, shape, _ in described}


def parse_ranges(words):
    return [range(*map(int, word.split(":"))) for word in words]


def parse_values(data, size):
    """Reads signed little-endian values of `size` bytes each."""
    if size == 16:
        return [int.from_bytes(data[at:at + 16], "little", signed=True) for at in range(0, len(data), 16)]
    values = array.array("i" if size == 4 else "q", data)
    if sys.byteorder == "big":
        values.byteswap()
    return values


def coordinates(position, shape):
    point = ()
    for extent in reversed(shape):
        position, index = divmod(position, extent)
        point = (index, *point)
    return point


def points(box, start, stop):
    """Yields the coordinates of a box's elements from number `start` up to `stop`, in row-major order."""
    if not box:
        yield ()
        return
    *outer, columns = box
    width = len(columns)
    rows = range(start // width, (stop - 1) // width + 1)
    for row, prefix in zip(rows, points(outer, rows.start, rows.stop)):
        for column in columns[max(start - row * width, 0):stop - row * width]:
            yield *prefix, column


def strides(box):
    return [math.prod(map(len, box[d + 1:])) for d in range(len(box))]


def put_box(result, ranges, box, values):
    """Copies all of a box's values to their places among those of `ranges`, a line at a time."""
    if not box:
        result[0] = values[0]
        return

    # The lines run along the box's longest side, so that there are few of them.
    along = max(reversed(range(len(box))), key=lambda d: len(box[d]))
    inner, outer = strides(box), strides(ranges)
    starts = [(0, sum(whole.index(part[0]) * stride for whole, part, stride in zip(ranges, box, outer)))]
    for d, part in enumerate(box):
        if d != along:
            starts = [(i + k * inner[d], at + k * outer[d]) for i, at in starts for k in range(len(part))]
    count, step, gap = len(box[along]), inner[along], outer[along]
    for i, at in starts:
        result[at:at + count * gap:gap] = values[i:i + count * step:step]


def assemble(ranges, pieces):
    """Returns the values of all of a call's pieces, in row-major order."""
    boxes = collections.defaultdict(list)
    for piece in sorted(pieces, key=lambda piece: piece.offset):
        boxes[tuple(piece.label)].append(piece.values)
    result = [None] * math.prod(map(len, ranges))
    for box, runs in boxes.items():
        put_box(result, ranges, box, list(itertools.chain.from_iterable(runs)))
    return result
