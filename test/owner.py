#!/usr/bin/env python3
"""Checks that a client belongs to the process that made it, and to one thread at a time."""
import contextlib
import itertools
import multiprocessing
import sys
import time
from concurrent.futures import ThreadPoolExecutor

from support.server import HEAT, Server
from slices import Call, Client

ARGUMENTS = {
    "slice": ["heat", 1, 0, 0],
    **dict.fromkeys(["sum", "min", "max", "argmin", "argmax"], ["heat", 0, 1, 0, 0]),
}


def is_refused(use):
    started = time.monotonic()
    try:
        use()
    except RuntimeError as error:
        return "this client" in str(error) and time.monotonic() - started < 0.5
    return False


def in_worker(work):
    worker = multiprocessing.get_context("fork").Process(target=work, daemon=True)
    worker.start()
    worker.join(30)
    assert worker.exitcode == 0


def check_forked_worker(server):
    client = server.connect()
    probe = client.slice("heat", ":20000", "100", "100")
    probe.pause()

    def work():
        for use in [lambda: client.slice("heat", 1, 0, 0), client.stats, probe.result, probe.pause, probe.cancel]:
            assert is_refused(use), use
        client.close()
        assert server.connect().slice("heat", 1, 0, 0).result() == [-633573551]

    in_worker(work)
    values = probe.result()
    assert (len(values), sum(values)) == (20000, 166523611095)


def check_second_thread(server):
    client = server.connect()
    with ThreadPoolExecutor(1) as first:
        waiting = first.submit(lambda: client.slice("heat", 0, 0, ":2").result())
        time.sleep(0.5)
        assert is_refused(lambda: client.slice("heat", 1, 0, 0))
        assert waiting.result() == [1832589508, 1095986668]
    assert client.slice("heat", 1, 0, 0).result() == [-633573551]


def every_use(call, pieces):
    """Every method that's for users is tried, even one that's added later."""
    uses = {"next": lambda: next(pieces)}
    for owner, kind in [(call.client, Client), (call, Call)]:
        for name in vars(kind):
            if not name.startswith("_"):
                uses[name] = lambda method=getattr(owner, name), name=name: method(*ARGUMENTS.get(name, []))
    return uses


def state_of(call):
    return repr([vars(call.client), vars(call.client._connection), vars(call)])


def check_all_are_refused(call, uses):
    before = state_of(call)
    for name, use in uses.items():
        assert is_refused(use), name
        assert state_of(call) == before, name


def check_every_use_in_a_worker(server):
    client = server.connect()
    finished, unfinished = (client.slice("heat", 0, 0, ":2", window=window) for window in [2, 1])
    finished.result()
    for call in [finished, unfinished]:
        uses = every_use(call, call.pieces())
        del uses["close"]
        in_worker(lambda: check_all_are_refused(call, uses))
        assert call.result() == [1832589508, 1095986668]


@contextlib.contextmanager
def at_each_line(visit):
    def trace(frame, event, _):
        if frame.f_globals["__name__"] != "slices":
            return None
        if event == "line":
            visit(frame)
        return trace

    sys.settrace(trace)
    try:
        yield
    finally:
        sys.settrace(None)


def is_at_work(frame):
    """Whether this is anywhere but in the code that takes and releases the client."""
    return frame.f_code.co_name not in ("checked", "_next_piece", "run", "release")


def check_every_use_at_every_line(server):
    """Wherever one thread is in its work, another's tries cost it nothing, even in a loop over pieces."""
    client = server.connect()
    row = client.slice("heat", 0, 0, ":2", window=1)
    pieces = row.pieces()
    uses = every_use(row, pieces)
    with ThreadPoolExecutor(1) as other:
        def intrude(frame):
            if is_at_work(frame):
                other.submit(check_all_are_refused, row, uses).result()

        with at_each_line(intrude):
            row.pause()
            assert client.argmax("heat", (1, 2), 15, ":100", ":100").result() == [(15, 76, 70)]
            assert client.stats()["calls"] >= 1
            assert next(pieces).values[0] == 1832589508
            client.slice("heat", 0, 0, 0, window=0).cancel()

        # Between two pieces, the client is free.
        assert other.submit(list, pieces).result()[0].values[0] == 1095986668


def check_free_after_an_interrupt(server):
    """Wherever a thread is interrupted, the next one may use the client."""
    client = server.connect()
    with ThreadPoolExecutor(1) as other:
        for count in itertools.count():
            lines = itertools.count()

            def interrupt(_):
                if next(lines) == count:
                    raise KeyboardInterrupt

            call = client.slice("heat", 1, 0, 0)
            call.result()
            with contextlib.suppress(KeyboardInterrupt), at_each_line(interrupt):
                call.result()
                next(call.pieces())
                return
            assert other.submit(lambda: next(call.pieces())).result().values[0] == -633573551


def check_racing_threads(server):
    """Threads that try again when they're refused each get their own values."""
    client = server.connect()

    def retry(use):
        while True:
            with contextlib.suppress(RuntimeError):
                return use()
            time.sleep(0)

    def job(index):
        return retry(retry(lambda: client.slice("heat", 0, 0, index)).result)[0]

    with ThreadPoolExecutor(4) as threads:
        assert list(threads.map(job, range(1200))) == server.connect().slice("heat", 0, 0, ":1200").result()


with Server(HEAT) as running:
    check_forked_worker(running)
    check_every_use_in_a_worker(running)
    check_every_use_at_every_line(running)
    check_free_after_an_interrupt(running)
    check_racing_threads(running)
with Server(HEAT, "--read-delay=2s") as running:
    check_second_thread(running)
