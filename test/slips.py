#!/usr/bin/env python3
"""Checks that a slip in one call's arguments costs no other call."""
import random
import select
import socket
import time

from support.checks import raised
from support.server import DELAY, HEAT, Server, with_fake_server
from slices import CallError

KINDS = ["slice", "sum", "min", "max", "argmin", "argmax"]
ODD_VALUES = [None, True, 1.0, 1e6, -1, 10**30, -10**30, b"0", slice(0, 2), range(2), [], (0, 1), (0, 1.0), ""]
SCRAPS = [*"0019::::,,+- \t\f\v\r\n\0_.eé٣²\xa0\x1c\x85\u2028\ud800", "9" * 30, "heat"]


def check_slips(client):
    slips = [
        lambda: client.slice("heat", 0, 0, 0, window=1e6),
        lambda: client.slice("heat", 0, 0, 0, window=-1),
        lambda: client.slice("heat", ":1e3", 0, 0),
        lambda: client.slice("heat", 1.0, 0, 0),
        lambda: client.slice("heat", "0" * 2000, 0, 0),
        lambda: client.slice("heat", 0, 0, "0\ncancel 1"),
        lambda: client.slice("my heat", 0, 0, 0),
        lambda: client.sum("heat", ":10", 0, 0, 0),
    ]
    for number, slip in enumerate(slips):
        assert raised(ValueError, slip), number
    assert raised(CallError, client.slice("heat", "-1", 0, 0).result).args == ("bad_range",)
    assert raised(CallError, client.sum("heat", -1, 0, 0, 0).result).args == ("no_such_axis",)


def check_no_window(client):
    client.socket.settimeout(1)
    call = client.slice("heat", 0, 0, 0, window=0)
    for wait in [call.result, lambda: list(call.pieces())]:
        started, used = time.monotonic(), time.process_time()
        assert raised(TimeoutError, wait)
        assert 0.9 < time.monotonic() - started < 3 and time.process_time() - used < 0.1
    client.socket.settimeout(120)


def draw_call(rng):
    """Returns a kind, and its window, name, any axes and ranges, of which one or two are odd."""
    kind = rng.choice(KINDS)
    words = [0, "heat", *[0] * (3 if kind == "slice" else 4)]
    for at in rng.sample(range(len(words)), rng.choice([1, 1, 2])):
        words[at] = rng.choice([
            rng.choice(ODD_VALUES),
            "".join(rng.choices(SCRAPS, k=rng.randint(1, 2))),
            "".join(rng.choices(SCRAPS, k=rng.randint(1, 5))),
            "0" * rng.randint(995, 1012) + rng.choice(["", "é"]),  # near the longest line
        ])
    return kind, words


def spell(kind, id, words):
    if kind != "slice" and isinstance(words[2], (bytes, range, list, tuple)):
        words = [*words[:2], ",".join(map(str, words[2])), *words[3:]]
    return " ".join(map(str, [kind, id, *words])).encode(errors="surrogatepass") + b"\n"


def says_bye(server, line):
    with socket.create_connection(("127.0.0.1", server.port), 30) as raw, raw.makefile("rb") as answers:
        raw.sendall(line)
        return answers.readline().startswith(b"bye")


def check_drawn_arguments(server):
    """The client refuses just what would cost the connection or break the line, and then sends nothing."""
    rng = random.Random(1)
    for _ in range(3000):
        kind, words = draw_call(rng)
        line = spell(kind, 1, words)
        has_no_axis = kind != "slice" and words[2] in ("", [])
        is_slip = has_no_axis or b"\r" in line or b"\n" in line[:-1] or says_bye(server, line)

        client, peer = with_fake_server()
        error = raised(ValueError, lambda: getattr(client, kind)(*words[1:], window=words[0]))
        assert bool(error) == is_slip, line
        connection = client._connection
        assert not error or not (connection.calls or connection.unanswered or connection.unsent), line
        client.close()
        with peer, peer.makefile("rb") as commands:
            assert commands.read().removeprefix(b"" if error else b"list\n") == (b"" if error else line)


def check_waits_are_quiet():
    """While nothing comes, a wait sends nothing and times out, whatever the window."""
    for window in [0, 1, 2, 3, 2**60]:
        client, peer = with_fake_server()
        client.socket.settimeout(0.05)
        call = client.slice("heat", 0, 0, 0, window=window)
        peer.recv(99)
        for wait in [call.result, lambda: next(call.pieces())]:
            assert raised(TimeoutError, wait) and not select.select([peer], [], [], 0)[0], window


check_waits_are_quiet()
with Server(HEAT, DELAY) as server:
    notebook = server.connect()
    probe = notebook.slice("heat", ":20000", "100", "100")
    probe.pause()
    check_slips(notebook)
    check_no_window(notebook)
    values = probe.result()
    assert (len(values), sum(values)) == (20000, 166523611095)
    check_drawn_arguments(server)
