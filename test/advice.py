#!/usr/bin/env python3
"""Takes the server's advice on --memory, and counts the reads of a lone call."""
import re
import tempfile

from support.server import DELAY, FRAMES, Server


def number_in(message):
    [number] = re.findall(r"\d+", message)
    return int(number)


def advice_for(*options):
    refusal = Server(*options).run_to_exit()
    assert refusal.returncode == 2
    return number_in(refusal.stderr.splitlines()[0])  # A development build goes on with a trace.


def warning_for(*options):
    with tempfile.TemporaryFile("w+") as log, Server(*options, log=log):
        log.seek(0)
        return "".join(line for line in log if "--memory" in line)


def check_reads(memory):
    with Server(FRAMES, DELAY, f"--memory={memory}") as server:
        client = server.connect()
        for piece in client.slice("f", ":16", ":", ":", window=2**24).pieces():
            assert client.stats()["reads"] <= 16
            if piece.label[0][0] == 15:
                last = piece.values[-1]
        assert last == -1228369300 and client.stats()["reads"] == 16

    with Server(FRAMES, DELAY, f"--memory={memory}") as server:
        client = server.connect()
        assert client.sum("f", 0, ":8", ":", ":").result()[0] == 59928847
        assert client.stats()["reads"] == 8


advised = advice_for(FRAMES, DELAY, "--memory=256")
assert advised <= 600
check_reads(advised)
assert not warning_for(FRAMES, DELAY) and not warning_for(FRAMES, DELAY, f"--memory={advised}")
for memory in [401, advised - 1]:
    assert number_in(warning_for(FRAMES, DELAY, f"--memory={memory}")) == advised
crowded = [FRAMES, DELAY, "--connections=183"]
assert number_in(warning_for(*crowded)) == advice_for(*crowded, "--memory=1")
