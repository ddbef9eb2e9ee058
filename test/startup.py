#!/usr/bin/env python3
"""Checks how the server ends when it can't start."""
from support.server import HEAT, Server


def check_bad_arrays():
    for arrays, reason in [
        ([], "--array is needed"),
        (["a:10x10:4x4", "a:10x10:4x4"], "two arrays have the same name"),
        (["a:10x10:4"], "the same number of axes"),
        (["a:5000x5000:1025x1024"], "at most 2^20 elements"),
    ]:
        refusal = Server(*[f"--array={array}" for array in arrays]).run_to_exit()
        assert refusal.returncode == 2 and reason in refusal.stderr, refusal


def check_port_in_use():
    with Server(HEAT) as first:
        assert Server(HEAT).run_to_exit().returncode == 1
        assert first.connect().stats()["calls"] == 0


check_bad_arrays()
check_port_in_use()
