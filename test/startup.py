#!/usr/bin/env python3
"""Checks how the server ends when it can't start."""
import os
import subprocess
import sys

here = os.path.dirname(os.path.abspath(__file__))
sys.path[:0] = [os.path.join(here, "../client"), os.path.join(here, "support")]
from server import Server

HEAT = "--array=heat:100000x4096x4096:16x64x64"


def run_to_exit(*options):
    return subprocess.run(Server(*options).command, capture_output=True, text=True, timeout=30)


def check_bad_arrays():
    for arrays, reason in [
        ([], "--array is needed"),
        (["a:10x10:4x4", "a:10x10:4x4"], "two arrays have the same name"),
        (["a:10x10:4"], "the same number of axes"),
        (["a:5000x5000:1025x1024"], "at most 2^20 elements"),
    ]:
        refusal = run_to_exit(*[f"--array={array}" for array in arrays])
        assert refusal.returncode == 2 and reason in refusal.stderr, refusal


def check_port_in_use():
    with Server(HEAT) as first:
        assert run_to_exit(HEAT).returncode == 1
        assert first.connect().stats()["calls"] == 0


check_bad_arrays()
check_port_in_use()
