#!/usr/bin/env python3
"""Checks on real sockets that the Python client gets its results when it comes back."""
import socket
import time

from support.server import HEAT, Server


def check_full_server():
    """The smallest results reach the client's system, and the largest wait to be written."""
    sides = [100, 220, 256, 512]
    with Server(HEAT, f"--connections={len(sides)}") as server:
        calls = []
        for side in sides:
            client = server.connect()
            client.socket.setsockopt(socket.SOL_SOCKET, socket.SO_RCVBUF, 1 << 16)
            calls.append(client.slice("heat", "0", f":{side}", f":{side}", window=side * side))
        time.sleep(12)  # long enough to count as idle

        # Only the first is owed nothing, so only one newcomer gets in.
        newcomer = server.connect()
        newcomer.slice("heat", "0", "0", "0", window=0)
        newcomer.stats()
        for _ in range(2):
            assert server.connect().socket.recv(100) == b"bye full\n"
            time.sleep(6)

        for call, side in zip(calls, sides):
            assert len(call.result()) == side * side


def check_many_waiting_pieces():
    """Giving credit for them mustn't fill the socket while the server waits to write."""
    with Server(HEAT, "--array=line:100000:1") as server:
        client = server.connect()
        client.socket.setsockopt(socket.SOL_SOCKET, socket.SO_SNDBUF, 1 << 16)
        client.socket.settimeout(30)
        thin = client.slice("line", ":", window=90000)
        while len(thin._waiting) < 90000:
            client._connection.exchange()
        client.slice("heat", "0", ":", ":")
        time.sleep(1)
        assert len(thin.result()) == 100000


check_full_server()
check_many_waiting_pieces()
