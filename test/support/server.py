"""Servers for a script: the built one, or a socket that the script answers itself."""
import os
import signal
import socket
import subprocess

from slices import Client

HEAT = "--array=heat:100000x4096x4096:16x64x64"
FRAMES = "--array=f:100000x1024x1024:1x1024x1024"  # each frame is one of the largest chunks
DELAY = "--read-delay=5ms"


class Server:
    """Runs the built server for a `with` block, and checks that it stops cleanly."""

    def __init__(self, *options, log=None):
        self.port = int(os.environ["PORT"])
        self.command = [os.environ["PROGRAM"], "--listen", f"127.0.0.1:{self.port}", *options]
        self.log = log  # a file for its standard error
        self.clients = []

    def __enter__(self):
        self.process = subprocess.Popen(self.command, stdout=subprocess.PIPE, stderr=self.log)
        assert self.process.stdout.readline().startswith(b"listening on")
        return self

    def __exit__(self, failure, *_):
        try:
            if failure is None:
                for client in self.clients:
                    client.close()
                self.process.send_signal(signal.SIGTERM)
                assert self.process.wait(30) == 0
        finally:
            self.process.kill()
            self.process.wait()

    def run_to_exit(self):
        """For a server that isn't expected to start."""
        return subprocess.run(self.command, capture_output=True, text=True, timeout=30)

    def connect(self):
        client = Client("127.0.0.1", self.port)
        client.socket.settimeout(120)
        self.clients.append(client)
        return client


def with_fake_server():
    """Returns a client, and the other end of its connection."""
    with socket.create_server(("127.0.0.1", 0)) as listener:
        client = Client(*listener.getsockname())
        peer, _ = listener.accept()
    client.socket.settimeout(10)
    return client, peer
