"""Runs the built server for a script, and checks that it stops cleanly."""
import os
import signal
import subprocess

from slices import Client


class Server:
    def __init__(self, *options, log=None):
        self.port = int(os.environ["PORT"])
        self.command = [os.environ["PROGRAM"], "--listen", f"127.0.0.1:{self.port}", *options]
        self.log = log  # a file for its standard error
        self.clients = []

    def __enter__(self):
        self.process = subprocess.Popen(self.command, stdout=subprocess.PIPE, stderr=self.log)
        assert self.process.stdout.readline().startswith(b"listening on")
        return self

    def __exit__(self, failure, *_):
        try:
            if failure is None:
                for client in self.clients:
                    client.close()
                self.process.send_signal(signal.SIGTERM)
                assert self.process.wait(30) == 0
        finally:
            self.process.kill()
            self.process.wait()

    def connect(self):
        client = Client("127.0.0.1", self.port)
        client.socket.settimeout(120)
        self.clients.append(client)
        return client
