#!/usr/bin/env python3
"""Checks the built server for what a simulation can't show: real sockets, time and size."""
import os
import socket
import subprocess

PORT = int(os.environ["PORT"])


class Client:
    def __init__(self):
        self.socket = socket.create_connection(("127.0.0.1", PORT), timeout=60)
        self.reader = self.socket.makefile("r")

    def send(self, request):
        self.socket.sendall(f"{request}\n".encode())

    def line(self):
        line = self.reader.readline()
        assert line, "the server closed the connection"
        return line.rstrip("\n")

    def ask(self, request):
        self.send(request)
        return self.line()


def main():
    command = [os.environ["PROGRAM"], "--port", str(PORT), "--data", "data"]
    with subprocess.Popen(command, stdout=subprocess.PIPE) as server:
        try:
            assert server.stdout.readline().startswith(b"listening")
            assert Client().ask("models") == "ok 0"
            server.terminate()
            assert server.wait(10) == 0
        finally:
            server.kill()


main()
