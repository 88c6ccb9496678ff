"""Runs the built server and talks to it, for the scripts beside this file.

They check what a simulation can't show: real sockets, time and size. Each check has its own server
and uploads its own models, so it can be run alone:

    PROGRAM=tmp/main PORT=7001 python3 test/server.py check_time_limit
"""
import contextlib
import os
import resource
import socket
import subprocess
import sys
import tempfile
import time

PORT = int(os.environ["PORT"])
MAX_PIECES = 10_000
MAX_UPLOAD_BYTES = 1 << 20
MAX_SEARCHES = 8
MAX_MODELS = 1_000
MAX_PATTERNS = 100
FEW_FILES = 128  # The server takes only as many clients as its file descriptors allow.


@contextlib.contextmanager
def server(data=None, settings={}, max_files=None):
    """Runs a server, which has to stop cleanly. It has no models, unless it's given a folder."""
    def limit_files():
        if max_files:
            resource.setrlimit(resource.RLIMIT_NOFILE, (max_files, max_files))

    with tempfile.TemporaryDirectory(dir=".") as empty, subprocess.Popen(
        [os.environ["PROGRAM"], "--port", str(PORT), "--data", data or empty],
        stdout=subprocess.PIPE,
        preexec_fn=limit_files,
        env=os.environ | settings,
    ) as process:
        try:
            assert process.stdout.readline().startswith(b"listening")
            yield
            process.terminate()
            assert process.wait(10) == 0
        finally:
            process.kill()


def run_checks(definitions):
    """Runs the checks that the command line names, or else all of a script's `check_` functions."""
    for name in sys.argv[1:] or [name for name in definitions if name.startswith("check_")]:
        start = time.monotonic()
        definitions[name]()
        print(f"{name}: {time.monotonic() - start:.1f} s", flush=True)


class Client:
    def __init__(self):
        self.socket = socket.create_connection(("127.0.0.1", PORT), timeout=120)
        self.reader = self.socket.makefile("r", encoding="utf-8")
        self.search_count = 0

    def send(self, request):
        self.socket.sendall(f"{request}\n".encode())

    def line(self, skipping=()):
        for line in self.reader:
            if not line.startswith(skipping):
                return line.rstrip("\n")
        raise EOFError("the server closed the connection")

    def ask(self, request):
        self.send(request)
        return self.line(skipping=("found", "finished"))

    def upload(self, name, lines):
        reply = self.ask("\n".join([f"upload {name}", *lines, "end"]))
        assert reply == f"saved {len(lines)}", reply

    def start_search(self, request):
        """Returns the search's id."""
        self.search_count += 1
        reply = self.ask(f"search {request}")
        assert reply == f"started {self.search_count}", reply
        return self.search_count

    def read_to_end(self, search):
        """Returns the combinations that arrive until a search ends, and how it ends."""
        found = []
        while (line := self.line(skipping="finished")).startswith("found"):
            found.append(line.split()[2:])
        assert line.startswith(f"ended {search} "), line
        return found, line.removeprefix(f"ended {search} ")

    def search(self, request):
        return self.read_to_end(self.start_search(request))

    def cancel(self, search):
        assert self.ask(f"cancel {search}") == f"canceling {search}"
        return self.read_to_end(search)

    def expect_search(self, request, combinations, endings=("complete",), seconds=10):
        """The search has so long to send just these combinations. Returns them in its order."""
        found, ending = self.search(f"{request} seconds {seconds}")
        assert ending in endings, (request, ending)
        assert sorted(found) == sorted(sorted(members) for members in combinations), request
        assert found == sorted(found, key=len), request
        return found
