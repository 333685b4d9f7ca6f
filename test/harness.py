"""Starts the built server and joins it, for the scripts in this folder.

The test runner sets PROGRAM and PORT, and starts each script in an empty folder.
"""
import json
import os
import resource
import socket
import subprocess
import time
from contextlib import contextmanager

PORT = int(os.environ["PORT"])
REPORT = b'{"type":"report"'
TRIAL = b'{"type":"trial"'


def token_of(name):
    return f"a-long-token-for-{name}"


@contextmanager
def running(site, max_files=None):
    """Starts the server on the site, and kills it afterward. Its data is kept for the next."""
    with open("site.json", "w") as file:
        json.dump(site, file)

    def limit_files():
        resource.setrlimit(resource.RLIMIT_NOFILE, (max_files, max_files))

    people = site["architects"] + site["officers"] + [it["name"] for it in site["neighbors"]]
    server = subprocess.Popen(
        [os.environ["PROGRAM"], f"--listen=127.0.0.1:{PORT}", "--site=site.json", "--data=data"],
        env=os.environ | {"TOKENS": ",".join(f"{name}:{token_of(name)}" for name in people)},
        stdout=subprocess.PIPE,
        preexec_fn=limit_files if max_files else None,
    )
    try:
        assert server.stdout.readline().startswith(b"listening")
        yield server
    finally:
        server.kill()
        server.wait()


@contextmanager
def timed(what):
    began = time.monotonic()
    yield
    print(f"{what} took {time.monotonic() - began:.2f} s")


class Client:
    def __init__(self, name):
        """Joins the meeting, or raises ConnectionError if they aren't let in."""
        self.socket = socket.create_connection(("127.0.0.1", PORT), timeout=60)
        self.lines = self.socket.makefile("rb")
        self.send(type="join", token=token_of(name))
        answer = self.lines.readline()
        if not answer.startswith(b'{"type":"welcome"'):
            raise ConnectionError(f"{name} is shut out: {answer}")
        assert json.loads(answer)["name"] == name

    def send(self, **request):
        self.socket.sendall(json.dumps(request, separators=",:").encode() + b"\n")

    def next(self):
        return json.loads(self.lines.readline())

    def change(self, **request):
        """Returns the number of the new revision, or else of the trial."""
        self.send(**request)
        reply = json.loads(next(line for line in self.lines if not line.startswith((REPORT, TRIAL))))
        assert reply["type"] == "accepted", reply
        return reply.get("revision") or reply["trial"]

    def report_on(self, revision):
        """Skips the earlier reports without parsing them, which would take most of the time."""
        start = b'%s,"revision":%d,' % (REPORT, revision)
        return json.loads(next(line for line in self.lines if line.startswith(start)))

    def trial(self, number):
        start = b'%s,"trial":%d,' % (TRIAL, number)
        return json.loads(next(line for line in self.lines if line.startswith(start)))
