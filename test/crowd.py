#!/usr/bin/env python3
"""Has one neighbor open more connections than the built server has room for.

The test runner sets PROGRAM and PORT, and starts this in an empty folder.
"""
import json
import os
import resource
import socket
import subprocess

PORT = int(os.environ["PORT"])
PEOPLE = ["ada", "keller", "meier"]
FILES = 512  # The server has one for each connection.


def square(west):
    return [{"x": west + x, "y": y} for x, y in [(0, 0), (900, 0), (900, 900), (0, 900)]]


SITE = {
    "architects": ["ada"],
    "officers": [],
    "limits": {"height": 1000, "floor_area": 3000000, "distance": 400},
    "storey_height": 300,
    "ground": {"height": 0, "east_slope": 0, "north_slope": 0},
    "boundary": square(0),
    "neighbors": [{"name": "keller", "plot": square(-900)}, {"name": "meier", "plot": square(900)}],
    "suns": [],
}


def join(name):
    """Returns the connection, which stays open, or None if they weren't let in."""
    connection = socket.create_connection(("127.0.0.1", PORT), timeout=60)
    try:
        connection.sendall(b'{"type":"join","token":"a-long-token-for-%s"}\n' % name.encode())
        if connection.makefile("rb").readline().startswith(b'{"type":"welcome"'):
            return connection
    except ConnectionError:
        pass
    connection.close()


with open("site.json", "w") as file:
    json.dump(SITE, file)

server = subprocess.Popen(
    [os.environ["PROGRAM"], f"--listen=127.0.0.1:{PORT}", "--site=site.json", "--data=data"],
    env=os.environ | {"TOKENS": ",".join(f"{name}:a-long-token-for-{name}" for name in PEOPLE)},
    stdout=subprocess.PIPE,
    preexec_fn=lambda: resource.setrlimit(resource.RLIMIT_NOFILE, (FILES, FILES)),
)
try:
    assert server.stdout.readline().startswith(b"listening")
    held = [join("keller") for _ in range(FILES)]
    assert held[0], "Keller can't join at all"
    assert join("ada"), "the architect is shut out"
    assert join("meier"), "another neighbor is shut out"
finally:
    server.kill()
