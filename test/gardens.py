#!/usr/bin/env python3
"""Runs the built server where gardens take the most finding, with all 32 agreements standing.

Each neighbor's plot is drawn deep into ours, with 64 corners. 63 blocks cover most of those corners
and reach out over the street, so only the exact geometry can tell that they're in nobody's garden.

The test runner sets PROGRAM and PORT, and starts this in an empty folder.
"""
import json
import os
import socket
import subprocess
import time

PORT = int(os.environ["PORT"])
NEIGHBORS = [f"n{i}" for i in range(32)]


def plot(i):
    """Has a meter of the north side and the ground beyond that, and a saw that lies in our plot."""
    west, east = 100 * i, 100 * i + 100
    saw = [(west + k * 100 // 61, -3000 - 20 * (k % 2) - k * (61 - k)) for k in range(62)]
    return [{"x": x, "y": y} for x, y in [(east, 1000), (west, 1000)] + saw]


NORTH = [{"x": 100 * i, "y": 0, "neighbor": name} for i, name in enumerate(NEIGHBORS)]
STREET = [{"x": 3200 - 3200 * k // 30, "y": -5000 - 500 * (k % 2)} for k in range(31)]
SITE = {
    "architects": ["ada"],
    "officers": [],
    "limits": {"height": 1000, "floor_area": 3000000, "distance": 400},
    "storey_height": 300,
    "ground": {"height": 0, "east_slope": 0, "north_slope": 0},
    "boundary": NORTH + [{"x": 3200, "y": 0}] + STREET,
    "neighbors": [{"name": name, "plot": plot(i)} for i, name in enumerate(NEIGHBORS)],
    "suns": [],
}


class Client:
    def __init__(self, name):
        self.socket = socket.create_connection(("127.0.0.1", PORT), timeout=60)
        self.messages = map(json.loads, self.socket.makefile("rb"))
        self.send(type="join", token=f"a-long-token-for-{name}")

    def send(self, **request):
        self.socket.sendall(json.dumps(request).encode() + b"\n")

    def change(self, **request):
        """Returns the report on the new revision."""
        self.send(**request)
        reply = next(it for it in self.messages if it["type"] in ("accepted", "refused"))
        assert reply["type"] == "accepted", reply
        return next(it for it in self.messages if it["revision"] == reply["revision"])


def lapsed(report):
    return [it["neighbor"] for it in report["agreements"] if not it["stands"]]


with open("site.json", "w") as file:
    json.dump(SITE, file)

tokens = ",".join(f"{name}:a-long-token-for-{name}" for name in ["ada"] + NEIGHBORS)
server = subprocess.Popen(
    [os.environ["PROGRAM"], f"--listen=127.0.0.1:{PORT}", "--site=site.json", "--data=data"],
    env=os.environ | {"TOKENS": tokens},
    stdout=subprocess.PIPE,
)
try:
    assert server.stdout.readline().startswith(b"listening")
    ada = Client("ada")
    ada.change(type="add", name="wall", x=0, y=-300, width=3200, depth=100, floors=1)
    for i in range(63):
        hall = {"x": -i, "y": -6000, "width": 4000, "depth": 4000}
        report = ada.change(type="add", name=f"hall-{i}", floors=1, **hall)
    for name in NEIGHBORS:
        report = Client(name).change(type="agree", seen=report["revision"])

    began = time.monotonic()
    report = ada.change(type="reshape", seen=report["revision"], name="hall-0", to={"roof": 1})
    print(f"one change took {time.monotonic() - began:.2f} s")
    assert len(report["agreements"]) == 32 and lapsed(report) == []

    shed = {"x": 750, "y": 999, "width": 1, "depth": 1}
    report = ada.change(type="reshape", seen=report["revision"], name="hall-0", to=shed)
    assert lapsed(report) == ["n7"]
finally:
    server.kill()
