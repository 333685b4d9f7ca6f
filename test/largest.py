#!/usr/bin/env python3
"""Runs the built server on the largest site and building allowed, with everyone connected."""
import math
from concurrent.futures import ThreadPoolExecutor

from harness import Client, running, timed

NEIGHBORS = [f"n{i}" for i in range(32)]
RADIUS = 5000


def at(turns, radius):
    angle = turns * math.tau
    return {"x": round(radius * math.cos(angle)), "y": round(radius * math.sin(angle))}


def plot(i):
    """Has two sides of the round boundary, and a jagged far side, for 64 corners in all."""
    near = [at((2 * i + k) / 64, RADIUS) for k in (2, 1, 0)]
    return near + [at((i + k / 60) / 32, RADIUS * (2 + k % 2)) for k in range(61)]


SITE = {
    "architects": ["ada"],
    "officers": [],
    "limits": {"height": 1000, "floor_area": 3000000, "distance": 3000},
    "storey_height": 100,
    "ground": {"height": 0, "east_slope": 30, "north_slope": -50},
    "boundary": [at(i / 64, RADIUS) | {"neighbor": NEIGHBORS[i // 2]} for i in range(64)],
    "neighbors": [{"name": name, "plot": plot(i)} for i, name in enumerate(NEIGHBORS)],
    "suns": [{"name": f"s{i}", "azimuth": 45 * i + 10, "elevation": 25} for i in range(8)],
}

# A lattice of 32 by 32 thin walls, each of them taller than the last.
WALLS = [
    {"x": -3200, "y": -3200 + 100 * i, "width": 6400, "depth": 10}
    if i % 2
    else {"x": -3200 + 100 * i, "y": -3200, "width": 10, "depth": 6400}
    for i in range(64)
]


def build_and_agree():
    ada = Client("ada")
    for i, wall in enumerate(WALLS):
        seen = ada.change(type="add", name=f"wall-{i}", floors=37 + i, **wall)
    storeys = ada.report_on(seen)["floor_area"]["storeys"]
    assert storeys[0]["area"] == 64 * 6400 * 10 - (32 * 32) * 10 * 10

    neighbors = [Client(name) for name in NEIGHBORS]
    for neighbor in neighbors:
        neighbor.send(type="agree", seen=seen)
    agreed = ada.report_on(seen + 32)
    assert all(side["verdict"] == "agreed" for side in agreed["distances"])
    assert Client(NEIGHBORS[0]).change(type="agree", seen=seen) == seen + 32


def raise_a_wall():
    ada = Client("ada")
    neighbors = [Client(name) for name in NEIGHBORS]
    seen = ada.next()["revision"]

    with timed("one change"):
        latest = ada.change(type="reshape", seen=seen, name="wall-0", to={"roof": 1})
    raised = ada.report_on(latest)
    assert 0 < sum(it["stands"] for it in raised["agreements"]) < 32
    for name, neighbor in zip(NEIGHBORS, neighbors):
        own = [it for it in raised["shadows"] if it["neighbor"] == name]
        assert neighbor.report_on(latest) == raised | {"shadows": own}
    return raised


def try_raising_all(seen):
    """The request nearly fills a line, and then every neighbor promises at once."""
    ada = Client("ada")
    neighbors = [Client(name) for name in NEIGHBORS]
    edits = [{"type": "reshape", "name": f"wall-{i % 64}", "to": {"roof": 2}} for i in range(630)]

    with timed("a trial"):
        number = ada.change(type="try", seen=seen, edits=edits)
    assert ada.trial(number)["would_lapse"]

    # Each has a thread, since the server doesn't read from a client that has stopped reading.
    def promise(neighbor):
        neighbor.change(type="promise", trial=number)
        return neighbor.trial(number + 32)

    with timed("32 promises"), ThreadPoolExecutor(32) as threads:
        to_neighbors = threads.map(promise, neighbors)
        shown = ada.trial(number + 32)
    assert shown["promised"] == NEIGHBORS and shown["would_lapse"] == []
    for name, got in zip(NEIGHBORS, to_neighbors):
        own = [it for it in shown["shadows"] if it["neighbor"] == name]
        assert got == shown | {"shadows": own}

    with timed("32 repeats"):
        for neighbor in neighbors:
            assert neighbor.change(type="promise", trial=number) == number + 32
    return shown


def take(shown):
    ada = Client("ada")
    assert ada.trial(shown["trial"]) == shown
    taken = ada.report_on(ada.change(type="take", trial=shown["trial"]))
    assert all(shown[field] == taken[field] for field in taken.keys() - {"type", "revision"})
    assert all(side["verdict"] == "agreed" for side in taken["distances"])


def undo_all(before_take):
    """The last 20 changes are the take, the raised wall, and the adding of the last 18 walls."""
    ada = Client("ada")
    seen = ada.next()["revision"]

    with timed("an undo"):
        seen = ada.change(type="undo", seen=seen)
    undone = ada.report_on(seen)
    for field in ["blocks", "heights", "floor_area", "shadows"]:
        assert undone[field] == before_take[field]

    for _ in range(19):
        seen = ada.change(type="undo", seen=seen)
    assert ada.report_on(seen)["blocks"] == [it | {"roof": 0} for it in undone["blocks"][:46]]
    ada.send(type="undo", seen=seen)
    assert ada.next()["reason"] == "nothing_to_undo"


# Shadows take nearly all of the time, so the suns are only added once the building is complete.
with running(SITE | {"suns": []}):
    build_and_agree()
with running(SITE):
    last = raise_a_wall()
with running(SITE):
    watcher = Client("ada")
    assert watcher.next() == last
    shown = try_raising_all(last["revision"])
with running(SITE):
    take(shown)
with running(SITE) as server:
    undo_all(last)
    server.terminate()
    assert server.wait(10) == 0
