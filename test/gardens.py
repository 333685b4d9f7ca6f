#!/usr/bin/env python3
"""Runs the built server where gardens take the most finding, with all 32 agreements standing.

Each neighbor's plot is drawn deep into ours, with 64 corners. 63 blocks cover most of those corners
and reach out over the street, so only the exact geometry can tell that they're in nobody's garden.
"""
from harness import Client, running, timed

NEIGHBORS = [f"n{i}" for i in range(32)]


def plot(i):
    """Has a meter of the north side and the ground beyond that, and a saw that lies in our plot."""
    west, east = 100 * i, 100 * i + 100
    saw = [(west + k * 100 // 61, -3000 - 20 * (k % 2) - k * (61 - k)) for k in range(62)]
    return [{"x": x, "y": y} for x, y in [(east, 1000), (west, 1000)] + saw]


NORTH = [{"x": 100 * i, "y": 0, "neighbor": name} for i, name in enumerate(NEIGHBORS)]
STREET = [{"x": 3200 - 3200 * k // 30, "y": -5000 - 500 * (k % 2)} for k in range(31)]
SITE = {
    "architects": ["ada"],
    "officers": [],
    "limits": {"height": 1000, "floor_area": 3000000, "distance": 400},
    "storey_height": 300,
    "ground": {"height": 0, "east_slope": 0, "north_slope": 0},
    "boundary": NORTH + [{"x": 3200, "y": 0}] + STREET,
    "neighbors": [{"name": name, "plot": plot(i)} for i, name in enumerate(NEIGHBORS)],
    "suns": [],
}


def lapsed(report):
    return [it["neighbor"] for it in report["agreements"] if not it["stands"]]


with running(SITE):
    ada = Client("ada")
    ada.change(type="add", name="wall", x=0, y=-300, width=3200, depth=100, floors=1)
    for i in range(63):
        hall = {"x": -i, "y": -6000, "width": 4000, "depth": 4000}
        seen = ada.change(type="add", name=f"hall-{i}", floors=1, **hall)
        assert f"hall-{i}" in ada.report_on(seen)["outside_plot"]
    for name in NEIGHBORS:
        neighbor = Client(name)
        seen = neighbor.change(type="agree", seen=seen)
        assert lapsed(neighbor.report_on(seen)) == []

    with timed("one change"):
        seen = ada.change(type="reshape", seen=seen, name="hall-0", to={"roof": 1})
    report = ada.report_on(seen)
    assert len(report["agreements"]) == 32 and lapsed(report) == []

    shed = {"x": 750, "y": 999, "width": 1, "depth": 1}
    seen = ada.change(type="reshape", seen=seen, name="hall-0", to=shed)
    assert lapsed(ada.report_on(seen)) == ["n7"]
