#!/usr/bin/env python3
"""Has one neighbor open more connections than the built server has room for."""
from contextlib import suppress

from harness import Client, running

FILES = 512  # The server has one for each connection.


def square(west):
    return [{"x": west + x, "y": y} for x, y in [(0, 0), (900, 0), (900, 900), (0, 900)]]


SITE = {
    "architects": ["ada"],
    "officers": [],
    "limits": {"height": 1000, "floor_area": 3000000, "distance": 400},
    "storey_height": 300,
    "ground": {"height": 0, "east_slope": 0, "north_slope": 0},
    "boundary": square(0),
    "neighbors": [{"name": "keller", "plot": square(-900)}, {"name": "meier", "plot": square(900)}],
    "suns": [],
}


with running(SITE, max_files=FILES):
    held = [Client("keller")]
    for _ in range(FILES - 1):
        with suppress(ConnectionError):
            held.append(Client("keller"))

    # The architect and the other neighbor still get in.
    Client("ada")
    Client("meier")
