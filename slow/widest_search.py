#!/usr/bin/env python3
"""Times the widest search: 500 access points, each in 200 measurements, on 255 channels.

Run it in an empty folder, with PROGRAM and PORT set as for the scripts in test/."""
import pathlib
import random
import sys

sys.path.insert(0, str(pathlib.Path(__file__).parent.parent / "test"))
from support.district import add_point, record_all, score, timed
from support.server import Server

SIZE = 500
rng = random.Random(1)

with Server() as server:
    rows = [
        {"band": "6", "channel": n, "width": 20, "low_mhz": 5925 + 4 * n, "max_power": 30}
        for n in range(1, 256)
    ]
    server.call("PUT", "/channels", {"channels": rows}, 204)
    for i in range(SIZE):
        add_point(server, i, 1, "Lincoln")

    pairs = [(i, (i + step) % SIZE) for i in range(SIZE) for step in range(1, 101)]
    record_all(server, pairs, rng)

    server.connection.sock.settimeout(600)
    offer = timed("ask", lambda: server.call("POST", "/repairs", {"building": "Lincoln"}))
    timed("accept", lambda: server.call("POST", f"/repairs/{offer['id']}/accept"))
    assert offer["complete"] and score(server) == offer["score_before"] - offer["lowers_score_by"]
