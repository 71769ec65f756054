#!/usr/bin/env python3
"""Takes the built server through the largest plan and uploads that it allows, a kill and restores."""
import os
import random
import shutil
import time

from support.district import (
    LARGEST_UPLOAD, MEASUREMENTS, POINTS, add_point, await_search, count_clashes, name, record_all, retune,
    score, timed, upload_measurements,
)
from support.server import Server

HUBS = 500
rng = random.Random(1)


def set_up(server):
    rows = [
        {"band": "6", "channel": n, "width": width, "low_mhz": 5925 + 4 * n, "max_power": 30}
        for width in (20, 40)
        for n in range(1, 251)
    ]
    server.call("PUT", "/channels", {"channels": rows}, 204)
    for i in range(POINTS):
        add_point(server, i, rng.randint(2, 250))

    server.call("PUT", "/channels", {"channels": rows[::-1]}, 204)


def survey(server):
    """Each hub is in 200 measurements, and the other access points share the rest."""
    pairs = [(i, (i + step) % HUBS) for i in range(HUBS) for step in range(1, 101)]
    pairs += [(i, i + step) for step in range(1, 28) for i in range(HUBS, POINTS - step)]
    record_all(server, pairs[:MEASUREMENTS], rng)
    assert upload_measurements(server, [pairs[MEASUREMENTS]], rng) == {"too_many"}


def repair_without_parting(server, rows):
    """Every channel now overlaps every other, so a hub's repair ends none of its clashes."""
    crowded = [{**row, "low_mhz": 5935 if row["channel"] == 2 else 5925} for row in rows]
    server.call("PUT", "/channels", {"channels": crowded}, 204)
    before = count_clashes(server)
    offer = server.call("POST", "/repairs", {"access_point": name(HUBS // 2)})
    assert len(offer["changes"]) == 3
    timed("accept and keep", lambda: server.call("POST", f"/repairs/{offer['id']}/accept"))
    assert count_clashes(server) == before
    server.kill_and_restart()
    assert count_clashes(server) == before


def restore_twice(server):
    """An upload of measurements takes revisions fastest, and mustn't outrun the clock."""
    data = os.environ.get("DATA", "data")
    server.stop()
    shutil.copytree(data, "backup")
    server.start(RESTORED="1")
    pairs = [(i, i + 1) for i in range(HUBS, HUBS + LARGEST_UPLOAD)]
    assert "recorded" in upload_measurements(server, pairs, rng)
    lost = server.call("GET", "/plan")["revision"]
    assert lost < time.time() * 1e6

    server.stop()
    shutil.rmtree(data)
    shutil.move("backup", data)
    server.start(RESTORED="1")
    for _ in range(2):
        assert "recorded" in upload_measurements(server, pairs, rng)

    upload = {"base_revision": lost, "edits": [{"access_point": name(1), "power": 1}]}
    assert server.call("POST", "/edits", upload, 400)["error"] == "unknown_revision"
    assert lost < server.call("GET", "/plan")["revision"] < 2**53


with Server() as server:
    timed("set up", lambda: set_up(server))
    timed("survey", lambda: survey(server))
    plan = timed("download", lambda: server.call("GET", "/plan"))
    extra = {key: plan["access_points"][0][key] for key in ("location", "band", "channel", "width", "power")}
    assert server.call("POST", "/access-points", {"id": "extra", **extra}, 409)["error"] == "plan_full"

    # Two separate uploads put every hub on one channel.
    retune(server, plan["revision"], range(0, HUBS, 2))
    results = timed("edits", lambda: retune(server, plan["revision"], range(HUBS)))
    assert all(len(result["clashes_with"]) == 100 for result in results)

    before = timed("report", lambda: score(server))
    timed("restart", server.kill_and_restart)
    assert score(server) == before

    timed("search", lambda: await_search(server, 300))
    offer = server.call("GET", "/repairs?limit=200")["repairs"][0]
    timed("ask", lambda: server.call("POST", "/repairs", {"access_point": name(1)}))
    timed("accept", lambda: server.call("POST", f"/repairs/{offer['id']}/accept"))
    assert score(server) == before - offer["lowers_score_by"] < before
    timed("remove", lambda: server.call("DELETE", f"/access-points/{name(0)}", status=204))
    repair_without_parting(server, plan["channels"])
    timed("restore twice", lambda: restore_twice(server))
