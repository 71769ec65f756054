#!/usr/bin/env python3
"""Has more of the largest offers go stale at once than one change to the store may write.

Run it in an empty folder, with PROGRAM and PORT set as for the scripts in test/."""
import pathlib
import sys

sys.path.insert(0, str(pathlib.Path(__file__).parent.parent / "test"))
from support.district import await_search
from support.largest_buildings import set_up
from support.server import Server

LIMITS = range(381, 501)

with Server() as server:
    rows = set_up(server)
    for limit in LIMITS:
        server.call("POST", "/repairs", {"building": "Grant", "max_changes": limit})

    server.call("PUT", "/channels", {"channels": rows[::-1]}, 204)
    await_search(server, 60)

    stale, cursor = [], ""
    while cursor is not None:
        page = server.call("GET", f"/repairs?status=stale&limit=200&from={cursor}")
        stale += [offer["scope"]["max_changes"] for offer in page["repairs"]]
        cursor = page.get("next")

    assert stale == list(LIMITS)
