#!/usr/bin/env python3
"""Has the built server repair the largest buildings, in the largest plan, while uploads go on."""
import itertools
import time
from concurrent.futures import ThreadPoolExecutor

from support.district import POINTS, count_clashes, name, retune, score, timed
from support.largest_buildings import GRANT, OTHERS, set_up
from support.server import Server

powers = itertools.cycle([10, 11])


def post_during_uploads(server, path, body):
    """The uploads edit an access point that has no neighbor in either building."""
    revision, waits = server.call("GET", "/plan")["revision"], []
    with ThreadPoolExecutor() as pool:
        asking = pool.submit(server.another_client().call, "POST", path, body)
        while not asking.done():
            edit = {"access_point": name(OTHERS[-1]), "power": next(powers)}
            started = time.monotonic()
            [result] = server.call("POST", "/edits", {"base_revision": revision, "edits": [edit]})["results"]
            waits.append(time.monotonic() - started)
            assert result["outcome"] == "applied"
            revision += 1
            time.sleep(0.01)

    print(f"the slowest of {len(waits)} uploads: {max(waits):.2f} s")
    return asking.result(), waits


def ask_during_uploads(server, building):
    offer, waits = post_during_uploads(server, "/repairs", {"building": building})
    assert len(waits) > 5 and max(waits) < 2
    return offer


def shorten(server, offer):
    """Leaves out the first change, and names it as often as a body has room for."""
    first, *rest = offer["changes"]
    path, body = f"/repairs/{offer['id']}/without", {"access_points": [first["access_point"]] * 29_000}
    shorter, waits = timed("shorten", lambda: post_during_uploads(server, path, body))
    assert max(waits) < 5
    assert shorter["changes"] == rest and server.call("GET", f"/repairs/{offer['id']}") == offer
    return shorter


def leave_out_many(server, offer, count):
    """Each that's left out has all its measurements scored again, for `worse_for`."""
    body = {"access_points": [change["access_point"] for change in offer["changes"][:count]]}
    path = f"/repairs/{offer['id']}/without"
    shorter, waits = timed(f"leave out {count}", lambda: post_during_uploads(server, path, body))
    assert max(waits) < 5
    assert shorter["changes"] == offer["changes"][count:] and shorter["worse_for"] == []


def accept(server, offer):
    before = score(server)
    timed("accept", lambda: server.call("POST", f"/repairs/{offer['id']}/accept"))
    assert score(server) == before - offer["lowers_score_by"]


def repair_lincoln(server):
    started = time.monotonic()
    offer = timed("ask for Lincoln", lambda: ask_during_uploads(server, "Lincoln"))
    assert time.monotonic() - started < 10
    assert offer["complete"] and len(offer["changes"]) > 400
    accept(server, offer)
    assert server.call("POST", "/repairs", {"building": "Lincoln"}, 409)["error"] == "no_repair"


def repair_grant(server, rows):
    """All of Grant clashes with its neighbors, and the channels overlap, so each clash is kept."""
    crowded = [{**row, "low_mhz": 5925 + row["channel"]} for row in rows]
    server.call("PUT", "/channels", {"channels": crowded}, 204)
    for i in OTHERS:
        server.call("PUT", f"/access-points/{name(i)}/pin", {"pinned": True}, 204)

    revision = server.call("GET", "/plan")["revision"]
    for first in range(GRANT[0], POINTS, 500):
        retune(server, revision, range(first, first + 500))

    clashes = count_clashes(server)
    offer = timed("ask for Grant", lambda: ask_during_uploads(server, "Grant"))
    assert len(offer["changes"]) == len(GRANT) and len(offer["relied_on"]) > 9_400
    shorter = shorten(server, offer)
    server.kill_and_restart()
    assert shorten(server, offer) == shorter
    for count in (250, 499):
        leave_out_many(server, offer, count)

    assert timed("ask again", lambda: server.call("POST", "/repairs", {"building": "Grant"})) == offer
    accept(server, offer)
    assert count_clashes(server) == clashes >= 100_000


with Server() as server:
    rows = timed("set up", lambda: set_up(server))
    repair_lincoln(server)
    repair_grant(server, rows)
