"""What the scripts that fill the largest plan share."""
import time

POINTS, MEASUREMENTS = 10_000, 300_000
LARGEST_UPLOAD = 5_000  # measurements


def name(i):
    return f"{i:064}"


def timed(label, work):
    started = time.monotonic()
    result = work()
    print(f"{label}: {time.monotonic() - started:.2f} s", flush=True)
    return result


def add_point(server, i, channel, building=None):
    """Its names are as long as they may be. Unless one is named, each hundred share a building."""
    location = {"building": building or f"{i // 100:0100}", "floor": i % 3, "room": f"{i:0100}"}
    radio = {"band": "6", "channel": channel, "width": 20, "power": 15}
    server.call("POST", "/access-points", {"id": name(i), "location": location, **radio}, 201)


def upload_measurements(server, pairs, rng):
    taken = {"source_power": 15, "measured_at": "2020-01-01T00:00:00Z"}
    batch = [
        {"listener": name(a), "source": name(b), "signal": rng.randint(-90, -40), **taken}
        for a, b in pairs
    ]
    return set(server.call("POST", "/measurements", {"measurements": batch})["outcomes"])


def record_all(server, pairs, rng):
    for at in range(0, len(pairs), LARGEST_UPLOAD):
        assert upload_measurements(server, pairs[at : at + LARGEST_UPLOAD], rng) == {"recorded"}


def retune(server, base_revision, points):
    edits = [{"access_point": name(i), "channel": 1} for i in points]
    return server.call("POST", "/edits", {"base_revision": base_revision, "edits": edits})["results"]


def score(server):
    return server.call("GET", "/interference?limit=200")["score"]


def count_clashes(server):
    return server.call("GET", "/interference?clashes_only=true&limit=1")["count"]


def await_search(server, seconds):
    deadline = time.monotonic() + seconds
    while server.call("GET", "/repairs?limit=1")["searching"]:
        assert time.monotonic() < deadline, "the background search didn't end"
        time.sleep(0.2)
