"""What the scripts that fill the largest plan share."""
import time

POINTS, MEASUREMENTS = 10_000, 300_000


def name(i):
    return f"{i:064}"


def timed(label, work):
    started = time.monotonic()
    result = work()
    print(f"{label}: {time.monotonic() - started:.2f} s", flush=True)
    return result


def upload_measurements(server, pairs, rng):
    taken = {"source_power": 15, "measured_at": "2020-01-01T00:00:00Z"}
    batch = [
        {"listener": name(a), "source": name(b), "signal": rng.randint(-90, -40), **taken}
        for a, b in pairs
    ]
    return set(server.call("POST", "/measurements", {"measurements": batch})["outcomes"])


def retune(server, base_revision, points):
    edits = [{"access_point": name(i), "channel": 1} for i in points]
    return server.call("POST", "/edits", {"base_revision": base_revision, "edits": edits})["results"]


def score(server):
    return server.call("GET", "/interference?limit=200")["score"]


def count_clashes(server):
    return server.call("GET", "/interference?clashes_only=true&limit=1")["count"]
