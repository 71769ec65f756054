"""The largest plan, with two buildings that are as large as a scope may be."""
import random

from .district import MEASUREMENTS, POINTS, add_point, record_all

# Each of Lincoln's access points is in 60 measurements, with others there, which makes for a long
# search. Each of Grant's is in 200, all over the district, which makes for the largest offer.
LINCOLN, GRANT, OTHERS = range(500), range(500, 1_000), range(1_000, POINTS)


def set_up(server):
    """The nine channels in use come last in a full table."""
    rows = [
        {"band": "6", "channel": n, "width": width, "low_mhz": 5925 + spacing * n, "max_power": 30}
        for width, count, spacing in [(80, 241, 4), (40, 250, 4), (20, 9, 20)]
        for n in range(1, count + 1)
    ]
    server.call("PUT", "/channels", {"channels": rows}, 204)
    for i in range(POINTS):
        building = "Lincoln" if i in LINCOLN else "Grant" if i in GRANT else None
        add_point(server, i, 9, building)

    rng = random.Random(1)
    pairs = [(i, (i + step) % len(LINCOLN)) for i in LINCOLN for step in range(1, 31)]
    pairs += [(i, other) for i in GRANT for other in rng.sample(OTHERS[:-1], 200)]
    pairs += [(i, i + step) for step in range(1, 22) for i in OTHERS[:-step]]
    record_all(server, pairs[:MEASUREMENTS], rng)
    return rows
