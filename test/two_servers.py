#!/usr/bin/env python3
"""Coordinators approve a crowded band all at once, through two copies of the server. The result is
checked with a distance formula of this script's own."""
import csv, io, itertools, math, random
from concurrent.futures import ThreadPoolExecutor
from harness import COORDINATORS, PAT, Server

# A sphere's distances differ from the real earth's by less than this share.
SPHERE_ERROR = 0.005
REQUIRED_KM = {0: 120, 20: 40}  # by how many kilohertz two outputs are apart


def km_between(a, b):
    (north_a, east_a), (north_b, east_b) = (
        [math.radians(float(site[name])) for name in ("latitude", "longitude")] for site in (a, b))
    half = (math.sin((north_b - north_a) / 2) ** 2
            + math.cos(north_a) * math.cos(north_b) * math.sin((east_b - east_a) / 2) ** 2)
    return 2 * 6371 * math.asin(math.sqrt(half))


def required_km(a_khz, b_khz):
    return REQUIRED_KM.get(abs(int(a_khz) - int(b_khz)), 0)


rng = random.Random(1)
with Server(0) as first:
    ann = first.confirm("ann@example.com")
    sites = [{"latitude": rng.uniform(41, 44), "longitude": rng.uniform(-74, -70)} for _ in range(80)]
    ids = [first.apply(ann, band="10m", **site) for site in sites]

    with Server(1) as second, ThreadPoolExecutor(8) as pool:
        def approve(id):
            server = (first, second)[id % 2]
            return server.call("POST", f"/applications/{id}/approve", COORDINATORS[id % 2], {})

        statuses = [status for status, _ in pool.map(approve, ids)]

    assert set(statuses) == {200, 409}, statuses
    sheet = first.expect(200, "GET", "/assignments.csv", PAT)
    rows = {int(row["id"]): row for row in csv.DictReader(io.StringIO(sheet))}
    assert set(rows) == {id for id, status in zip(ids, statuses) if status == 200}
    for id in ids:
        decided_by = first.expect(200, "GET", f"/applications/{id}", ann).get("decided_by")
        assert decided_by == (("pat", "sam")[id % 2] if id in rows else None), (id, decided_by)
    assert all(int(row["input_khz"]) == int(row["output_khz"]) - 100 for row in rows.values())
    for a, b in itertools.combinations(rows.values(), 2):
        least = required_km(a["output_khz"], b["output_khz"]) * (1 - SPHERE_ERROR)
        assert km_between(a, b) > least, (a, b)

    # Each of the rest is blocked on every channel, by repeaters that its rejection names.
    for id, site in zip(ids, sites):
        if id in rows:
            continue
        rejected = first.expect(200, "POST", f"/applications/{id}/reject", PAT)
        blockers = [rows[blocker["id"]] for blocker in rejected["blockers"]]
        for khz in (29620, 29640, 29660, 29680):
            assert any(km_between(site, row) <= required_km(khz, row["output_khz"]) * (1 + SPHERE_ERROR)
                       for row in blockers), (site, khz, blockers)

print(f"{len(rows)} of {len(ids)} were approved")
