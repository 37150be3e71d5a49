#!/usr/bin/env python3
"""The largest table loads beside 2,000 of our assignments, and a larger one changes nothing."""
import os
from harness import COLUMNS, PAT, Server, fill_band, output_khz, table_of

CLUBS = int(os.environ.get("CLUBS", 2))
WITH_TOWN = (*COLUMNS, "town")


def table(rows, size=0, channels=120):
    """Every repeater is 55 km from our first site. The last town pads the table to the size."""
    cells = [(f"VE2{i:013}", 0.5, 0, output_khz("70cm", 1 + i % channels), "x" * 200) for i in range(rows)]
    return table_of(cells, WITH_TOWN).ljust(size, b"x")


with Server(0) as server:
    timed = server.timed
    ann = server.confirm("ann@example.com")
    fill_band("70cm", sites=40, channels=range(1, 100, 2))
    crowded = server.apply(ann, band="70cm", latitude=0.5, longitude=0)
    clear = server.apply(ann, band="70cm", latitude=45, longitude=0)

    # The second load replaces the first.
    for _ in range(2):
        entry = timed(200, "PUT", "/neighbours/north", PAT, table(20_000, 5_000_000), within=10)
        assert entry["repeaters"] == 20_000 and entry["conflicts"] == list(range(1, 51)), entry

    timed(413, "PUT", "/neighbours/north", PAT, table(20_001))
    assert server.status_for_size("PUT", "/neighbours/north", PAT, 5_000_001) == 413
    assert server.status_for_size("PUT", "/neighbours/north", ann, 5_000_000) == 403
    for row, start in [(1, b""), (2, table_of([], WITH_TOWN) + b"\n")]:
        assert timed(400, "PUT", "/neighbours/north", PAT, start.ljust(5_000_000, b","))["row"] == row
    assert timed(200, "GET", "/neighbours", PAT)["items"] == [entry]

    timed(200, "POST", f"/applications/{clear}/propose", PAT, {}, within=1)
    timed(200, "POST", f"/applications/{clear}/approve", PAT, {}, within=1)
    refusal = timed(409, "POST", f"/applications/{crowded}/approve", PAT, {}, within=1)
    assert len(refusal["blockers"]) == 50 + 20_000

    for club in range(1, CLUBS):
        timed(200, "PUT", f"/neighbours/club-{club}", PAT, table(20_000))
    assert len(timed(200, "GET", "/neighbours", PAT)["items"]) == CLUBS
    assert len(timed(200, "GET", f"/applications/{crowded}/channels", PAT)["blocked"]) == 120
    rejected = timed(200, "POST", f"/applications/{crowded}/reject", PAT)
    assert len(rejected["blockers"]) == 50 + 20_000 * CLUBS
    assert len(timed(200, "GET", f"/applications/{crowded}", ann)["blockers"]) == 50 + 20_000 * CLUBS
    timed(204, "DELETE", "/neighbours/north", PAT)

    # Every row of these tables clashes with one correction.
    for club in range(CLUBS):
        timed(200, "PUT", f"/neighbours/club-{club}", PAT, table(20_000, channels=1))
    clashes = timed(200, "POST", "/applications/1/correct", PAT, {"latitude": 0.1})["clashes"]
    assert len(clashes) == 20_000 * CLUBS
