#!/usr/bin/env python3
"""Every route works on a band with far more assignments than a region has."""
import os
from concurrent.futures import ThreadPoolExecutor
from harness import PAT, Server, fill_band, output_khz, run_sql, table_of

SITES = int(os.environ.get("SITES", 40))  # at most 90
CHANNELS = range(1, 240, 2)  # Every other one of 23 cm's, which leaves a site no room.


def count_found(server, town):
    path = f"/directory?town={town}"
    pages = [server.expect(200, "GET", path)]
    while after := pages[-1].get("next"):
        pages.append(server.expect(200, "GET", f"{path}&after={after}"))
    return sum(len(page["items"]) for page in pages)


def count_on_new_copy(number):
    with Server(number) as copy:
        return count_found(copy, "eee")


with Server(0) as server:
    timed = server.timed
    ann = server.confirm("ann@example.com")
    fill_band("23cm", SITES, CHANNELS, callsign="W" * 16, town="é" * 100, antenna_height_m=1000)
    run_sql("analyze application, assignment")

    # The towns' keys have accents, as an earlier release's did. Copies that start together each
    # find every town as soon as they serve.
    with ThreadPoolExecutor(3) as pool:
        assert list(pool.map(count_on_new_copy, [1, 2, 3])) == [SITES * len(CHANNELS)] * 3

    crowded = server.apply(ann, band="23cm", latitude=0, longitude=0)
    clear = server.apply(ann, band="23cm", latitude=45, longitude=0)

    assert len(timed(200, "GET", f"/applications/{crowded}/channels", PAT)["blocked"]) == 240
    assert len(timed(409, "POST", f"/applications/{crowded}/propose", PAT, {})["blockers"]) == 120
    assert len(timed(200, "GET", "/queue", PAT)["items"]) == 2
    assert len(timed(200, "POST", f"/applications/{crowded}/reject", PAT)["blockers"]) == 120
    timed(200, "POST", f"/applications/{clear}/propose", PAT, {})
    timed(200, "POST", f"/applications/{clear}/approve", PAT, {})
    assert len(timed(409, "POST", f"/applications/{clear}/correct", PAT, {"latitude": 0})["blockers"]) == 1
    largest = {"town": "\U00020000" * 100, "latitude": 90, "longitude": 180, "antenna_height_m": 1000}
    assert largest.items() <= timed(200, "POST", f"/applications/{clear}/correct", PAT, largest).items()
    timed(200, "POST", f"/applications/{clear}/renew", ann)
    timed(200, "POST", f"/applications/{clear}/withdraw", ann)
    assert len(timed(200, "GET", "/applications", ann)["items"]) == 100
    assert len(timed(200, "GET", "/directory?band=23cm&town=%C3%89&status=active")["items"]) == 100
    assert timed(200, "GET", "/assignments.csv", PAT).count("\n") == 1 + SITES * len(CHANNELS)

    # A table leaves a proposal no channel, and it's rejected.
    pending = server.apply(ann, band="23cm", latitude=45, longitude=0)
    timed(200, "POST", f"/applications/{pending}/propose", PAT, {})
    sheet = table_of(("VE2AA", 45, 0, output_khz("23cm", channel)) for channel in CHANNELS)
    timed(200, "PUT", "/neighbours/north", PAT, sheet)
    assert len(timed(200, "POST", f"/applications/{pending}/reject", PAT)["blockers"]) == 120

    # Every term ends, and the first withdrawal saves all the other lapses.
    run_sql("update assignment set expires_at = now()")
    assert timed(200, "POST", "/applications/1/withdraw", ann)["status"] == "withdrawn"
    assert timed(200, "GET", "/assignments.csv", PAT).count(",lapsed,") == SITES * len(CHANNELS) - 1
