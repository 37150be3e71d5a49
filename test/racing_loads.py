#!/usr/bin/env python3
"""Tables are loaded through one copy of the server while coordinators decide through another."""
import time
from concurrent.futures import ThreadPoolExecutor
from harness import PAT, SAM, Server, output_khz, race, table_of


def race_an_approval(pool, first, second, id):
    """Returns whether the approval came first."""
    sheet = table_of([("VE2AA", 41.1, -72, 146610)])
    (status, _), load = race(
        pool,
        lambda: first.call("POST", f"/applications/{id}/approve", PAT, {"channel": 1}),
        lambda: second.expect(200, "PUT", "/neighbours/north", SAM, sheet))
    outcome = (status, load["conflicts"])
    assert outcome in [(409, []), (200, [id])], outcome
    first.expect(200, "POST", f"/applications/{id}/withdraw", PAT)
    first.expect(204, "DELETE", "/neighbours/north", PAT)
    return status == 200


with Server(0) as first:
    ann = first.confirm("ann@example.com")
    ids = [first.apply(ann, band="2m", latitude=41, longitude=-72) for _ in range(40)]
    busy = [first.apply(ann, band=band, latitude=41, longitude=-72) for band in ("70cm", "70cm", "6m", "23cm")]

    with Server(1) as second, ThreadPoolExecutor(8) as pool:
        approved = sum(race_an_approval(pool, first, second, id) for id in ids)
        print(f"{approved} of {len(ids)} approvals came before the load")

        # Two coordinators load the largest table under one name, during five seconds of proposals.
        # Each of those changes its channel, so that it conflicts with a load that it overlaps.
        def keep_proposing(id, channels):
            end = time.monotonic() + 5
            while time.monotonic() < end:
                for channel in channels:
                    first.expect(200, "POST", f"/applications/{id}/propose", PAT, {"channel": channel})
                    time.sleep(0.1)  # Several still overlap each load. README.md has the limit.

        def load(server, token, rows):
            sheet = table_of(("VE2AA", 50, -72, output_khz("70cm", 1 + i % 120)) for i in range(rows))
            server.timed(200, "PUT", "/neighbours/north", token, sheet)

        proposers = [pool.submit(keep_proposing, id, [4 * i + 1, 4 * i + 2]) for i, id in enumerate(busy)]
        list(pool.map(load, [first, second], [PAT, SAM], [20_000, 19_999]))
        for proposer in proposers:
            proposer.result()

    # Nothing is left of the table that lost.
    [entry] = first.expect(200, "GET", "/neighbours", PAT)["items"]
    under = first.apply(ann, band="70cm", latitude=50, longitude=-72)
    blockers = first.expect(409, "POST", f"/applications/{under}/propose", PAT, {})["blockers"]
    assert len(blockers) == entry["repeaters"] == {"pat": 20_000, "sam": 19_999}[entry["loaded_by"]]
