#!/usr/bin/env python3
"""A blocked proposal is rejected through one copy of the server, while its blockers are removed and
it's approved through another."""
from concurrent.futures import ThreadPoolExecutor
from harness import PAT, SAM, Server, race, table_of

ROUNDS = 40
TABLE = table_of([("VE2AA", 41.1, -72, 29620), ("VE2BB", 41.1, -72, 29660)])


def clear_and_approve(server, id):
    server.expect(204, "DELETE", "/neighbours/north", PAT)
    return server.call("POST", f"/applications/{id}/approve", PAT, {})


with Server(0) as first:
    ann = first.confirm("ann@example.com")
    rejections = 0
    with Server(1) as second, ThreadPoolExecutor(2) as pool:
        for _ in range(ROUNDS):
            id = first.apply(ann, band="10m", latitude=41, longitude=-72)
            first.expect(200, "POST", f"/applications/{id}/propose", PAT, {"channel": 1})
            first.expect(200, "PUT", "/neighbours/north", PAT, TABLE)

            rejection, approval = race(
                pool,
                lambda: first.call("POST", f"/applications/{id}/reject", SAM),
                lambda: clear_and_approve(second, id))
            saved = first.expect(200, "GET", f"/applications/{id}", PAT)
            if rejection[0] == 200:
                rejections += 1
                assert (approval[0], approval[1]["code"]) == (409, "already_decided"), approval
                assert saved == rejection[1] and "channel" not in saved, saved
                assert [blocker["callsign"] for blocker in saved["blockers"]] == ["VE2AA", "VE2BB"]
            else:
                assert (rejection[0], approval) == (409, (200, saved)), (rejection, approval, saved)
                assert (saved["status"], saved["channel"]) == ("active", 1), saved
                first.expect(200, "POST", f"/applications/{id}/withdraw", PAT)

print(f"{rejections} of {ROUNDS} rejections came first")
