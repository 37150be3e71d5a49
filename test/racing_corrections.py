#!/usr/bin/env python3
"""Coordinators correct at once, through two copies of the server."""
from concurrent.futures import ThreadPoolExecutor
from harness import COORDINATORS, PAT, Server

LONGITUDES = range(-72, 128, 10)  # Each round has one of its own.


def approved(server, token, **site):
    id = server.apply(token, band="2m", **site)
    server.expect(200, "POST", f"/applications/{id}/approve", PAT, {"channel": 1})
    return id


with Server(0) as first:
    ann = first.confirm("ann@example.com")
    with Server(1) as second, ThreadPoolExecutor(2) as pool:
        def correct_at_once(ids, bodies):
            def correct(server, token, id, body):
                return server.call("POST", f"/applications/{id}/correct", token, body)

            return list(pool.map(correct, (first, second), COORDINATORS, ids, bodies))

        def read(id):
            return first.expect(200, "GET", f"/applications/{id}", ann)

        for longitude in LONGITUDES:
            # Two corrections of one repeater are both kept.
            id = approved(first, ann, latitude=41, longitude=longitude)
            replies = correct_at_once((id, id), ({"town": "York"}, {"latitude": 41.2}))
            assert [status for status, _ in replies] == [200, 200], replies
            saved = read(id)
            assert (saved["town"], saved["latitude"]) == ("York", 41.2), saved
            assert saved | {"clashes": []} in [body for _, body in replies], (saved, replies)

            # Of two on one channel that are moved to one site, only one gets there.
            ids = (id, approved(first, ann, latitude=45, longitude=longitude))
            replies = correct_at_once(ids, [{"latitude": 43}] * 2)
            assert sorted(status for status, _ in replies) == [200, 409], replies
            for id, (status, _) in zip(ids, replies):
                assert (read(id)["latitude"] == 43) == (status == 200), (id, replies)
