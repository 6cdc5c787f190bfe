#!/usr/bin/env python3
"""Fills the catalog of a server that has 1 GiB and the default limit, and then lets players in."""
import itertools
import json

from serving import Server

V1 = {"version": "1"}
numbers = itertools.count()


def calls(count):
    return {"a": ["a"] * count}


def fill_catalog(server, libraries):
    """Publishes each library until it's refused, and returns those refusals' codes."""
    refusals = []
    server.token = server.join(f"author{next(numbers)}")
    for functions in libraries:
        while True:
            library = {"name": f"filler{next(numbers)}", "version": "1", "functions": functions}
            status, reply = server.send("POST", "/libraries", library)
            if status == 201:
                continue
            code = json.loads(reply)["error"]
            if code != "over_quota":
                refusals.append((status, code))
                break
            server.token = server.join(f"author{next(numbers)}")
    return refusals


def publishing_locks_nobody_out():
    with Server(STET_MEMORY="1G", DATA="calls") as server:
        player = server.token = server.join("player")
        server.call(201, "POST", "/mods", {
            "name": "snap", "version": "1", "functions": {"a": ["engine/camera"]}, "features": {"photo": ["a"]}})
        server.call(200, "PUT", "/installs/snap", V1)
        refusals = fill_catalog(server, [calls(200_000), calls(5_000), calls(0)])

        server.token = player
        server.call(201, "POST", "/sessions")
        server.call(200, "PUT", "/installs/snap/grants/camera", V1)
        assert refusals == [(409, "catalog_full")] * 3, refusals


publishing_locks_nobody_out()
