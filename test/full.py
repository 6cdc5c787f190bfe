#!/usr/bin/env python3
"""Runs the built server out of memory or idempotency keys, for clients that send those."""
import uuid

from filling import calls, fill_memory
from serving import MOST_FEATURES, Server

V1 = {"version": "1"}

# Room is counted in libraries, so they're all of one size. A much larger one would get 503, and not 507.
FILLER = [calls(5_000)]


def new_key():
    return str(uuid.uuid4())


def publish_mod(server, name, starts=1):
    server.call(201, "POST", "/mods", {
        "name": name, "version": "1", "functions": {"a": ["engine/camera"]}, "features": {"photo": ["a"] * starts}})


def taking_away_needs_no_room():
    with Server(STET_MEMORY="200M", DATA="withdrawals") as server:
        server.token = server.join("ann")
        publish_mod(server, "snap")
        server.call(200, "PUT", "/installs/snap", V1)
        session = server.call(201, "POST", "/sessions")["id"]
        for _ in range(1_000):  # A full server takes no more keys from a member who has this many.
            server.call(200, "PUT", "/installs/snap/grants/camera", V1, new_key())

        fill_memory(server, FILLER)
        server.call(200, "DELETE", "/installs/snap/grants/camera", key=new_key())
        assert server.call(200, "GET", "/installs/snap")["grants"] == []
        server.call(204, "DELETE", f"/sessions/{session}", key=new_key())
        server.call(204, "DELETE", "/installs/snap", key=new_key())


def room_after_installs(count):
    """Each install is a few bytes to send, and its reply is nearly 1 MiB."""
    with Server(STET_MEMORY="200M", DATA=f"installs-{count}") as server:
        server.token = server.join("bo")
        publish_mod(server, "wide", starts=100_000)
        for _ in range(count):
            server.call(200, "PUT", "/installs/wide", V1, new_key())

        return fill_memory(server, FILLER)


def replies_leave_room_for_others():
    usual, left = room_after_installs(1), room_after_installs(100)
    assert left >= 0.9 * usual, f"room for {left} libraries, and not {usual}"


def room_after_switches(players):
    """Each player has 20 mods with all features off and held, and withdraws once memory is full."""
    with Server(STET_MEMORY="200M", DATA=f"switches-{players}") as server:
        server.token = server.join("bo")
        mods = [f"mod{n}" for n in range(20)]
        for mod in mods:
            server.publish_growing_mod(mod)
        for n in range(players):
            server.token = server.join(f"player{n}")
            session = server.call(201, "POST", "/sessions")["id"]
            for mod in mods:
                server.install_with_most_switches(mod, session)

        room = fill_memory(server, FILLER)
        report = server.call(200, "DELETE", f"/installs/{mods[0]}/grants/camera")
        assert report["in_open_sessions"][session]["already_off"] == MOST_FEATURES
        server.call(204, "DELETE", f"/sessions/{session}")
        server.call(204, "DELETE", f"/installs/{mods[0]}")
        return room


def switches_leave_room_for_others():
    usual, left = room_after_switches(1), room_after_switches(10)
    assert left >= 0.95 * usual, f"room for {left} libraries, and not {usual}"


def an_account_has_10_000_keys():
    with Server(DATA="keys") as server:
        ann, bo = server.join("ann"), server.join("bo")
        server.token = ann
        publish_mod(server, "snap")
        server.call(200, "PUT", "/installs/snap", V1)
        session = server.call(201, "POST", "/sessions")["id"]
        keys = [new_key() for _ in range(10_000)]
        for key in keys:
            server.call(200, "PUT", "/installs/snap/grants/camera", V1, key)
        server.call(429, "PUT", "/installs/snap/grants/camera", V1, new_key())
        server.call(200, "PUT", "/installs/snap/grants/camera", V1, keys[0])
        server.call(200, "PUT", "/installs/snap/grants/camera", V1)

        server.call(200, "DELETE", "/installs/snap/grants/camera", key=new_key())
        assert server.call(200, "GET", "/installs/snap")["grants"] == []
        server.call(204, "DELETE", f"/sessions/{session}", key=new_key())
        server.call(204, "DELETE", "/installs/snap", key=new_key())
        server.call(204, "DELETE", "/me")

        server.token = bo
        server.call(201, "POST", "/sessions", key=new_key())


an_account_has_10_000_keys()
taking_away_needs_no_room()
replies_leave_room_for_others()
switches_leave_room_for_others()
