#!/usr/bin/env python3
"""Runs the built server out of memory or idempotency keys, for clients that send those."""
import uuid

from filling import calls, fill_memory
from samples import MOST_FEATURES, install_with_most_switches, publish_camera_mod, publish_growing_mod
from serving import Client, Server

# Room is counted in libraries, so they're all of one size. A much larger one would get 503, and not 507.
FILLER = [calls(5_000)]


def new_key():
    return str(uuid.uuid4())


def taking_away_needs_no_room():
    with Server(STET_MEMORY="200M", DATA="withdrawals"):
        ann = Client("ann")
        publish_camera_mod(ann, "snap")
        ann.install("snap")
        session = ann.start_session()
        for _ in range(1_000):  # A full server takes no more keys from a member who has this many.
            ann.grant("snap", "camera", key=new_key())

        fill_memory(FILLER)
        ann.withdraw("snap", "camera", key=new_key())
        assert ann.call(200, "GET", "/installs/snap")["grants"] == []
        ann.call(204, "DELETE", f"/sessions/{session}", key=new_key())
        ann.call(204, "DELETE", "/installs/snap", key=new_key())


def room_after_installs(count):
    """Each install is a few bytes to send, and its reply is nearly 1 MiB."""
    with Server(STET_MEMORY="200M", DATA=f"installs-{count}"):
        bo = Client("bo")
        publish_camera_mod(bo, "wide", starts=100_000)
        for _ in range(count):
            bo.install("wide", key=new_key())

        return fill_memory(FILLER)


def replies_leave_room_for_others():
    usual, left = room_after_installs(1), room_after_installs(100)
    assert left >= 0.9 * usual, f"room for {left} libraries, and not {usual}"


def room_after_switches(players):
    """Each player has 20 mods with all features off and held, and withdraws once memory is full."""
    with Server(STET_MEMORY="200M", DATA=f"switches-{players}"):
        bo = Client("bo")
        mods = [f"mod{n}" for n in range(20)]
        for mod in mods:
            publish_growing_mod(bo, mod)
        for n in range(players):
            player = Client(f"player{n}")
            session = player.start_session()
            for mod in mods:
                install_with_most_switches(player, mod)

        room = fill_memory(FILLER)
        report = player.withdraw(mods[0], "camera")
        assert report["in_open_sessions"][session]["already_off"] == MOST_FEATURES
        player.call(204, "DELETE", f"/sessions/{session}")
        player.call(204, "DELETE", f"/installs/{mods[0]}")
        return room


def switches_leave_room_for_others():
    usual, left = room_after_switches(1), room_after_switches(10)
    assert left >= 0.95 * usual, f"room for {left} libraries, and not {usual}"


def an_account_has_10_000_keys():
    with Server(DATA="keys"):
        ann, bo = Client("ann"), Client("bo")
        publish_camera_mod(ann, "snap")
        ann.install("snap")
        session = ann.start_session()
        keys = [new_key() for _ in range(10_000)]
        for key in keys:
            ann.grant("snap", "camera", key=key)
        ann.grant("snap", "camera", key=new_key(), status=429)
        ann.grant("snap", "camera", key=keys[0])
        ann.grant("snap", "camera")

        ann.withdraw("snap", "camera", key=new_key())
        assert ann.call(200, "GET", "/installs/snap")["grants"] == []
        ann.call(204, "DELETE", f"/sessions/{session}", key=new_key())
        ann.call(204, "DELETE", "/installs/snap", key=new_key())
        ann.call(204, "DELETE", "/me")

        bo.start_session(key=new_key())


an_account_has_10_000_keys()
taking_away_needs_no_room()
replies_leave_room_for_others()
switches_leave_room_for_others()
