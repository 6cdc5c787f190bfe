#!/usr/bin/env python3
"""Previews, holds, switches and undoes the most features that a mod may have, on a server with 1 GiB."""
from samples import ABILITIES, ENGINE, MOST_FEATURES
from serving import Client, Server, print_slowest


def listed(session, name):
    [mod] = [it for it in ann.engine_list(session) if it["mod"] == name]
    return [feature["name"] for feature in mod["features"]], mod["blocked"]


def check_undo(name, version):
    """An update to that version and its undo leave the install as it was."""
    before = ann.call(200, "GET", f"/installs/{name}")
    ann.install(name, version)
    assert ann.undo(name, version) == {**before, "undo_to": None}


def long_chain_to_the_camera(sessions):
    line = {f"f{i}": [f"f{i + 1}" if i < 47_999 else "engine/camera"] for i in range(48_000)}
    ann.publish_library("line", line)
    ann.publish_mod("wide", {"a": ["engine/camera"]}, {"photo": ["a"]})
    starts = {name: [f"s{(i + k) % 1_000}" for k in range(100)] for i, name in enumerate(MOST_FEATURES)}
    ann.publish_mod("wide", {f"s{i}": ["line/f0"] for i in range(1_000)}, starts, ["line"], version="2")
    ann.install("wide")
    ann.grant("wide", "camera")

    preview = ann.call(200, "GET", "/installs/wide/update?version=2")
    assert preview["after"]["held"] == {name: ["camera"] for name in MOST_FEATURES}
    assert preview["in_open_sessions"] == {
        id: {"surviving": [], "stopping": ["photo"], "starting": []} for id in sessions}
    assert ann.install("wide", "2") == preview["after"]

    for name in [MOST_FEATURES[0], MOST_FEATURES[500], MOST_FEATURES[-1]]:
        start, *rest = ann.call(200, "GET", f"/mods/wide/2/chain?feature={name}&ability=camera")["chain"]
        assert start.removeprefix("wide/") in starts[name]
        assert rest == [f"line/{function}" for function in line] + ["engine/camera"]

    assert ann.call(200, "POST", "/installs/wide/on", {"version": "2", "features": MOST_FEATURES})["held"] == {}
    assert listed(sessions[0], "wide") == (MOST_FEATURES, {})
    assert ann.call(200, "POST", "/installs/wide/off", {"features": MOST_FEATURES})["off"] == MOST_FEATURES
    assert listed(sessions[-1], "wide") == (
        [], {name: {"off": True, "held_for": [], "lacks": []} for name in MOST_FEATURES})
    check_undo("wide", "1")


def everything_changes(sessions):
    """Both versions have the most starts, every session has every grant, and JSON doubles the names."""
    mod = "m" * 64
    names = {version: ["\\" * 96 + f"{version}{i:03}" for i in range(1_000)] for version in "12"}
    for version, features in names.items():
        functions = {"s" * 15: ENGINE}
        ann.publish_mod(mod, functions, {name: [*functions] * 100 for name in reversed(features)}, version=version)
    ann.install(mod)
    for session in sessions:
        for ability in ABILITIES:
            ann.grant(mod, ability, session)

    preview = ann.call(200, "GET", f"/installs/{mod}/update?version=2")
    assert list(preview["changes"]) == names["1"] + names["2"]
    assert all(preview["in_open_sessions"][id]["stopping"] == names["1"] for id in sessions)
    assert list(preview["after"]["held"].items()) == [(name, ABILITIES) for name in names["2"]]
    assert ann.install(mod, "2") == preview["after"]
    assert ann.call(200, "POST", f"/installs/{mod}/off", {"features": names["2"]})["off"] == names["2"]
    assert listed(sessions[0], mod)[1] == {
        name: {"off": True, "held_for": ABILITIES, "lacks": []} for name in names["2"]}

    # One of these replaces every feature, and the other drops every grant.
    ann.publish_mod(mod, {}, {}, version="3")
    for version in ["1", "3"]:
        check_undo(mod, version)
    assert ann.call(200, "POST", f"/installs/{mod}/on", {"version": "2", "features": names["2"]})["held"] == {}


with Server(STET_MEMORY="1G"):
    ann = Client("ann")
    open_sessions = [ann.start_session() for _ in range(20)]
    long_chain_to_the_camera(open_sessions)
    everything_changes(open_sessions)

print_slowest()
