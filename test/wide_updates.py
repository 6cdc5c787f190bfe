#!/usr/bin/env python3
"""Previews, holds, switches and undoes the most features that a mod may have, on a server with 1 GiB."""
from serving import ABILITIES, MOST_FEATURES as NAMES, Server

V1, V2 = {"version": "1"}, {"version": "2"}
server = Server(STET_MEMORY="1G")
call = server.call


def publish_mod(name, version, functions, features, libraries=()):
    call(201, "POST", "/mods", {
        "name": name, "version": version, "libraries": {library: "1" for library in libraries},
        "functions": functions, "features": features})


def listed(session, name):
    [mod] = [it for it in server.engine_list(session) if it["mod"] == name]
    return [feature["name"] for feature in mod["features"]], mod["blocked"]


def check_undo(name, version):
    """An update to that version and its undo leave the install as it was."""
    before = call(200, "GET", f"/installs/{name}")
    call(200, "PUT", f"/installs/{name}", version)
    assert call(200, "POST", f"/installs/{name}/undo", version) == {**before, "undo_to": None}


def long_chain_to_the_camera(sessions):
    line = {f"f{i}": [f"f{i + 1}" if i < 47_999 else "engine/camera"] for i in range(48_000)}
    call(201, "POST", "/libraries", {"name": "line", "version": "1", "functions": line})
    publish_mod("wide", "1", {"a": ["engine/camera"]}, {"photo": ["a"]})
    starts = {name: [f"s{(i + k) % 1_000}" for k in range(100)] for i, name in enumerate(NAMES)}
    publish_mod("wide", "2", {f"s{i}": ["line/f0"] for i in range(1_000)}, starts, ["line"])
    call(200, "PUT", "/installs/wide", V1)
    call(200, "PUT", "/installs/wide/grants/camera", V1)

    preview = call(200, "GET", "/installs/wide/update?version=2")
    assert preview["after"]["held"] == {name: ["camera"] for name in NAMES}
    assert preview["in_open_sessions"] == {
        id: {"surviving": [], "stopping": ["photo"], "starting": []} for id in sessions}
    assert call(200, "PUT", "/installs/wide", V2) == preview["after"]

    for name in [NAMES[0], NAMES[500], NAMES[-1]]:
        start, *rest = call(200, "GET", f"/mods/wide/2/chain?feature={name}&ability=camera")["chain"]
        assert start.removeprefix("wide/") in starts[name]
        assert rest == [f"line/{function}" for function in line] + ["engine/camera"]

    assert call(200, "POST", "/installs/wide/on", {**V2, "features": NAMES})["held"] == {}
    assert listed(sessions[0], "wide") == (NAMES, {})
    assert call(200, "POST", "/installs/wide/off", {"features": NAMES})["off"] == NAMES
    assert listed(sessions[-1], "wide") == ([], {name: {"off": True, "held_for": [], "lacks": []} for name in NAMES})
    check_undo("wide", V1)


def everything_changes(sessions):
    """Both versions have the most starts, every session has every grant, and JSON doubles the names."""
    mod = "m" * 64
    names = {version: ["\\" * 96 + f"{version}{i:03}" for i in range(1_000)] for version in "12"}
    for version, features in names.items():
        functions = {"s" * 15: ["engine/" + ability for ability in ABILITIES]}
        publish_mod(mod, version, functions, {name: [*functions] * 100 for name in reversed(features)})
    call(200, "PUT", f"/installs/{mod}", V1)
    for session in sessions:
        for ability in ABILITIES:
            call(200, "PUT", f"/sessions/{session}/grants/{mod}/{ability}", V1)

    preview = call(200, "GET", f"/installs/{mod}/update?version=2")
    assert list(preview["changes"]) == names["1"] + names["2"]
    assert all(preview["in_open_sessions"][id]["stopping"] == names["1"] for id in sessions)
    assert list(preview["after"]["held"].items()) == [(name, ABILITIES) for name in names["2"]]
    assert call(200, "PUT", f"/installs/{mod}", V2) == preview["after"]
    assert call(200, "POST", f"/installs/{mod}/off", {"features": names["2"]})["off"] == names["2"]
    assert listed(sessions[0], mod)[1] == {
        name: {"off": True, "held_for": ABILITIES, "lacks": []} for name in names["2"]}

    # One of these replaces every feature, and the other drops every grant.
    publish_mod(mod, "3", {}, {})
    for version in [V1, {"version": "3"}]:
        check_undo(mod, version)
    assert call(200, "POST", f"/installs/{mod}/on", {**V2, "features": names["2"]})["held"] == {}


with server:
    server.token = server.join("ann")
    open_sessions = [call(201, "POST", "/sessions")["id"] for _ in range(20)]
    long_chain_to_the_camera(open_sessions)
    everything_changes(open_sessions)

for route, seconds in server.slowest.items():
    print(f"{route}: {seconds:.2f} s at most")
