#!/usr/bin/env python3
"""Adds 20,000 installs to the worst full catalog, each with 1,000 features that are off and held,
and an update to undo from a version in which they were too.

This takes minutes, so the gate doesn't run it. Run it in an empty folder, with the built server's
path in PROGRAM and a free port in PORT.
"""
import multiprocessing
import pathlib
import sys

sys.path.insert(0, str(pathlib.Path(__file__).parent.parent / "test"))
from filling import calls, fill_catalog, idle_functions
from serving import Server

MODS = [f"{n:064}" for n in range(100)]


def install_all(token):
    player = Server()  # It isn't started, so it calls the one that's running.
    player.token = token
    session = player.call(201, "POST", "/sessions")["id"]
    for mod in MODS:
        player.install_with_most_switches(mod, session)
    return session


with Server(STET_MEMORY="1G") as server:
    server.token = server.join("modder")
    for name in MODS:
        server.publish_growing_mod(name)
    fill_catalog(server, [idle_functions(), calls(0)])

    tokens = [server.join(f"player{n}") for n in range(200)]
    with multiprocessing.get_context("fork").Pool(4) as pool:
        sessions = pool.map(install_all, tokens)

    server.kill()
    server.start()
    server.token = tokens[0]
    assert [len(mod["blocked"]) for mod in server.engine_list(sessions[0])] == [1_000] * len(MODS)
    server.call(200, "GET", f"/installs/{MODS[0]}/update?version=1")
    assert len(server.call(200, "POST", f"/installs/{MODS[0]}/undo", {"version": "3"})["held"]) == 1_000
    server.call(201, "POST", "/sessions")
    server.call(200, "DELETE", f"/installs/{MODS[0]}/grants/camera")
    server.call(204, "DELETE", f"/sessions/{sessions[0]}")
