#!/usr/bin/env python3
"""Adds 20,000 installs to the worst full catalog, each with 1,000 features that are off and held,
and an update to undo from a version in which they were too.

This takes minutes, so the gate doesn't run it. Run it in an empty folder, with the built server's
path in PROGRAM and a free port in PORT.
"""
import multiprocessing
import pathlib
import sys

sys.path.insert(0, str(pathlib.Path(__file__).parent.parent / "test"))
from filling import calls, fill_catalog, idle_functions
from samples import install_with_most_switches, publish_growing_mod
from serving import Client, Server

MODS = [f"{n:064}" for n in range(100)]


def install_all(player):
    session = player.start_session()
    for mod in MODS:
        install_with_most_switches(player, mod)
    return session


with Server(STET_MEMORY="1G") as server:
    modder = Client("modder")
    for name in MODS:
        publish_growing_mod(modder, name)
    fill_catalog([idle_functions(), calls(0)])

    players = [Client(f"player{n}") for n in range(200)]
    with multiprocessing.get_context("fork").Pool(4) as pool:
        sessions = pool.map(install_all, players)

    server.restart()
    player = players[0]
    assert [len(mod["blocked"]) for mod in player.engine_list(sessions[0])] == [1_000] * len(MODS)
    player.call(200, "GET", f"/installs/{MODS[0]}/update?version=1")
    assert len(player.undo(MODS[0], "3")["held"]) == 1_000
    player.start_session()
    player.withdraw(MODS[0], "camera")
    player.call(204, "DELETE", f"/sessions/{sessions[0]}")
