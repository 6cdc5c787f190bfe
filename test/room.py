#!/usr/bin/env python3
"""Fills the catalog of a server that has 1 GiB and the default limit, and then lets players in."""
import multiprocessing
import os
import subprocess
import uuid

from filling import calls, fill_catalog, idle_functions
from samples import publish_camera_mod
from serving import Client, Server


def publishing_locks_nobody_out():
    with Server(STET_MEMORY="1G", DATA="calls"):
        player = Client("player")
        publish_camera_mod(player, "snap")
        player.install("snap")
        fill_catalog([calls(200_000), calls(5_000), calls(0)])

        player.start_session()
        player.grant("snap", "camera")


def install_and_grant(player, mods):
    session = player.start_session()
    for mod in mods:
        player.install(mod, key=str(uuid.uuid4()))
        player.grant(mod, "camera", session, key=str(uuid.uuid4()))


def worst_catalog_has_room_for_20_000_installs():
    with Server(STET_MEMORY="1G", DATA="functions") as server:
        modder = Client("modder")
        mods = [f"{n:064}" for n in range(1_000)]
        for mod in mods:
            publish_camera_mod(modder, mod, feature="f" * 100)
        fill_catalog([idle_functions(), calls(0)])

        players = [Client(f"player{n}") for n in range(20)]
        with multiprocessing.get_context("fork").Pool(10) as pool:
            pool.starmap(install_and_grant, [(player, mods) for player in players])

        server.restart()
        players[0].start_session()
        players[0].withdraw(mods[0], "camera")


def unusable_limit_stops_the_server():
    for value in ["lots", "-1", "1.5", "", str(1 << 43), str(1 << 64)]:
        settings = {**os.environ, "CATALOG_MIB": value, "DATA": "unopened"}
        run = subprocess.run([os.environ["PROGRAM"]], env=settings, capture_output=True, text=True, timeout=30)
        assert run.returncode == 2 and "CATALOG_MIB" in run.stderr, (value, run)
        assert not os.path.exists("unopened")


unusable_limit_stops_the_server()
publishing_locks_nobody_out()
worst_catalog_has_room_for_20_000_installs()
