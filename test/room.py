#!/usr/bin/env python3
"""Fills the catalog of a server that has 1 GiB and the default limit, and then lets players in."""
import multiprocessing
import os
import subprocess
import uuid

from filling import calls, fill_catalog, idle_functions
from serving import Server

V1 = {"version": "1"}


def publish_mod(server, name, feature="photo"):
    server.call(201, "POST", "/mods", {
        "name": name, "version": "1", "functions": {"a": ["engine/camera"]}, "features": {feature: ["a"]}})


def publishing_locks_nobody_out():
    with Server(STET_MEMORY="1G", DATA="calls") as server:
        server.token = server.join("player")
        publish_mod(server, "snap")
        server.call(200, "PUT", "/installs/snap", V1)
        fill_catalog(server, [calls(200_000), calls(5_000), calls(0)])

        server.call(201, "POST", "/sessions")
        server.call(200, "PUT", "/installs/snap/grants/camera", V1)


def install_and_grant(token, mods):
    player = Server()  # It isn't started, so it calls the one that's running.
    player.token = token
    session = player.call(201, "POST", "/sessions")["id"]
    for mod in mods:
        player.call(200, "PUT", f"/installs/{mod}", V1, str(uuid.uuid4()))
        player.call(200, "PUT", f"/sessions/{session}/grants/{mod}/camera", V1, str(uuid.uuid4()))


def worst_catalog_has_room_for_20_000_installs():
    with Server(STET_MEMORY="1G", DATA="functions") as server:
        server.token = server.join("modder")
        mods = [f"{n:064}" for n in range(1_000)]
        for mod in mods:
            publish_mod(server, mod, feature="f" * 100)
        fill_catalog(server, [idle_functions(), calls(0)])

        tokens = [server.join(f"player{n}") for n in range(20)]
        with multiprocessing.get_context("fork").Pool(10) as pool:
            pool.starmap(install_and_grant, [(token, mods) for token in tokens])

        server.kill()
        server.start()
        server.token = tokens[0]
        server.call(201, "POST", "/sessions")
        server.call(200, "DELETE", f"/installs/{mods[0]}/grants/camera")


def unusable_limit_stops_the_server():
    for value in ["lots", "-1", "1.5", "", str(1 << 43), str(1 << 64)]:
        settings = {**os.environ, "CATALOG_MIB": value, "DATA": "unopened"}
        run = subprocess.run([os.environ["PROGRAM"]], env=settings, capture_output=True, text=True, timeout=30)
        assert run.returncode == 2 and "CATALOG_MIB" in run.stderr, (value, run)
        assert not os.path.exists("unopened")


unusable_limit_stops_the_server()
publishing_locks_nobody_out()
worst_catalog_has_room_for_20_000_installs()
