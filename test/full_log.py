#!/usr/bin/env python3
"""Withdraws from a full server with 1 GiB until its store has rewritten its log. The store does that
in the course of whichever writes come, and needs room for a copy of its largest row."""
import pathlib

from filling import calls, fill_memory, idle_functions
from serving import ABILITIES, Server

V1 = {"version": "1"}


def rewrites():
    return pathlib.Path("server.log").read_text().count("the log was rewritten")


def publish_heaviest_rows(server):
    """One mod has the most starts and nearly the longest chain, and another has the most calls too."""
    library = "l" * 64
    line = {f"{i:015}": [f"{i + 1:015}" if i < 45_000 else "engine/camera"] for i in range(45_001)}
    server.call(201, "POST", "/libraries", {"name": library, **V1, "functions": line})
    starts = {f"s{i:016}": [f"{library}/{0:015}"] for i in range(100)}
    server.call(201, "POST", "/mods", {
        "name": "m" * 64, **V1, "libraries": {library: "1"}, "functions": starts,
        "features": {str(i): [*starts] for i in range(1_000)}})

    functions = {f"f{i:x}": [f"f{i + 1:x}" if i < 49_998 else "engine/camera", "a", "a", "a"] for i in range(49_999)}
    server.call(201, "POST", "/mods", {
        "name": "n" * 64, **V1, "functions": {**functions, "a": []}, "features": {"all": ["f0"] + ["a"] * 99_999}})


# The catalog has no limit to speak of, since that's the quickest way to fill memory.
with Server(STET_MEMORY="1G", CATALOG_MIB="4000") as server:
    server.token = server.join("ann")
    publish_heaviest_rows(server)
    server.call(201, "POST", "/mods", {
        "name": "all", **V1, "functions": {"a": ["engine/" + it for it in ABILITIES]}, "features": {"a": ["a"]}})
    server.call(200, "PUT", "/installs/all", V1)
    for _ in range(20):  # Each withdrawal then adds more to the log.
        session = server.call(201, "POST", "/sessions")["id"]
        for ability in ABILITIES:
            server.call(200, "PUT", f"/sessions/{session}/grants/all/{ability}", V1)

    fill_memory(server, [idle_functions(), calls(100), calls(0), calls(0)])
    before = rewrites()
    for _ in range(50):
        for _ in range(1_000):
            server.call(200, "DELETE", "/installs/all/grants/camera")
        if rewrites() > before:
            break
    assert rewrites() > before
