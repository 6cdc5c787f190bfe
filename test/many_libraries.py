#!/usr/bin/env python3
"""Pages through mods that each name enough libraries to fill a manifest. No reply could hold them all."""
from concurrent.futures import ThreadPoolExecutor

from serving import Server

LIBRARIES = {f"{n:064}": "1" * 64 for n in range(15_600)}
MODS = [f"mod{n:02}" for n in range(60)]
server = Server(STET_MEMORY="1G", CATALOG_MIB="300")


def publish_library(name):
    server.call(201, "POST", "/libraries", {"name": name, "version": LIBRARIES[name], "functions": {}})


with server:
    server.token = server.join("ann")
    with ThreadPoolExecutor(8) as pool:
        list(pool.map(publish_library, LIBRARIES))

    server.token = server.join("bo")
    for mod in MODS:
        server.call(201, "POST", "/mods", {
            "name": mod, "version": "1", "libraries": LIBRARIES, "functions": {}, "features": {}})
        server.call(200, "PUT", f"/installs/{mod}", {"version": "1"})

    listed = server.engine_list(server.call(201, "POST", "/sessions")["id"])
    assert [(it["mod"], it["libraries"] == LIBRARIES) for it in listed] == [(mod, True) for mod in MODS]
