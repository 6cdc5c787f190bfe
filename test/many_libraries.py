#!/usr/bin/env python3
"""Pages through mods that each name enough libraries to fill a manifest. No reply could hold them all."""
from concurrent.futures import ThreadPoolExecutor

from serving import Client, Server

LIBRARIES = {f"{n:064}": "1" * 64 for n in range(15_600)}
MODS = [f"mod{n:02}" for n in range(60)]

with Server(STET_MEMORY="1G", CATALOG_MIB="300"):
    ann = Client("ann")
    with ThreadPoolExecutor(8) as pool:
        list(pool.map(lambda name: ann.publish_library(name, {}, LIBRARIES[name]), LIBRARIES))

    bo = Client("bo")
    for mod in MODS:
        bo.publish_mod(mod, {}, {}, LIBRARIES)
        bo.install(mod)

    listed = bo.engine_list(bo.start_session())
    assert [(it["mod"], it["libraries"] == LIBRARIES) for it in listed] == [(mod, True) for mod in MODS]
