#!/usr/bin/env python3
"""Pages through mods that each name enough libraries to fill a manifest. No reply could hold them all."""
from samples import publish_most_libraries
from serving import Client, Server

MODS = [f"mod{n:02}" for n in range(60)]

with Server(STET_MEMORY="1G", CATALOG_MIB="300"):
    libraries = publish_most_libraries(Client("ann"))
    bo = Client("bo")
    for mod in MODS:
        bo.publish_mod(mod, {}, {}, libraries)
        bo.install(mod)

    listed = bo.engine_list(bo.start_session())
    assert [(it["mod"], it["libraries"] == libraries) for it in listed] == [(mod, True) for mod in MODS]
