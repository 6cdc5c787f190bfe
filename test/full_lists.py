#!/usr/bin/env python3
"""Has engines fetch a list that's as large as it can be in each way, from a full server with 1 GiB."""
from concurrent.futures import ThreadPoolExecutor

from filling import fill_memory
from serving import ABILITIES, MOST_FEATURES, Server

V1 = {"version": "1"}
LIBRARIES = {f"{n:064}": "1" * 64 for n in range(15_600)}

# The catalog has no limit to speak of, since that's the quickest way to fill memory. The server starts
# with more than 1 GiB, so that it's then as full as an earlier build could leave it.
server = Server(STET_MEMORY="1200M", CATALOG_MIB="4000")
call = server.call


def install(name, functions, features, libraries=None):
    call(201, "POST", "/mods", {
        "name": name, **V1, "libraries": libraries or {}, "functions": functions, "features": features})
    call(200, "PUT", f"/installs/{name}", V1)


def publish_library(name):
    call(201, "POST", "/libraries", {"name": name, "version": LIBRARIES[name], "functions": {}})


def install_largest_mods():
    """There are several of each, since a page is made with a look at the mod after it."""
    start = "s" * 17  # 100,000 of these fill a manifest.
    doubled = ["\\" * 96 + f"{i:04}" for i in range(1_000)]  # JSON doubles these.
    for n in range(3):
        install(f"a{n:063}", {start: []}, {"all": [start] * 100_000})
        install(f"b{n:063}", {start: []}, {str(i): [start] * 100 for i in range(1_000)})
        install(f"c{n}", {}, {}, LIBRARIES)
    for n in range(40):
        install(f"d{n}", {"a": []}, {name: ["a"] for name in MOST_FEATURES})
        install(f"e{n}", {"a": ["engine/" + it for it in ABILITIES]}, {name: ["a"] for name in doubled})


def check_withdrawal(ability, feature):
    """Four engines fetch the list at once, and only the small mod has changed."""
    call(200, "DELETE", f"/installs/small/grants/{ability}")
    with ThreadPoolExecutor(4) as pool:
        for *large, small in pool.map(lambda session: list(server.engine_list(session)), sessions):
            assert large == expected and small["blocked"][feature]["lacks"] == [ability]


def only_128_large_pages_can_stall():
    stalled = []
    for n in range(10):
        server.token = server.join(f"stranger{n}")
        session = call(201, "POST", "/sessions")["id"]
        call(200, "PUT", f"/installs/a{0:063}", V1)
        stalled += [server.stall("GET", f"/sessions/{session}/features") for _ in range(15)]
    assert [reply.status for reply in stalled] == [200] * 128 + [503] * 22

    call(204, "DELETE", f"/installs/a{0:063}")
    call(200, "PUT", "/installs/small", V1)
    assert [mod["mod"] for mod in server.engine_list(session)] == ["small"]
    for reply in stalled:
        reply.close()


with server:
    server.token = server.join("bo")
    with ThreadPoolExecutor(8) as pool:
        list(pool.map(publish_library, LIBRARIES))

    ann = server.token = server.join("ann")
    install_largest_mods()
    install("small", {"a": ["engine/camera"], "b": ["engine/screen"]}, {"photo": ["a"], "film": ["b"]})
    for ability in ["camera", "screen"]:
        call(200, "PUT", f"/installs/small/grants/{ability}", V1)
    sessions = [call(201, "POST", "/sessions")["id"] for _ in range(4)]
    *expected, _ = server.engine_list(sessions[0])
    assert len(expected) == 89

    only_128_large_pages_can_stall()
    fill_memory(server)
    server.token = ann
    check_withdrawal("camera", "photo")
    server.kill()
    server.settings["STET_MEMORY"] = "1G"
    server.start()
    check_withdrawal("screen", "film")
