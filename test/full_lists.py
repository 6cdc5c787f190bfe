#!/usr/bin/env python3
"""Has engines fetch a list that's as large as it can be in each way, from a full server with 1 GiB."""
from concurrent.futures import ThreadPoolExecutor

from filling import fill_memory
from samples import ENGINE, MOST_FEATURES, publish_most_libraries
from serving import Client, Server, player_with


def install(name, functions, features, libraries=()):
    ann.publish_mod(name, functions, features, libraries)
    ann.install(name)


def install_largest_mods():
    """There are several of each, since a page is made with a look at the mod after it."""
    start = "s" * 17  # 100,000 of these fill a manifest.
    doubled = ["\\" * 96 + f"{i:04}" for i in range(1_000)]  # JSON doubles these.
    for n in range(3):
        install(f"a{n:063}", {start: []}, {"all": [start] * 100_000})
        install(f"b{n:063}", {start: []}, {str(i): [start] * 100 for i in range(1_000)})
        install(f"c{n}", {}, {}, most_libraries)
    for n in range(40):
        install(f"d{n}", {"a": []}, {name: ["a"] for name in MOST_FEATURES})
        install(f"e{n}", {"a": ENGINE}, {name: ["a"] for name in doubled})


def check_withdrawal(ability, feature):
    """Four engines fetch the list at once, and only the small mod has changed."""
    ann.withdraw("small", ability)
    with ThreadPoolExecutor(4) as pool:
        for *large, small in pool.map(lambda session: list(ann.engine_list(session)), sessions):
            assert large == expected and small["blocked"][feature]["lacks"] == [ability]


def only_128_large_pages_can_stall():
    stalled = []
    for n in range(10):
        stranger = player_with(f"stranger{n}", [f"a{0:063}"])
        stalled += [stranger.stall("GET", stranger.list_path()) for _ in range(15)]
    assert [reply.status for reply in stalled] == [200] * 128 + [503] * 22

    stranger.call(204, "DELETE", f"/installs/a{0:063}")
    stranger.install("small")
    assert [mod["mod"] for mod in stranger.engine_list()] == ["small"]
    for reply in stalled:
        reply.close()


# The catalog has no limit to speak of, since that's the quickest way to fill memory. The server starts
# with more than 1 GiB, so that it's then as full as an earlier build could leave it.
with Server(STET_MEMORY="1200M", CATALOG_MIB="4000") as server:
    most_libraries = publish_most_libraries(Client("bo"))
    ann = Client("ann")
    install_largest_mods()
    install("small", {"a": ["engine/camera"], "b": ["engine/screen"]}, {"photo": ["a"], "film": ["b"]})
    for ability in ["camera", "screen"]:
        ann.grant("small", ability)
    sessions = [ann.start_session() for _ in range(4)]
    *expected, _ = ann.engine_list(sessions[0])
    assert len(expected) == 89

    only_128_large_pages_can_stall()
    fill_memory()
    check_withdrawal("camera", "photo")
    server.restart(STET_MEMORY="1G")
    check_withdrawal("screen", "film")
