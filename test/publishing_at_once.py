#!/usr/bin/env python3
"""Sends many of the heaviest manifests at once to a server with 1 GiB, while a player carries on."""
from concurrent.futures import ThreadPoolExecutor
import contextlib
import json
import threading

from filling import calls, fill_catalog, idle_functions
from samples import ENGINE, publish_camera_mod
from serving import Client, Server

LIBRARIES = [f"{n:064}" for n in range(14)]
NAMES = [f"{i:0100}" for i in range(3_560)]
STARTS = {f"s{i:016}": [f"{LIBRARIES[i % 14]}/{NAMES[0]}"] for i in range(100)}
HEAVY_MOD = {
    "libraries": {name: "1" for name in LIBRARIES}, "functions": STARTS,
    "features": {str(i): [*STARTS] for i in range(1_000)}}


@contextlib.contextmanager
def server_with_libraries(data):
    """Yields the server, and a player who has installed a small mod."""
    with Server(STET_MEMORY="1G", DATA=data) as server:
        functions = {
            name: [NAMES[i + 1], *(NAMES[max(i - back, 0)] for back in [1, 2, 3])] for i, name in enumerate(NAMES[:-1])}
        functions[NAMES[-1]] = ENGINE
        librarian = Client("librarian")
        for name in LIBRARIES:
            librarian.publish_library(name, functions)

        player = Client("player")
        publish_camera_mod(player, "snap")
        player.install("snap")
        yield server, player


def play(player, is_over):
    session = player.start_session()
    while not is_over.wait(0.01):
        player.grant("snap", "camera")
        player.withdraw("snap", "camera")
        player.call(200, "GET", f"/sessions/{session}/features")


def publish_at_once(player, path, manifest, names):
    """Each name's author sends 16 versions. Returns the answers, apart from those that say to try later."""
    authors = {name: Client(name[:20]) for name in names}
    versions = [(name, str(n)) for name in names for n in range(16)]

    def send_version(key):
        name, version = key
        status, reply = authors[name].send("POST", path, {"name": name, "version": version, **manifest})
        return status, json.loads(reply).get("error")

    is_over = threading.Event()
    with ThreadPoolExecutor(len(versions) + 1) as pool:
        playing = pool.submit(play, player, is_over)
        try:
            answers = dict(zip(versions, pool.map(send_version, versions)))
        finally:
            is_over.set()
        playing.result()

    final = {answer for answer in answers.values() if answer[0] not in (503, 429)}
    assert final <= {(201, None), (409, "over_quota"), (409, "catalog_full")}, final
    listed = [it for name in names for it in player.call(200, "GET", f"{path}?name={name}")["versions"]]
    assert {(it["name"], it["version"]) for it in listed} == {key for key in versions if answers[key][0] == 201}
    return final


def one_author_sends_16():
    with server_with_libraries("fresh") as (_, player):
        assert (201, None) in publish_at_once(player, "/mods", HEAVY_MOD, ["m" * 64])


def many_authors_send_libraries():
    names = [f"dense{n}" for n in range(8)]
    with server_with_libraries("libraries") as (_, player):
        assert (201, None) in publish_at_once(player, "/libraries", {"functions": calls(200_000, "a" * 7)}, names)


def the_catalog_is_full():
    """There's room to trace one mod at a time, but not beside every manifest that's waiting."""
    with server_with_libraries("full") as (_, player):
        fill_catalog([idle_functions()])
        assert publish_at_once(player, "/mods", HEAVY_MOD, [letter * 64 for letter in "abcdefgh"]) == {
            (409, "catalog_full")}


def there_is_no_room_for_even_one():
    with server_with_libraries("short") as (server, player):
        server.restart(STET_MEMORY="200M")
        assert publish_at_once(player, "/mods", HEAVY_MOD, ["m" * 64]) == set()


def small_ones_all_get_through():
    with server_with_libraries("small") as (_, player):
        publish_at_once(player, "/libraries", {"functions": calls(1)}, [f"small{n}" for n in range(4)])
        assert len(player.call(200, "GET", "/libraries?limit=200")["versions"]) == 14 + 64


one_author_sends_16()
many_authors_send_libraries()
the_catalog_is_full()
there_is_no_room_for_even_one()
small_ones_all_get_through()
