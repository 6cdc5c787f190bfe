#!/usr/bin/env python3
"""Has strangers take all the memory that they can from a full server with 1 GiB, by not reading replies."""
from room import fill_catalog
from serving import Player, Server, let_go

V1 = {"version": "1"}

# The catalog has no limit to speak of, since that's the quickest way to fill memory.
server = Server(STET_MEMORY="1G", CATALOG_MIB="4000")


def publish(name, functions, features):
    server.call(201, "POST", "/mods", {"name": name, **V1, "functions": functions, "features": features})
    return name


def publish_long_mod(starts):
    """Each start takes 85 bytes to show."""
    return publish(f"{starts:064}", {"s" * 17: []}, {"f": ["s" * 17] * starts})


def stall_ever_smaller(requests):
    """Each of the strangers' 320 calls is the first request that hasn't been refused yet."""
    stalled = []
    for stranger in strangers * 16:
        while (reply := stranger.stall(*requests[0](stranger))).status != 200 and len(requests) > 1:
            reply.close()
            requests = requests[1:]
        stalled.append(reply)
    return stalled


def views():
    return [lambda _, mod=mod: ("GET", f"/mods/{mod}/1") for mod in long_mods]


def check_engine_during(requests):
    """ann's mods are the ordinary ones that take the most memory to list."""
    stalled = stall_ever_smaller(requests)
    assert list(ann.engine_list(ann.session)) == expected
    let_go(stalled)


with server:
    server.token = server.join("author")
    long_mods = [publish_long_mod(starts) for starts in [100_000, 25_000, 6_000, 2_000, 900, 750]]
    strangers = [Player(f"stranger{n}", []) for n in range(20)]
    ann = Player("ann", [publish(f"busy{n}", {"a": []}, {str(i): ["a"] for i in range(1_000)}) for n in range(3)])
    expected = list(ann.engine_list(ann.session))

    assert fill_catalog(server, [{"f" * 16: ["f" * 16] * calls} for calls in [5_000, 0]])[-1] == (507, "memory")
    check_engine_during(views())
