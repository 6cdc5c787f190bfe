#!/usr/bin/env python3
"""Has strangers take all the memory that they can from a full server with 1 GiB, by not reading replies."""
import json

from filling import fill_memory
from serving import ABILITIES, Player, Server, let_go

V1 = {"version": "1"}

# The catalog has no limit to speak of, since that's the quickest way to fill memory.
server = Server(STET_MEMORY="900M", CATALOG_MIB="4000")


def publish(name, functions, features):
    server.call(201, "POST", "/mods", {"name": name, **V1, "functions": functions, "features": features})
    return name


def publish_long_mod(starts):
    """Each start takes 85 bytes to show."""
    return publish(f"{starts:064}", {"s" * 17: []}, {"f": ["s" * 17] * starts})


def publish_wide_mod(features):
    """Each feature takes 200 bytes to name, and lacks every ability."""
    functions = {"a": ["engine/" + ability for ability in ABILITIES]}
    return publish(f"wide{features}", functions, {"\\" * 96 + f"{i:04}": ["a"] for i in range(features)})


def stranger_with_most_sessions(name):
    """A withdrawal's report names each feature once for each of them."""
    stranger = Player(name, wide_mods)
    for _ in range(19):
        stranger.call(201, "POST", "/sessions")
    return stranger


def restart(memory):
    server.kill()
    server.settings["STET_MEMORY"] = memory
    server.start()


def stall_ever_smaller(requests):
    """Each of the strangers' 320 calls is the first request that hasn't been refused yet."""
    stalled = []
    for stranger in strangers * 16:
        while (reply := stranger.stall(*requests[0](stranger))).status != 200 and len(requests) > 1:
            reply.close()
            requests = requests[1:]
        stalled.append(reply)
    return stalled


def views():
    return [lambda _, mod=mod: ("GET", f"/mods/{mod}/1") for mod in long_mods]


def installs():
    return [lambda _, mod=mod: ("PUT", f"/installs/{mod}", V1) for mod in long_mods]


def withdrawals():
    return [lambda _, mod=mod: ("DELETE", f"/installs/{mod}/grants/camera") for mod in wide_mods]


def pages():
    return [lambda stranger: ("GET", stranger.list_path)]


def check_engine_during(requests):
    """ann's mods are the ordinary ones that take the most memory to list."""
    stalled = stall_ever_smaller(requests)
    ann.call(200, "DELETE", "/installs/busy0/grants/camera")
    assert list(ann.engine_list(ann.session)) == expected
    let_go(stalled)
    assert len(list(strangers[0].engine_list(strangers[0].session))) >= len(wide_mods)


def check_full_server():
    """The last of each kind's replies are just small enough to be sent at once."""
    check_engine_during(views())
    check_engine_during(withdrawals())
    check_engine_during(views()[:3] + pages() + views()[3:])
    check_engine_during(views()[:-1] + withdrawals())


def reads_leave_room_for_a_large_report():
    stalled = stall_ever_smaller(views())
    assert len(bob.call(200, "DELETE", "/installs/wide1000/grants/camera")["in_new_sessions"]["already_off"]) == 1_000
    let_go(stalled)


def a_withdrawal_counts_even_if_its_report_is_dropped():
    stalled = stall_ever_smaller(withdrawals())
    status, reply = bob.send("DELETE", "/installs/wide1000/grants/screen")
    assert (status, json.loads(reply).get("error")) in [(200, None), (500, "unsure")], (status, reply)
    let_go(stalled)
    assert bob.call(200, "GET", "/installs/wide1000")["grants"] == []


with server:
    server.token = server.join("author")
    long_mods = [publish_long_mod(starts) for starts in [100_000, 25_000, 6_000, 2_000, 900, 750]]
    wide_mods = [publish_wide_mod(features) for features in [1_000, 250, 60, 20, 15]]
    strangers = [stranger_with_most_sessions(f"stranger{n}") for n in range(20)]
    ann = Player("ann", [publish(f"busy{n}", {"a": []}, {str(i): ["a"] for i in range(1_000)}) for n in range(3)])
    bob = Player("bob", ["wide1000"])
    bob.call(200, "PUT", "/installs/wide1000/grants/screen", V1)
    expected = list(ann.engine_list(ann.session))

    # It's nearly full, so it still takes writes.
    fill_memory(server)
    restart("1G")
    check_engine_during(installs())

    fill_memory(server)
    check_full_server()
    reads_leave_room_for_a_large_report()
    a_withdrawal_counts_even_if_its_report_is_dropped()

    # It's as full as an earlier build could leave it.
    restart("1200M")
    fill_memory(server)
    restart("1G")
    check_full_server()
