#!/usr/bin/env python3
"""Has strangers take all the memory that they can from a full server with 1 GiB, by not reading replies."""
import json

from filling import fill_memory
from samples import ENGINE
from serving import V1, Client, Server, player_with
from stalling import fixed, let_go, own_list, stall_ever_smaller


def publish_long_mod(starts):
    """Each start takes 85 bytes to show."""
    return author.publish_mod(f"{starts:064}", {"s" * 17: []}, {"f": ["s" * 17] * starts})["name"]


def publish_wide_mod(count):
    """Each feature takes 200 bytes to name, and lacks every ability."""
    features = {"\\" * 96 + f"{i:04}": ["a"] for i in range(count)}
    return author.publish_mod(f"wide{count}", {"a": ENGINE}, features)["name"]


def publish_busy_mod(name):
    return author.publish_mod(name, {"a": []}, {str(i): ["a"] for i in range(1_000)})["name"]


def stranger_with_most_sessions(name):
    """A withdrawal's report names each feature once for each of them."""
    stranger = player_with(name, wide_mods)
    for _ in range(19):
        stranger.start_session()
    return stranger


def views():
    return [fixed("GET", f"/mods/{mod}/1") for mod in long_mods]


def installs():
    return [fixed("PUT", f"/installs/{mod}", V1) for mod in long_mods]


def withdrawals():
    return [fixed("DELETE", f"/installs/{mod}/grants/camera") for mod in wide_mods]


def check_engine_during(requests):
    """ann's mods are the ordinary ones that take the most memory to list."""
    stalled = stall_ever_smaller(strangers, requests)
    ann.withdraw("busy0", "camera")
    assert list(ann.engine_list()) == expected
    let_go(stalled)
    assert len(list(strangers[0].engine_list())) >= len(wide_mods)


def check_full_server():
    """The last of each kind's replies are just small enough to be sent at once."""
    check_engine_during(views())
    check_engine_during(withdrawals())
    check_engine_during(views()[:3] + [own_list] + views()[3:])
    check_engine_during(views()[:-1] + withdrawals())


def reads_leave_room_for_a_large_report():
    stalled = stall_ever_smaller(strangers, views())
    assert len(bob.withdraw("wide1000", "camera")["in_new_sessions"]["already_off"]) == 1_000
    let_go(stalled)


def a_withdrawal_counts_even_if_its_report_is_dropped():
    stalled = stall_ever_smaller(strangers, withdrawals())
    status, reply = bob.send("DELETE", "/installs/wide1000/grants/screen")
    assert (status, json.loads(reply).get("error")) in [(200, None), (500, "unsure")], (status, reply)
    let_go(stalled)
    assert bob.call(200, "GET", "/installs/wide1000")["grants"] == []


# The catalog has no limit to speak of, since that's the quickest way to fill memory.
with Server(STET_MEMORY="900M", CATALOG_MIB="4000") as server:
    author = Client("author")
    long_mods = [publish_long_mod(starts) for starts in [100_000, 25_000, 6_000, 2_000, 900, 750]]
    wide_mods = [publish_wide_mod(features) for features in [1_000, 250, 60, 20, 15]]
    strangers = [stranger_with_most_sessions(f"stranger{n}") for n in range(20)]
    ann = player_with("ann", [publish_busy_mod(f"busy{n}") for n in range(3)])
    bob = player_with("bob", ["wide1000"])
    bob.grant("wide1000", "screen")
    expected = list(ann.engine_list())

    # It's nearly full, so it still takes writes.
    fill_memory()
    server.restart(STET_MEMORY="1G")
    check_engine_during(installs())

    fill_memory()
    check_full_server()
    reads_leave_room_for_a_large_report()
    a_withdrawal_counts_even_if_its_report_is_dropped()

    # It's as full as an earlier build could leave it.
    server.restart(STET_MEMORY="1200M")
    fill_memory()
    server.restart(STET_MEMORY="1G")
    check_full_server()
