#!/usr/bin/env python3
"""Has engines fetch their lists from a server with 1 GiB, while strangers stall their own downloads."""
import json
import random

from filling import fill_memory
from samples import ABILITIES
from serving import V1, Client, Server, player_with
from stalling import fixed, let_go, own_list, stall_ever_smaller

HUGE = "h" * 64
SMALL = [f"m{n:03}" for n in range(400)]
LIBRARIES = [f"library{n}" for n in range(1_000)]
ORDINARY_BYTES = 60_000
rng = random.Random(1)


def publish_mods():
    for name in SMALL:
        author.publish_mod(name, {"snap": ["engine/camera"], "idle": []},
                           {f"f{i}": ["snap" if i < 4 else "idle"] for i in range(8)})
    for name, function, count in [
            ("ticks", "on_frame_update", 251), ("tocks", "on_frame_update", 2_400), ("long", "s" * 17, 40_000),
            (HUGE, "s" * 17, 100_000)]:
        author.publish_mod(name, {function: []}, {"f": [function] * count})


def draw_count(most):
    """Each number of digits is about as likely."""
    return round(most ** rng.random())


def publish_drawn_mod(name):
    """It may be large by its starts, its features, what's blocked, its libraries or names that JSON doubles."""
    letter = rng.choice('a"\\')
    idle, needy = letter * draw_count(100), "needy"
    functions = {idle: [], needy: ["engine/" + it for it in rng.sample(ABILITIES, draw_count(8))]}
    count, padding, share_blocked = draw_count(1_000), letter * draw_count(97), rng.choice([0, 0.5, 1])
    starts = draw_count(max(5_000 // count, 1))
    features = {f"{padding}{i}": [needy if rng.random() < share_blocked else idle] * starts for i in range(count)}
    author.publish_mod(name, functions, features, LIBRARIES[:draw_count(1_001) - 1])
    return name


def size_of(entry):
    return len(json.dumps(entry, separators=(",", ":")))


def publish_largest_ordinary_mod(name):
    entry = {"mod": name, **V1, "libraries": {}, "features": [{"name": "f", "starts": [f"{name}/a"], "needs": []}],
             "blocked": {}, "ungranted": []}
    more, padding = divmod(ORDINARY_BYTES - size_of(entry), len(f',"{name}/a"'))
    author.publish_mod(name, {"a": []}, {"f" * (1 + padding): ["a"] * (1 + more)})
    return name


def drawn_players():
    """Returns each one with their list. Two have only ordinary mods, and the others may have any."""
    for name in LIBRARIES:
        author.publish_library(name, {})
    mods = [publish_drawn_mod(f"drawn{n}") for n in range(150)]
    mods += [publish_largest_ordinary_mod(name) for name in ["a", "b", "z" * 64]]
    collector = player_with("collector", mods)
    entries = {entry["mod"]: entry for entry in collector.engine_list(limit=1)}
    ordinary = [mod for mod in mods if size_of(entries[mod]) <= ORDINARY_BYTES]
    assert [size_of(entries[mod]) for mod in mods[-3:]] == [ORDINARY_BYTES] * 3 and len(ordinary) < len(mods)

    choices = [ordinary, rng.sample(ordinary, 20)] + [rng.sample(mods, 10) for _ in range(8)]
    return [(player_with(f"drawn{n}", chosen), [entries[mod] for mod in sorted(chosen)])
            for n, chosen in enumerate(choices)]


def stall_lists():
    return stall_ever_smaller(strangers, [own_list])


def stall_other_downloads():
    """They take what memory they can, by ever smaller downloads, and then every place for a large page."""
    paths = [f"/mods/{HUGE}/1", f"/mods/{HUGE}/1/manifest", "/mods/long/1", "/mods/long/1/manifest"]
    downloads = stall_ever_smaller(strangers[:12], [fixed("GET", path) for path in paths])
    return downloads + stall_ever_smaller(strangers[12:], [own_list])


def stall_drawn_lists():
    return [player.stall("GET", f"{player.list_path()}?limit={draw_count(200)}") for player in hoarders * 16]


def check_pages(player, entries, limit):
    """The pages have each entry once, in order. Only one that may have a mod that isn't ordinary may be refused."""
    cursor = ""
    while cursor is not None:
        status, reply = player.send("GET", f"{player.list_path()}?limit={limit}&from={cursor}")
        page = json.loads(reply)
        if status != 200:
            assert (status, page["error"]) == (503, "busy"), (status, page)
            assert any(size_of(entry) > ORDINARY_BYTES for entry in entries[:limit]), "an ordinary page was refused"
            return
        count = len(page["mods"])
        assert 1 <= count <= limit and page["mods"] == entries[:count]
        entries, cursor = entries[count:], page["next"]
    assert not entries


def no_stall_stops_any_ordinary_list():
    for stall in [stall_lists, stall_other_downloads, stall_drawn_lists]:
        stalled = stall()
        for player, entries in drawn:
            for limit in [1, draw_count(200), 200]:
                check_pages(player, entries, limit)
        let_go(stalled)
    for player, entries in drawn:
        assert list(player.engine_list()) == entries


def ordinary_lists_come(withdrawn):
    """ann withdraws the camera from that mod meanwhile."""
    before = ann.call(200, "GET", ann.list_path())
    assert [mod["mod"] for mod in before["mods"]] == SMALL[:50]
    assert before["mods"][withdrawn]["blocked"] == {}

    stalled = stall_lists()
    assert ann.call(200, "GET", ann.list_path()) == before
    ann.withdraw(SMALL[withdrawn], "camera")
    assert [*ann.call(200, "GET", ann.list_path())["mods"][withdrawn]["blocked"]] == ["f0", "f1", "f2", "f3"]
    for limit in [1, 50, 200]:
        assert [mod["mod"] for mod in bob.engine_list(limit=limit)] == SMALL
    for limit in [1, 50]:
        assert [len(mod["features"][0]["starts"]) for mod in cy.engine_list(limit=limit)] == [251, 2_400]

    status, reply = dee.send("GET", dee.list_path())
    assert status == 200 or (status, json.loads(reply)["error"]) == (503, "busy"), (status, reply)
    let_go(stalled)
    [huge] = dee.engine_list()
    assert huge["features"][0]["starts"] == [f"{HUGE}/{'s' * 17}"] * 100_000


# The catalog has no limit to speak of, since that's the quickest way to fill memory.
with Server(STET_MEMORY="1G", CATALOG_MIB="4000"):
    author = Client("author")
    publish_mods()
    ann, bob = player_with("ann", SMALL[:50]), player_with("bob", SMALL)
    cy, dee = player_with("cy", ["ticks", "tocks"]), player_with("dee", [HUGE])
    for mod in SMALL[:2]:
        ann.grant(mod, "camera")
    strangers = [player_with(f"stranger{n}", [HUGE]) for n in range(20)]
    drawn = drawn_players()
    hoarders = [player_with(f"hoarder{n}", [f"drawn{i}" for i in rng.sample(range(150), 30)]) for n in range(20)]

    no_stall_stops_any_ordinary_list()
    ordinary_lists_come(withdrawn=0)
    fill_memory()
    no_stall_stops_any_ordinary_list()
    ordinary_lists_come(withdrawn=1)
