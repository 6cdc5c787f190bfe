#!/usr/bin/env python3
"""Has engines fetch their lists from a server with 1 GiB, while strangers stall their own downloads."""
import json
import time

from room import fill_catalog
from serving import Server

V1 = {"version": "1"}
HUGE = "h" * 64
SMALL = [f"m{n:03}" for n in range(400)]

# The catalog has no limit to speak of, since that's the quickest way to fill memory.
server = Server(STET_MEMORY="1G", CATALOG_MIB="4000")


class Player(Server):
    """An account with a session. It isn't started, so it calls the server that's running."""

    def __init__(self, name, mods):
        super().__init__()
        self.token = self.join(name)
        for mod in mods:
            self.call(200, "PUT", f"/installs/{mod}", V1)
        self.session = self.call(201, "POST", "/sessions")["id"]
        self.list_path = f"/sessions/{self.session}/features"


def publish(name, functions, features):
    server.call(201, "POST", "/mods", {"name": name, **V1, "functions": functions, "features": features})


def publish_mods():
    for name in SMALL:
        publish(name, {"snap": ["engine/camera"], "idle": []},
                {f"f{i}": ["snap" if i < 4 else "idle"] for i in range(8)})
    for name, function, count in [
            ("ticks", "on_frame_update", 251), ("tocks", "on_frame_update", 2_400), (HUGE, "s" * 17, 100_000)]:
        publish(name, {function: []}, {"f": [function] * count})


def fill_memory():
    refusals = fill_catalog(server, [{"f" * 16: ["f" * 16] * calls} for calls in [5_000, 100, 0]])
    assert refusals[-1] == (507, "memory"), refusals


def stall_lists():
    return [stranger.stall("GET", stranger.list_path) for stranger in strangers for _ in range(16)]


def let_go(stalled):
    for reply in stalled:
        reply.close()


def ordinary_lists_come(withdrawn):
    """ann withdraws the camera from that mod meanwhile."""
    before = ann.call(200, "GET", ann.list_path)
    assert [mod["mod"] for mod in before["mods"]] == SMALL[:50]
    assert before["mods"][withdrawn]["blocked"] == {}

    stalled = stall_lists()
    assert ann.call(200, "GET", ann.list_path) == before
    ann.call(200, "DELETE", f"/installs/{SMALL[withdrawn]}/grants/camera")
    assert [*ann.call(200, "GET", ann.list_path)["mods"][withdrawn]["blocked"]] == ["f0", "f1", "f2", "f3"]
    for limit in [1, 50, 200]:
        assert [mod["mod"] for mod in bob.engine_list(bob.session, limit)] == SMALL
    for limit in [1, 50]:
        assert [len(mod["features"][0]["starts"]) for mod in cy.engine_list(cy.session, limit)] == [251, 2_400]

    status, reply = dee.send("GET", dee.list_path)
    assert status == 200 or (status, json.loads(reply)["error"]) == (503, "busy"), (status, reply)
    let_go(stalled)
    time.sleep(1)  # The server has to hear that they've gone.
    [huge] = dee.engine_list(dee.session)
    assert huge["features"][0]["starts"] == [f"{HUGE}/{'s' * 17}"] * 100_000


with server:
    server.token = server.join("author")
    publish_mods()
    ann, bob, cy, dee = (
        Player("ann", SMALL[:50]), Player("bob", SMALL), Player("cy", ["ticks", "tocks"]), Player("dee", [HUGE]))
    for mod in SMALL[:2]:
        ann.call(200, "PUT", f"/installs/{mod}/grants/camera", V1)
    strangers = [Player(f"stranger{n}", [HUGE]) for n in range(20)]

    ordinary_lists_come(withdrawn=0)
    fill_memory()
    ordinary_lists_come(withdrawn=1)
