#!/usr/bin/env python3
"""Opens data that earlier builds saved. Its mods are in src/helpers.tests."""
import contextlib
import pathlib
import zipfile

from serving import Server


@contextlib.contextmanager
def ann_in(name):
    zipfile.ZipFile(pathlib.Path(__file__).parent / "data" / f"{name}.zip").extractall(name)
    with Server(DATA=name) as server:
        server.token = server.call(200, "POST", "/login", {"name": "ann", "password": "a long password"})["token"]
        yield server


# ann installed version 1 of arena, which was then called chat, granted its three abilities for good,
# and updated to version 2.
with ann_in("before_switches") as server:
    install = server.call(200, "GET", "/installs/chat")
    assert (install["mod"]["version"], install["off"], install["held"]) == ("2", [], {})
    [chat] = server.engine_list(server.call(201, "POST", "/sessions")["id"])
    assert [feature["name"] for feature in chat["features"]] == ["scores", "stats", "theme"]

    # Its next updates are like anyone's.
    server.call(200, "PUT", "/installs/chat", {"version": "1"})
    held = server.call(200, "PUT", "/installs/chat", {"version": "2"})["held"]
    assert held == {"scores": ["microphone"], "stats": ["network", "microphone"]}

# ann installed version 1 of radio, granted its three abilities for good, switched banner and commands
# off, and updated to version 2.
with ann_in("before_undo") as server:
    install = server.call(200, "GET", "/installs/radio")
    assert (install["mod"]["version"], install["undo_to"]) == ("2", None)
    assert install["grants"] == [{"ability": name, "session": None} for name in ["microphone", "network"]]
    assert (install["off"], install["held"]) == (["commands"], {"scores": ["microphone"]})
    assert server.call(409, "POST", "/installs/radio/undo", {"version": "2"})["error"] == "nothing_to_undo"

    # Its next update can be undone.
    assert server.call(200, "PUT", "/installs/radio", {"version": "3"})["undo_to"] == "2"
    assert server.call(200, "POST", "/installs/radio/undo", {"version": "3"}) == install

# ann installed version 1 of ears and of twin, which is a copy of it. For each, she granted the
# microphone for good, and updated to version 2.
with ann_in("before_widening") as server:
    V2 = {"version": "2"}
    assert server.call(200, "POST", "/installs/ears/undo", V2)["held"] == {}

    # A grant that she gives now is judged like anyone's.
    server.call(200, "DELETE", "/installs/twin/grants/microphone")
    server.call(200, "PUT", "/installs/twin/grants/microphone", V2)
    assert server.call(200, "POST", "/installs/twin/undo", V2)["held"] == {"spy": ["microphone"]}
