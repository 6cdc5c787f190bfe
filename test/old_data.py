#!/usr/bin/env python3
"""Opens data that earlier builds saved. Its mods are in src/helpers.tests."""
import contextlib
import pathlib
import zipfile

from serving import Client, Server


@contextlib.contextmanager
def ann_in(name):
    zipfile.ZipFile(pathlib.Path(__file__).parent / "data" / f"{name}.zip").extractall(name)
    with Server(DATA=name):
        yield Client("ann", "/login")


# ann installed version 1 of arena, which was then called chat, granted its three abilities for good,
# and updated to version 2.
with ann_in("before_switches") as ann:
    install = ann.call(200, "GET", "/installs/chat")
    assert (install["mod"]["version"], install["off"], install["held"]) == ("2", [], {})
    [chat] = ann.engine_list(ann.start_session())
    assert [feature["name"] for feature in chat["features"]] == ["scores", "stats", "theme"]

    # Its next updates are like anyone's.
    ann.install("chat")
    held = ann.install("chat", "2")["held"]
    assert held == {"scores": ["microphone"], "stats": ["network", "microphone"]}

# ann installed version 1 of radio, granted its three abilities for good, switched banner and commands
# off, and updated to version 2.
with ann_in("before_undo") as ann:
    install = ann.call(200, "GET", "/installs/radio")
    assert (install["mod"]["version"], install["undo_to"]) == ("2", None)
    assert install["grants"] == [{"ability": name, "session": None} for name in ["microphone", "network"]]
    assert (install["off"], install["held"]) == (["commands"], {"scores": ["microphone"]})
    assert ann.undo("radio", "2", status=409)["error"] == "nothing_to_undo"

    # Its next update can be undone.
    assert ann.install("radio", "3")["undo_to"] == "2"
    assert ann.undo("radio", "3") == install

# ann installed version 1 of ears and of twin, which is a copy of it. For each, she granted the
# microphone for good, and updated to version 2.
with ann_in("before_widening") as ann:
    assert ann.undo("ears", "2")["held"] == {}

    # A grant that she gives now is judged like anyone's.
    ann.withdraw("twin", "microphone")
    ann.grant("twin", "microphone", version="2")
    assert ann.undo("twin", "2")["held"] == {"spy": ["microphone"]}
