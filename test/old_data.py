#!/usr/bin/env python3
"""Opens data that was saved before there were switches or holds.

In it, ann installed version 1 of the chat in src/helpers.tests' `rewired_chat_player`, granted its
three abilities for good, and updated to version 2.
"""
import pathlib
import zipfile

from serving import Server

zipfile.ZipFile(pathlib.Path(__file__).parent / "data" / "before_switches.zip").extractall("old")

with Server(DATA="old") as server:
    server.token = server.call(200, "POST", "/login", {"name": "ann", "password": "a long password"})["token"]
    install = server.call(200, "GET", "/installs/chat")
    assert (install["mod"]["version"], install["off"], install["held"]) == ("2", [], {})
    [chat] = server.engine_list(server.call(201, "POST", "/sessions")["id"])
    assert [feature["name"] for feature in chat["features"]] == ["scores", "stats", "theme"]

    # Its next updates are like anyone's.
    server.call(200, "PUT", "/installs/chat", {"version": "1"})
    held = server.call(200, "PUT", "/installs/chat", {"version": "2"})["held"]
    assert held == {"scores": ["microphone"], "stats": ["network", "microphone"]}
