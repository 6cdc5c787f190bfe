#!/usr/bin/env python3
"""Withdraws from a full server with 1 GiB until its store has rewritten its log. The store does that
in the course of whichever writes come, and needs room for a copy of its largest row."""
import pathlib

from filling import calls, fill_memory, idle_functions
from samples import ABILITIES, ENGINE
from serving import Client, Server


def rewrites():
    return pathlib.Path("server.log").read_text().count("the log was rewritten")


def publish_heaviest_rows(author):
    """One mod has the most starts and nearly the longest chain, and another has the most calls too."""
    library = "l" * 64
    line = {f"{i:015}": [f"{i + 1:015}" if i < 45_000 else "engine/camera"] for i in range(45_001)}
    author.publish_library(library, line)
    starts = {f"s{i:016}": [f"{library}/{0:015}"] for i in range(100)}
    author.publish_mod("m" * 64, starts, {str(i): [*starts] for i in range(1_000)}, [library])

    functions = {f"f{i:x}": [f"f{i + 1:x}" if i < 49_998 else "engine/camera", "a", "a", "a"] for i in range(49_999)}
    author.publish_mod("n" * 64, {**functions, "a": []}, {"all": ["f0"] + ["a"] * 99_999})


# The catalog has no limit to speak of, since that's the quickest way to fill memory.
with Server(STET_MEMORY="1G", CATALOG_MIB="4000"):
    ann = Client("ann")
    publish_heaviest_rows(ann)
    ann.publish_mod("all", {"a": ENGINE}, {"a": ["a"]})
    ann.install("all")
    for _ in range(20):  # Each withdrawal then adds more to the log.
        session = ann.start_session()
        for ability in ABILITIES:
            ann.grant("all", ability, session)

    fill_memory([idle_functions(), calls(100), calls(0), calls(0)])
    before = rewrites()
    for _ in range(50):
        for _ in range(1_000):
            ann.withdraw("all", "camera")
        if rewrites() > before:
            break
    assert rewrites() > before
