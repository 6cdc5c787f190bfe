#!/usr/bin/env python3
"""Fills a server that has 1 GiB and the default catalog with idempotency keys, restarts it, and checks
that the engine still learns of a withdrawal.

This takes about a minute, so the gate doesn't run it. Run it as room_for_switches.py says.
"""
import itertools
import multiprocessing
import pathlib
import sys

sys.path.insert(0, str(pathlib.Path(__file__).parent.parent / "test"))
from filling import calls_that_grow, fill_catalog
from samples import MOST_FEATURES
from serving import V1, Client, Server

LARGE = "m" * 64
PADDING = MOST_FEATURES[:18]  # A reply that lists these is nearly 2,000 bytes.


def send_keys(account):
    """Returns how many of them a new account could send."""
    player = Client(f"filler{account}")
    if player.send("PUT", "/installs/padding", V1)[0] == 507:
        return 0
    for count in range(10_000):
        status, _ = player.send("POST", "/installs/padding/off", {"features": PADDING}, f"{count:0200}")
        if status != 200:
            assert status == 507, status
            return count
    return 10_000


with Server(STET_MEMORY="1G") as server:
    fay = Client("fay")
    starts = {f"s{i:016}": [] for i in range(100)}
    for name, functions, features in [
            ("ears", {"talk": ["engine/microphone"], "idle": []}, {"commands": ["talk"], "spy": ["talk"]}),
            (LARGE, starts, {str(i): [*starts] for i in range(1_000)}),
            ("padding", {"a": []}, {name: ["a"] for name in PADDING})]:
        fay.publish_mod(name, functions, features)
    for name in ["ears", LARGE]:
        fay.install(name)
    fay.grant("ears", "microphone")
    session = fay.start_session()

    fill_catalog([calls_that_grow(100_000)])

    # Accounts with 1,000 keys may be refused first, so it's only full when one with fewer is.
    with multiprocessing.get_context("fork").Pool(8) as pool:
        for first in itertools.count(step=8):
            if min(pool.map(send_keys, range(first, first + 8))) < 1_000:
                break

    server.restart()
    fay.withdraw("ears", "microphone")
    for _ in range(10):
        ears, large = fay.engine_list(session)
        assert (ears["features"], [*ears["blocked"]]) == ([], ["commands", "spy"])
        assert len(large["features"]) == 1_000
