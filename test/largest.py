#!/usr/bin/env python3
"""Runs the built server at each of its limits, and checks that its data outlasts a kill."""
import itertools

from samples import ABILITIES, ENGINE
from serving import Client, Server, print_slowest


def ring(size):
    """A circle of functions, of which only the last calls the engine."""
    functions = {f"f{i}": [f"f{(i + 1) % size}"] for i in range(size)}
    functions[f"f{size - 1}"].append("engine/microphone")
    return functions


def long_chains(member):
    member.publish_library("ring", ring(49_999))
    mod = member.publish_mod("deep", {"main": ["ring/f0"]}, {"listen": ["main"]}, ["ring"])
    chain = ["deep/main"] + [f"ring/f{i}" for i in range(49_999)] + ["engine/microphone"]
    assert [request["chain"] for request in mod["requests"]] == [chain]
    assert member.install("deep")["mod"] == mod
    member.grant("deep", "microphone")
    member.call(200, "GET", "/libraries/ring/1")
    member.publish_mod("too-many", {"main": [], "one_more": []}, {}, ["ring"], status=422)


def most_memory(member):
    """The longest names, nearly all the calls, and every ability at the end of the longest chain."""
    libraries = [f"{n:064}" for n in range(20)]
    names = [f"{i:0100}" for i in range(2_499)]
    for n, library in enumerate(libraries):
        functions = {name: [names[(i + 1) % 2_499], *names[max(i - 3, 0):i]] for i, name in enumerate(names)}
        functions[names[-1]] = [f"{libraries[n + 1]}/{names[0]}"] if n < 19 else ENGINE
        member.publish_library(library, functions)

    functions = {"main": [f"{libraries[0]}/{names[0]}"]}
    refusal = member.publish_mod("deeper", functions, {"all": ["main"]}, libraries, status=422)
    assert refusal["message"] == "its chains of calls are too long to show"


def heaviest_mods(member):
    """A line of functions, with every call written in full, under mods that have the most starts."""
    libraries = [f"h{n:063}" for n in range(50)]
    line = [f"{library}/{i:0100}" for library in libraries for i in range(999)]
    calls = [[line[at + 1], *(line[max(3 * at - k, 0) // 4] for k in range(3))] for at in range(len(line) - 1)]
    calls.append(ENGINE)
    for n, library in enumerate(libraries):
        member.publish_library(library, {line[at].split("/")[1]: calls[at] for at in range(n * 999, (n + 1) * 999)})

    start = "s" * 17  # 100,000 of these fill a manifest.
    feature_sets = [{"all": [start] * 100_000}, {str(i): [start] * 100 for i in range(1_000)}]

    # Some of the abilities are far down the line, and the mod calls the others itself. A step weighs
    # 229 bytes, so about 36,600 fit, whether they're in one chain or shared among eight.
    shapes = [(1, 36_500, 201), (1, 36_700, 422), (8, 4_550, 201), (8, 4_600, 422), (8, 36_500, 422),
              (8, len(line), 422)]
    for n, (features, (far, depth, status)) in enumerate(itertools.product(feature_sets, shapes)):
        functions = {start: [line[-depth], *ENGINE[far:]]}
        reply = member.publish_mod(f"m{n:063}", functions, features, libraries, status=status)
        if status == 201:
            chains = [request["chain"][1:-1] for request in reply["requests"]]
            assert chains == [line[-depth:]] * far + [[]] * (8 - far)
            shown = member.call(200, "GET", f"/mods/m{n:063}/1/chain?feature={[*features][-1]}&ability=read_files")
            assert shown["chain"] == reply["requests"][0]["chain"]
            member.install(f"m{n:063}")
            member.publish_mod(f"m{n:063}", {}, {}, version="2")
            member.install(f"m{n:063}", "2")
            assert member.undo(f"m{n:063}", "2")["mod"] == reply
            assert member.call(200, "GET", f"/installs/m{n:063}/update?version=1")["after"]["mod"] == reply
        else:
            assert reply["message"] == "its chains of calls are too long to show"


def longest_chain_of_a_feature(member):
    """Only a request's chain has a limit. Another feature's may go through every function."""
    libraries = [f"h{n:063}" for n in range(50)]
    line = [f"{library}/{i:0100}" for library in libraries for i in range(999)]
    member.publish_mod("far", {"near": ENGINE, "far": [line[0]]}, {"near": ["near"], "far": ["far"]}, libraries)
    shown = member.call(200, "GET", "/mods/far/1/chain?feature=far&ability=camera")
    assert shown["chain"] == ["far/far", *line, "engine/camera"]


def widest_mod(member):
    """1,000 features that each need every ability, among 50,000 functions and 200,000 calls."""
    libraries = [f"{'w' * 62}{n:02}" for n in range(10)]
    for n, name in enumerate(libraries):
        functions = {f"f{i}": [f"f{(i * 3 + k) % 4_900}" for k in range(3)] for i in range(4_900)}
        for i, callees in enumerate(functions.values()):
            callees.append(ENGINE[i] if i < 8 else f"{libraries[(n + 1) % 10]}/f{i}")
        member.publish_library(name, functions)

    functions = {f"s{i}": [f"{libraries[i % 10]}/f{i}", "s0", "s1", "s2"] for i in range(1_000)}
    features = {f"{i:0100}": [f"s{(i + k) % 1_000}" for k in range(100)] for i in range(1_000)}
    member.publish_mod("wide", {**functions, "s0": ["s0"] * 5}, features, libraries, status=422)
    member.publish_mod("wide", functions, {str(i): ["s0"] for i in range(1_001)}, libraries, status=422)
    mod = member.publish_mod("wide", functions, features, libraries)
    assert all(feature["needs"] == ABILITIES for feature in mod["features"])
    member.call(200, "GET", "/mods/wide/1/manifest")
    member.install("wide")

    sessions = [member.start_session() for _ in range(20)]
    for session in sessions:
        for ability in ABILITIES:
            member.grant("wide", ability, session)
    assert enabled(member, sessions[-1])["wide"] == list(features)
    report = member.withdraw("wide", "run_programs")
    assert all(report["in_open_sessions"][id]["stopping"] == list(features) for id in sessions)


def most_starts(member):
    """A start takes four bytes to list, but the mod's long name makes it much longer."""
    name = "s" * 64
    for starts, status in [(520_000, 422), (100_001, 422), (100_000, 201)]:
        member.publish_mod(name, {"a": ENGINE}, {"f" * 100: ["a"] * starts}, status=status)


def enabled(member, session):
    return {it["mod"]: [feature["name"] for feature in it["features"]] for it in member.engine_list(session)}


def most_installs(member):
    session = member.start_session()
    for i in range(999):
        member.publish_mod(f"m{i}", {"main": ["engine/camera"]}, {"photo": ["main"]})
        member.install(f"m{i}", status=200 if i < 998 else 409)
        if i < 998:
            member.grant(f"m{i}", "camera", session)
    assert sum(names == ["photo"] for names in enabled(member, session).values()) == 998
    member.call(204, "DELETE", f"/sessions/{session}")


def full_quota(member):
    """Each of these weighs 13 MB, so 20 fit in 256 MiB."""
    member.publish_library("dense", {"a": ["a"] * 200_001}, status=422)
    for version in range(21):
        member.publish_library("dense", {"a": ["a"] * 200_000}, str(version), status=201 if version < 20 else 409)


with Server(CATALOG_MIB="1024") as server:
    ann, bo, cy = Client("ann"), Client("bo"), Client("cy")
    full_quota(bo)
    heaviest_mods(cy)
    longest_chain_of_a_feature(cy)
    long_chains(ann)
    most_memory(ann)
    widest_mod(ann)
    most_starts(ann)
    most_installs(ann)

    server.restart()
    after = enabled(ann, ann.start_session())
    assert len(after) == 1_000 and {mod for mod in after if after[mod]} == {"deep"}

    server.process.terminate()
    assert server.process.wait(30) == 0

print_slowest()
