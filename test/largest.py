#!/usr/bin/env python3
"""Runs the built server at each of its limits, and checks that its data outlasts a kill."""
import itertools

from serving import ABILITIES, Server

ENGINE = ["engine/" + ability for ability in ABILITIES]
server = Server(CATALOG_MIB="1024")
call = server.call


def publish_library(status, name, functions, version="1"):
    return call(status, "POST", "/libraries", {"name": name, "version": version, "functions": functions})


def publish_mod(status, name, functions, features, libraries=()):
    return call(status, "POST", "/mods", {
        "name": name, "version": "1", "libraries": {library: "1" for library in libraries},
        "functions": functions, "features": features})


def ring(size):
    """A circle of functions, of which only the last calls the engine."""
    functions = {f"f{i}": [f"f{(i + 1) % size}"] for i in range(size)}
    functions[f"f{size - 1}"].append("engine/microphone")
    return functions


def long_chains():
    publish_library(201, "ring", ring(49_999))
    mod = publish_mod(201, "deep", {"main": ["ring/f0"]}, {"listen": ["main"]}, ["ring"])
    chain = ["deep/main"] + [f"ring/f{i}" for i in range(49_999)] + ["engine/microphone"]
    assert [request["chain"] for request in mod["requests"]] == [chain]
    assert call(200, "PUT", "/installs/deep", {"version": "1"})["mod"] == mod
    call(200, "PUT", "/installs/deep/grants/microphone", {"version": "1"})
    call(200, "GET", "/libraries/ring/1")
    publish_mod(422, "too-many", {"main": [], "one_more": []}, {}, ["ring"])


def most_memory():
    """The longest names, nearly all the calls, and every ability at the end of the longest chain."""
    libraries = [f"{n:064}" for n in range(20)]
    names = [f"{i:0100}" for i in range(2_499)]
    for n, library in enumerate(libraries):
        functions = {name: [names[(i + 1) % 2_499], *names[max(i - 3, 0):i]] for i, name in enumerate(names)}
        functions[names[-1]] = [f"{libraries[n + 1]}/{names[0]}"] if n < 19 else ENGINE
        publish_library(201, library, functions)

    functions = {"main": [f"{libraries[0]}/{names[0]}"]}
    refusal = publish_mod(422, "deeper", functions, {"all": ["main"]}, libraries)
    assert refusal["message"] == "its chains of calls are too long to show"


def heaviest_mods():
    """A line of functions, with every call written in full, under mods that have the most starts."""
    libraries = [f"h{n:063}" for n in range(50)]
    line = [f"{library}/{i:0100}" for library in libraries for i in range(999)]
    calls = [[line[at + 1], *(line[max(3 * at - k, 0) // 4] for k in range(3))] for at in range(len(line) - 1)]
    calls.append(ENGINE)
    for n, library in enumerate(libraries):
        publish_library(201, library, {line[at].split("/")[1]: calls[at] for at in range(n * 999, (n + 1) * 999)})

    start = "s" * 17  # 100,000 of these fill a manifest.
    feature_sets = [{"all": [start] * 100_000}, {str(i): [start] * 100 for i in range(1_000)}]

    # Some of the abilities are far down the line, and the mod calls the others itself. A step weighs
    # 229 bytes, so about 36,600 fit, whether they're in one chain or shared among eight.
    shapes = [(1, 36_500, 201), (1, 36_700, 422), (8, 4_550, 201), (8, 4_600, 422), (8, 36_500, 422),
              (8, len(line), 422)]
    for n, (features, (far, depth, status)) in enumerate(itertools.product(feature_sets, shapes)):
        reply = publish_mod(status, f"m{n:063}", {start: [line[-depth], *ENGINE[far:]]}, features, libraries)
        if status == 201:
            chains = [request["chain"][1:-1] for request in reply["requests"]]
            assert chains == [line[-depth:]] * far + [[]] * (8 - far)
            shown = call(200, "GET", f"/mods/m{n:063}/1/chain?feature={[*features][-1]}&ability=read_files")
            assert shown["chain"] == reply["requests"][0]["chain"]
            call(200, "PUT", f"/installs/m{n:063}", {"version": "1"})
            call(201, "POST", "/mods", {"name": f"m{n:063}", "version": "2", "functions": {}, "features": {}})
            call(200, "PUT", f"/installs/m{n:063}", {"version": "2"})
            assert call(200, "POST", f"/installs/m{n:063}/undo", {"version": "2"})["mod"] == reply
            assert call(200, "GET", f"/installs/m{n:063}/update?version=1")["after"]["mod"] == reply
        else:
            assert reply["message"] == "its chains of calls are too long to show"


def longest_chain_of_a_feature():
    """Only a request's chain has a limit. Another feature's may go through every function."""
    libraries = [f"h{n:063}" for n in range(50)]
    line = [f"{library}/{i:0100}" for library in libraries for i in range(999)]
    publish_mod(201, "far", {"near": ENGINE, "far": [line[0]]}, {"near": ["near"], "far": ["far"]}, libraries)
    shown = call(200, "GET", "/mods/far/1/chain?feature=far&ability=camera")
    assert shown["chain"] == ["far/far", *line, "engine/camera"]


def widest_mod():
    """1,000 features that each need every ability, among 50,000 functions and 200,000 calls."""
    libraries = [f"{'w' * 62}{n:02}" for n in range(10)]
    for n, name in enumerate(libraries):
        functions = {f"f{i}": [f"f{(i * 3 + k) % 4_900}" for k in range(3)] for i in range(4_900)}
        for i, callees in enumerate(functions.values()):
            callees.append(ENGINE[i] if i < 8 else f"{libraries[(n + 1) % 10]}/f{i}")
        publish_library(201, name, functions)

    functions = {f"s{i}": [f"{libraries[i % 10]}/f{i}", "s0", "s1", "s2"] for i in range(1_000)}
    features = {f"{i:0100}": [f"s{(i + k) % 1_000}" for k in range(100)] for i in range(1_000)}
    publish_mod(422, "wide", {**functions, "s0": ["s0"] * 5}, features, libraries)
    publish_mod(422, "wide", functions, {str(i): ["s0"] for i in range(1_001)}, libraries)
    mod = publish_mod(201, "wide", functions, features, libraries)
    assert all(feature["needs"] == ABILITIES for feature in mod["features"])
    call(200, "GET", "/mods/wide/1/manifest")
    call(200, "PUT", "/installs/wide", {"version": "1"})

    sessions = [call(201, "POST", "/sessions")["id"] for _ in range(20)]
    for session in sessions:
        for ability in ABILITIES:
            call(200, "PUT", f"/sessions/{session}/grants/wide/{ability}", {"version": "1"})
    assert enabled(sessions[-1])["wide"] == list(features)
    report = call(200, "DELETE", "/installs/wide/grants/run_programs")
    assert all(report["in_open_sessions"][id]["stopping"] == list(features) for id in sessions)


def most_starts():
    """A start takes four bytes to list, but the mod's long name makes it much longer."""
    name = "s" * 64
    for starts, status in [(520_000, 422), (100_001, 422), (100_000, 201)]:
        publish_mod(status, name, {"a": ENGINE}, {"f" * 100: ["a"] * starts})


def enabled(session):
    return {it["mod"]: [feature["name"] for feature in it["features"]] for it in server.engine_list(session)}


def most_installs():
    session = call(201, "POST", "/sessions")["id"]
    for i in range(999):
        publish_mod(201, f"m{i}", {"main": ["engine/camera"]}, {"photo": ["main"]})
        call(200 if i < 998 else 409, "PUT", f"/installs/m{i}", {"version": "1"})
        if i < 998:
            call(200, "PUT", f"/sessions/{session}/grants/m{i}/camera", {"version": "1"})
    assert sum(names == ["photo"] for names in enabled(session).values()) == 998
    call(204, "DELETE", f"/sessions/{session}")


def full_quota():
    """Each of these weighs 13 MB, so 20 fit in 256 MiB."""
    publish_library(422, "dense", {"a": ["a"] * 200_001})
    for version in range(21):
        publish_library(201 if version < 20 else 409, "dense", {"a": ["a"] * 200_000}, str(version))


with server:
    ann, bo = server.join("ann"), server.join("bo")
    server.token = bo
    full_quota()
    server.token = server.join("cy")
    heaviest_mods()
    longest_chain_of_a_feature()
    server.token = ann
    long_chains()
    most_memory()
    widest_mod()
    most_starts()
    most_installs()

    server.kill()
    server.start()
    after = enabled(call(201, "POST", "/sessions")["id"])
    assert len(after) == 1_000 and {mod for mod in after if after[mod]} == {"deep"}

    server.process.terminate()
    assert server.process.wait(30) == 0

for route, seconds in server.slowest.items():
    print(f"{route}: {seconds:.2f} s at most")
