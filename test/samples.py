"""The mods and libraries that several scripts use."""
from concurrent.futures import ThreadPoolExecutor

ABILITIES = ["read_files", "write_files", "network", "microphone", "camera", "clipboard", "screen",
             "run_programs"]
ENGINE = ["engine/" + ability for ability in ABILITIES]
MOST_FEATURES = [f"{i:0100}" for i in range(1_000)]


def publish_camera_mod(author, name, feature="photo", starts=1):
    author.publish_mod(name, {"a": ["engine/camera"]}, {feature: ["a"] * starts})


def publish_most_libraries(author):
    """Returns their versions, which are enough to fill a mod's manifest."""
    versions = {f"{n:064}": "1" * 64 for n in range(15_600)}
    with ThreadPoolExecutor(8) as pool:
        list(pool.map(lambda name: author.publish_library(name, {}, versions[name]), versions))
    return versions


def publish_growing_mod(author, name):
    """Version 1 has one feature, and 2 and 3 have the most. Every feature needs every ability."""
    for version, features in [("1", ["first"]), ("2", MOST_FEATURES), ("3", MOST_FEATURES)]:
        author.publish_mod(name, {"a": ENGINE}, {feature: ["a"] for feature in features}, version=version)


def install_with_most_switches(player, name):
    """Leaves each feature of a growing mod off and held for every ability, as it is in the undo."""
    player.install(name)
    for ability in ABILITIES:
        player.grant(name, ability, player.session)
    player.install(name, "2")
    player.call(200, "POST", f"/installs/{name}/off", {"features": MOST_FEATURES})
    shown = player.install(name, "3")
    assert shown["off"] == MOST_FEATURES and list(shown["held"].values()) == [ABILITIES] * 1_000
