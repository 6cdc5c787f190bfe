import server/scenarios
import ./helpers { arena_player, enabled, install, new_session, sign_up, trusting_arena_player }
import ./main { with_server }

with scenarios

test "a preview changes nothing, and the update does what it said" {
  with_server(() => {
    ann = trusting_arena_player("ann")
    session = new_session(ann)
    installed = ann.get("/installs/arena")

    previewed = ann.get("/installs/arena/update?version=2")
    expect previewed.text_at("from") == "1" and previewed.text_at("to") == "2"
    expect previewed.json_at("changes")
      == `{"commands":{"change":"changed","gains":["camera"],"loses":[]},`
        + `"log":{"change":"removed","gains":[],"loses":["write_files"]},`
        + `"scores":{"change":"changed","gains":["microphone"],"loses":[]},`
        + `"stats":{"change":"added","gains":["network","microphone"],"loses":[]},`
        + `"theme":{"change":"added","gains":[],"loses":[]}}`
    effect = `{"surviving":[],"stopping":["commands","log","scores"],"starting":["theme"]}`
    expect previewed.json_at("in_new_sessions") == effect
    expect previewed.json_at("in_open_sessions") == "\{\"{session}\":{effect}}"
    expect previewed.json_at("after.ungranted") == `["camera"]`
    expect previewed.json_at("after.off") == "[]"
    expect previewed.json_at("after.held")
      == `{"scores":["microphone"],"stats":["network","microphone"]}`

    expect ann.get("/installs/arena").body == installed.body
    expect install(ann, "arena", "2").body == previewed.json_at("after")
    expect enabled(ann, session) == "theme"
  })
}

test "a preview of the installed version has no changes" {
  with_server(() => {
    bob = trusting_arena_player("bob")
    for version in ["2", "1"] { expect install(bob, "arena", version).status() == 200 }
    previewed = bob.get("/installs/arena/update?version=1")
    expect previewed.json_at("changes") == `{}`
    expect previewed.json_at("after") == bob.get("/installs/arena").body
    expect previewed.json_at("in_new_sessions")
      == `{"surviving":["commands","scores"],"stopping":[],"starting":[]}`
  })
}

test "a preview needs an installed mod and a published version" {
  with_server(() => {
    ann = arena_player("ann")
    expect ann.get("/installs/arena/update?version=3").status() == 404
    expect ann.get("/installs/arena/update").status() == 400
    expect sign_up("bo").get("/installs/arena/update?version=2").status() == 404
  })
}
