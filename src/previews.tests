import server/scenarios
import ./helpers { enabled, new_session, rewired_chat_player, sign_up, trusting_player, v1, v2 }
import ./main { with_server }

with scenarios

test "a preview changes nothing, and the update does what it said" {
  with_server(() => {
    ann = trusting_player("ann")
    session = new_session(ann)
    installed = ann.get("/installs/chat")

    previewed = ann.get("/installs/chat/update?version=2")
    expect previewed.text_at("from") == "1" and previewed.text_at("to") == "2"
    expect previewed.json_at("changes")
      == `{"commands":{"change":"changed","gains":["camera"],"loses":[]},`
        + `"log":{"change":"removed","gains":[],"loses":["write_files"]},`
        + `"scores":{"change":"changed","gains":["microphone"],"loses":[]},`
        + `"stats":{"change":"added","gains":["network","microphone"],"loses":[]},`
        + `"theme":{"change":"added","gains":[],"loses":[]}}`
    effect = `{"surviving":[],"stopping":["commands","log","scores"],"starting":["theme"]}`
    expect previewed.json_at("in_new_sessions") == effect
    expect previewed.json_at("in_open_sessions") == "\{\"{session}\":{effect}}"
    expect previewed.json_at("after.ungranted") == `["camera"]`
    expect previewed.json_at("after.off") == "[]"
    expect previewed.json_at("after.held")
      == `{"scores":["microphone"],"stats":["network","microphone"]}`

    expect ann.get("/installs/chat").body == installed.body
    expect ann.put("/installs/chat", v2).body == previewed.json_at("after")
    expect enabled(ann, session) == "theme"
  })
}

test "a preview of the installed version has no changes" {
  with_server(() => {
    bob = trusting_player("bob")
    for version in [v2, v1] { expect bob.put("/installs/chat", version).status() == 200 }
    previewed = bob.get("/installs/chat/update?version=1")
    expect previewed.json_at("changes") == `{}`
    expect previewed.json_at("after") == bob.get("/installs/chat").body
    expect previewed.json_at("in_new_sessions")
      == `{"surviving":["commands","scores"],"stopping":[],"starting":[]}`
  })
}

test "a preview needs an installed mod and a published version" {
  with_server(() => {
    ann = rewired_chat_player("ann")
    expect ann.get("/installs/chat/update?version=3").status() == 404
    expect ann.get("/installs/chat/update").status() == 400
    expect sign_up("bo").get("/installs/chat/update?version=2").status() == 404
  })
}
