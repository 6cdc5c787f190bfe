import server/scenarios { kill, start }
import ./helpers {
  enabled, grant_all, new_session, refusal, rewired_chat_player, sign_up, turn_off, turn_on, v1, v2,
}
import ./main { with_server }

with scenarios

test "off lasts until an update drops the feature or the mod is uninstalled" {
  with_server(() => {
    dee = rewired_chat_player("dee")
    expect turn_off(dee, ["log", "commands"]).body
      == `{"grants":[],"ungranted":["network"],"off":["commands","log"]}`

    updated = dee.put("/installs/chat", v2)
    expect updated.json_at("off") == `["commands"]`
    expect updated.json_at("ungranted") == `["network","microphone"]`
    grant_all(dee, v2, ["network", "microphone", "camera"])
    kill()
    start([])
    session = new_session(dee)
    expect enabled(dee, session) == "scores stats theme"

    back = dee.put("/installs/chat", v1)
    expect back.json_at("off") == `["commands"]` and back.json_at("ungranted") == `["write_files"]`
    expect dee.delete("/installs/chat").status() == 204
    expect dee.put("/installs/chat", v1).json_at("off") == "[]"
  })
}

test "switching on grants nothing, and a withdrawal counts what's off as already off" {
  with_server(() => {
    ann = rewired_chat_player("ann")
    session = new_session(ann)
    grant_all(ann, v1, ["network", "microphone"])
    expect turn_off(ann, ["scores", "log", "scores"]).json_at("off") == `["log","scores"]`
    expect ann.get("/installs/chat/grants/network/withdrawal").json_at("in_new_sessions")
      == `{"surviving":["commands"],"stopping":[],"already_off":["scores","log"]}`

    expect turn_on(ann, "1", ["scores", "log"]).json_at("ungranted") == `["write_files"]`
    expect enabled(ann, session) == "commands scores"
  })
}

test "a switch that's refused, or names nothing, changes nothing" {
  with_server(() => {
    ann = rewired_chat_player("ann")
    switched = turn_off(ann, ["log"])
    for unknown in ["stats", "", "no such/name"] {
      expect refusal(turn_off(ann, ["scores", unknown])) == "404 unknown_feature"
      expect refusal(turn_on(ann, "1", ["log", unknown])) == "404 unknown_feature"
      expect refusal(turn_on(ann, "2", ["log", unknown])) == "409 other_version"
    }

    bo = sign_up("bo")
    expect refusal(turn_off(bo, ["scores"])) == "404 not_found"
    expect refusal(turn_on(bo, "1", ["log"])) == "404 not_found"
    expect turn_off(ann, []).body == switched.body and turn_on(ann, "1", []).body == switched.body
  })
}
