import tasks
import server/scenarios { kill, start }
import ./helpers {
  enabled, grant_all, new_session, refusal, rewired_chat_player, sign_up, trusting_player, turn_off,
  turn_on, v1, v2,
}
import ./main { with_server }

with scenarios

test "off lasts until an update drops the feature or the mod is uninstalled" {
  with_server(() => {
    dee = rewired_chat_player("dee")
    expect turn_off(dee, ["log", "commands"]).body
      == `{"grants":[],"ungranted":["network"],"off":["commands","log"],"held":{}}`

    updated = dee.put("/installs/chat", v2)
    expect updated.json_at("off") == `["commands"]` and updated.json_at("held") == `{}`
    expect updated.json_at("ungranted") == `["network","microphone"]`
    grant_all(dee, v2, ["network", "microphone", "camera"])
    kill()
    start([])
    session = new_session(dee)
    expect enabled(dee, session) == "scores stats theme"
    expect dee.get("/sessions/{session}/features").json_at("mods.0.blocked")
      == `{"commands":{"off":true,"held_for":[],"lacks":[]}}`

    back = dee.put("/installs/chat", v1)
    expect back.json_at("off") == `["commands"]` and back.json_at("ungranted") == `["write_files"]`
    expect dee.delete("/installs/chat").status() == 204
    expect dee.put("/installs/chat", v1).json_at("off") == "[]"
  })
}

test "switching on grants nothing, and a withdrawal counts what's off as already off" {
  with_server(() => {
    ann = rewired_chat_player("ann")
    session = new_session(ann)
    grant_all(ann, v1, ["network", "microphone"])
    expect turn_off(ann, ["scores", "log", "scores"]).json_at("off") == `["log","scores"]`
    expect ann.get("/installs/chat/grants/network/withdrawal").json_at("in_new_sessions")
      == `{"surviving":["commands"],"stopping":[],"already_off":["scores","log"]}`

    expect turn_on(ann, "1", ["scores", "log"]).json_at("ungranted") == `["write_files"]`
    expect enabled(ann, session) == "commands scores"
  })
}

test "a switch that's refused, or names nothing, changes nothing" {
  with_server(() => {
    ann = rewired_chat_player("ann")
    switched = turn_off(ann, ["log"])
    for unknown in ["stats", "", "no such/name"] {
      expect refusal(turn_off(ann, ["scores", unknown])) == "404 unknown_feature"
      expect refusal(turn_on(ann, "1", ["log", unknown])) == "404 unknown_feature"
      expect refusal(turn_on(ann, "2", ["log", unknown])) == "409 other_version"
    }

    bo = sign_up("bo")
    expect refusal(turn_off(bo, ["scores"])) == "404 not_found"
    expect refusal(turn_on(bo, "1", ["log"])) == "404 not_found"
    expect turn_off(ann, []).body == switched.body and turn_on(ann, "1", []).body == switched.body
  })
}

const both_held = `{"scores":["microphone"],"stats":["network","microphone"]}`

test "an update holds what gains a granted ability, until it's switched on" {
  with_server(() => {
    ann = trusting_player("ann")
    session = new_session(ann)
    expect ann.put("/installs/chat", v2).json_at("held") == both_held
    expect enabled(ann, session) == "theme"
    expect ann.get("/sessions/{session}/features").json_at("mods.0.blocked")
      == `{"commands":{"off":false,"held_for":[],"lacks":["camera"]},`
        + `"scores":{"off":false,"held_for":["microphone"],"lacks":[]},`
        + `"stats":{"off":false,"held_for":["network","microphone"],"lacks":[]}}`

    grant_all(ann, v2, ["camera"])
    expect enabled(ann, session) == "commands theme"
    expect ann.put("/installs/chat/grants/microphone", v2).json_at("held") == both_held
    expect ann.put("/installs/chat", v2).json_at("held") == both_held

    expect refusal(turn_on(ann, "1", ["scores"])) == "409 other_version"
    expect refusal(turn_on(ann, "2", ["scores", "log"])) == "404 unknown_feature"
    expect turn_off(ann, ["scores"]).json_at("held") == both_held
    expect turn_on(ann, "2", ["scores"]).json_at("held") == `{"stats":["network","microphone"]}`

    expect ann.delete("/installs/chat/grants/network").json_at("in_open_sessions.{session}")
      == `{"surviving":["commands","theme"],"stopping":["scores"],"already_off":["stats"]}`
    grant_all(ann, v2, ["network"])
    expect enabled(ann, session) == "commands scores theme"
  })
}

test "a hold ends when an update stops the need, and comes back with it" {
  with_server(() => {
    bob = trusting_player("bob")
    expect bob.put("/installs/chat", v2).json_at("held") == both_held
    back = bob.put("/installs/chat", v1)
    expect back.json_at("held") == `{}` and back.json_at("ungranted") == `["write_files"]`
    expect enabled(bob, new_session(bob)) == "commands scores"
    expect bob.put("/installs/chat", v2).json_at("held") == both_held

    expect bob.delete("/installs/chat").status() == 204
    expect bob.put("/installs/chat", v2).json_at("held") == `{}`
  })
}

test "a hold outlasts the session whose grant caused it, and a restart" {
  held = `{"scores":["microphone"],"stats":["microphone"]}`
  with_server(() => {
    cy = rewired_chat_player("cy")
    first = new_session(cy)
    expect cy.put("/sessions/{first}/grants/chat/microphone", v1).status() == 200
    expect cy.put("/installs/chat", v2).json_at("held") == held
    expect cy.delete("/sessions/{first}").status() == 204
    second = new_session(cy)
    for ability in ["microphone", "network"] {
      expect cy.put("/sessions/{second}/grants/chat/{ability}", v2).status() == 200
    }

    kill()
    start([])
    expect cy.get("/installs/chat").json_at("held") == held and enabled(cy, second) == "theme"
  })
}

test "switches that race with an update lift none of its holds, and aren't lost" {
  with_server(() => {
    ann = trusting_player("ann")
    statuses = simulate(only: [], () => tasks.map_index(3, i => match i {
      0 => turn_on(ann, "1", ["scores"]).status()
      1 => ann.put("/installs/chat", v2).status()
      else => turn_off(ann, ["commands"]).status()
    }))

    expect statuses[1] == 200 and statuses[2] == 200
    shown = ann.get("/installs/chat")
    expect shown.json_at("held") == both_held and shown.json_at("off") == `["commands"]`
  })
}
