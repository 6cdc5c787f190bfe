import tasks
import server/scenarios { kill, start }
import ./helpers {
  arena_player, enabled, grant_all, grant_one, install, new_session, refusal, sign_up,
  trusting_arena_player, turn_off, turn_on,
}
import ./main { with_server }

with scenarios

test "off lasts until an update drops the feature or the mod is uninstalled" {
  with_server(() => {
    dee = arena_player("dee")
    expect turn_off(dee, "arena", ["log", "commands"]).body
      == `{"grants":[],"ungranted":["network"],"off":["commands","log"],"held":{}}`

    updated = install(dee, "arena", "2")
    expect updated.json_at("off") == `["commands"]` and updated.json_at("held") == `{}`
    expect updated.json_at("ungranted") == `["network","microphone"]`
    grant_all(dee, "arena", "2", ["network", "microphone", "camera"])
    kill()
    start([])
    session = new_session(dee)
    expect enabled(dee, session) == "scores stats theme"
    expect dee.get("/sessions/{session}/features").json_at("mods.0.blocked")
      == `{"commands":{"off":true,"held_for":[],"lacks":[]}}`

    back = install(dee, "arena", "1")
    expect back.json_at("off") == `["commands"]` and back.json_at("ungranted") == `["write_files"]`
    expect dee.delete("/installs/arena").status() == 204
    expect install(dee, "arena", "1").json_at("off") == "[]"
  })
}

test "switching on grants nothing, and a withdrawal counts what's off as already off" {
  with_server(() => {
    ann = arena_player("ann")
    session = new_session(ann)
    grant_all(ann, "arena", "1", ["network", "microphone"])
    expect turn_off(ann, "arena", ["scores", "log", "scores"]).json_at("off") == `["log","scores"]`
    expect ann.get("/installs/arena/grants/network/withdrawal").json_at("in_new_sessions")
      == `{"surviving":["commands"],"stopping":[],"already_off":["scores","log"]}`

    expect turn_on(ann, "arena", "1", ["scores", "log"]).json_at("ungranted") == `["write_files"]`
    expect enabled(ann, session) == "commands scores"
  })
}

test "a switch that's refused, or names nothing, changes nothing" {
  with_server(() => {
    ann = arena_player("ann")
    switched = turn_off(ann, "arena", ["log"])
    for unknown in ["stats", "", "no such/name"] {
      expect refusal(turn_off(ann, "arena", ["scores", unknown])) == "404 unknown_feature"
      expect refusal(turn_on(ann, "arena", "1", ["log", unknown])) == "404 unknown_feature"
      expect refusal(turn_on(ann, "arena", "2", ["log", unknown])) == "409 other_version"
    }

    bo = sign_up("bo")
    expect refusal(turn_off(bo, "arena", ["scores"])) == "404 not_found"
    expect refusal(turn_on(bo, "arena", "1", ["log"])) == "404 not_found"
    expect turn_off(ann, "arena", []).body == switched.body
      and turn_on(ann, "arena", "1", []).body == switched.body
  })
}

const both_held = `{"scores":["microphone"],"stats":["network","microphone"]}`

test "an update holds what gains a granted ability, until it's switched on" {
  with_server(() => {
    ann = trusting_arena_player("ann")
    session = new_session(ann)
    expect install(ann, "arena", "2").json_at("held") == both_held
    expect enabled(ann, session) == "theme"
    expect ann.get("/sessions/{session}/features").json_at("mods.0.blocked")
      == `{"commands":{"off":false,"held_for":[],"lacks":["camera"]},`
        + `"scores":{"off":false,"held_for":["microphone"],"lacks":[]},`
        + `"stats":{"off":false,"held_for":["network","microphone"],"lacks":[]}}`

    grant_all(ann, "arena", "2", ["camera"])
    expect enabled(ann, session) == "commands theme"
    expect grant_one(ann, "arena", "2", "microphone").json_at("held") == both_held
    expect install(ann, "arena", "2").json_at("held") == both_held

    expect refusal(turn_on(ann, "arena", "1", ["scores"])) == "409 other_version"
    expect refusal(turn_on(ann, "arena", "2", ["scores", "log"])) == "404 unknown_feature"
    expect turn_off(ann, "arena", ["scores"]).json_at("held") == both_held
    expect turn_on(ann, "arena", "2", ["scores"]).json_at("held")
      == `{"stats":["network","microphone"]}`

    expect ann.delete("/installs/arena/grants/network").json_at("in_open_sessions.{session}")
      == `{"surviving":["commands","theme"],"stopping":["scores"],"already_off":["stats"]}`
    grant_all(ann, "arena", "2", ["network"])
    expect enabled(ann, session) == "commands scores theme"
  })
}

test "a hold ends when an update stops the need, and comes back with it" {
  with_server(() => {
    bob = trusting_arena_player("bob")
    expect install(bob, "arena", "2").json_at("held") == both_held
    back = install(bob, "arena", "1")
    expect back.json_at("held") == `{}` and back.json_at("ungranted") == `["write_files"]`
    expect enabled(bob, new_session(bob)) == "commands scores"
    expect install(bob, "arena", "2").json_at("held") == both_held

    expect bob.delete("/installs/arena").status() == 204
    expect install(bob, "arena", "2").json_at("held") == `{}`
  })
}

test "a hold outlasts the session whose grant caused it, and a restart" {
  held = `{"scores":["microphone"],"stats":["microphone"]}`
  with_server(() => {
    cy = arena_player("cy")
    first = new_session(cy)
    expect grant_one(cy, "arena", "1", "microphone", first).status() == 200
    expect install(cy, "arena", "2").json_at("held") == held
    expect cy.delete("/sessions/{first}").status() == 204
    second = new_session(cy)
    for ability in ["microphone", "network"] {
      expect grant_one(cy, "arena", "2", ability, second).status() == 200
    }

    kill()
    start([])
    expect cy.get("/installs/arena").json_at("held") == held and enabled(cy, second) == "theme"
  })
}

test "switches that race with an update lift none of its holds, and aren't lost" {
  with_server(() => {
    ann = trusting_arena_player("ann")
    statuses = simulate(only: [], () => tasks.map_index(3, i => match i {
      0 => turn_on(ann, "arena", "1", ["scores"]).status()
      1 => install(ann, "arena", "2").status()
      else => turn_off(ann, "arena", ["commands"]).status()
    }))

    expect statuses[1] == 200 and statuses[2] == 200
    shown = ann.get("/installs/arena")
    expect shown.json_at("held") == both_held and shown.json_at("off") == `["commands"]`
  })
}
