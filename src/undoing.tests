import tasks
import server/scenarios { Reply, TestClient, kill, start }
import ./helpers {
  ears_player, enabled, grant_all, grant_one, install, new_session, radio_player, refusal, sign_up,
  turn_off, turn_on, undo,
}
import ./main { with_server }

with scenarios

// Has installed radio's first version, granted it everything for good, and switched banner off.
fn listener(name: Str) -> TestClient {
  player = radio_player(name)
  grant_all(player, "radio", "1", ["microphone", "write_files", "network"])
  expect turn_off(player, "radio", ["banner"]).status() == 200
  player
}

test "an undo takes an update back, once" {
  with_server(() => {
    ann = listener("ann")
    session = new_session(ann)
    before = ann.get("/installs/radio")
    updated = install(ann, "radio", "2")
    expect updated.text_at("undo_to") == "1" and updated.json_at("off") == "[]"
    expect updated.json_at("held") == `{"scores":["microphone"]}`

    for other in ["1", "3", "9"] {
      expect refusal(undo(ann, "radio", other)) == "409 other_version"
    }

    expect undo(ann, "radio", "").status() == 400
    expect ann.get("/installs/radio").body == updated.body

    undone = undo(ann, "radio", "2")
    expect undone.status() == 200 and undone.body == before.body
    expect undone.text_at("mod.version") == "1" and undone.json_at("undo_to") == "null"
    expect undone.json_at("grants")
      == `[{"ability":"microphone","session":null},{"ability":"write_files","session":null},`
        + `{"ability":"network","session":null}]`
    expect undone.json_at("ungranted") == "[]" and undone.json_at("held") == `{}`
    expect undone.json_at("off") == `["banner"]`
    expect enabled(ann, session) == "commands memo scores"

    expect refusal(undo(ann, "radio", "1")) == "409 nothing_to_undo"
    expect refusal(undo(ann, "radio", "2")) == "409 other_version"
    expect refusal(undo(sign_up("bo"), "radio", "1")) == "404 not_found"
    expect ann.get("/installs/radio").body == before.body
  })
}

test "going back by PUT is an ordinary update" {
  with_server(() => {
    bob = listener("bob")
    expect install(bob, "radio", "2").status() == 200
    back = install(bob, "radio", "1")
    expect back.json_at("ungranted") == `["write_files"]` and back.json_at("off") == "[]"
    expect back.json_at("held") == `{"memo":["microphone"]}` and back.text_at("undo_to") == "2"
  })
}

test "a hold that the update lifted returns, even after a restart" {
  with_server(() => {
    cy = radio_player("cy")
    grant_all(cy, "radio", "1", ["microphone", "network"])
    expect install(cy, "radio", "2").status() == 200
    for _ in 0..2 { expect install(cy, "radio", "3").json_at("held") == `{}` }
    kill()
    start([])
    expect cy.get("/installs/radio").text_at("undo_to") == "2"

    undone = undo(cy, "radio", "3")
    expect undone.text_at("mod.version") == "2" and undone.json_at("undo_to") == "null"
    expect undone.json_at("held") == `{"scores":["microphone"]}`
    expect undone.json_at("ungranted") == `["camera"]`
  })
}

test "an undo keeps the later grants that the earlier version asks for" {
  with_server(() => {
    dee = radio_player("dee")
    session = new_session(dee)
    expect grant_one(dee, "radio", "1", "write_files", session).status() == 200
    expect install(dee, "radio", "2").json_at("grants") == "[]"
    grant_all(dee, "radio", "2", ["camera", "network"])

    undone = undo(dee, "radio", "2")
    expect undone.json_at("grants")
      == `[{"ability":"write_files","session":"`
        + session
        + `"},{"ability":"network","session":null}]`
    expect undone.json_at("ungranted") == `["microphone"]` and undone.json_at("held") == `{}`
    expect enabled(dee, session) == "scores banner"
  })
}

test "uninstalling leaves nothing to undo" {
  with_server(() => {
    eve = radio_player("eve")
    expect install(eve, "radio", "2").status() == 200
    expect eve.delete("/installs/radio").status() == 204
    expect install(eve, "radio", "2").json_at("undo_to") == "null"
    expect refusal(undo(eve, "radio", "2")) == "409 nothing_to_undo"
  })
}

test "an undo doesn't bring back what was withdrawn after the update" {
  // The second version still asks for the microphone, but not to write files.
  withdrawn = each("microphone", "write_files")
  with_server(() => {
    ann = listener("ann")
    expect install(ann, "radio", "2").status() == 200
    expect ann.delete("/installs/radio/grants/{withdrawn}").status() == 200
    undone = undo(ann, "radio", "2")
    expect undone.json_at("ungranted") == "[\"{withdrawn}\"]" and undone.int_at("grants.size") == 2
    expect not enabled(ann, new_session(ann)).contains("memo")
  })
}

test "an undo doesn't bring back the grant of a session that has ended" {
  is_pushed_out = each(false, true)
  with_server(() => {
    ann = radio_player("ann")
    (first, second) = (new_session(ann), new_session(ann))
    for id in [first, second] {
      expect grant_one(ann, "radio", "1", "write_files", id).status() == 200
    }

    expect install(ann, "radio", "2").status() == 200
    if is_pushed_out {
      for _ in 2..21 { _ = new_session(ann) }
    } else {
      expect ann.delete("/sessions/{first}").status() == 204
    }

    expect undo(ann, "radio", "2").json_at("grants")
      == `[{"ability":"write_files","session":"` + second + `"}]`
  })
}

test "an undo keeps what was switched off or on after the update" {
  with_server(() => {
    ann = listener("ann")
    expect turn_off(ann, "radio", ["scores"]).status() == 200
    expect install(ann, "radio", "2").status() == 200
    expect turn_on(ann, "radio", "2", ["scores"]).status() == 200
    expect turn_off(ann, "radio", ["commands"]).status() == 200
    expect undo(ann, "radio", "2").json_at("off") == `["banner","commands"]`
    expect enabled(ann, new_session(ann)) == "memo scores"
  })
}

test "a grant from after the update doesn't start a feature that the undo brings back" {
  with_server(() => {
    ann = radio_player("ann")
    grant_all(ann, "radio", "1", ["write_files"])
    expect install(ann, "radio", "2").status() == 200
    grant_all(ann, "radio", "2", ["microphone"])
    expect undo(ann, "radio", "2").json_at("held") == `{"memo":["microphone"]}`
    expect enabled(ann, new_session(ann)) == "commands banner"
  })
}

// This runs many times, with a crash, a power loss or a disk fault at each write in turn.
test "whatever fails, an undo is whole, and loses to a withdrawal or a session's end" {
  with_server(() => {
    ann = listener("ann")
    session = new_session(ann)
    expect grant_one(ann, "radio", "1", "write_files", session).status() == 200
    expect install(ann, "radio", "2").status() == 200
    take_away = each("/installs/radio/grants/write_files", "/sessions/{session}")
    replies = simulate(() => tasks.map_index(3, i => {
      if i == 0 { ann.delete(take_away) } else { undo(ann, "radio", "2") }
    }))

    shown = ann.get("/installs/radio")
    is_undone = shown.text_at("mod.version") == "1"
    expect shown.json_at("off") == if is_undone { `["banner"]` } else { "[]" }
    expect shown.json_at("undo_to") == if is_undone { "null" } else { `"1"` }
    expect replies[1..].count(reply => reply.end is :status(200)) <= if is_undone { 1 } else { 0 }

    if not is_undone { expect undo(ann, "radio", "2").status() == 200 }
    if replies[0].end is :status(200 | 204) {
      expect ann.get("/installs/radio").json_at("ungranted") == `["write_files"]`
    }
  })
}

// ## What a feature gets back

const spy_is_held = `{"spy":["microphone"]}`

test "a grant that was widened after the update doesn't start a feature that the undo brings back" {
  (ends_first, is_for_good) = (each(true, false), each(true, false))
  with_server(() => {
    ann = ears_player("ann")
    first = new_session(ann)
    grant_all(ann, "ears", "1", ["microphone"], first)
    expect install(ann, "ears", "2").status() == 200
    if ends_first { expect ann.delete("/sessions/{first}").status() == 204 }
    second = new_session(ann)
    grant_all(ann, "ears", "2", ["microphone"], if is_for_good { none } else { second })

    expect undo(ann, "ears", "2").json_at("held") == spy_is_held
    session = if is_for_good { new_session(ann) } else { second }
    expect enabled(ann, session) == "commands"
    expect turn_on(ann, "ears", "1", ["spy"]).status() == 200
    expect enabled(ann, session) == "commands spy"
  })
}

test "nor does one that was withdrawn and given again, even after a restart" {
  grants_again = each(true, false)
  with_server(() => {
    bob = ears_player("bob")
    grant_all(bob, "ears", "1", ["microphone"])
    expect install(bob, "ears", "3").status() == 200
    expect bob.delete("/installs/ears/grants/microphone").status() == 200
    if grants_again { grant_all(bob, "ears", "3", ["microphone"]) }
    kill()
    start([])

    undone = undo(bob, "ears", "3")
    expect undone.json_at("held") == if grants_again { spy_is_held } else { `{}` }
    expect undone.json_at("ungranted") == if grants_again { "[]" } else { `["microphone"]` }
  })
}

test "repeating or narrowing a grant holds nothing, but widening it again does" {
  widens_again = each(false, true)
  with_server(() => {
    cy = ears_player("cy")
    grant_all(cy, "ears", "1", ["microphone"])
    expect install(cy, "ears", "2").status() == 200
    session = new_session(cy)
    grant_all(cy, "ears", "2", ["microphone"])
    for _ in 0..2 { grant_all(cy, "ears", "2", ["microphone"], session) }
    if widens_again { grant_all(cy, "ears", "2", ["microphone"]) }

    expect undo(cy, "ears", "2").json_at("held") == if widens_again { spy_is_held } else { `{}` }
    expect enabled(cy, session) == if widens_again { "commands" } else { "commands spy" }
  })
}

test "a feature that was off, and was switched on while harmless, is held for what it gets back" {
  // Version 4 drops the grant, which the undo brings back.
  (version, switches_on) = (each("3", "4"), each(true, false))
  with_server(() => {
    dee = ears_player("dee")
    expect turn_off(dee, "ears", ["spy"]).status() == 200
    grant_all(dee, "ears", "1", ["microphone"])
    expect install(dee, "ears", version).status() == 200
    if switches_on {
      expect turn_on(dee, "ears", version, ["spy"]).status() == 200
    }

    undone = undo(dee, "ears", version)
    expect undone.json_at("off") == if switches_on { "[]" } else { `["spy"]` }
    expect undone.json_at("held") == if switches_on { spy_is_held } else { `{}` }
    expect enabled(dee, new_session(dee)) == "commands"
  })
}
