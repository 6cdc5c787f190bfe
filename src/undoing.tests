import tasks
import server/scenarios { Reply, TestClient, kill, start }
import ./helpers { enabled, new_session, radio_player, refusal, sign_up, v1, v2, v3 }
import ./main { with_server }

with scenarios

fn undo(player: TestClient, version: Str) -> Reply { player.post("/installs/radio/undo", version) }

fn update(player: TestClient, version: Str) -> Reply { player.put("/installs/radio", version) }

fn grant(player: TestClient, version: Str, abilities: [Text]) {
  for ability in abilities {
    expect player.put("/installs/radio/grants/{ability}", version).status() == 200
  }
}

// Has installed radio's first version, granted it everything for good, and switched banner off.
fn listener(name: Str) -> TestClient {
  player = radio_player(name)
  grant(player, v1, ["microphone", "write_files", "network"])
  expect player.post("/installs/radio/off", `{"features":["banner"]}`).status() == 200
  player
}

test "an undo takes an update back, once" {
  with_server(() => {
    ann = listener("ann")
    session = new_session(ann)
    before = ann.get("/installs/radio")
    updated = update(ann, v2)
    expect updated.text_at("undo_to") == "1" and updated.json_at("off") == "[]"
    expect updated.json_at("held") == `{"scores":["microphone"]}`

    for other in [v1, v3, `{"version":"9"}`] {
      expect refusal(undo(ann, other)) == "409 other_version"
    }

    expect undo(ann, `{"version":""}`).status() == 400
    expect ann.get("/installs/radio").body == updated.body

    undone = undo(ann, v2)
    expect undone.status() == 200 and undone.body == before.body
    expect undone.text_at("mod.version") == "1" and undone.json_at("undo_to") == "null"
    expect undone.json_at("grants")
      == `[{"ability":"microphone","session":null},{"ability":"write_files","session":null},`
        + `{"ability":"network","session":null}]`
    expect undone.json_at("ungranted") == "[]" and undone.json_at("held") == `{}`
    expect undone.json_at("off") == `["banner"]`
    expect enabled(ann, session) == "commands memo scores"

    expect refusal(undo(ann, v1)) == "409 nothing_to_undo"
    expect refusal(undo(ann, v2)) == "409 other_version"
    expect refusal(undo(sign_up("bo"), v1)) == "404 not_found"
    expect ann.get("/installs/radio").body == before.body
  })
}

test "going back by PUT is an ordinary update" {
  with_server(() => {
    bob = listener("bob")
    expect update(bob, v2).status() == 200
    back = update(bob, v1)
    expect back.json_at("ungranted") == `["write_files"]` and back.json_at("off") == "[]"
    expect back.json_at("held") == `{"memo":["microphone"]}` and back.text_at("undo_to") == "2"
  })
}

test "a hold that the update lifted returns, even after a restart" {
  with_server(() => {
    cy = radio_player("cy")
    grant(cy, v1, ["microphone", "network"])
    expect update(cy, v2).status() == 200
    for _ in 0..2 { expect update(cy, v3).json_at("held") == `{}` }
    kill()
    start([])
    expect cy.get("/installs/radio").text_at("undo_to") == "2"

    undone = undo(cy, v3)
    expect undone.text_at("mod.version") == "2" and undone.json_at("undo_to") == "null"
    expect undone.json_at("held") == `{"scores":["microphone"]}`
    expect undone.json_at("ungranted") == `["camera"]`
  })
}

test "an undo keeps the later grants that the earlier version asks for" {
  with_server(() => {
    dee = radio_player("dee")
    session = new_session(dee)
    expect dee.put("/sessions/{session}/grants/radio/write_files", v1).status() == 200
    expect update(dee, v2).json_at("grants") == "[]"
    grant(dee, v2, ["camera", "network"])

    undone = undo(dee, v2)
    expect undone.json_at("grants")
      == `[{"ability":"write_files","session":"`
        + session
        + `"},{"ability":"network","session":null}]`
    expect undone.json_at("ungranted") == `["microphone"]` and undone.json_at("held") == `{}`
    expect enabled(dee, session) == "scores banner"
  })
}

test "uninstalling leaves nothing to undo" {
  with_server(() => {
    eve = radio_player("eve")
    expect update(eve, v2).status() == 200
    expect eve.delete("/installs/radio").status() == 204
    expect update(eve, v2).json_at("undo_to") == "null"
    expect refusal(undo(eve, v2)) == "409 nothing_to_undo"
  })
}

test "an undo doesn't bring back what was withdrawn after the update" {
  // The second version still asks for the microphone, but not to write files.
  withdrawn = each("microphone", "write_files")
  with_server(() => {
    ann = listener("ann")
    expect update(ann, v2).status() == 200
    expect ann.delete("/installs/radio/grants/{withdrawn}").status() == 200
    undone = undo(ann, v2)
    expect undone.json_at("ungranted") == "[\"{withdrawn}\"]" and undone.int_at("grants.size") == 2
    expect not enabled(ann, new_session(ann)).contains("memo")
  })
}

test "an undo doesn't bring back the grant of a session that has ended" {
  is_pushed_out = each(false, true)
  with_server(() => {
    ann = radio_player("ann")
    (first, second) = (new_session(ann), new_session(ann))
    for id in [first, second] {
      expect ann.put("/sessions/{id}/grants/radio/write_files", v1).status() == 200
    }

    expect update(ann, v2).status() == 200
    if is_pushed_out {
      for _ in 2..21 { _ = new_session(ann) }
    } else {
      expect ann.delete("/sessions/{first}").status() == 204
    }

    expect undo(ann, v2).json_at("grants")
      == `[{"ability":"write_files","session":"` + second + `"}]`
  })
}

test "an undo keeps what was switched off or on after the update" {
  with_server(() => {
    ann = listener("ann")
    expect ann.post("/installs/radio/off", `{"features":["scores"]}`).status() == 200
    expect update(ann, v2).status() == 200
    expect ann.post("/installs/radio/on", `{"version":"2","features":["scores"]}`).status() == 200
    expect ann.post("/installs/radio/off", `{"features":["commands"]}`).status() == 200
    expect undo(ann, v2).json_at("off") == `["banner","commands"]`
    expect enabled(ann, new_session(ann)) == "memo scores"
  })
}

test "a grant from after the update doesn't start a feature that the undo brings back" {
  with_server(() => {
    ann = radio_player("ann")
    grant(ann, v1, ["write_files"])
    expect update(ann, v2).status() == 200
    grant(ann, v2, ["microphone"])
    expect undo(ann, v2).json_at("held") == `{"memo":["microphone"]}`
    expect enabled(ann, new_session(ann)) == "commands banner"
  })
}

test "an undo doesn't hold a feature for an ability that had any grant before the update" {
  with_server(() => {
    ann = radio_player("ann")
    expect ann.put("/sessions/{new_session(ann)}/grants/radio/microphone", v1).status() == 200
    expect update(ann, v2).status() == 200
    expect ann.delete("/installs/radio/grants/microphone").status() == 200
    grant(ann, v2, ["microphone"])
    expect undo(ann, v2).json_at("held") == `{}`
  })
}

// This runs many times, with a crash, a power loss or a disk fault at each write in turn.
test "whatever fails, an undo is whole, and loses to a withdrawal or a session's end" {
  with_server(() => {
    ann = listener("ann")
    session = new_session(ann)
    expect ann.put("/sessions/{session}/grants/radio/write_files", v1).status() == 200
    expect update(ann, v2).status() == 200
    take_away = each("/installs/radio/grants/write_files", "/sessions/{session}")
    replies = simulate(() => tasks.map_index(3, i => {
      if i == 0 { ann.delete(take_away) } else { undo(ann, v2) }
    }))

    shown = ann.get("/installs/radio")
    is_undone = shown.text_at("mod.version") == "1"
    expect shown.json_at("off") == if is_undone { `["banner"]` } else { "[]" }
    expect shown.json_at("undo_to") == if is_undone { "null" } else { `"1"` }
    expect replies[1..].count(reply => reply.end is :status(200)) <= if is_undone { 1 } else { 0 }

    if not is_undone { expect undo(ann, v2).status() == 200 }
    if replies[0].end is :status(200 | 204) {
      expect ann.get("/installs/radio").json_at("ungranted") == `["write_files"]`
    }
  })
}
