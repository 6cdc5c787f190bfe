import tasks
import server/scenarios { power_loss, start }
import ./helpers {
  chat_mod, chat_player, enabled, grant_one, install, new_session, refusal, sign_up,
}
import ./main { with_server }

with scenarios

test "a feature is enabled once all that it reaches is granted" {
  with_server(() => {
    ann = chat_player("ann")
    session = new_session(ann)
    granted = grant_one(ann, "chat", "1", "network")
    expect granted.body
      == `{"grants":[{"ability":"network","session":null}],"ungranted":["microphone"],"off":[],"held":{}}`
    expect enabled(ann, session) == "text bell"

    expect grant_one(ann, "chat", "1", "microphone").status() == 200
    power_loss()
    start([])
    expect enabled(ann, session) == "voice text bell"
    expect enabled(ann, new_session(ann)) == "voice text bell"
  })
}

test "a session's grant counts in no other, and ends with it" {
  with_server(() => {
    ann = chat_player("ann")
    (first, second) = (new_session(ann), new_session(ann))
    expect grant_one(ann, "chat", "1", "network", first).text_at("grants.0.session") == first
    expect enabled(ann, first) == "text bell" and enabled(ann, second) == "bell"

    expect ann.delete("/sessions/{first}").status() == 204
    expect ann.get("/installs/chat").json_at("grants") == "[]"
    expect grant_one(ann, "chat", "1", "network", first).status() == 404
    expect enabled(ann, new_session(ann)) == "bell"
  })
}

test "a grant is for one player and one mod" {
  with_server(() => {
    (ann, bo) = (chat_player("ann"), sign_up("bo"))
    expect bo.post("/mods", chat_mod.replace("chat", "twin")).status() == 201
    expect install(ann, "twin", "1").status() == 200
    expect grant_one(ann, "twin", "1", "network").status() == 200
    expect enabled(ann, new_session(ann)) == "bell"

    expect grant_one(bo, "twin", "1", "network").status() == 404
    expect install(bo, "twin", "1").json_at("grants") == "[]"
  })
}

test "an update keeps what was seen and granted, and asks for the rest" {
  with_server(() => {
    ann = chat_player("ann")
    session = new_session(ann)
    expect grant_one(ann, "chat", "1", "network").status() == 200
    expect grant_one(ann, "chat", "1", "microphone").status() == 200
    expect refusal(grant_one(ann, "chat", "1", "camera")) == "409 not_requested"
    expect refusal(grant_one(ann, "chat", "2", "camera")) == "409 other_version"

    expect install(ann, "chat", "2").json_at("ungranted") == `["camera"]`
    expect enabled(ann, session) == "text bell"
    expect refusal(grant_one(ann, "chat", "1", "camera")) == "409 other_version"
    expect install(ann, "chat", "1").json_at("ungranted") == `["microphone"]`
  })
}

test "installing the same version keeps its grants, and uninstalling drops them" {
  with_server(() => {
    ann = chat_player("ann")
    expect grant_one(ann, "chat", "1", "network").status() == 200
    expect install(ann, "chat", "1").int_at("grants.size") == 1
    expect ann.delete("/installs/chat").status() == 204
    expect install(ann, "chat", "1").int_at("grants.size") == 0
  })
}

test "a grant that races with an update and a session's end outlives neither" {
  with_server(() => {
    ann = chat_player("ann")
    session = new_session(ann)
    statuses = simulate(only: [], () => tasks.map_index(4, i => match i {
      0 => grant_one(ann, "chat", "1", "microphone").status()
      1 => grant_one(ann, "chat", "1", "network", session).status()
      2 => install(ann, "chat", "2").status()
      else => ann.delete("/sessions/{session}").status()
    }))

    expect statuses[2] == 200 and statuses[3] == 204
    expect ann.get("/installs/chat").json_at("grants") == "[]"
  })
}
