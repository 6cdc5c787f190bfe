import server/scenarios { kill, start }
import ./helpers { chat_mod, chat_player, enabled, grant_one, install, new_session, sign_up }
import ./main { with_server }

with scenarios

test "a session lasts until its player ends it" {
  with_server(() => {
    (ann, bo) = (sign_up("ann"), sign_up("bo"))
    session = new_session(ann)
    expect bo.get("/sessions/{session}/features").status() == 404
    expect bo.delete("/sessions/{session}").status() == 404

    kill()
    start([])
    expect ann.get("/sessions").text_at("sessions.0.id") == session
    expect ann.delete("/sessions/{session}").status() == 204
    expect ann.get("/sessions/{session}/features").status() == 404
    expect ann.get("/sessions").int_at("sessions.size") == 0
  })
}

test "the 21st open session ends the oldest, and says so" {
  with_server(() => {
    ann = sign_up("ann")
    oldest = new_session(ann)
    for _ in 1..20 { expect ann.post("/sessions", "").json_at("ended") == "null" }
    expect ann.post("/sessions", "").text_at("ended") == oldest
    expect ann.get("/sessions").int_at("sessions.size") == 20
    expect ann.get("/sessions/{oldest}/features").status() == 404
  })
}

test "the session that makes room for a 21st loses its grants in every mod, and no other does" {
  with_server(() => {
    ann = chat_player("ann")
    expect ann.post("/mods", chat_mod.replace("chat", "twin")).status() == 201
    expect install(ann, "twin", "1").status() == 200
    sessions = List.filled_by(20, _ => new_session(ann))
    for mod in ["chat", "twin"] {
      expect grant_one(ann, mod, "1", "network").status() == 200
      for id in sessions[..2] {
        expect grant_one(ann, mod, "1", "microphone", id).status() == 200
      }
    }

    started = ann.post("/sessions", "")
    expect started.text_at("ended") == sessions[0]
    for mod in ["chat", "twin"] {
      expect ann.get("/installs/{mod}").json_at("grants")
        == `[{"ability":"network","session":null},{"ability":"microphone","session":"`
          + sessions[1]
          + `"}]`
    }

    expect enabled(ann, sessions[1]) == "voice text bell"
    expect enabled(ann, started.text_at("id")) == "text bell"
  })
}
