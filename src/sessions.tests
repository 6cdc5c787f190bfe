import server/scenarios { kill, start }
import ./helpers { publish_chat, sign_up, new_session }
import ./main { with_server }

with scenarios

test "with no grants, the engine may start only the features that need none" {
  with_server(() => {
    publish_chat()
    ann = sign_up("ann")
    session = new_session(ann)
    expect ann.get("/sessions/{session}/features").body == `{"mods":[],"next":null}`

    expect ann.put("/installs/chat", `{"version":"1"}`).status() == 200
    expect ann.get("/sessions/{session}/features").json_at("mods")
      == `[{"mod":"chat","version":"1","features":[{"name":"bell","starts":["chat/chime"],"needs":[]}]}]`
  })
}

test "a session lasts until its player ends it" {
  with_server(() => {
    (ann, bo) = (sign_up("ann"), sign_up("bo"))
    session = new_session(ann)
    expect bo.get("/sessions/{session}/features").status() == 404
    expect bo.delete("/sessions/{session}").status() == 404

    kill()
    start([])
    expect ann.get("/sessions").text_at("sessions.0.id") == session
    expect ann.delete("/sessions/{session}").status() == 204
    expect ann.get("/sessions/{session}/features").status() == 404
    expect ann.get("/sessions").int_at("sessions.size") == 0
  })
}

test "the 21st open session ends the oldest, and says so" {
  with_server(() => {
    ann = sign_up("ann")
    oldest = new_session(ann)
    for _ in 1..20 { expect ann.post("/sessions", "").json_at("ended") == "null" }
    expect ann.post("/sessions", "").text_at("ended") == oldest
    expect ann.get("/sessions").int_at("sessions.size") == 20
    expect ann.get("/sessions/{oldest}/features").status() == 404
  })
}
