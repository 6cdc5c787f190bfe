import tasks
import server/scenarios { power_loss, start }
import ./helpers { chat_mod, chat_player, enabled, new_session, refusal, sign_up, v1, v2 }
import ./main { with_server }

with scenarios

test "a feature is enabled once all that it reaches is granted" {
  with_server(() => {
    ann = chat_player("ann")
    session = new_session(ann)
    granted = ann.put("/installs/chat/grants/network", v1)
    expect granted.body
      == `{"grants":[{"ability":"network","session":null}],"ungranted":["microphone"],"off":[],"held":{}}`
    expect enabled(ann, session) == "text bell"

    expect ann.put("/installs/chat/grants/microphone", v1).status() == 200
    power_loss()
    start([])
    expect enabled(ann, session) == "voice text bell"
    expect enabled(ann, new_session(ann)) == "voice text bell"
  })
}

test "a session's grant counts in no other, and ends with it" {
  with_server(() => {
    ann = chat_player("ann")
    (first, second) = (new_session(ann), new_session(ann))
    expect ann.put("/sessions/{first}/grants/chat/network", v1).text_at("grants.0.session") == first
    expect enabled(ann, first) == "text bell" and enabled(ann, second) == "bell"

    expect ann.delete("/sessions/{first}").status() == 204
    expect ann.get("/installs/chat").json_at("grants") == "[]"
    expect ann.put("/sessions/{first}/grants/chat/network", v1).status() == 404
    expect enabled(ann, new_session(ann)) == "bell"
  })
}

test "a grant is for one player and one mod" {
  with_server(() => {
    (ann, bo) = (chat_player("ann"), sign_up("bo"))
    expect bo.post("/mods", chat_mod.replace("chat", "twin")).status() == 201
    expect ann.put("/installs/twin", v1).status() == 200
    expect ann.put("/installs/twin/grants/network", v1).status() == 200
    expect enabled(ann, new_session(ann)) == "bell"

    expect bo.put("/installs/twin/grants/network", v1).status() == 404
    expect bo.put("/installs/twin", v1).json_at("grants") == "[]"
  })
}

test "an update keeps what was seen and granted, and asks for the rest" {
  with_server(() => {
    ann = chat_player("ann")
    session = new_session(ann)
    expect ann.put("/installs/chat/grants/network", v1).status() == 200
    expect ann.put("/installs/chat/grants/microphone", v1).status() == 200
    expect refusal(ann.put("/installs/chat/grants/camera", v1)) == "409 not_requested"
    expect refusal(ann.put("/installs/chat/grants/camera", v2)) == "409 other_version"

    expect ann.put("/installs/chat", v2).json_at("ungranted") == `["camera"]`
    expect enabled(ann, session) == "text bell"
    expect refusal(ann.put("/installs/chat/grants/camera", v1)) == "409 other_version"
    expect ann.put("/installs/chat", v1).json_at("ungranted") == `["microphone"]`
  })
}

test "installing the same version keeps its grants, and uninstalling drops them" {
  with_server(() => {
    ann = chat_player("ann")
    expect ann.put("/installs/chat/grants/network", v1).status() == 200
    expect ann.put("/installs/chat", v1).int_at("grants.size") == 1
    expect ann.delete("/installs/chat").status() == 204
    expect ann.put("/installs/chat", v1).int_at("grants.size") == 0
  })
}

test "a grant that races with an update and a session's end outlives neither" {
  with_server(() => {
    ann = chat_player("ann")
    session = new_session(ann)
    statuses = simulate(only: [], () => tasks.map_index(4, i => match i {
      0 => ann.put("/installs/chat/grants/microphone", v1).status()
      1 => ann.put("/sessions/{session}/grants/chat/network", v1).status()
      2 => ann.put("/installs/chat", v2).status()
      else => ann.delete("/sessions/{session}").status()
    }))

    expect statuses[2] == 200 and statuses[3] == 204
    expect ann.get("/installs/chat").json_at("grants") == "[]"
  })
}
