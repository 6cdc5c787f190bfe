import json
import server/scenarios { kill, start }
import ./helpers {
  chat_mod, chat_player, ears_player, enabled, let_listen, new_session, publish_chat, sign_up, v1,
  v2,
}
import ./main { with_server }

with scenarios

test "with no grants, the engine may start only the features that need none" {
  with_server(() => {
    publish_chat()
    ann = sign_up("ann")
    session = new_session(ann)
    expect ann.get("/sessions/{session}/features").body == `{"mods":[],"next":null}`

    expect ann.put("/installs/chat", `{"version":"1"}`).status() == 200
    expect ann.get("/sessions/{session}/features").json_at("mods")
      == `[{"mod":"chat","version":"1","libraries":{"audio":"1"},"features":[{"name":"bell","starts":["chat/chime"],"needs":[]}],`
        + `"blocked":{"text":{"off":false,"held_for":[],"lacks":["network"]},`
        + `"voice":{"off":false,"held_for":[],"lacks":["network","microphone"]}},`
        + `"ungranted":["network","microphone"]}]`
  })
}

test "the engine is told each installed version's libraries, even with no feature enabled" {
  libraries = [
    `{"name":"audio","version":"1.0","functions":{"record":["engine/microphone"]}}`,
    `{"name":"audio","version":"2.0","functions":{"record":["engine/microphone"]}}`,
    `{"name":"maths","version":"3","functions":{"add":[]}}`,
  ]

  scripts = `"functions":{"talk":["audio/record"]},"features":{"voice":["talk"]}}`
  mods: List<Text> = [
    `{"name":"chat","version":"1","libraries":{"audio":"1.0","maths":"3"},` + scripts,
    `{"name":"chat","version":"2","libraries":{"audio":"2.0"},` + scripts,
    `{"name":"bare","version":"1",` + scripts.replace("audio/record", "engine/camera"),
  ]

  with_server(() => {
    ann = sign_up("ann")
    for library in libraries { expect ann.post("/libraries", library).status() == 201 }
    for mod in mods { expect ann.post("/mods", mod).status() == 201 }
    for name in ["chat", "bare"] { expect ann.put("/installs/{name}", v1).status() == 200 }

    path = "/sessions/{new_session(ann)}/features"
    listed = ann.get(path)
    expect listed.json_at("mods.0")
      == `{"mod":"bare","version":"1","libraries":{},"features":[],`
        + `"blocked":{"voice":{"off":false,"held_for":[],"lacks":["camera"]}},"ungranted":["camera"]}`
    expect listed.json_at("mods.1")
      == `{"mod":"chat","version":"1","libraries":{"audio":"1.0","maths":"3"},"features":[],`
        + `"blocked":{"voice":{"off":false,"held_for":[],"lacks":["microphone"]}},`
        + `"ungranted":["microphone"]}`

    expect ann.put("/installs/chat", v2).status() == 200
    expect ann.get(path).json_at("mods.1.libraries") == `{"audio":"2.0"}`
  })
}

test "the engine is told what to ask for, though another session has the grant" {
  with_server(() => {
    eve = ears_player("eve")
    crashed = new_session(eve)
    let_listen(eve, v1, crashed)
    path = "/sessions/{new_session(eve)}/features"
    expect eve.get(path).json_at("mods.0.ungranted") == `["microphone"]`
    expect eve.get("/sessions/{crashed}/features").json_at("mods.0.ungranted") == "[]"
    expect eve.get("/installs/ears").json_at("ungranted") == "[]"

    expect eve.post("/installs/ears/off", `{"features":["commands"]}`).status() == 200
    expect eve.get(path).json_at("mods.0.ungranted") == `["microphone"]`
    expect eve.post("/installs/ears/off", `{"features":["spy"]}`).status() == 200
    expect eve.get(path).json_at("mods.0.ungranted") == "[]"
  })
}

test "a page ends where its mods would pass 64,000 bytes, and a larger mod has its own" {
  with_server(() => {
    ann = sign_up("ann")
    function = "f".repeat(95)  // Each start takes 100 bytes in the list.
    for name, count in Map.of_pairs([("a", 300), ("b", 300), ("c", 300), ("d", 700), ("e", 1)]) {
      mod = json.object()
        .put("name", name)
        .put("version", "1")
        .object("functions", json.object().put(function, List<Text>()))
        .object("features", json.object().put("idle", List.filled(count, function)))
      expect ann.post("/mods", mod.finish()).status() == 201
      expect ann.put("/installs/{name}", v1).status() == 200
    }

    path = "/sessions/{new_session(ann)}/features"
    var pages = List<Text>(), cursor = ""
    loop {
      page = ann.get("{path}?from={cursor}")
      pages.push(
        List.filled_by(page.int_at("mods.size"), i => page.text_at("mods.{i}.mod")).join("")
      )
      if page.json_at("next") == "null" { break }
      cursor = page.text_at("next")
    }

    expect pages == ["ab", "c", "d", "e"]
  })
}

test "a session lasts until its player ends it" {
  with_server(() => {
    (ann, bo) = (sign_up("ann"), sign_up("bo"))
    session = new_session(ann)
    expect bo.get("/sessions/{session}/features").status() == 404
    expect bo.delete("/sessions/{session}").status() == 404

    kill()
    start([])
    expect ann.get("/sessions").text_at("sessions.0.id") == session
    expect ann.delete("/sessions/{session}").status() == 204
    expect ann.get("/sessions/{session}/features").status() == 404
    expect ann.get("/sessions").int_at("sessions.size") == 0
  })
}

test "the 21st open session ends the oldest, and says so" {
  with_server(() => {
    ann = sign_up("ann")
    oldest = new_session(ann)
    for _ in 1..20 { expect ann.post("/sessions", "").json_at("ended") == "null" }
    expect ann.post("/sessions", "").text_at("ended") == oldest
    expect ann.get("/sessions").int_at("sessions.size") == 20
    expect ann.get("/sessions/{oldest}/features").status() == 404
  })
}

test "the session that makes room for a 21st loses its grants in every mod, and no other does" {
  with_server(() => {
    ann = chat_player("ann")
    expect ann.post("/mods", chat_mod.replace("chat", "twin")).status() == 201
    expect ann.put("/installs/twin", v1).status() == 200
    sessions = List.filled_by(20, _ => new_session(ann))
    for mod in ["chat", "twin"] {
      expect ann.put("/installs/{mod}/grants/network", v1).status() == 200
      for id in sessions[..2] {
        expect ann.put("/sessions/{id}/grants/{mod}/microphone", v1).status() == 200
      }
    }

    started = ann.post("/sessions", "")
    expect started.text_at("ended") == sessions[0]
    for mod in ["chat", "twin"] {
      expect ann.get("/installs/{mod}").json_at("grants")
        == `[{"ability":"network","session":null},{"ability":"microphone","session":"`
          + sessions[1]
          + `"}]`
    }

    expect enabled(ann, sessions[1]) == "voice text bell"
    expect enabled(ann, started.text_at("id")) == "text bell"
  })
}
