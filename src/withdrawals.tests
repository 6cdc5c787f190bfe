import tasks
import server/scenarios
import ./helpers { chat_player, enabled, grant_one, install, new_session, sign_up }
import ./main { with_server }

with scenarios

test "a preview changes nothing, and the withdrawal does what it said" {
  with_server(() => {
    ann = chat_player("ann")
    session = new_session(ann)
    expect grant_one(ann, "chat", "1", "network").status() == 200
    expect grant_one(ann, "chat", "1", "microphone", session).status() == 200

    previewed = ann.get("/installs/chat/grants/microphone/withdrawal")
    expect previewed.json_at("in_new_sessions")
      == `{"surviving":["text","bell"],"stopping":[],"already_off":["voice"]}`
    expect previewed.json_at("in_open_sessions.{session}")
      == `{"surviving":["text","bell"],"stopping":["voice"],"already_off":[]}`
    expect enabled(ann, session) == "voice text bell"

    expect ann.delete("/installs/chat/grants/microphone").body == previewed.body
    expect enabled(ann, session) == "text bell"
  })
}

test "a withdrawal reaches every session, and may be repeated" {
  with_server(() => {
    ann = chat_player("ann")
    sessions = [new_session(ann), new_session(ann)]
    for id in sessions {
      expect grant_one(ann, "chat", "1", "network", id).status() == 200
    }

    for stopping in [`["text"]`, "[]"] {
      reply = ann.delete("/installs/chat/grants/network")
      for id in sessions {
        expect reply.json_at("in_open_sessions.{id}.stopping") == stopping
        expect enabled(ann, id) == "bell"
      }
    }

    expect ann.delete("/installs/chat/grants/telepathy").status() == 404
    expect ann.delete("/installs/other/grants/network").status() == 404
  })
}

test "each ability can be withdrawn, and stops only the feature that reaches it" {
  names = Ability.all.map(ability => Text(ability.name))
  functions: Map<Text, List<Text>> = Map.of(names, name => (name, ["engine/{name}"]))
  features: Map<Text, List<Text>> = Map.of(names, name => (name, [name]))
  mod = json.object()
    .put("name", "all")
    .put("version", "1")
    .put("functions", functions)
    .put("features", features)
    .finish()
  withdrawn = each(names)
  with_server(() => {
    ann = sign_up("ann")
    expect ann.post("/mods", mod).status() == 201
    expect install(ann, "all", "1").status() == 200
    for name in names { expect grant_one(ann, "all", "1", name).status() == 200 }

    report = ann.delete("/installs/all/grants/{withdrawn}")
    expect report.text_at("ability") == withdrawn
    expect report.json_at("in_new_sessions.stopping") == "[\"{withdrawn}\"]"
    expect enabled(ann, new_session(ann)) == names.filter(name => name != withdrawn).join(" ")
  })
}

// The store refuses a key that it has no room for, that's one too many, or that's been used. A
// scene can only bring about the last. test/full.py has a server that's out of memory.
test "no idempotency key stands in the way of taking an ability away, by any route" {
  (route, status) =
    each(("/installs/chat/grants/network", 200), ("/installs/chat", 204), ("/sessions/:id", 204))
  with_server(() => {
    ann = chat_player("ann")
    session = new_session(ann)
    with_key = ann.with_header("idempotency-key", "the-same-for-each-request")
    expect grant_one(with_key, "chat", "1", "network", session).status() == 200
    expect enabled(ann, session) == "text bell"

    expect with_key.delete(route.replace(":id", session)).status() == status
    if route == "/installs/chat/grants/network" {
      expect enabled(ann, session) == "bell"  // `blocked` names the network, as what's lacking.
    } else {
      expect not ann.get("/sessions/{session}/features").contains("network")
    }
  })
}

// This runs many times, with a crash, a power loss or a disk fault at each write in turn.
test "whatever fails, a withdrawal that was acknowledged holds, even against an update" {
  with_server(() => {
    ann = chat_player("ann")
    session = new_session(ann)
    expect grant_one(ann, "chat", "1", "network").status() == 200
    replies = simulate(() => tasks.map_index(3, i => match i {
      0 => ann.delete("/installs/chat/grants/network")
      1 => install(ann, "chat", "2")
      else => grant_one(ann, "chat", "1", "microphone")
    }))

    if replies[0].end is :status(200) { expect enabled(ann, session) == "bell" }
    if replies[1].end is :status(200) {
      expect ann.get("/installs/chat").text_at("mod.version") == "2"
      expect not ann.get("/installs/chat").json_at("grants").contains("microphone")
    }
  })
}
