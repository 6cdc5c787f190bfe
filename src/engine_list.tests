import server/scenarios
import ./helpers { ears_player, grant_all, install, new_session, publish_chat, sign_up, turn_off }
import ./main { with_server }

test "with no grants, the engine may start only the features that need none" with scenarios {
  with_server(() => {
    publish_chat()
    ann = sign_up("ann")
    session = new_session(ann)
    expect ann.get("/sessions/{session}/features").body == `{"mods":[],"next":null}`

    expect install(ann, "chat", "1").status() == 200
    expect ann.get("/sessions/{session}/features").json_at("mods")
      == `[{"mod":"chat","version":"1","libraries":{"audio":"1"},"features":[{"name":"bell","starts":["chat/chime"],"needs":[]}],`
        + `"blocked":{"text":{"off":false,"held_for":[],"lacks":["network"]},`
        + `"voice":{"off":false,"held_for":[],"lacks":["network","microphone"]}},`
        + `"ungranted":["network","microphone"]}]`
  })
}

test "the engine is told each installed version's libraries, even with no feature enabled"
    with scenarios {
  libraries = [
    `{"name":"audio","version":"1.0","functions":{"record":["engine/microphone"]}}`,
    `{"name":"audio","version":"2.0","functions":{"record":["engine/microphone"]}}`,
    `{"name":"maths","version":"3","functions":{"add":[]}}`,
  ]

  scripts = `"functions":{"talk":["audio/record"]},"features":{"voice":["talk"]}}`
  mods: List<Text> = [
    `{"name":"chat","version":"1","libraries":{"audio":"1.0","maths":"3"},` + scripts,
    `{"name":"chat","version":"2","libraries":{"audio":"2.0"},` + scripts,
    `{"name":"bare","version":"1",` + scripts.replace("audio/record", "engine/camera"),
  ]

  with_server(() => {
    ann = sign_up("ann")
    for library in libraries { expect ann.post("/libraries", library).status() == 201 }
    for mod in mods { expect ann.post("/mods", mod).status() == 201 }
    for name in ["chat", "bare"] { expect install(ann, name, "1").status() == 200 }

    path = "/sessions/{new_session(ann)}/features"
    listed = ann.get(path)
    expect listed.json_at("mods.0")
      == `{"mod":"bare","version":"1","libraries":{},"features":[],`
        + `"blocked":{"voice":{"off":false,"held_for":[],"lacks":["camera"]}},"ungranted":["camera"]}`
    expect listed.json_at("mods.1")
      == `{"mod":"chat","version":"1","libraries":{"audio":"1.0","maths":"3"},"features":[],`
        + `"blocked":{"voice":{"off":false,"held_for":[],"lacks":["microphone"]}},`
        + `"ungranted":["microphone"]}`

    expect install(ann, "chat", "2").status() == 200
    expect ann.get(path).json_at("mods.1.libraries") == `{"audio":"2.0"}`
  })
}

test "the engine is told what to ask for, though another session has the grant" with scenarios {
  with_server(() => {
    eve = ears_player("eve")
    crashed = new_session(eve)
    grant_all(eve, "ears", "1", ["microphone"], crashed)
    path = "/sessions/{new_session(eve)}/features"
    expect eve.get(path).json_at("mods.0.ungranted") == `["microphone"]`
    expect eve.get("/sessions/{crashed}/features").json_at("mods.0.ungranted") == "[]"
    expect eve.get("/installs/ears").json_at("ungranted") == "[]"

    expect turn_off(eve, "ears", ["commands"]).status() == 200
    expect eve.get(path).json_at("mods.0.ungranted") == `["microphone"]`
    expect turn_off(eve, "ears", ["spy"]).status() == 200
    expect eve.get(path).json_at("mods.0.ungranted") == "[]"
  })
}

test "a page ends where its mods would pass 64,000 bytes, and a larger mod has its own"
    with scenarios {
  with_server(() => {
    ann = sign_up("ann")
    function = "f".repeat(95)  // Each start takes 100 bytes in the list.
    for name, count in Map.of_pairs([("a", 300), ("b", 300), ("c", 300), ("d", 700), ("e", 1)]) {
      mod = json.object()
        .put("name", name)
        .put("version", "1")
        .object("functions", json.object().put(function, List<Text>()))
        .object("features", json.object().put("idle", List.filled(count, function)))
      expect ann.post("/mods", mod.finish()).status() == 201
      expect install(ann, name, "1").status() == 200
    }

    path = "/sessions/{new_session(ann)}/features"
    var pages = List<Text>(), cursor = ""
    loop {
      page = ann.get("{path}?from={cursor}")
      pages.push(
        List.filled_by(page.int_at("mods.size"), i => page.text_at("mods.{i}.mod")).join("")
      )
      if page.json_at("next") == "null" { break }
      cursor = page.text_at("next")
    }

    expect pages == ["ab", "c", "d", "e"]
  })
}

fn pieces_of(page: Page) -> List<List<u8>> {
  var pieces = List<List<u8>>()
  page.write(piece => pieces.push(piece))
  pieces
}

test "a page is written as its JSON" (page: Page) {
  expect pieces_of(page).flat_map(piece => piece) == json.encode(page).bytes
}

test "a large page is written as its JSON too, and no piece is large" {
  names: List<Text> = List.filled_by(5_000, i => "name-{i}")
  libraries: Map<PackageName, Version> = Map.of(names, name => (name, "1"))
  feature = Feature { name: "idle", starts: Frozen.of(["large/idle"]), needs: [] }
  mod = ListedMod {
    mod: "large",
    version: "1",
    libraries: Frozen.of(libraries),
    features: [Feature { ..feature, starts: Frozen.of(names) }] + List.filled(1_000, feature),
    blocked: Map.of(names, name => (name, Blocked { off: true, held_for: [], lacks: [:camera] })),
    ungranted: [:camera],
  }

  page = Page { mods: [mod, mod], next: "large" }
  pieces = pieces_of(page)
  expect pieces.flat_map(piece => piece) == json.encode(page).bytes
  expect pieces.all(piece => piece.size < 20_000)
}

test "a mod is measured as it's sent" (mod: ListedMod) {
  expect mod.json_bytes_up_to(64_001) == min(json.encode(mod).size, 64_001)
}

// Its JSON takes exactly that many bytes.
fn mod_of_size(bytes: Int) -> ListedMod {
  starts: List<Text> = List.filled(bytes / 10 - 20, "m/start")
  mod = ListedMod {
    mod: "m",
    version: "",
    libraries: Frozen.of(Map()),
    features: [Feature { name: "f", starts: Frozen.of(starts), needs: [] }],
    blocked: Map(),
    ungranted: [],
  }

  ListedMod { ..mod, version: "1".repeat(bytes - json.encode(mod).size) }
}

test "a page takes mods for as long as it's small, and any first one" {
  first = each(300, 20_000, 60_000, 63_999, 64_000, 1_000_000)
  second = each(300, 3_998, 3_999, 43_998, 43_999, 1_000_000)
  var page = Page {}
  expect page.add_if_room(mod_of_size(first))
  expect page.add_if_room(mod_of_size(second)) == (first + second + 2 <= 64_000)
  expect page.is_large() == (first >= 64_000)
  expect page.is_large() or json.encode(page).size <= 64_030
}
