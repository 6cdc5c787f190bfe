fn pieces_of(page: Enabled) -> List<List<u8>> {
  var pieces = List<List<u8>>()
  page.write(piece => pieces.push(piece))
  pieces
}

test "a page is written as its JSON" (page: Enabled) {
  expect pieces_of(page).flat_map(piece => piece) == json.encode(page).bytes
}

test "a large page is written as its JSON too, and no piece is large" {
  names: List<Text> = List.filled_by(5_000, i => "name-{i}")
  libraries: Map<PackageName, Version> = Map.of(names, name => (name, "1"))
  feature = Feature { name: "idle", starts: Frozen.of(["large/idle"]), needs: [] }
  mod = EnabledMod {
    mod: "large",
    version: "1",
    libraries: Frozen.of(libraries),
    features: [Feature { ..feature, starts: Frozen.of(names) }] + List.filled(1_000, feature),
    blocked: Map.of(names, name => (name, Blocked { off: true, held_for: [], lacks: [:camera] })),
    ungranted: [:camera],
  }

  page = Enabled { mods: [mod, mod], next: "large" }
  pieces = pieces_of(page)
  expect pieces.flat_map(piece => piece) == json.encode(page).bytes
  expect pieces.all(piece => piece.size < 20_000)
}

test "a mod is measured as it's sent" (mod: EnabledMod) {
  expect min(mod.json_bytes(), 64_001) == min(json.encode(mod).size, 64_001)
}

// Its JSON takes exactly that many bytes.
fn mod_of_size(bytes: Int) -> EnabledMod {
  starts: List<Text> = List.filled(bytes / 10 - 20, "m/start")
  mod = EnabledMod {
    mod: "m",
    version: "",
    libraries: Frozen.of(Map()),
    features: [Feature { name: "f", starts: Frozen.of(starts), needs: [] }],
    blocked: Map(),
    ungranted: [],
  }

  EnabledMod { ..mod, version: "1".repeat(bytes - json.encode(mod).size) }
}

test "a page takes mods for as long as it's small, and any first one" {
  first = each(300, 20_000, 60_000, 63_999, 64_000, 1_000_000)
  second = each(300, 3_998, 3_999, 43_998, 43_999, 1_000_000)
  var page = Enabled {}
  expect page.add_if_room(mod_of_size(first))
  expect page.add_if_room(mod_of_size(second)) == (first + second + 2 <= 64_000)
  expect page.is_large() == (first >= 64_000)
  expect page.is_large() or json.encode(page).size <= 64_030
}
