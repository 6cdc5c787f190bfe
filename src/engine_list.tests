fn pieces_of(page: Enabled) -> List<List<u8>> {
  var pieces = List<List<u8>>()
  page.write(piece => pieces.push(piece))
  pieces
}

test "a page is written as its JSON" (page: Enabled) {
  expect pieces_of(page).flat_map(piece => piece) == json.encode(page).bytes
}

test "a large page is written as its JSON too, and no piece is large" {
  names: List<Text> = List.filled_by(5_000, i => "name-{i}")
  libraries: Map<PackageName, Version> = Map.of(names, name => (name, "1"))
  feature = Feature { name: "idle", starts: Frozen.of(["large/idle"]), needs: [] }
  mod = EnabledMod {
    mod: "large",
    version: "1",
    libraries: Frozen.of(libraries),
    features: [Feature { ..feature, starts: Frozen.of(names) }] + List.filled(1_000, feature),
    blocked: Map.of(names, name => (name, Blocked { off: true, held_for: [], lacks: [:camera] })),
    ungranted: [:camera],
  }

  page = Enabled { mods: [mod, mod], next: "large" }
  pieces = pieces_of(page)
  expect pieces.flat_map(piece => piece) == json.encode(page).bytes
  expect pieces.all(piece => piece.size < 20_000)
}
