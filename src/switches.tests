fn feature(name: Text, needs: List<Ability>) -> Feature {
  Feature { name, starts: Frozen.of([]), needs }
}

test "a hold follows its feature through updates, for as long as that needs the ability" {
  first = [feature("menu", []), feature("photo", [:network])]
  second = [feature("menu", []), feature("photo", [:network, :camera, :screen])]
  third = [feature("photo", [:network, :camera]), feature("menu", [])]

  held = Switches().updated(Move { from: first, to: second }, [:screen, :network, :camera])
  expect not held.stops(0) and held.held_for(1) == [:camera, :screen]

  moved = held.updated(Move { from: second, to: third }, [])
  expect moved.held_for(0) == [:camera] and not moved.stops(1)
}

test "a feature that's dropped is forgotten, and is new if it returns" {
  features = [feature("photo", [:camera])]
  var switches = Switches()
  switches.switch_off(BitSet.of([0]))
  dropping = Move { from: features, to: [] }
  returned = switches.updated(dropping, [:camera]).updated(dropping.reversed(), [:camera])
  expect not returned.is_off(0) and returned.held_for(0) == [:camera]
}

test "an undo puts back the switches and holds that the update forgot, and drops its own" {
  features = [feature("menu", []), feature("photo", [:camera, :screen]), feature("map", [:screen])]
  photo = [feature("photo", [:network, :camera])]
  update = Move { from: features, to: photo }
  granted: List<Ability> = [:network, :camera, :screen]
  var before = Switches().updated(Move { from: [], to: features }, granted)
  before.switch_off(BitSet.of([0, 1]))

  undo = Undo { version: "1", switches: before, agreed: granted, dropped: [] }
  var switches = before.updated(update, granted)
  undone = switches.undone(undo, update.reversed(), granted)
  for at in 0..3 {
    expect undone.is_off(at) == before.is_off(at) and undone.held_for(at) == before.held_for(at)
  }

  // The player wasn't shown the screen when they switched photo on.
  switches.switch_on(BitSet.of([0]))
  reviewed = switches.undone(undo, update.reversed(), [])
  expect reviewed.is_off(0) and not reviewed.is_off(1) and reviewed.held_for(1) == [:screen]
}

test "an undo holds a feature for a new grant only if it gains that ability" {
  features = [feature("photo", [:camera]), feature("scan", [:camera, :screen])]
  undo = Undo { version: "1", switches: Switches(), agreed: [], dropped: [] }
  undone = Switches().undone(undo, Move { from: features[..1], to: features }, [:camera])
  expect not undone.stops(0) and undone.held_for(1) == [:camera]
}
