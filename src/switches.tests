fn feature(name: Text, needs: List<Ability>) -> Feature { Feature { name, starts: [], needs } }

test "a hold follows its feature through updates, for as long as that needs the ability" {
  first = [feature("menu", []), feature("photo", [:network])]
  second = [feature("menu", []), feature("photo", [:network, :camera, :screen])]
  third = [feature("photo", [:network, :camera]), feature("menu", [])]

  held = Switches().updated(first, second, [:screen, :network, :camera])
  expect not held.stops(0) and held.held_for(1) == [:camera, :screen]

  moved = held.updated(second, third, [])
  expect moved.held_for(0) == [:camera] and not moved.stops(1)
}

test "a feature that's dropped is forgotten, and is new if it returns" {
  features = [feature("photo", [:camera])]
  var switches = Switches()
  switches.switch_off(BitSet.of([0]))
  returned = switches.updated(features, [], [:camera]).updated([], features, [:camera])
  expect not returned.is_off(0) and returned.held_for(0) == [:camera]
}
