// test/largest.py reaches each of these limits through the built server.
import server/private_rows { Private }
import ./permissions { Install }

expect weigh_library(Library { functions: Map() }) == 4_096

expect weigh_library(Library { functions: Map.of_pairs([("a", List.filled(10_000, "a"))]) })
  == 654_161

test "an author's quota can be filled but not passed, and is theirs alone" {
  var state = State()
  charge(edit state, "ann", (256 << 20) - 4_096)
  expect charge(edit state, "ann", 4_097) fails error.Error { status: 409, .. }
  charge(edit state, "ann", 4_096)
  expect charge(edit state, "ann", 1) fails error.Error { status: 409, .. }
  charge(edit state, "bo", 4_096)
}

test "a player may install 1,000 mods" {
  var state = State()
  for i in 0..1_000 {
    check_room_to_install(state, "ann")
    state.installs.put(("ann", "{i}"), Private("ann", Install("1", [])))
  }

  expect check_room_to_install(state, "ann") fails error.Error { status: 409, .. }
  check_room_to_install(state, "bo")
}
