const voice = Feature { name: "voice", starts: ["chat/talk"], needs: [:network, :microphone] }

fn with_network() -> Install {
  var install = Install("1", [:network, :microphone])
  install.grant("1", :network, :for_good)
  install
}

test "a feature needs all of its abilities in the same session" {
  var install = Install("1", [:network, :microphone])
  install.grant("1", :network, :session("a"))
  install.grant("1", :microphone, :session("b"))
  expect not install.enables(voice, 0, each(none, "a", "b"))

  install.grant("1", :microphone, :session("a"))
  expect install.enables(voice, 0, "a") and not install.enables(voice, 0, "b")
}

test "a grant for a session narrows one for good, and ends with the session" {
  var install = with_network()
  install.grant("1", :network, :session("a"))
  expect install.allows(:network, "a") and not install.allows(:network, "b")

  install.end_session("a")
  expect install.grants.is_empty()
}

test "granting twice keeps one grant" {
  var install = Install("1", [:network])
  scope: Scope = each(:for_good, :session("a"))
  for _ in 0..2 { install.grant("1", :network, scope) }
  expect install.grants == [Grant { ability: :network, scope }]
}

test "only what the installed version asks for can be granted" {
  var install = with_network()
  expect install.grant("1", :camera, :for_good) fails :not_requested
  expect install.grant("2", :microphone, :for_good) fails :other_version
}

test "an ability that's dropped and comes back is asked for again" {
  offline = Feature { ..voice, needs: [:microphone] }
  var install = with_network()
  install.update("2", [:microphone], [voice], [offline])
  install.update("3", [:network, :microphone], [offline], [voice])
  expect not install.allows(:network, none)
}

test "an update remembers the grants that it drops, and no others" {
  var install = with_network()
  install.grant("1", :microphone, :session("a"))
  install.update("2", [:network], [voice], [])
  expect install.undo?.granted == [:network, :microphone]
  expect install.undo?.dropped
    == [Dropped { at: 1, grant: Grant { ability: :microphone, scope: :session("a") } }]
}

test "a withdrawal also covers the grants that the last update dropped" {
  var install = with_network()
  install.grant("1", :microphone, :for_good)
  install.update("2", [], [voice], [])
  install.withdraw(:network)
  expect not install.has_dropped(Grant { ability: :network, scope: :for_good })
  expect install.has_dropped(Grant { ability: :microphone, scope: :for_good })
}

fn Install.back_to_voice(self, open_sessions: [Text]) -> Install {
  @undone(@undo else panic("it was updated"), voice.needs, [], [voice], open_sessions)
}

test "an undo brings grants back in their order, unless their session has ended" {
  var earlier = Install("1", voice.needs)
  for id in ["a", "b"] {
    for ability in voice.needs { earlier.grant("1", ability, :session(id)) }
  }

  var install = copy earlier
  install.update("2", [each(voice.needs), :camera], [voice], [])
  install.grant("2", :camera, :for_good)
  expect install.back_to_voice(["a", "b"]) == earlier

  for ended in ["a", "b"] {
    install.end_session(ended)
    earlier.end_session(ended)
    undone = install.back_to_voice(if ended == "a" { ["b"] } else { [] })
    expect undone.grants.size == earlier.grants.size
    expect earlier.grants.all(grant => undone.grants.has(grant))
  }
}
