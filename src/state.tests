// These tests break each rule in `State.rules` on purpose. The routes never do, so nothing else
// would notice if a rule were weakened or removed.
import ./manifest { Version }
import ./tracing { AbilityRequest }

// A version of chat, which asks for the network.
fn release(version: Version) -> Release {
  Release {
    manifest: ModManifest { name: "chat", version, functions: Map(), features: Map() },
    trace: Trace {
      features: [],
      requests: [AbilityRequest { ability: :network, feature: "text", chain: [] }],
    },
  }
}

fn put_install(edit state: State, player: Str, install: Install) {
  state.installs.put((player, "chat"), Private(player, install))
}

fn put_session(edit state: State, player: Str) {
  state.sessions.put((player, "s"), Private(player, Session { started_at: Moment.epoch() }))
}

fn with_network(version: Text) -> Install {
  var install = Install(version, [:network])
  install.grant(version, :network, :for_good)
  install
}

fn sample_state() -> State {
  var state = State {}
  state.authors.put("audio", "ann")
  state.libraries.put(("audio", "1"), Library { functions: Map() })
  state.authors.put("chat", "ann")
  state.releases.put(("chat", "1"), release("1"))
  state.releases.put(("chat", "0"), release("0"))
  put_install(edit state, "bo", Install("0", [:network]))
  state
}

// Returns whether the rules let `user_id` make this edit to the sample.
fn is_allowed(user_id: Str, make_edit: fn(edit State)) -> Bool {
  before = sample_state()
  var after = copy before, tx = saved_state.fake_tx(user_id, Moment.epoch())
  make_edit(edit after)
  saved_state.run_rules(before, after, edit tx)
  tx.broken_rule is none
}

test "a published library never changes" {
  changed = Library { functions: Map.of_pairs([("record", [])]) }
  expect is_allowed("ann", state => state.libraries.put(("audio", "2"), changed))
  expect not is_allowed("ann", state => state.libraries.put(("audio", "1"), changed))
  expect not is_allowed("ann", state => state.libraries.remove(("audio", "1")))
}

test "a published mod never changes" {
  expect is_allowed("ann", state => state.releases.put(("chat", "2"), release("2")))
  expect not is_allowed("ann", state => state.releases.put(("chat", "1"), release("2")))
  expect not is_allowed("ann", state => state.releases.remove(("chat", "1")))
}

test "a name stays with whoever first published it" {
  expect is_allowed("bo", state => state.authors.put("net", "bo"))
  expect not is_allowed("bo", state => state.authors.put("net", "ann"))
  expect not is_allowed("bo", state => state.authors.put("audio", "bo"))
  expect not is_allowed("ann", state => state.authors.remove("audio"))
}

test "only a name's author publishes under it" {
  key: (Text, Text) = each(("audio", "2"), ("nobodys", "1"))
  expect not is_allowed("bo", state => state.libraries.put(key, Library { functions: Map() }))
  expect not is_allowed("bo", state => state.releases.put(key, release("2")))
}

test "players change only their own installs" {
  expect is_allowed("bo", state => state.installs.remove(("bo", "chat")))
  expect not is_allowed("ann", state => state.installs.remove(("bo", "chat")))
  expect not is_allowed("ann", state => put_install(edit state, "bo", with_network("0")))

  row = Private("bo", Install("1", [:network]))
  expect not is_allowed("ann", state => state.installs.put(("ann", "chat"), row))
}

test "players change only their own sessions" {
  expect is_allowed("bo", state => put_session(edit state, "bo"))
  expect not is_allowed("ann", state => put_session(edit state, "bo"))
}

test "authors change only their own quota" {
  expect is_allowed("bo", state => state.published_bytes.put("bo", 1))
  expect not is_allowed("ann", state => state.published_bytes.put("bo", 1))
}

test "an install or an update brings no grant with it" {
  expect is_allowed("bo", state => put_install(edit state, "bo", with_network("0")))
  expect not is_allowed("bo", state => put_install(edit state, "bo", with_network("1")))
  expect not is_allowed("cy", state => put_install(edit state, "cy", with_network("1")))
}

test "an install asks for just what its version does" {
  version = each("0", "1")
  expect is_allowed("bo", state => put_install(edit state, "bo", Install(version, [:network])))
  expect not is_allowed("bo", state => put_install(edit state, "bo", Install(version, [:camera])))
  expect not is_allowed("bo", state => put_install(edit state, "bo", Install("9", [])))
}

test "a removed member's installs and sessions are deleted, and nobody else's are" {
  var state = sample_state(), tx = saved_state.fake_tx("ann", Moment.epoch())
  put_install(edit state, "ann", with_network("1"))
  for player in ["ann", "bo"] { put_session(edit state, player) }
  state.remove_member(edit tx, "ann")
  expect state.sessions.all().keys() == [("bo", "s")]
  expect state.installs.all().keys() == [("bo", "chat")] and state.releases.size() == 2
}
