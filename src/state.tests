// These tests break each rule in `State.rules` on purpose. The routes never do, so nothing else
// would notice if a rule were weakened or removed.
import ./manifest { Version }
import ./tracing { AbilityRequest }

with settings.Given = settings.give(CatalogLimit { bytes: 1 << 20 })

// A version of chat, which asks for the network.
fn release(version: Version) -> Release {
  Release {
    manifest: ModManifest { name: "chat", version, functions: Map(), features: Map() },
    trace: Trace {
      features: [],
      requests: [AbilityRequest { ability: :network, feature: "text", chain: [] }],
    },
  }
}

fn put_install(edit state: State, player: Str, install: Install) {
  state.installs.put((player, "chat"), Private(player, install))
}

// Saves the install as a route does that was asked for its last grant.
fn put_granted(edit state: State, player: Str, install: Install) {
  grant = install.grants.last() else panic("it has a grant")
  state.record_consent(player, Consent { mod: "chat", version: install.version, grant })
  put_install(edit state, player, install)
}

fn put_session(edit state: State, player: Str, id: Str) {
  state.sessions.put((player, id), Private(player, Session { started_at: Moment.epoch() }))
}

fn with_network(version: Text) -> Install {
  var install = Install(version, [:network])
  install.grant(version, :network, :for_good)
  install
}

fn sample_state() -> State {
  var state = State {}
  state.authors.put("audio", "ann")
  state.libraries.put(("audio", "1"), Library { functions: Map() })
  state.authors.put("chat", "ann")
  state.releases.put(("chat", "1"), release("1"))
  state.releases.put(("chat", "0"), release("0"))
  put_install(edit state, "bo", Install("0", [:network]))
  for player in ["ann", "bo"] { put_session(edit state, player, "{player}'s") }
  state
}

fn rule_broken_in(before: State, user_id: Str, make_edit: fn(edit State)) -> Text? {
  var after = copy before, tx = saved_state.fake_tx(user_id, Moment.epoch())
  make_edit(edit after)
  saved_state.run_rules(before, after, edit tx)
  tx.broken_rule.map(rule => "{rule.text()}")
}

fn rule_broken_by(user_id: Str, make_edit: fn(edit State)) -> Text? {
  rule_broken_in(sample_state(), user_id, make_edit)
}

// Returns whether the rules let `user_id` make this edit to the sample.
fn is_allowed(user_id: Str, make_edit: fn(edit State)) -> Bool {
  rule_broken_by(user_id, make_edit) is none
}

test "a published library never changes" {
  changed = Library { functions: Map.of_pairs([("record", [])]) }
  expect is_allowed("ann", state => state.libraries.put(("audio", "2"), changed))
  expect not is_allowed("ann", state => state.libraries.put(("audio", "1"), changed))
  expect not is_allowed("ann", state => state.libraries.remove(("audio", "1")))
}

test "a published mod never changes" {
  expect is_allowed("ann", state => state.releases.put(("chat", "2"), release("2")))
  expect rule_broken_by("ann", state => state.releases.put(("chat", "1"), release("2")))
    == "a published version never changes"
  expect not is_allowed("ann", state => state.releases.remove(("chat", "1")))
}

test "a name stays with whoever first published it" {
  expect is_allowed("bo", state => state.authors.put("net", "bo"))
  expect not is_allowed("bo", state => state.authors.put("net", "ann"))
  expect not is_allowed("bo", state => state.authors.put("audio", "bo"))
  expect not is_allowed("ann", state => state.authors.remove("audio"))
}

test "only a name's author publishes under it" {
  key: (Text, Text) = each(("audio", "2"), ("nobodys", "1"))
  expect not is_allowed("bo", state => state.libraries.put(key, Library { functions: Map() }))
  expect rule_broken_by("bo", state => state.releases.put(key, release("2")))
    == "only a name's author publishes under it"
}

test "a mod is saved under its own name and version" {
  key: (Text, Text) = each(("audio", "2"), ("chat", "3"))
  expect rule_broken_by("ann", state => state.releases.put(key, release("2")))
    == "a mod is saved under its own name and version"
}

test "a library or a mod may fill the catalog, but not pass its limit" {
  (is_mod, spare) = (each(false, true), each(0, -1))

  // The sample's three versions and the new one weigh 4,096 bytes each.
  with settings.Given = settings.give(CatalogLimit { bytes: 4 * 4_096 + spare }) {
    broken = rule_broken_by("ann", state => if is_mod {
      state.releases.put(("chat", "2"), release("2"))
    } else {
      state.libraries.put(("audio", "2"), Library { functions: Map() })
    })

    expect broken
      == if spare == 0 { none } else { "publishing never takes the catalog over its limit" }
  }
}

test "a catalog that's over its limit stops no other change" {
  with settings.Given = settings.give(CatalogLimit { bytes: 0 }) {
    expect is_allowed("bo", state => put_session(edit state, "bo", "new"))
    expect is_allowed("bo", state => put_granted(edit state, "bo", with_network("0")))
  }
}

test "players change only their own installs" {
  expect is_allowed("bo", state => state.installs.remove(("bo", "chat")))
  expect not is_allowed("ann", state => state.installs.remove(("bo", "chat")))
  expect not is_allowed("ann", state => put_install(edit state, "bo", with_network("0")))

  row = Private("bo", Install("1", [:network]))
  expect not is_allowed("ann", state => state.installs.put(("ann", "chat"), row))
}

test "players change only their own sessions" {
  expect is_allowed("bo", state => put_session(edit state, "bo", "new"))
  expect not is_allowed("ann", state => put_session(edit state, "bo", "new"))
}

test "authors change only their own quota" {
  expect is_allowed("bo", state => state.published_bytes.put("bo", 1))
  expect not is_allowed("ann", state => state.published_bytes.put("bo", 1))
}

const requests_first = "a version's requests come before its grants"

test "an install or an update brings no grant with it" {
  expect is_allowed("bo", state => put_granted(edit state, "bo", with_network("0")))
  expect rule_broken_by("bo", state => put_granted(edit state, "bo", with_network("1")))
    == requests_first
  expect not is_allowed("cy", state => put_granted(edit state, "cy", with_network("1")))
}

// What Bo's install of version 0 becomes if he installs that version.
fn moved_to(version: Text, requested: [Ability]) -> Install {
  if version == "0" { return Install(version, requested) }
  var install = Install("0", [:network])
  install.update(version, requested, Move { from: [], to: [] })
  install
}

test "an install asks for just what its version does" {
  version = each("0", "1")
  expect is_allowed("bo", state => put_install(edit state, "bo", moved_to(version, [:network])))
  for wrong in [moved_to(version, [:camera]), moved_to("9", [])] {
    expect rule_broken_by("bo", state => put_install(edit state, "bo", wrong)) == requests_first
  }
}

fn for_session(id: Text) -> Install {
  var install = Install("0", [:network])
  install.grant("0", :network, :session(id))
  install
}

const no_consent = "a grant is only added with the player's consent"
const network = Grant { ability: :network, scope: :for_good }

test "a change that keeps the version can't add a grant unasked" {
  install = each(with_network("0"), for_session("bo's"))
  expect rule_broken_by("bo", state => put_install(edit state, "bo", install)) == no_consent
}

test "consent is for one mod, version, ability and scope" {
  consent = each(
    Consent { mod: "twin", version: "0", grant: network },
    Consent { mod: "chat", version: "1", grant: network },
    Consent { mod: "chat", version: "0", grant: Grant { ..network, ability: :camera } },
    Consent { mod: "chat", version: "0", grant: Grant { ..network, scope: :session("bo's") } },
  )

  broken = rule_broken_by("bo", state => {
    state.record_consent("bo", consent)
    put_install(edit state, "bo", with_network("0"))
  })

  expect broken == no_consent
}

test "an earlier consent can't bring a withdrawn grant back, but a new one can" {
  var before = sample_state()
  before.record_consent("bo", Consent { mod: "chat", version: "0", grant: network })
  install = with_network("0")
  expect rule_broken_in(before, "bo", state => put_install(edit state, "bo", install)) == no_consent
  expect rule_broken_in(before, "bo", state => put_granted(edit state, "bo", install)) is none
}

test "nobody consents for another player" {
  consent = Consent { mod: "chat", version: "0", grant: network }
  expect not is_allowed("ann", state => state.record_consent("bo", consent))
}

test "a grant is only given for one of the player's own open sessions" {
  (id, is_open) = each(("bo's", true), ("ann's", false), ("ended", false))
  broken = rule_broken_by("bo", state => put_granted(edit state, "bo", for_session(id)))
  expect broken == if is_open { none } else { "a grant is only given for an open session" }
}

test "a session can't end and leave a grant behind, in any mod" {
  var before = sample_state()
  before.installs.put(("bo", each("art", "chat", "zoo")), Private("bo", for_session("bo's")))
  expect rule_broken_in(before, "bo", state => state.sessions.remove(("bo", "bo's")))
    == "a session's grants end with it"
  expect is_allowed("bo", state => state.sessions.remove(("bo", "bo's")))
}

fn text() -> Feature {
  Feature { name: "text", starts: Frozen.of([]), needs: [:network] }
}

fn sync() -> Feature {
  Feature { name: "sync", starts: Frozen.of([]), needs: [:network] }
}

const first_feature = SwitchOn { mod: "chat", version: "3", features: BitSet.of([0]) }

// Bo has the install. Chat's version 3 has the feature text, and version 4 has sync and text.
// Version 5 has no features, and asks for nothing.
fn state_with(install: Install) -> State {
  var state = sample_state()
  versions: List<(Version, List<Feature>)> = [("3", [text()]), ("4", [sync(), text()])]
  for (version, features) in versions {
    var row = release(version)
    row.trace.features = features
    state.releases.put(("chat", version), row)
  }

  var idle = release("5")
  idle.trace.requests = []
  state.releases.put(("chat", "5"), idle)
  put_install(edit state, "bo", install)
  state
}

// Version 3, with the network granted, and text either held or off.
fn stopped(is_held: Bool) -> Install {
  var install = with_network("3")
  if is_held {
    install = with_network("0")
    install.update("3", [:network], Move { from: [], to: [text()] })
  } else {
    install.switch_off(BitSet.of([0]))
  }

  install
}

fn rule_broken_by_switching_on(before: State, asked: SwitchOn?) -> Text? {
  rule_broken_in(before, "bo", state => {
    if asked is some(switch_on) { state.record_switch_on("bo", switch_on) }
    row = before.installs.get(("bo", "chat")) else panic("Bo has it")
    var install = copy (row.read(private_rows.read_as("bo")) else panic("it's his"))
    install.switch_on(BitSet.of([0]))
    put_install(edit state, "bo", install)
  })
}

const stays_stopped = "what's off or held stays so until the player switches it on"

test "a feature is only switched on if it was asked for, in that mod and version" {
  before = state_with(stopped(is_held: each(false, true)))
  expect rule_broken_by_switching_on(before, first_feature) is none

  others: List<SwitchOn?> = [
    none,
    SwitchOn { ..first_feature, mod: "twin" },
    SwitchOn { ..first_feature, version: "4" },
    SwitchOn { ..first_feature, features: BitSet.of([1]) },
  ]

  for asked in others {
    expect rule_broken_by_switching_on(before, asked) == stays_stopped
  }
}

test "an earlier request can't switch a feature on again, but a new one can" {
  var before = state_with(stopped(is_held: each(false, true)))
  before.record_switch_on("bo", first_feature)
  expect rule_broken_by_switching_on(before, none) == stays_stopped
  expect rule_broken_by_switching_on(before, first_feature) is none
}

test "nobody asks to switch on another player's features" {
  expect not is_allowed("ann", state => state.record_switch_on("bo", first_feature))
}

test "an update can't lose a switch or a hold, or leave a new hold out" {
  earlier = stopped(is_held: each(false, true))
  var right = copy earlier
  right.update("4", [:network], Move { from: [text()], to: [sync(), text()] })
  expect rule_broken_in(state_with(earlier), "bo", state => put_install(edit state, "bo", right))
    is none

  var wrong = copy right
  wrong.switch_on(BitSet.of([each(0, 1)]))
  expect rule_broken_in(state_with(earlier), "bo", state => put_install(edit state, "bo", wrong))
    == "an update keeps the switches, and holds what gains a granted ability"
}

fn rule_broken_between(earlier: Install, install: Install) -> Text? {
  rule_broken_in(state_with(earlier), "bo", state => put_install(edit state, "bo", install))
}

// An install of version 3, after an update to version 5.
fn emptied(take install: Install) -> Install {
  install.update("5", [], Move { from: [text()], to: [] })
  install
}

const true_undo = "an install remembers its last update truly"

test "an update remembers just the install that it replaced" {
  earlier = with_network("3")
  expect rule_broken_between(earlier, emptied(earlier)) is none
  expect rule_broken_between(earlier, Install("5", [])) == true_undo
  for other in [Install("3", [:network]), stopped(is_held: false), with_network("0")] {
    expect rule_broken_between(earlier, emptied(other)) == true_undo
  }
}

test "a first install has nothing to undo" {
  (before, install) = (state_with(with_network("3")), emptied(with_network("3")))
  expect rule_broken_in(before, "cy", state => put_install(edit state, "cy", install)) == true_undo
}

test "between updates, an undo can only lose grants" {
  updated = emptied(with_network("3"))
  var withdrawn = copy updated
  withdrawn.withdraw(:network)
  expect rule_broken_between(updated, withdrawn) is none
  expect rule_broken_between(withdrawn, updated) == true_undo
  for other in [Install("5", []), emptied(stopped(is_held: false)), emptied(with_network("0"))] {
    expect rule_broken_between(updated, other) == true_undo
  }
}

test "an undo forgets an ability's consent just when a change allows more of it" {
  var updated = Install("3", [:network])
  updated.grant("3", :network, :session("bo's"))
  updated.update("4", [:network], Move { from: [text()], to: [sync(), text()] })
  var widened = copy updated
  widened.grant("4", :network, :for_good)
  before = state_with(updated)
  expect rule_broken_in(before, "bo", state => put_granted(edit state, "bo", widened)) is none

  // This has the same grant, but had it before the update.
  var unnoticed = with_network("3")
  unnoticed.update("4", [:network], Move { from: [text()], to: [sync(), text()] })
  expect rule_broken_in(before, "bo", state => put_granted(edit state, "bo", unnoticed))
    == true_undo
  expect rule_broken_between(unnoticed, widened) == true_undo
  expect rule_broken_between(widened, unnoticed) == true_undo
}

test "an undo brings back just the grants that the update dropped" {
  updated = emptied(with_network("3"))
  expect rule_broken_between(updated, with_network("3")) is none

  var withdrawn = copy updated
  withdrawn.withdraw(:network)
  for earlier in [withdrawn, emptied(Install("3", [:network])), emptied(with_network("0"))] {
    expect rule_broken_between(earlier, with_network("3")) == requests_first
  }
}

test "an undo can't bring back the grant of a session that has ended" {
  (id, is_open) = each(("bo's", true), ("ended", false))
  var install = Install("3", [:network])
  install.grant("3", :network, :session(id))
  expect rule_broken_between(emptied(install), install)
    == if is_open { none } else { "a grant is only given for an open session" }
}

test "an undo can't lose a switch or a hold" {
  updated = emptied(stopped(is_held: each(false, true)))
  undo = updated.undo else panic("it was updated")
  right = updated.undone(undo, [:network], Move { from: [], to: [text()] }, [])
  expect rule_broken_between(updated, right) is none
  expect rule_broken_between(updated, with_network("3"))
    == "an undo restores the switches, and holds what gets an ability back without consent"
}

test "a removed member's installs and sessions are deleted, and nobody else's are" {
  var state = sample_state(), tx = saved_state.fake_tx("ann", Moment.epoch())
  put_granted(edit state, "ann", with_network("1"))
  state.record_switch_on("ann", first_feature)
  state.remove_member(edit tx, "ann")
  expect state.consents.size() == 0 and state.switch_ons.size() == 0
  expect state.sessions.all().keys() == [("bo", "bo's")]
  expect state.installs.all().keys() == [("bo", "chat")] and state.releases.size() == 2
}
