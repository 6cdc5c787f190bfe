// Compares the server's replies with a plain model, on generated manifests and steps. The model is
// written from the spec and the README, and calls none of the server's code.
import json { Json }
import random { Rng }
import server/scenarios { Reply, TestClient, kill, start }
import ./helpers { new_session, refusal, sign_up }
import ./main { with_server }

with scenarios

// There are few of everything, so that random calls make circles and random steps overlap. Packages
// have the same names for their versions, functions and features, so a mix-up finds the wrong one
// and isn't just refused.
const mods: List<Text> = ["blue", "red"]
const libraries: List<Text> = ["left", "right"]
const abilities: List<Text> = ["network", "microphone", "camera"]
const feature_names: List<Text> = ["one", "two", "three", "Zero"]

type Side = Int where 0 <= it < 2    // a player or a mod
type Choice = Int where 0 <= it < 3  // a version, an ability or one of a player's sessions
type Calls = List<(Text, Text)>      // by the functions' full names

fn functions_of(package: Text) -> List<Text> {
  names: List<Text> = if package == "engine" {
    abilities
  } else if mods.has(package) {
    ["a", "b", "c"]
  } else {
    ["a", "b"]
  }

  names.map(name => "{package}/{name}")
}

// ## Manifests

// One version of a mod. `calls` has its own, and those of the library versions in `pins`.
type Mod { name: Text, pins: Map<Text, Text>, features: Map<Text, List<Text>>, calls: Calls }

fn Mod.is_sound(self) -> Bool {
  known = (@pins.keys() + [@name, "engine"]).flat_map(package => functions_of(package))
  @calls.all(((_, callee)) => known.has(callee))
}

// The fewest calls that lead from one of the feature's starts to the ability.
fn Mod.distance(self, feature: Text, ability: Text) -> Int? {
  var reached = @features[feature].map(start => "{@name}/{start}")
  for distance in 0..=@calls.size {
    if reached.has("engine/{ability}") { return distance }
    reached = @calls.filter(call => reached.has(call.0)).map(call => call.1)
  }

  none
}

fn Mod.needs(self, feature: Text) -> List<Text> {
  abilities.filter(ability => @distance(feature, ability) is not none)
}

fn Mod.check_chain(self, chain: [Text], feature: Text, ability: Text) {
  expect @features[feature].any(start => chain[0] == "{@name}/{start}")
  for i in 1..chain.size { expect @calls.has((chain[i - 1], chain[i])) }
  expect chain.last() == "engine/{ability}"
  expect @distance(feature, ability) == chain.size - 1
}

// What the model keeps of a published version, which is what each of its features needs.
type Needs = Map<Text, List<Text>>

fn is_requested(needs: Needs, ability: Text) -> Bool { needs.any((_, each) => each.has(ability)) }

fn manifest_of(package: Text, version: Int, calls: Calls) -> json.Writer {
  functions = Map.of(functions_of(package), function => {
    callees = calls.filter(call => call.0 == function).map(call => call.1)
    short_names = callees.map(callee => Text(callee.trim_prefix("{package}/")))
    (Text(function.trim_prefix("{package}/")), short_names)
  })

  json.object().put("name", package).put("version", "{version}").put("functions", functions)
}

fn random_calls(edit rng: Rng, package: Text, callable: [Text], count: Int) -> Calls {
  callers = functions_of(package)
  callees = callable.flat_map(name => functions_of(name))
  List.filled_by(count, _ => (callers[rng.below(callers.size)], callees[rng.below(callees.size)]))
}

// Returns each version's calls. Version 0 suits any mod, and the others may call back into one.
fn publish_library(edit rng: Rng, author: TestClient, name: Text) -> List<Calls> {
  List.filled_by(3, version => {
    var callable = libraries + ["engine"]
    if version > 0 and rng.below(2) == 0 { callable.push(mods[rng.below(2)]) }
    calls = random_calls(edit rng, name, callable, 1 + rng.below(5))
    expect author.post("/libraries", manifest_of(name, version, calls).finish()).status() == 201
    calls
  })
}

// The mod may leave out a library, or choose a version that calls the other mod. It has most of the
// features, in any order.
fn random_mod(edit rng: Rng, name: Text, library_calls: Map<Text, List<Calls>>) -> Mod {
  var calls = random_calls(edit rng, name, libraries + [name, "engine"], 2 + rng.below(7))
  var pins = Map<Text, Text>()
  for library, versions in library_calls {
    if rng.below(8) == 0 { continue }
    version = rng.below(3)
    pins[library] = "{version}"
    calls += versions[version]
  }

  starts: List<List<Text>> = [["a"], ["b"], ["c"], ["b", "c"], ["c", "a"]]
  var names = feature_names.filter(_ => rng.below(5) > 0)
  rng.shuffle(edit names)
  features = Map.of(names, feature => (feature, starts[rng.below(starts.size)]))
  Mod { name, pins, features, calls }
}

data ShownFeature is Json { name: Text, starts: List<Text>, needs: List<Text> }

data ShownRequest is Json {
  ability: Text,
  needed_by: List<Text>,
  chain_feature: Text,
  chain: List<Text>,
}

data ShownMod is Json { features: List<ShownFeature>, requests: List<ShownRequest> }

// `shown` is the reply, which has to be the same wherever this version is shown again.
type Published { needs: Needs, pins: Map<Text, Text>, shown: Text }

// Returns none if the mod is rightly refused.
fn publish_mod(author: TestClient, version: Int, mod: Mod) -> Published? {
  manifest = manifest_of(mod.name, version, mod.calls)
    .put("libraries", mod.pins)
    .put("features", mod.features)
  reply = author.post("/mods", manifest.finish())
  if not mod.is_sound() {
    expect refusal(reply) == "422 unknown_function"
    return none
  }

  ShownMod { features, requests } = json.decode<ShownMod>(reply.body)
  needs = Map.of(mod.features.keys(), name => (name, mod.needs(name)))
  expect features == mod.features.map((name, starts) => {
    ShownFeature { name, starts: starts.map(start => "{mod.name}/{start}"), needs: needs[name] }
  })

  expect requests.map(it => it.ability) == abilities.filter(ability => is_requested(needs, ability))
  for ShownRequest { ability, needed_by, chain_feature, chain } in requests {
    expect needed_by == needs.keys().filter(name => needs[name].has(ability))
    mod.check_chain(chain, chain_feature, ability)
    expect needs.keys().filter_map(name => mod.distance(name, ability)).min() == chain.size - 1
  }

  for feature in feature_names {
    for ability in abilities {
      shown = author.get("/mods/{mod.name}/{version}/chain?feature={feature}&ability={ability}")
      if needs.has(feature) and needs[feature].has(ability) {
        mod.check_chain(json.decode<List<Text>>(shown.json_at("chain")), feature, ability)
      } else {
        expect shown.status() == 404
      }
    }
  }

  Published { needs, pins: mod.pins, shown: reply.body }
}

// Returns the three versions of each mod.
fn publish_all(edit rng: Rng, author: TestClient) -> List<List<Published>> {
  library_calls = Map.of(libraries, name => (name, publish_library(edit rng, author, name)))
  mods.map(name => {
    var versions = List<Published>()
    while versions.size < 3 {
      mod = random_mod(edit rng, name, library_calls)
      if publish_mod(author, versions.size, mod) is some(published) { versions.push(published) }
    }

    versions
  })
}

// ## Players

type Step =
  | install(version: Choice)
  | undo(is_stale: Bool)
  | update_and_undo(version: Choice)
  | uninstall
  | grant(ability: Choice, session: Choice?)
  | grant_all(session: Choice?)
  | stale_grant(ability: Choice)
  | withdraw(ability: Choice)
  | switch_off(names: List<Text>)
  | switch_on(names: List<Text>, is_stale: Bool)
  | restart_game(session: Choice)
  | crash

// `granted` has abilities, each with its session, or none if it's for good. `held` has
// features, each with an ability.
type Installed {
  version: Choice,
  granted: List<(Text, Choice?)> = [],
  off: Set<Text> = Set(),
  held: Set<(Text, Text)> = Set(),
}

fn Installed.held_for(self, name: Text) -> List<Text> {
  abilities.filter(ability => @held.has((name, ability)))
}

fn Installed.update(edit self, version: Choice, needed: Needs, needs: Needs) {
  for name, each in needs {
    for ability in each {
      is_gained = not needed.has(name) or not needed[name].has(ability)
      if is_gained and @granted.any(it => it.0 == ability) { @held.add((name, ability)) }
    }
  }

  @held.retain(((name, ability)) => needs.has(name) and needs[name].has(ability))
  @off.retain(name => needs.has(name))
  @granted.retain(it => is_requested(needs, it.0))
  @version = version
}

// An install as it was before its last update. `dropped` has the grants that an undo may bring
// back, and `widened` the abilities of which a later grant allowed more than was allowed then.
type Past { install: Installed, dropped: List<(Text, Choice?)>, widened: Set<Text> = Set() }

fn Installed.has_grant(self, ability: Text) -> Bool { @granted.any(it => it.0 == ability) }

// `needed` is for the installed version, and `needs` for the one that comes back.
fn Installed.undone(self, past: Past, needed: Needs, needs: Needs) -> Installed {
  before = past.install
  var undone = Installed {
    version: before.version,
    granted: @granted.filter(it => is_requested(needs, it.0)) + past.dropped,
  }

  for name, each in needs {
    is_off = if needed.has(name) { @off.has(name) } else { before.off.has(name) }
    if is_off { undone.off.add(name) }
    for ability in each {
      is_doubtful = past.widened.has(ability) or (before.off.has(name) and not is_off)
      is_held = if needed.has(name) and needed[name].has(ability) {
        @held.has((name, ability))
      } else {
        before.held.has((name, ability)) or (undone.has_grant(ability) and is_doubtful)
      }

      if is_held { undone.held.add((name, ability)) }
    }
  }

  undone
}

fn Installed.allows(self, ability: Text, session: Choice?) -> Bool {
  @granted.has((ability, none)) or @granted.has((ability, session))
}

fn Installed.enabled(self, needs: Needs, session: Choice?) -> List<Text> {
  needs.keys().filter(name => {
    is_granted = needs[name].all(ability => @allows(ability, session))
    is_granted and @held_for(name).is_empty() and not @off.has(name)
  })
}

// A real player, and the model of their mods.
type Player {
  client: TestClient,
  sessions: List<Text>,
  published: List<List<Published>>,
  installs: List<Installed?> = [none, none],
  pasts: List<Past?> = [none, none],
}

fn version_body(version: Int) -> Text { json.object().put("version", "{version}").finish() }

fn Player.grant(edit self, mod: Side, ability: Text, session: Choice?) {
  path = if session is some(at) {
    "/sessions/{@sessions[at]}/grants/{mods[mod]}/{ability}"
  } else {
    "/installs/{mods[mod]}/grants/{ability}"
  }

  status = @client.put(path, version_body(@installs[mod]?.version else 0)).status()
  edit install = @installs[mod] else {
    expect status == 404
    return
  }

  if not is_requested(@published[mod][install.version].needs, ability) {
    expect status == 409
    return
  }

  expect status == 200
  if not install.allows(ability, session) and edit @pasts[mod] is some(past) {
    past.widened.add(ability)
  }

  install.granted.retain(it => it.0 != ability or (it.1 is not none and session is not none))
  install.granted.push_unique((ability, session))
}

const everywhere: List<Choice?> = [none, 0, 1, 2]

fn Player.report_path(self, session: Choice?) -> Text {
  if session is some(at) { "in_open_sessions.{@sessions[at]}" } else { "in_new_sessions" }
}

fn Player.withdraw(edit self, mod: Side, ability: Text) {
  previewed = @client.get("/installs/{mods[mod]}/grants/{ability}/withdrawal")
  reply = @client.delete("/installs/{mods[mod]}/grants/{ability}")
  expect reply.body == previewed.body
  earlier = @installs[mod] else {
    expect reply.status() == 404
    return
  }

  var install = copy earlier
  install.granted.retain(it => it.0 != ability)
  @installs[mod] = install
  if edit @pasts[mod] is some(past) { past.dropped.retain(it => it.0 != ability) }

  needs = @published[mod][install.version].needs
  for session in everywhere {
    (was_on, is_on) = (earlier.enabled(needs, session), install.enabled(needs, session))
    expected = json.object()
      .put("surviving", is_on)
      .put("stopping", was_on.filter(name => not is_on.has(name)))
      .put("already_off", needs.keys().filter(name => not was_on.has(name)))
    expect reply.json_at(@report_path(session)) == expected.finish()
  }
}

// `seen` is the version that's sent, or none to switch the features off.
fn Player.switch(edit self, mod: Side, names: List<Text>, seen: Int?) {
  body = json.object().put("features", names)
  reply = if seen is some(version) {
    @client.post("/installs/{mods[mod]}/on", body.put("version", "{version}").finish())
  } else {
    @client.post("/installs/{mods[mod]}/off", body.finish())
  }

  edit install = @installs[mod] else {
    expect refusal(reply) == "404 not_found"
    return
  }

  needs = @published[mod][install.version].needs
  if seen is some(version) and version != install.version {
    expect refusal(reply) == "409 other_version"
  } else if names.any(name => not needs.has(name)) {
    expect refusal(reply) == "404 unknown_feature"
  } else {
    if seen is none {
      install.off.extend(names)
    } else {
      install.off.retain(name => not names.has(name))
      install.held.retain(it => not names.has(it.0))
    }

    @check_grants_in(reply, install, needs)
  }
}

data ShownChange is Json { change: Text, gains: List<Text>, loses: List<Text> }

fn expected_changes(needed: Needs, needs: Needs) -> Map<Text, ShownChange> {
  Map.of(feature_names.sorted().filter(name => needed.get(name) != needs.get(name)), name => {
    (before, after) = (needed.get(name) else [], needs.get(name) else [])
    (
      name,
      ShownChange {
        change: if not needed.has(name) {
          "added"
        } else if needs.has(name) {
          "changed"
        } else {
          "removed"
        },
        gains: after.filter(ability => not before.has(ability)),
        loses: before.filter(ability => not after.has(ability)),
      },
    )
  })
}

// Previews the version, and then installs it.
fn Player.install(edit self, mod: Side, version: Choice) {
  previewed = @client.get("/installs/{mods[mod]}/update?version={version}")
  reply = @client.put("/installs/{mods[mod]}", version_body(version))
  Published { needs, shown, .. } = @published[mod][version]
  expect reply.json_at("mod") == shown
  earlier = @installs[mod] else {
    expect previewed.status() == 404
    @installs[mod] = Installed { version }
    return
  }

  var install = copy earlier
  needed = @published[mod][earlier.version].needs
  install.update(version, needed, needs)
  @installs[mod] = install
  if version != earlier.version {
    dropped = earlier.granted.filter(it => not install.granted.has(it))
    @pasts[mod] = Past { install: earlier, dropped }
  }

  @check_install_in(reply, mod)

  expect previewed.text_at("from") == "{earlier.version}" and previewed.text_at("to") == "{version}"
  expect previewed.json_at("changes") == json.encode(expected_changes(needed, needs))
  expect previewed.json_at("after") == reply.body
  for session in everywhere {
    was_on = earlier.enabled(needed, session).sorted()
    is_on = install.enabled(needs, session).sorted()
    expected = json.object()
      .put("surviving", was_on.filter(name => is_on.has(name)))
      .put("stopping", was_on.filter(name => not is_on.has(name)))
      .put("starting", is_on.filter(name => not was_on.has(name)))
    expect previewed.json_at(@report_path(session)) == expected.finish()
  }
}

fn Player.undo(edit self, mod: Side, is_stale: Bool) {
  version = @installs[mod]?.version else 0
  seen = version_body(if is_stale { (version + 1) % 3 } else { version })
  reply = @client.post("/installs/{mods[mod]}/undo", seen)
  install = @installs[mod] else {
    expect refusal(reply) == "404 not_found"
    return
  }

  if is_stale {
    expect refusal(reply) == "409 other_version"
  } else if @pasts[mod].take() is some(past) {
    versions = @published[mod]
    @installs[mod] =
      install.undone(past, versions[version].needs, versions[past.install.version].needs)
    @check_install_in(reply, mod)
  } else {
    expect refusal(reply) == "409 nothing_to_undo"
  }
}

// This compares the server with itself, so it doesn't rest on the model's undo.
fn Player.update_and_undo(edit self, mod: Side, version: Choice) {
  if (@installs[mod]?.version else version) == version { return }
  before = @client.get("/installs/{mods[mod]}")
  @install(mod, version)
  @undo(mod, is_stale: false)
  after = @client.get("/installs/{mods[mod]}")
  for field in ["mod", "grants", "ungranted", "off", "held"] {
    expect after.json_at(field) == before.json_at(field)
  }
}

fn Player.take_step(edit self, mod: Side, step: Step) {
  path = "/installs/{mods[mod]}"
  match step {
    :install(version) => @install(mod, version)
    :undo(is_stale) => @undo(mod, is_stale)
    :update_and_undo(version) => @update_and_undo(mod, version)
    :uninstall => {
      expect @client.delete(path).status() == if @installs[mod] is none { 404 } else { 204 }
      @installs[mod] = none
      @pasts[mod] = none
    }
    :grant(ability, session) => @grant(mod, abilities[ability], session)
    :grant_all(session) => for ability in abilities { @grant(mod, ability, session) }
    :stale_grant(ability) => if @installs[mod] is some(install) {
      stale = version_body((install.version + 1) % 3)
      expect @client.put("{path}/grants/{abilities[ability]}", stale).status() == 409
    }
    :withdraw(ability) => @withdraw(mod, abilities[ability])
    :switch_off(names) => @switch(mod, names, none)
    :switch_on(names, is_stale) => {
      version = @installs[mod]?.version else 0
      @switch(mod, names, if is_stale { (version + 1) % 3 } else { version })
    }
    :restart_game(session) => {
      expect @client.delete("/sessions/{@sessions[session]}").status() == 204
      @sessions[session] = new_session(@client)
      for edit installed in @installs {
        if edit installed is some(install) { install.granted.retain(it => it.1 != session) }
      }

      for edit remembered in @pasts {
        if edit remembered is some(past) { past.dropped.retain(it => it.1 != session) }
      }
    }
    :crash => {
      kill()
      start([])
    }
  }
}

data ShownBlock is Json { off: Bool, held_for: List<Text>, lacks: List<Text> }

data EnabledMod is Json {
  mod: Text,
  version: Text,
  libraries: Map<Text, Text>,
  features: List<ShownFeature>,
  blocked: Map<Text, ShownBlock>,
  ungranted: List<Text>,
}

data EnabledPage is Json { mods: List<EnabledMod>, next: Text? }

fn Player.engine_list(self, session: Choice, page_size: Int) -> List<EnabledMod> {
  var listed = List<EnabledMod>(), cursor = ""
  loop {
    reply = @client.get("/sessions/{@sessions[session]}/features?limit={page_size}&from={cursor}")
    page = json.decode<EnabledPage>(reply.body)
    listed += page.mods
    cursor = page.next else return listed
  }
}

fn Player.check_engine(self, session: Choice) {
  var expected = List<EnabledMod>()
  for mod, installed in @installs {
    install = installed else continue
    Published { needs, pins, shown } = @published[mod][install.version]
    enabled = install.enabled(needs, session)
    features = json.decode<ShownMod>(shown).features.filter(it => enabled.has(it.name))
    blocked = Map.of(needs.keys().filter(name => not enabled.has(name)), name => {
      lacks = needs[name].filter(ability => not install.allows(ability, session))
      (name, ShownBlock { off: install.off.has(name), held_for: install.held_for(name), lacks })
    })

    // A player who grants all of these leaves nothing blocked that isn't off or held.
    ungranted =
      abilities.filter(ability => blocked.any((_, it) => not it.off and it.lacks.has(ability)))
    expected.push(EnabledMod {
      mod: mods[mod],
      version: "{install.version}",
      libraries: pins,
      features,
      blocked,
      ungranted,
    })
  }

  expect @engine_list(session, page_size: 1 + session) == expected
}

data ShownGrant is Json { ability: Text, session: Text? }

// The engine's list can't show a grant for a session that has ended, or one that enables nothing.
fn Player.check_grants(self, mod: Side) {
  @check_install_in(@client.get("/installs/{mods[mod]}"), mod)
}

fn Player.check_install_in(self, reply: Reply, mod: Side) {
  install = @installs[mod] else {
    expect reply.status() == 404
    return
  }

  Published { needs, shown, .. } = @published[mod][install.version]
  expect reply.json_at("mod") == shown
  expect reply.json_at("undo_to")
    == if @pasts[mod] is some(past) { "\"{past.install.version}\"" } else { "null" }
  @check_grants_in(reply, install, needs)
}

fn Player.check_grants_in(self, reply: Reply, install: Installed, needs: Needs) {
  grants = json.decode<List<ShownGrant>>(reply.json_at("grants"))
  expect grants.size == install.granted.size
  for (ability, session) in install.granted {
    expect grants.has(ShownGrant { ability, session: session.map(at => @sessions[at]) })
  }

  expect json.decode<List<Text>>(reply.json_at("ungranted")) == abilities.filter(ability => {
    needs.any((name, each) => each.has(ability) and not install.off.has(name))
      and not install.granted.any(it => it.0 == ability)
  })

  expect reply.json_at("off") == json.encode(install.off.keys().sorted())
  held_names = install.held.map(it => it.0).sorted()
  expect reply.json_at("held")
    == json.encode(Map.of(held_names, name => (name, install.held_for(name))))
}

fn random_step(edit rng: Rng) -> Step {
  (choice, other) = (rng.below(3), rng.below(3))
  session: Choice? = if rng.below(3) == 0 { none } else { other }
  names = List.filled_by(1 + rng.below(2), _ => feature_names[rng.below(feature_names.size)])
  match rng.below(31) {
    0..=3 => :install(choice)
    4 => :uninstall
    5..=8 => :grant(choice, session)
    9..=12 => :grant_all(session)
    13 => :stale_grant(choice)
    14..=16 => :withdraw(choice)
    17 | 18 => :restart_game(choice)
    19 | 20 => :switch_off(names)
    21..=23 => :switch_on(names, is_stale: rng.below(5) == 0)
    24..=27 => :undo(is_stale: rng.below(5) == 0)
    28 | 29 => :update_and_undo(choice)
    else => :crash
  }
}

// The inputs come from a seed, since generated ones lean toward small numbers, and so seldom have a
// feature that reaches an ability.
test "the server agrees with a plain model" (seed: u64) {
  set_time_limit(5m)
  with_server(() => {
    var rng = random.new(seed)
    published = publish_all(edit rng, sign_up("author"))
    var players = ["ann", "bo"].map(name => {
      client = sign_up(name)
      Player { client, sessions: List.filled_by(3, _ => new_session(client)), published }
    })

    for edit player in players {
      for mod in 0..2 { player.take_step(mod, :install(rng.below(3))) }
    }

    for _ in 0..125 {
      (who, mod, step) = (rng.below(2), rng.below(2), random_step(edit rng))
      players[who].take_step(mod, step)
      for player in players {
        for session in 0..3 { player.check_engine(session) }
        for each_mod in 0..2 { player.check_grants(each_mod) }
      }
    }
  })
}
