// Compares the server's replies with a plain model, on generated manifests and steps. The model is
// written from the spec and the README, and calls none of the server's code.
import json { Json }
import random { Rng }
import server/scenarios { TestClient, kill, start }
import ./helpers { new_session, sign_up }
import ./main { with_server }

with scenarios

// There are few of everything, so that random calls make circles and random steps overlap.
const scripts: List<Text> = ["mod/a", "mod/b", "mod/c", "left/a", "left/b", "right/a", "right/b"]
const abilities: List<Text> = ["network", "microphone", "camera"]
const targets: List<Text> = scripts + abilities.map(ability => "engine/{ability}")
const features: List<(Text, List<Text>)> = [("one", ["a"]), ("two", ["b", "c"]), ("three", ["c"])]

type Choice = Int where 0 <= it < 3
type Calls = List<(Int, Int)>  // positions in `scripts` and `targets`

type Step =
  | install(version: Choice)
  | uninstall
  | grant(ability: Choice, session: Choice?)
  | grant_all(session: Choice?)
  | stale_grant(ability: Choice)
  | withdraw(ability: Choice)
  | restart_game(session: Choice)
  | crash

fn has_call(calls: Calls, caller: Str, callee: Str) -> Bool {
  calls.any(((from, to)) => scripts[from] == caller and targets[to] == callee)
}

fn needs(calls: Calls, starts: [Text]) -> List<Text> {
  var reached = starts.map(start => "mod/{start}")
  for _ in targets {
    for (from, to) in calls {
      if reached.has(scripts[from]) { reached.push_unique(targets[to]) }
    }
  }

  abilities.filter(ability => reached.has("engine/{ability}"))
}

fn is_requested(calls: Calls, ability: Text) -> Bool {
  features.any(((_, starts)) => needs(calls, starts).has(ability))
}

// `granted` has abilities, each with its session, or none if it's for good.
type Model { version: Choice? = none, granted: List<(Text, Choice?)> = [] }

fn Model.enabled(self, calls: Calls, session: Choice?) -> List<Text> {
  allowed = features.filter(((_, starts)) => needs(calls, starts).all(ability => {
    @granted.has((ability, none)) or @granted.has((ability, session))
  }))

  allowed.map(((name, _)) => name)
}

fn manifest_of(package: Str, version: Int, calls: Calls) -> Text {
  functions = Map.of(scripts.filter(script => script.starts_with("{package}/")), script => {
    callees = targets.filter(target => has_call(calls, script, target))
    (Text(script.trim_prefix("{package}/")), callees.map(it => Text(it.trim_prefix("{package}/"))))
  })

  common =
    json.object().put("name", package).put("version", "{version}").put("functions", functions)
  if package != "mod" { return common.finish() }
  libraries = json.object().put("left", "{version}").put("right", "{version}")
  common.object("libraries", libraries).put("features", Map.of_pairs(features)).finish()
}

data ShownRequest is Json {
  ability: Text,
  needed_by: List<Text>,
  chain_feature: Text,
  chain: List<Text>,
}

data Named is Json { name: Text }

fn publish(author: TestClient, version: Int, calls: Calls) {
  for library in ["left", "right"] {
    expect author.post("/libraries", manifest_of(library, version, calls)).status() == 201
  }

  reply = author.post("/mods", manifest_of("mod", version, calls))
  requests = json.decode<List<ShownRequest>>(reply.json_at("requests"))
  expect requests.map(it => it.ability) == abilities.filter(ability => is_requested(calls, ability))
  for ShownRequest { ability, needed_by, chain_feature, chain } in requests {
    expect needed_by == features.filter(it => needs(calls, it.1).has(ability)).map(it => it.0)
    expect features.any(
      it => it.0 == chain_feature and it.1.any(start => chain[0] == "mod/{start}")
    )
    for i in 1..chain.size { expect has_call(calls, chain[i - 1], chain[i]) }
    expect chain.last() == "engine/{ability}"
  }
}

// The real player, and the model of them.
type World {
  player: TestClient,
  sessions: List<Text>,
  versions: List<Calls>,
  model: Model = Model {},
}

fn version_body(version: Int) -> Text { json.object().put("version", "{version}").finish() }

fn World.grant(edit self, ability: Text, session: Choice?) {
  path = if session is some(at) {
    "/sessions/{@sessions[at]}/grants/mod/{ability}"
  } else {
    "/installs/mod/grants/{ability}"
  }

  status = @player.put(path, version_body(@model.version else 0)).status()
  version = @model.version else {
    expect status == 404
    return
  }

  if not is_requested(@versions[version], ability) {
    expect status == 409
    return
  }

  expect status == 200
  @model.granted.retain(it => it.0 != ability or (it.1 is not none and session is not none))
  @model.granted.push((ability, session))
}

fn World.withdraw(edit self, ability: Text) {
  previewed = @player.get("/installs/mod/grants/{ability}/withdrawal")
  reply = @player.delete("/installs/mod/grants/{ability}")
  expect reply.body == previewed.body
  version = @model.version else {
    expect reply.status() == 404
    return
  }

  earlier = copy @model
  @model.granted.retain(it => it.0 != ability)

  everywhere: List<Choice?> = [none, 0, 1, 2]
  for session in everywhere {
    was_on = earlier.enabled(@versions[version], session)
    is_on = @model.enabled(@versions[version], session)
    expected = json.object()
      .put("surviving", is_on)
      .put("stopping", was_on.filter(name => not is_on.has(name)))
      .put("already_off", features.map(it => it.0).filter(name => not was_on.has(name)))
    path = if session is some(at) { "in_open_sessions.{@sessions[at]}" } else { "in_new_sessions" }
    expect reply.json_at(path) == expected.finish()
  }
}

fn World.take_step(edit self, step: Step) {
  match step {
    :install(version) => {
      expect @player.put("/installs/mod", version_body(version)).status() == 200
      calls = @versions[version]
      @model.version = version
      @model.granted.retain(it => is_requested(calls, it.0))
    }
    :uninstall => {
      expect @player.delete("/installs/mod").status()
        == if @model.version is none { 404 } else { 204 }
      @model = Model {}
    }
    :grant(ability, session) => @grant(abilities[ability], session)
    :grant_all(session) => for ability in abilities { @grant(ability, session) }
    :stale_grant(ability) => if @model.version is some(version) {
      path = "/installs/mod/grants/{abilities[ability]}"
      expect @player.put(path, version_body((version + 1) % 3)).status() == 409
    }
    :withdraw(ability) => @withdraw(abilities[ability])
    :restart_game(session) => {
      expect @player.delete("/sessions/{@sessions[session]}").status() == 204
      @sessions[session] = new_session(@player)
      @model.granted.retain(it => it.1 != session)
    }
    :crash => {
      kill()
      start([])
    }
  }
}

fn World.check_engine(self) {
  for session in 0..3 {
    reply = @player.get("/sessions/{@sessions[session]}/features")
    version = @model.version else {
      expect reply.int_at("mods.size") == 0
      continue
    }

    listed = json.decode<List<Named>>(reply.json_at("mods.0.features")).map(it => it.name)
    expect reply.text_at("mods.0.version") == "{version}"
    expect listed == @model.enabled(@versions[version], session)
  }
}

fn random_calls(edit rng: Rng) -> Calls {
  List.filled_by(4 + rng.below(14), _ => (rng.below(scripts.size), rng.below(targets.size)))
}

fn random_step(edit rng: Rng) -> Step {
  (choice, other) = (rng.below(3), rng.below(3))
  session: Choice? = if rng.below(3) == 0 { none } else { other }
  match rng.below(20) {
    0..=3 => :install(choice)
    4 => :uninstall
    5..=8 => :grant(choice, session)
    9..=12 => :grant_all(session)
    13 => :stale_grant(choice)
    14..=16 => :withdraw(choice)
    17 | 18 => :restart_game(choice)
    else => :crash
  }
}

// The inputs come from a seed, since generated ones lean toward small numbers, and so seldom have a
// feature that reaches an ability.
test "the server agrees with a plain model" (seed: u64) {
  set_time_limit(5m)
  var rng = random.new(seed)
  versions = List.filled_by(3, _ => random_calls(edit rng))
  steps = List.filled_by(60, _ => random_step(edit rng))
  with_server(() => {
    (author, player) = (sign_up("author"), sign_up("ann"))
    for version, calls in versions { publish(author, version, calls) }

    var world = World { player, sessions: List.filled_by(3, _ => new_session(player)), versions }
    world.take_step(:install(0))
    for step in steps {
      world.take_step(step)
      world.check_engine()
    }
  })
}
