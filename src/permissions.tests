import random

fn voice() -> Feature {
  Feature { name: "voice", starts: Frozen.of(["chat/talk"]), needs: [:network, :microphone] }
}

fn with_network() -> Install {
  var install = Install("1", [:network, :microphone])
  install.grant("1", :network, :for_good)
  install
}

test "a feature needs all of its abilities in the same session" {
  var install = Install("1", [:network, :microphone])
  install.grant("1", :network, :session("a"))
  install.grant("1", :microphone, :session("b"))
  expect not install.enables(voice(), 0, each(none, "a", "b"))

  install.grant("1", :microphone, :session("a"))
  expect install.enables(voice(), 0, "a") and not install.enables(voice(), 0, "b")
}

test "a grant for a session narrows one for good, and ends with the session" {
  var install = with_network()
  install.grant("1", :network, :session("a"))
  expect install.allows(:network, "a") and not install.allows(:network, "b")

  install.end_session("a")
  expect install.grants.is_empty()
}

test "granting twice keeps one grant" {
  var install = Install("1", [:network])
  scope: Scope = each(:for_good, :session("a"))
  for _ in 0..2 { install.grant("1", :network, scope) }
  expect install.grants == [Grant { ability: :network, scope }]
}

test "only what the installed version asks for can be granted" {
  var install = with_network()
  expect install.grant("1", :camera, :for_good) fails :not_requested
  expect install.grant("2", :microphone, :for_good) fails :other_version
}

test "an ability that's dropped and comes back is asked for again" {
  offline = Feature { ..voice(), needs: [:microphone] }
  var install = with_network()
  install.update("2", [:microphone], Move { from: [voice()], to: [offline] })
  install.update("3", [:network, :microphone], Move { from: [offline], to: [voice()] })
  expect not install.allows(:network, none)
}

test "an update remembers the grants that it drops, and no others" {
  var install = with_network()
  install.grant("1", :microphone, :session("a"))
  install.update("2", [:network], Move { from: [voice()], to: [] })
  expect install.undo?.agreed == [:network, :microphone]
  expect install.undo?.dropped
    == [Dropped { at: 1, grant: Grant { ability: :microphone, scope: :session("a") } }]
}

test "a withdrawal also covers the grants that the last update dropped" {
  var install = with_network()
  install.grant("1", :microphone, :for_good)
  install.update("2", [], Move { from: [voice()], to: [] })
  install.withdraw(:network)
  expect not install.has_dropped(Grant { ability: :network, scope: :for_good })
  expect install.has_dropped(Grant { ability: :microphone, scope: :for_good })
}

fn Install.back_to_voice(self, open_sessions: [Text]) -> Install {
  undo = @undo else panic("it was updated")
  @undone(undo, voice().needs, Move { from: [], to: [voice()] }, open_sessions)
}

test "an undo brings grants back in their order, unless their session has ended" {
  var earlier = Install("1", voice().needs)
  for id in ["a", "b"] {
    for ability in voice().needs { earlier.grant("1", ability, :session(id)) }
  }

  var install = copy earlier
  install.update("2", [each(voice().needs), :camera], Move { from: [voice()], to: [] })
  install.grant("2", :camera, :for_good)
  expect install.back_to_voice(["a", "b"]) == earlier

  for ended in ["a", "b"] {
    install.end_session(ended)
    earlier.end_session(ended)
    undone = install.back_to_voice(if ended == "a" { ["b"] } else { [] })
    expect undone.grants.size == earlier.grants.size
    expect earlier.grants.all(grant => undone.grants.has(grant))
  }
}

// ## Whatever happens between an update and its undo

const senses: List<Ability> = [:microphone, :camera]
const places: List<Text?> = [none, "a", "b"]  // new sessions, and two open ones

fn random_features(edit rng: random.Rng) -> List<Feature> {
  names: List<Text> = ["commands", "spy"]
  names.filter(_ => rng.below(4) > 0).map(name => Feature {
    name,
    starts: Frozen.of([]),
    needs: senses.filter(_ => rng.below(2) == 0),
  })
}

fn needs_of(features: [Feature]) -> List<Ability> {
  senses.filter(ability => features.any(feature => feature.needs.has(ability)))
}

// Returns the ability, if the step withdraws one.
fn Install.take_random_step(edit self, edit rng: random.Rng) -> Ability? {
  (ability, chosen) = (senses[rng.below(2)], BitSet.of([Size(rng.below(2))]))
  scope: Scope = if places[rng.below(3)] is some(id) { :session(id) } else { :for_good }
  match rng.below(6) {
    0..=2 => if @requested.has(ability) { @grant(@version, ability, scope) }
    3 => @switch_off(chosen)
    4 => @switch_on(chosen)
    else => {
      @withdraw(ability)
      return ability
    }
  }

  none
}

// This knows nothing of when an undo holds a feature. It only keeps track of what the player agreed
// to, as a feature's position, an ability and a place, and of what they've since taken away.
test "an undo starts a feature with what it gets back only if the player still agrees to that" (
  seed: u64,
) {
  var rng = random.new(seed)
  for _ in 0..50 {
    (first, second) = (random_features(edit rng), random_features(edit rng))
    var install = Install("0", senses)
    for _ in 0..rng.below(3) { _ = install.take_random_step(edit rng) }
    install.update("1", needs_of(first), Move { from: [], to: first })
    for _ in 0..rng.below(6) { _ = install.take_random_step(edit rng) }

    var agreed = List<(Size, Ability, Text?)>()
    for at in positions(first).filter(it => not install.switches.is_off(it)) {
      for ability in first[at].needs.filter(it => not install.switches.is_held_for(at, it)) {
        agreed += places.filter(it => install.allows(ability, it)).map(it => (at, ability, it))
      }
    }

    install.update("2", needs_of(second), Move { from: first, to: second })
    for _ in 0..rng.below(6) {
      withdrawn = install.take_random_step(edit rng)
      agreed.retain(((_, ability, place)) => {
        withdrawn != ability
          and (install.allows(ability, place) or not install.requested.has(ability))
      })
    }

    undo = install.undo else panic("it was updated")
    undone = install.undone(undo, needs_of(first), Move { from: second, to: first }, ["a", "b"])
    for at, feature in first {
      kept = needs_of(second.filter(it => it.name == feature.name))
      for ability in feature.needs.filter(it => not kept.has(it)) {
        for place in places {
          expect not undone.enables(feature, at, place) or agreed.has((at, ability, place))
        }
      }
    }
  }
}
