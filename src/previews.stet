// The route by which a player asks what an update would do.
import json { Json }
import server/http { Request, SignedIn }
import server/verbs { Verbs }
import ./abilities { Ability }
import ./access { Player }
import ./feature_lists { Move, names_where }
import ./installs
import ./manifest { PackageName, Version }
import ./permissions { Install }
import ./state { database, State }
import ./views { InstallView }

pub fn add_routes(edit router: http.Router<Text>) {
  // A preview can come to 15 MB, which a slow machine may not send in the usual 250 ms.
  router.with(http.Options { cpu: 1s }, group => group.read("GET /installs/:mod/update", preview))
}

data Target is http.Query { version: Version }

type ChangeKind = added | removed | changed
data Change is Json { change: ChangeKind, gains: List<Ability>, loses: List<Ability> }

// The names of the features that may start before and after the update, only before, and only
// after.
data Effect is Json { surviving: List<Text>, stopping: List<Text>, starting: List<Text> }

data Preview is Json {
  from: Text,
  to: Text,
  changes: Map<Text, Change>,
  after: InstallView,
  in_new_sessions: Effect,
  in_open_sessions: Map<Text, Effect>,
}

spec fn may_start(state: State, mod: Text, install: Install, name: Text, session: Text?) -> Bool {
  state.releases.row((mod, install.version)) is some(release)
    and any at, feature in release.trace.features {
      feature.name == name and install.enables(feature, at, session)
    }
}

spec fn Effect.is_right(
  self,
  state: State,
  mod: Text,
  now: Install,
  next: Install,
  session: Text?,
) -> Bool {
  every name: Text {
    before = may_start(state, mod, now, name, session)
    after = may_start(state, mod, next, name, session)
    @surviving.has(name) == (before and after)
      and @stopping.has(name) == (before and not after)
      and @starting.has(name) == (after and not before)
  }
}

// Whether it tells the truth about going from `now` to `next`, apart from `changes`.
spec fn Preview.is_right(self, state: State, mod: Text, now: Install, next: Install) -> Bool {
  @from == now.version
    and @to == next.version
    and @after.shows(state, mod, next)
    and @in_new_sessions.is_right(state, mod, now, next, none)
    and every id, effect in @in_open_sessions { effect.is_right(state, mod, now, next, id) }
}

fn preview(caller: SignedIn<Text>, request: Request, mod: PackageName, target: Target) -> Preview {
  claim before preview_in(_, _, of_mod, version) { of_mod == mod and version == target.version }

  database.read(request, state => preview_in(state, access.reading(caller), mod, target.version))
}

fn preview_in(state: State, player: Player, mod: Text, version: Text) -> Preview {
  claim succeeds == (state.installs.has((player.id(), mod)) and state.releases.has((mod, version)))
  claim if succeeds {
    state.install_of(player.id(), mod) is some(now)
      and result.is_right(state, mod, now, installs.updated(state, mod, now, version))
  }

  now = player.install(state, mod)
  next = installs.updated(state, mod, now, version)
  Preview {
    from: now.version,
    to: version,
    changes: state.read_move(mod, now.version, version, changes_in),
    after: InstallView.of(state, mod, next),
    in_new_sessions: effect_of(state, mod, now, next, none),
    in_open_sessions: Map.of(
      player.session_ids(state),
      id => (id, effect_of(state, mod, now, next, id)),
    ),
  }
}

fn effect_of(state: State, mod: Text, now: Install, next: Install, session: Text?) -> Effect {
  claim result.is_right(state, mod, now, next, session)

  before = enabled_names(state, mod, now, session)
  after = enabled_names(state, mod, next, session)
  (was_enabled, is_enabled) = (Set.of(before), Set.of(after))
  Effect {
    surviving: before.filter(name => is_enabled.has(name)),
    stopping: before.filter(name => not is_enabled.has(name)),
    starting: after.filter(name => not was_enabled.has(name)),
  }
}

fn enabled_names(state: State, mod: Text, install: Install, session: Text?) -> List<Text> {
  claim every name: Text {
    result.has(name) == may_start(state, mod, install, name, session)
  }

  state.read_features(mod, install.version, features => {
    names_where(features, at => install.enables(features[at], at, session)).sorted()
  })
}

fn changes_in(move: Move) -> Map<Text, Change> {
  needed: Map<Text, List<Ability>> = Map.of(move.from, feature => (feature.name, feature.needs))
  needs: Map<Text, List<Ability>> = Map.of(move.to, feature => (feature.name, feature.needs))
  var changes = Map<Text, Change>()
  for name in Set.of(needed.keys() + needs.keys()).keys().sorted() {
    if change_of(needed.get(name), needs.get(name)) is some(change) { changes[name] = change }
  }

  changes
}

// Each argument is none if that version has no such feature.
fn change_of(needed: List<Ability>?, needs: List<Ability>?) -> Change? {
  before = needed else return Change { change: :added, gains: try needs, loses: [] }
  after = needs else return Change { change: :removed, gains: [], loses: before }
  gains = after.filter(ability => not before.has(ability))
  loses = before.filter(ability => not after.has(ability))
  if gains.is_empty() and loses.is_empty() {
    none
  } else {
    Change { change: :changed, gains, loses }
  }
}
