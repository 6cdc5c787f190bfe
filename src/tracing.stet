// Works out which abilities each of a mod's features needs, and the chain of calls that shows why.
import json { Json }
import ./abilities { Ability }
import ./call_graph { CallGraph, Routes }
import ./manifest { ModManifest, full_name, names_one_of }
import ./quotas

// `starts` has the full names of the functions that start it. They may take megabytes, so the
// engine's list shares them with the saved trace.
pub data Feature is Json { name: Text, starts: Frozen<List<Text>>, needs: List<Ability> }

// What a player is asked for. `chain` goes from a start of `feature` to the ability's function.
pub data AbilityRequest { ability: Ability, feature: Text, chain: List<Text> }

pub data Trace { features: List<Feature>, requests: List<AbilityRequest> }

pub spec fn Feature.can_reach(self, ability: Ability, graph: CallGraph) -> Bool {
  any start in @starts { graph.reaches(start, ability.function()) }
}

pub spec fn Feature.is_listed_in(self, mod: ModManifest) -> Bool {
  mod.features.get(@name) is some(starts)
    and every start: Text { @starts.has(start) == names_one_of(start, mod.name, starts) }
}

pub spec fn AbilityRequest.is_real(self, features: [Feature], graph: CallGraph) -> Bool {
  @chain.size > 0
    and graph.is_chain(@chain)
    and @chain.last() == @ability.function()
    and any feature in features { feature.name == @feature and feature.starts.has(@chain[0]) }
}

spec fn starts_a_feature(function: Text, mod: ModManifest) -> Bool {
  any _, starts in mod.features { names_one_of(function, mod.name, starts) }
}

// Whether its chain leads from one of the mod's features to the ability, and no shorter one does.
pub spec fn AbilityRequest.has_shortest_chain(self, mod: ModManifest, graph: CallGraph) -> Bool {
  @chain.size > 0
    and starts_a_feature(@chain[0], mod)
    and graph.is_chain(@chain)
    and @chain.last() == @ability.function()
    and every start: Text {
      if starts_a_feature(start, mod) {
        graph.takes_at_least(start, @ability.function(), @chain.size - 1)
      }
    }
}

// `graph` has the calls of the mod and its libraries.
pub spec fn Trace.is_trace_of(self, mod: ModManifest, graph: CallGraph) -> Bool {
  has_each_feature = @features.map(feature => feature.name) == mod.features.keys()
    and every feature in @features { feature.is_listed_in(mod) }
  needs_what_it_reaches = every feature in @features {
    every ability: Ability {
      feature.needs.has(ability) == feature.can_reach(ability, graph)
    }
  }

  // A player is asked for all that the features need, and for nothing else.
  asks_for_what_it_needs = every ability: Ability {
    @requests.any(request => request.ability == ability)
      == @features.any(feature => feature.needs.has(ability))
  }

  has_each_feature
    and needs_what_it_reaches
    and asks_for_what_it_needs
    and every request in @requests { request.is_real(@features, graph) }
}

// Each step weighs its name and 64 bytes more.
spec fn chain_bytes(requests: [AbilityRequest]) -> Int {
  requests.sum(request => request.chain.sum(step => step.size + 64))
}

// Whether shortest chains, at most one for each ability, come to over 8 MiB.
pub spec fn has_overlong_chains(mod: ModManifest, graph: CallGraph) -> Bool {
  any requests: List<AbilityRequest> { are_overlong_chains(requests, mod, graph) }
}

spec fn are_overlong_chains(
  requests: [AbilityRequest],
  mod: ModManifest,
  graph: CallGraph,
) -> Bool {
  (every i in 1..requests.size { Int(requests[i - 1].ability) < Int(requests[i].ability) })
    and (every request in requests { request.has_shortest_chain(mod, graph) })
    and chain_bytes(requests) > 8 << 20
}

pub fn trace_mod(mod: ModManifest, graph: CallGraph) -> Trace {
  claim succeeds or has_overlong_chains(mod, graph)
  claim if succeeds { result.is_trace_of(mod, graph) }
  claim if succeeds {
    every request in result.requests { request.has_shortest_chain(mod, graph) }
  }

  listed = mod.features.map((name, written) => {
    Feature { name, starts: Frozen.of(full_names(mod.name, written)), needs: [] }
  })

  prove every i in 0..listed.size { listed[i].is_listed_in(mod) }

  findings = search_for_all(mod, listed, graph)
  features = List.filled_by(listed.size, i => Feature { ..listed[i], needs: needs_of(i, findings) })
  prove every i in 0..features.size {
    features[i].name == listed[i].name and features[i].starts == listed[i].starts
  }

  prove every ability: Ability {
    if findings[Int(ability)].request is some(request) {
      request.ability == ability and request.is_real(features, graph)
    }
  }

  prove every ability: Ability {
    every i in 0..features.size {
      features[i].needs.has(ability) == findings[Int(ability)].is_needed_by[i]
    }
  }

  prove every ability: Ability {
    (findings[Int(ability)].request is not none)
      == features.any(feature => feature.needs.has(ability))
  }

  prove every finding in findings {
    if finding.request is some(request) { request.has_shortest_chain(mod, graph) }
  }

  requests = findings.filter_map(finding => finding.request)
  prove features.map(feature => feature.name) == mod.features.keys()
  prove every ability: Ability {
    requests.any(request => request.ability == ability)
      == features.any(feature => feature.needs.has(ability))
  }

  Trace { features, requests }
}

// What's kept of the search for one ability. Its routes aren't, since each can be as large as the
// whole graph.
data Finding { is_needed_by: List<Bool>, request: AbilityRequest? }

spec fn Finding.is_right(self, ability: Ability, features: [Feature], graph: CallGraph) -> Bool {
  @is_needed_by.size == features.size
    and (every i in 0..features.size { @is_needed_by[i] == features[i].can_reach(ability, graph) })
    and (@request is not none) == @is_needed_by.has(true)
    and if @request is some(request) {
      request.ability == ability
        and request.is_real(features, graph)
        and every feature in features {
          every start in feature.starts {
            graph.takes_at_least(start, ability.function(), request.chain.size - 1)
          }
        }
    }
}

// Returns a finding for each ability, in order.
fn search_for_all(mod: ModManifest, features: [Feature], graph: CallGraph) -> List<Finding> {
  proved require every start: Text {
    starts_a_feature(start, mod) == any feature in features { feature.starts.has(start) }
  }

  claim succeeds or has_overlong_chains(mod, graph)
  claim if succeeds {
    result.size == Ability.all.size
      and every ability: Ability { result[Int(ability)].is_right(ability, features, graph) }
  }

  // Each chain is weighed as it's found, since a request has no room for all of the longest.
  var findings = List<Finding>(), chains = quotas.ChainTally()
  spec var weighed: List<AbilityRequest> = []
  for at, ability in Ability.all {
    invariant findings.size == at
      and every i in 0..at { findings[i].is_right(Ability.all[i], features, graph) }
    invariant chains.bytes == chain_bytes(weighed)
    invariant every i in 1..weighed.size { Int(weighed[i - 1].ability) < Int(weighed[i].ability) }
    invariant every request in weighed {
      Int(request.ability) < at and request.has_shortest_chain(mod, graph)
    }

    finding = search_for(ability, features, graph)
    if finding.request is some(request) {
      spec weighed += [request]
      prove if chain_bytes(weighed) > 8 << 20 { are_overlong_chains(weighed, mod, graph) }
      chains.add(request.chain)
    }

    findings.push(finding)
  }

  findings
}

fn search_for(ability: Ability, features: [Feature], graph: CallGraph) -> Finding {
  claim result.is_right(ability, features, graph)

  routes = graph.routes_to(ability.function())
  Finding {
    is_needed_by: features.map(feature => feature.starts.any(start => routes.has(start))),
    request: request_for(ability, features, routes),
  }
}

fn full_names(package: Text, functions: [Text]) -> List<Text> {
  claim every full: Text { result.has(full) == names_one_of(full, package, functions) }

  functions.map(function => full_name(package, function))
}

// `findings` has one for each ability, in order.
fn needs_of(feature: Size, findings: [Finding]) -> List<Ability> {
  require findings.size == Ability.all.size,
    findings.all(finding => feature < finding.is_needed_by.size)
  claim every ability: Ability {
    result.has(ability) == findings[Int(ability)].is_needed_by[feature]
  }

  Ability.all.filter(ability => findings[Int(ability)].is_needed_by[feature])
}

// Shows the shortest chain of any feature, which is the easiest for a player to follow.
fn request_for(ability: Ability, features: [Feature], routes: Routes) -> AbilityRequest? {
  claim (result is not none)
    == features.any(feature => feature.starts.any(start => routes.has(start)))
  claim if result is some(request) {
    request.ability == ability and every graph: CallGraph {
      if routes.goal == ability.function() and routes.follow_calls_in(graph) {
        request.is_real(features, graph)
      }
    }
  }

  claim if result is some(request) {
    every feature in features {
      every start in feature.starts {
        if routes.distance_from(start) is some(distance) { request.chain.size <= distance + 1 }
      }
    }
  }

  ways_in = features.filter_map(feature => feature.nearest_start(routes))
  nearest = try ways_in.min_by(way => way.distance)
  AbilityRequest { ability, feature: nearest.feature, chain: routes.chain_from(nearest.start) }
}

// A shortest chain from one of its starts to the ability, or none if there's no chain.
pub fn Feature.chain_to(self, ability: Ability, graph: CallGraph) -> List<Text>? {
  claim (result is not none) == @can_reach(ability, graph)
  claim if result is some(chain) {
    chain.size > 0
      and @starts.has(chain[0])
      and graph.is_chain(chain)
      and chain.last() == ability.function()
  }

  claim if result is some(chain) {
    every start in @starts {
      graph.takes_at_least(start, ability.function(), chain.size - 1)
    }
  }

  routes = graph.routes_to(ability.function())
  nearest = try @nearest_start(routes)
  routes.chain_from(nearest.start)
}

data WayIn { feature: Text, start: Text, distance: Size }

fn Feature.nearest_start(self, routes: Routes) -> WayIn? {
  claim (result is not none) == @starts.any(start => routes.has(start))
  claim if result is some(way) { way.feature == @name and @starts.has(way.start) }
  claim if result is some(way) {
    routes.distance_from(way.start) == way.distance and every start in @starts {
      if routes.distance_from(start) is some(distance) { way.distance <= distance }
    }
  }

  ways_in = @starts.filter_map(start => WayIn {
    feature: @name,
    start,
    distance: try routes.distance_from(start),
  })

  ways_in.min_by(way => way.distance)
}
