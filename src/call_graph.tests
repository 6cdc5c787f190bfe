fn graph_of(calls: [(Text, Text)]) -> CallGraph {
  var graph = CallGraph()
  for (caller, callee) in calls { graph.add_call(caller, callee) }
  graph
}

test "a search gets out of a circle, from whichever side it's entered" {
  routes =
    graph_of([("a", "b"), ("b", "c"), ("c", "a"), ("c", "c"), ("a", "goal")]).routes_to("goal")
  expect routes.chain_from("a") == ["a", "goal"]
  expect routes.chain_from("b") == ["b", "c", "a", "goal"]
}

test "calls are followed in one direction only" {
  routes = graph_of([("a", "goal"), ("a", "b"), ("b", "c"), ("c", "b")]).routes_to("goal")
  expect routes.has("a") and not routes.has("b") and not routes.has("c") and not routes.has("d")
}

type Function = a | b | c | d | e | f

test "a chain is as short as any" (calls: List<(Function, Function)>, start: Function) {
  routes = graph_of(calls.map(((from, to)) => (from.name, to.name))).routes_to("a")

  // What `start` reaches in just `distance` calls.
  var reached = Set.of([start]), distance = 0
  while not reached.has(:a) and distance < Function.all.size {
    reached = Set.of(calls.filter(call => reached.has(call.0)).map(call => call.1))
    distance += 1
  }

  if reached.has(:a) {
    expect routes.distance_from(start.name) == distance
    expect routes.chain_from(start.name).size == distance + 1
  } else {
    expect routes.distance_from(start.name) is none
  }
}
