// Which functions call which, and the search for all that lead to one of them. Functions go by
// their full names.

// The search runs backward from an ability, so it takes one pass however many features there are.
pub type CallGraph { callers: Map<Text, List<Text>> = Map() }

pub spec fn CallGraph.has_call(self, caller: Text, callee: Text) -> Bool {
  @callers.get(callee) is some(callers) and callers.has(caller)
}

// Whether each function in the chain calls the next.
pub spec fn CallGraph.is_chain(self, chain: [Text]) -> Bool {
  every i in 1..chain.size { @has_call(chain[i - 1], chain[i]) }
}

// Whether some number of calls lead from `start` to `goal`. They may go around any circles.
pub spec fn CallGraph.reaches(self, start: Text, goal: Text) -> Bool {
  any calls: Int { @reaches_in(start, goal, calls) }
}

spec fn CallGraph.reaches_in(self, start: Text, goal: Text, calls: Int) -> Bool {
  decreases calls

  if calls <= 0 { return start == goal }
  any next: Text {
    @has_call(start, next) and @reaches_in(next, goal, calls - 1)
  }
}

// Whether every way from `start` to `goal` has this many calls, or more.
pub spec fn CallGraph.takes_at_least(self, start: Text, goal: Text, calls: Int) -> Bool {
  every fewer: Int {
    if 0 <= fewer < calls { not @reaches_in(start, goal, fewer) }
  }
}

pub proof fn chain_reaches(graph: CallGraph, chain: [Text]) {
  require chain.size > 0 and graph.is_chain(chain)
  claim graph.reaches(chain[0], chain[chain.size - 1])

  chain_has_calls(graph, chain)
}

proof fn chain_has_calls(graph: CallGraph, chain: [Text]) {
  require chain.size > 0 and graph.is_chain(chain)
  claim graph.reaches_in(chain[0], chain[chain.size - 1], chain.size - 1)

  if chain.size > 1 { chain_has_calls(graph, chain[1..]) }
}

pub fn CallGraph.new() -> CallGraph {
  claim every caller: Text, callee: Text { not result.has_call(caller, callee) }

  CallGraph {}
}

pub fn CallGraph.add_call(edit self, caller: Text, callee: Text) {
  claim every from: Text, to: Text {
    @has_call(from, to) == ((old self).has_call(from, to) or (from == caller and to == callee))
  }

  @callers.get_or_insert(callee, []).push(caller)
}

// The first call on a function's shortest way to the goal, and how many calls that way has.
data Step { next: Text, distance: Size }

// Every function that leads to `goal`, and how.
pub type Routes { pub readonly goal: Text, steps: Map<Text, Step> }
  claim count_down(@steps, @goal)

// Whether each step leads to a function that's one call nearer to the goal.
spec fn count_down(steps: Map<Text, Step>, goal: Text) -> Bool {
  every function, step in steps {
    function == goal or (steps.get(step.next) is some(next) and step.distance == next.distance + 1)
  }
}

pub fn Routes.has(self, function: Text) -> Bool { @steps.has(function) }

pub spec fn Routes.follow_calls_in(self, graph: CallGraph) -> Bool {
  every function, step in @steps { function == @goal or graph.has_call(function, step.next) }
}

pub fn CallGraph.routes_to(self, goal: Text) -> Routes {
  claim result.goal == goal and result.follow_calls_in(self)
  claim every function: Text { result.has(function) == @reaches(function, goal) }
  claim every function: Text {
    if result.distance_from(function) is some(distance) {
      @takes_at_least(function, goal, distance)
    }
  }

  var steps = Map<Text, Step>(), found: List<Text> = [goal], done = 0
  steps[goal] = Step { next: goal, distance: 0 }
  while done < found.size {
    invariant steps.get(goal)?.distance == 0 and @are_real(steps, goal) and count_down(steps, goal)
    invariant are_nearest_first(found, steps)
    invariant if done < found.size { are_within(steps, distance_in(steps, found[done]) + 1) }
    invariant every function: Text { steps.has(function) == found.has(function) }
    invariant every i in 0..done { @has_callers_in(steps, found[i]) }

    callee = copy found[done]
    distance = steps[callee].distance + 1
    if @callers.get(callee) is some(callers) {
      for at, caller in callers {
        invariant steps.get(goal)?.distance == 0
          and @are_real(steps, goal)
          and count_down(steps, goal)
        invariant are_nearest_first(found, steps) and are_within(steps, distance)
        invariant distance == distance_in(steps, callee) + 1
        invariant every function: Text { steps.has(function) == found.has(function) }
        invariant done < found.size and found[done] == callee
        invariant every i in 0..done { @has_callers_in(steps, found[i]) }
        invariant every i in 0..at { steps.has(callers[i]) }

        if steps.has(caller) { continue }
        steps[caller] = Step { next: callee, distance }
        found.push(caller)
      }
    }

    done += 1
  }

  prove every function: Text, calls: Int {
    if @reaches_in(function, goal, calls) {
      steps.has(function) and distance_in(steps, function) <= max(calls, 0)
    }
  } by {
    misses_none(self, steps, function, goal, calls)
  }

  Routes { goal, steps }
}

spec fn CallGraph.are_real(self, steps: Map<Text, Step>, goal: Text) -> Bool {
  every function, step in steps {
    @reaches_in(function, goal, step.distance)
      and (function == goal or @has_call(function, step.next))
  }
}

spec fn distance_in(steps: Map<Text, Step>, function: Text) -> Int {
  steps.get(function)?.distance else 0
}

spec fn are_nearest_first(found: [Text], steps: Map<Text, Step>) -> Bool {
  every j in 0..found.size {
    every i in 0..j { distance_in(steps, found[i]) <= distance_in(steps, found[j]) }
  }
}

spec fn are_within(steps: Map<Text, Step>, distance: Int) -> Bool {
  every _, step in steps { step.distance <= distance }
}

spec fn CallGraph.has_callers_in(self, steps: Map<Text, Step>, callee: Text) -> Bool {
  every caller: Text {
    if @has_call(caller, callee) {
      steps.has(caller) and distance_in(steps, caller) <= distance_in(steps, callee) + 1
    }
  }
}

// A set that has the goal, and the callers of all its members, has everything that reaches the
// goal. If no caller is more than one call farther than its callee, it misses no shorter way
// either.
proof fn misses_none(
  graph: CallGraph,
  steps: Map<Text, Step>,
  start: Text,
  goal: Text,
  calls: Int,
) {
  require steps.get(goal)?.distance == 0,
    every callee, _ in steps { graph.has_callers_in(steps, callee) }
  decreases calls
  claim if graph.reaches_in(start, goal, calls) {
    steps.has(start) and distance_in(steps, start) <= max(calls, 0)
  }

  if calls > 0 {
    prove every next: Text {
      if graph.reaches_in(next, goal, calls - 1) {
        steps.has(next) and distance_in(steps, next) <= calls - 1
      }
    } by {
      misses_none(graph, steps, next, goal, calls - 1)
    }
  }
}

// The number of calls in `chain_from(start)`, or none if `start` doesn't lead to the goal.
pub fn Routes.distance_from(self, start: Text) -> Size? { @steps.get(start)?.distance }

// A shortest chain of calls from `start` to the goal, including both.
pub fn Routes.chain_from(self, start: Text) -> List<Text> {
  require @has(start)
  claim result.first() == start and result.last() == @goal
  claim @distance_from(start) is some(distance) and result.size <= distance + 1
  claim every graph: CallGraph {
    if @follow_calls_in(graph) { graph.is_chain(result) }
  }

  var chain: List<Text> = [start], function = copy start
  while function != @goal {
    invariant chain.size > 0 and chain[0] == start and chain[chain.size - 1] == function
    invariant @has(function)
      and chain.size + distance_in(@steps, function) == distance_in(@steps, start) + 1

    function = @steps.get(function)?.next else panic("each step leads to another, up to the goal")
    chain.push(function)
  }

  chain
}
