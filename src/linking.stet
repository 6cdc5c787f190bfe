// Joins a mod and its libraries into one graph of calls.
import ./abilities { Ability }
import ./call_graph { CallGraph }
import ./manifest { Functions, UnknownCall, full_name, is_full_name, names_one_of }

pub data Package { name: Text, functions: Functions }

// Whether the package's manifest says that `caller` calls `callee`.
pub spec fn Package.lists_call(self, caller: Text, callee: Text) -> Bool {
  any function, callees in @functions {
    is_full_name(caller, @name, function) and names_one_of(callee, @name, callees)
  }
}

pub spec fn Package.defines(self, function: Text) -> Bool {
  any own, _ in @functions { is_full_name(function, @name, own) }
}

pub spec fn is_defined(function: Text, packages: [Package]) -> Bool {
  (any ability: Ability { function == ability.function() })
    or any package in packages { package.defines(function) }
}

pub spec fn Package.has_no_unknown_call(self, packages: [Package]) -> Bool {
  every caller: Text, callee: Text {
    if @lists_call(caller, callee) { is_defined(callee, packages) }
  }
}

pub spec fn has_calls_of(graph: CallGraph, packages: [Package]) -> Bool {
  every caller: Text, callee: Text {
    graph.has_call(caller, callee) == any package in packages { package.lists_call(caller, callee) }
  }
}

// Fails if any function of any package calls one that none of them has, and nor does the engine.
pub fn link(packages: [Package]) -> CallGraph {
  claim succeeds == every package in packages { package.has_no_unknown_call(packages) }
  claim if succeeds { has_calls_of(result, packages) }

  check_calls(packages)
  var graph = CallGraph()
  for package in packages { add_package(edit graph, package) }

  graph
}

fn add_package(edit graph: CallGraph, package: Package) {
  claim every caller: Text, callee: Text {
    graph.has_call(caller, callee)
      == ((old graph).has_call(caller, callee) or package.lists_call(caller, callee))
  }

  for function, callees in package.functions {
    invariant every caller: Text, callee: Text {
      graph.has_call(caller, callee)
        == ((old graph).has_call(caller, callee) or any done, calls in package.functions {
          not _rest.has(done)
            and is_full_name(caller, package.name, done)
            and names_one_of(callee, package.name, calls)
        })
    }

    add_function(edit graph, package.name, full_name(package.name, function), callees)
  }
}

fn add_function(edit graph: CallGraph, package: Text, function: Text, callees: [Text]) {
  claim every caller: Text, callee: Text {
    graph.has_call(caller, callee)
      == ((old graph).has_call(caller, callee)
        or (caller == function and names_one_of(callee, package, callees)))
  }

  for written in callees { graph.add_call(function, full_name(package, written)) }
}

fn check_calls(packages: [Package]) {
  claim succeeds == every package in packages { package.has_no_unknown_call(packages) }

  known = defined_functions(packages)
  for package in packages { package.check_calls(known) }
}

fn Package.check_calls(self, known: Set<Text>) {
  claim succeeds == every caller: Text, callee: Text {
    if @lists_call(caller, callee) { known.has(callee) }
  }

  for function, callees in @functions {
    for written in callees {
      callee = full_name(@name, written)
      if not known.has(callee) {
        fail UnknownCall { caller: full_name(@name, function), callee }
      }
    }
  }
}

fn defined_functions(packages: [Package]) -> Set<Text> {
  claim every function: Text { result.has(function) == is_defined(function, packages) }

  var known = Set.of(Ability.all.map(ability => ability.function()))
  for at, package in packages {
    invariant every function: Text { known.has(function) == is_defined(function, packages[..at]) }

    add_names(edit known, package)
  }

  known
}

fn add_names(edit known: Set<Text>, package: Package) {
  claim every function: Text {
    known.has(function) == ((old known).has(function) or package.defines(function))
  }

  for own, _ in package.functions {
    invariant every function: Text {
      known.has(function)
        == ((old known).has(function) or any done, _ in package.functions {
          not _rest.has(done) and is_full_name(function, package.name, done)
        })
    }

    known.add(full_name(package.name, own))
  }
}
