import json

fn package(name: Str, functions: Str) -> Package {
  Package { name, functions: json.decode<Functions>(functions) }
}

test "libraries may call each other in a circle" {
  graph = link([
    package("mod", `{"main":["left/a"]}`),
    package("left", `{"a":["right/a"],"b":["engine/camera"]}`),
    package("right", `{"a":["left/a","b"],"b":["left/b"]}`),
  ])

  expect graph.routes_to("engine/camera").chain_from("mod/main")
    == ["mod/main", "left/a", "right/a", "right/b", "left/b", "engine/camera"]
}

test "two packages' functions of the same name are kept apart" {
  graph = link([
    package("mod", `{"main":["save"],"save":[]}`),
    package("disk", `{"save":["engine/write_files"]}`),
  ])

  expect not graph.routes_to("engine/write_files").has("mod/main")
}

test "a call that can't be followed is refused, even in a library" {
  callee = each("disk/erase", "net/send", "engine/erase", "mod/hook")
  packages = [
    package("mod", `{"main":["disk/save"]}`),
    package("disk", `{"save":["` + callee + `"]}`),
  ]
  expect link(packages) fails UnknownCall { caller: "disk/save", callee }
}
