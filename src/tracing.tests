import json
import ./linking { Package, link }

fn traced(functions: Str, features: Str) -> Trace {
  mod = json.decode<ModManifest>(
    `{"name":"mod","version":"1","functions":` + functions + `,"features":` + features + "}"
  )

  trace_mod(mod, link([Package { name: mod.name, functions: mod.functions }]))
}

test "every feature that enters a circle needs all that the circle reaches" {
  found = traced(
    `{"a":["b","engine/camera"],"b":["c"],"c":["a","engine/network"],"idle":["idle"]}`,
    `{"first":["a"],"second":["b"],"harmless":["idle"]}`,
  )

  expect found.features.map(feature => feature.needs)
    == [[:network, :camera], [:network, :camera], []]
  expect found.requests == [
    AbilityRequest {
      ability: :network,
      feature: "second",
      chain: ["mod/b", "mod/c", "engine/network"],
    },
    AbilityRequest { ability: :camera, feature: "first", chain: ["mod/a", "engine/camera"] },
  ]
}

test "a feature needs what any of its starts reaches" {
  found = traced(`{"a":["engine/screen"],"b":["engine/clipboard"]}`, `{"share":["a","b"]}`)
  expect found.features == [
    Feature { name: "share", starts: Frozen.of(["mod/a", "mod/b"]), needs: [:clipboard, :screen] },
  ]
}

test "nobody is asked for an ability that no feature reaches" {
  features = each(`{}`, `{"menu":["main"]}`)
  expect traced(`{"main":[],"unused":["main","engine/camera"]}`, features).requests.is_empty()
}

test "every ability can be reached by its name" {
  ability = each(Ability.all)
  found = traced(`{"main":["engine/` + ability.name + `"]}`, `{"menu":["main"]}`)
  expect found.features[0].needs == [ability]
}
