import json

fn library(functions: Str) -> LibraryManifest {
  json.decode<LibraryManifest>(`{"name":"audio","version":"1.0","functions":` + functions + "}")
}

test "a library may call itself, the engine and other packages" {
  library(`{"a":["b","audio/b","engine/microphone","net/send"],"b":["a"]}`).check_calls()
}

test "a library may not call a function that it or the engine lacks" {
  (written, callee) = each(("b", "audio/b"), ("audio/b", "audio/b"), ("engine/a", "engine/a"))
  expect library(`{"a":["` + written + `"]}`).check_calls() fails UnknownCall {
    caller: "audio/a",
    callee,
  }
}

test "no package can pass for the engine" {
  expect PackageName.of(each("engine", "Engine", "engine ", "engine/", "еngine", "")) is none
}

test "a call names one function" {
  expect Callee.of(each("", "/", "a/", "/a", "a/b/c", "A/b", "a b", "a\n", "é")) is none
  expect Callee.of(each("a", "ui.Panel:onClick", "my-lib/Send")) is not none
}

expect Name.of("engine/network") is none
expect Version.of("..") is none and Version.of("1.2.0-RC_1") is not none
