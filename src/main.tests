// Tests of the server as a whole. Each group of routes has its own scenes beside it.
import server/access_test { Customer }
import server/request_search
import server/scenarios { anonymous, day, wait }
import server/two_worlds
import ./helpers {
  audio_library, chat_mod, grant_one, install, log_in, new_session, sign_up, turn_off, turn_on,
  undo,
}

with scenarios

pub fn with_server(scene: fn()) { scenarios.run(main, scene) }

// The tests that use this find each route by themselves, and copy its requests where they can't
// make up one that works.
fn set_up_customer(name: Str) -> Customer {
  (owner, spare) = (sign_up(name), log_in(name))
  for library in ["{name}-audio", "{name}-spare"] {
    expect owner.post("/libraries", audio_library.replace("audio", library)).status() == 201
  }

  mod = "{name}-chat"
  first_version = chat_mod
    .replace(`"audio": "1"`, `"audio": "1", "spare": "1"`)
    .replace("spare", "{name}-spare")
    .replace("audio", "{name}-audio")
    .replace("chat", mod)
  other_version = small_mod.replace("chat", mod).replace(`"1"`, `"2"`)
  for manifest in [first_version, other_version] {
    expect owner.post("/mods", manifest).status() == 201
  }

  // The last update is left, so that a copy of the undo has something to take back.
  for version in ["2", "1"] { expect install(owner, mod, version).status() == 200 }

  expect undo(owner, mod, "1").status() == 200
  expect install(owner, mod, "1").status() == 200
  session = new_session(owner)
  expect grant_one(owner, mod, "1", "network").status() == 200
  expect grant_one(owner, mod, "1", "microphone", session).status() == 200

  // Each switch is partly undone, so that a copy of it has something to change.
  expect turn_off(owner, mod, ["bell"]).status() == 200
  expect turn_on(owner, mod, "1", ["text", "bell"]).status() == 200
  expect turn_off(owner, mod, ["text"]).status() == 200

  Customer { people: [owner], leavers: [(spare, spare.new_request("POST", "/logout", ""))] }
}

test "each route keeps players apart" {
  set_time_limit(5m)

  // The abilities are a fixed list, and what's published is for every member to see and use.
  access_test.run(with_server, set_up_customer, [
    :shared("GET /abilities"),
    :shared("GET /libraries/*"),
    :shared("GET /mods/*"),
    :shared("POST /mods"),  // A mod may use anyone's library. publishing.tests covers its name.
    :shared_input("PUT /installs/:mod", "mod"),
  ])
}

// This fails if a generated request breaks one of `State.rules`, causes a panic or gets a 500.
test "no sequence of requests breaks a rule" (seed: request_search.Seed) {
  request_search.run(with_server, seed, set_up_customer)
}

const small_mod =
  `{"name":"chat","version":"1","functions":{"a":["engine/network"]},"features":{"a":["a"]}}`

// This runs in two worlds, and Ann uses Bo's mod in only one. The test fails if Bo or a guest is
// sent anything different. It tries every word of the scene in each input, so the scene is small.
test "nobody else can tell what Ann has installed, updated, granted or switched off" {
  set_time_limit(5m)
  two_worlds.run(with_server, worlds => {
    (ann, bo) = (sign_up("ann"), sign_up("bo"))
    expect bo.post("/mods", small_mod).status() == 201
    expect bo.post("/mods", small_mod.replace(`"1"`, `"2"`)).status() == 201
    for version in ["1", "2"] { expect install(bo, "chat", version).status() == 200 }
    expect undo(bo, "chat", "2").status() == 200
    expect grant_one(bo, "chat", "1", "network").status() == 200
    expect grant_one(bo, "chat", "1", "network", new_session(bo)).status() == 200
    _ = worlds.secretly(owner: ann, outsiders: [bo, anonymous()], () => {
      for version in ["2", "1"] { expect install(ann, "chat", version).status() == 200 }
      expect turn_off(ann, "chat", ["a"]).status() == 200
      grant_one(ann, "chat", "1", "network", new_session(ann))
    })
  })
}

test "an old login needs the password to delete the account" {
  with_server(() => {
    ann = sign_up("ann")
    wait(day)
    expect ann.delete("/me").status() == 403
    expect ann.call("DELETE", "/me", `{"password":"ann password"}`).status() == 204
  })
}
