// Tests of the server as a whole. Each group of routes has its own scenes beside it.
import server/access_test { Customer }
import server/request_search
import server/scenarios { anonymous, day, wait }
import server/two_worlds
import ./helpers { audio_library, chat_mod, log_in, publish_chat, sign_up, new_session }

with scenarios

pub fn with_server(scene: fn()) { scenarios.run(main, scene) }

// The tests that use this find each route by themselves, and copy its requests where they can't
// make up one that works.
fn set_up_customer(name: Str) -> Customer {
  (owner, spare) = (sign_up(name), log_in(name))
  expect owner.post("/libraries", audio_library.replace("audio", "{name}-audio")).status() == 201
  mod = chat_mod.replace("audio", "{name}-audio").replace("chat", "{name}-chat")
  expect owner.post("/mods", mod).status() == 201
  expect owner.put("/installs/{name}-chat", `{"version":"1"}`).status() == 200
  _ = new_session(owner)
  Customer { people: [owner], leavers: [(spare, spare.new_request("POST", "/logout", ""))] }
}

test "each route keeps players apart" {
  set_time_limit(5m)

  // What's published is for every member to see and to install.
  access_test.run(with_server, set_up_customer, [
    :shared("GET /libraries/*"),
    :shared("GET /mods/*"),
    :shared_input("PUT /installs/:mod", "mod"),
  ])
}

// This fails if a generated request breaks a rule in state.stet, causes a panic or gets a 500.
test "no sequence of requests breaks a rule" (seed: request_search.Seed) {
  request_search.run(with_server, seed, set_up_customer)
}

// This runs in two worlds, and Ann installs the mod in only one. The test fails if Bo or a guest is
// sent anything different.
test "nobody else can tell what Ann has installed" {
  set_time_limit(5m)
  two_worlds.run(with_server, worlds => {
    publish_chat()
    (ann, bo) = (set_up_customer("ann").people[0], set_up_customer("bo").people[0])
    _ = worlds.secretly(
      owner: ann,
      outsiders: [bo, anonymous()],
      () => ann.put("/installs/chat", `{"version":"1"}`),
    )
  })
}

test "an old login needs the password to delete the account" {
  with_server(() => {
    ann = sign_up("ann")
    wait(day)
    expect ann.delete("/me").status() == 403
    expect ann.call("DELETE", "/me", `{"password":"ann password"}`).status() == 204
  })
}
