// test/largest.py and test/room.py reach each of these limits through the built server.
import json
import tasks
import server/private_rows { Private }
import server/scenarios { start, stored_rows, wait }
import ./helpers { enabled, grant_one, install, new_session, refusal, sign_up }
import ./main { with_server }
import ./permissions { Install }

expect weigh_library(Library { functions: Map() }) == 4_096

expect weigh_library(Library { functions: Map.of_pairs([("a", List.filled(10_000, "a"))]) })
  == 654_161

test "an author's quota can be filled but not passed, and is theirs alone" {
  var state = State()
  charge(edit state, "ann", (256 << 20) - 4_096)
  expect charge(edit state, "ann", 4_097) fails error.Error { status: 409, .. }
  charge(edit state, "ann", 4_096)
  expect charge(edit state, "ann", 1) fails error.Error { status: 409, .. }
  charge(edit state, "bo", 4_096)
}

test "a player may install 1,000 mods" {
  var state = State()
  for i in 0..1_000 {
    check_room_to_install(state, "ann")
    state.installs.put(("ann", "{i}"), Private("ann", Install("1", [])))
  }

  expect check_room_to_install(state, "ann") fails error.Error { status: 409, .. }
  check_room_to_install(state, "bo")
}

// ## The catalog's limit

// It has one function, which calls itself this many times. Each call weighs 65 bytes.
fn library_of(name: Str, version: Str, calls: Size) -> Text {
  callees: List<Text> = List.filled(calls, "a")
  json.object()
    .put("name", name)
    .put("version", version)
    .object("functions", json.object().put("a", callees))
    .finish()
}

// One of these fits in 1 MiB, and two don't.
fn big_library(name: Str, version: Str = "1") -> Text { library_of(name, version, 10_000) }

fn big_mod(name: Str) -> Text {
  big_library(name).replace(`"functions"`, `"features":{},"functions"`)
}

const snap_mod =
  `{"name":"snap","version":"1","functions":{"a":["engine/camera"]},"features":{"photo":["a"]}}`

test "a version that doesn't fit in the catalog is refused whole, and takes no name"
    with scenarios {
  (path, two) = each(("/libraries", big_library("two")), ("/mods", big_mod("two")))
  with_server(() => {
    start(["CATALOG_MIB=1"])
    (ann, bob) = (sign_up("ann"), sign_up("bob"))
    expect ann.post("/libraries", big_library("one")).status() == 201
    expect refusal(bob.post(path, two)) == "409 catalog_full"
    expect bob.get("{path}?name=two").json_at("versions") == "[]"
    expect stored_rows("published_bytes").size == 1
    expect ann.post("/libraries", library_of("two", "1", 0)).status() == 201
  })
}

test "a manifest's other refusals come before a full catalog's" with scenarios {
  (path, one) = each(("/libraries", big_library("one")), ("/mods", big_mod("one")))
  with_server(() => {
    start(["CATALOG_MIB=1"])
    (ann, bob) = (sign_up("ann"), sign_up("bob"))
    expect ann.post(path, one).status() == 201
    update = one.replace(`"1"`, `"2"`)
    expect refusal(ann.post(path, one)) == "409 version_exists"
    expect refusal(bob.post(path, update)) == "403 name_taken"
    expect refusal(ann.post(path, update.replace(`"a"]`, `"b"]`))) == "422 unknown_function"
    expect refusal(ann.post(path, update)) == "409 catalog_full"
  })
}

test "a deleted account's versions still count, until the limit is raised" with scenarios {
  (path, one) = each(("/libraries", big_library("one")), ("/mods", big_mod("one")))
  with_server(() => {
    start(["CATALOG_MIB=1"])
    (ann, bob) = (sign_up("ann"), sign_up("bob"))
    expect ann.post(path, one).status() == 201
    expect ann.delete("/me").status() == 204
    wait(1h)
    expect stored_rows("published_bytes").is_empty()

    start(["CATALOG_MIB=1"])
    expect refusal(bob.post("/libraries", big_library("three"))) == "409 catalog_full"
    start(["CATALOG_MIB=2"])
    expect bob.post("/libraries", big_library("three")).status() == 201
  })
}

test "the catalog can be filled to the byte" with scenarios {
  with_server(() => {
    start(["CATALOG_MIB=1"])
    ann = sign_up("ann")
    expect ann.post("/libraries", big_library("one")).status() == 201

    // 394,415 bytes are left. That's 4,096, a function of 65, 6,002 calls and one that weighs 124.
    last = library_of("two", "1", 6_003)
    expect refusal(ann.post("/libraries", last.replace(`"a"]`, "\"x/{"y".repeat(59)}\"]")))
      == "409 catalog_full"
    expect ann.post("/libraries", last.replace(`"a"]`, "\"x/{"y".repeat(58)}\"]")).status() == 201
    expect refusal(ann.post("/libraries", library_of("three", "1", 0))) == "409 catalog_full"
  })
}

test "of the authors who race for the last room in the catalog, one gets it" with scenarios {
  with_server(() => {
    start(["CATALOG_MIB=1"])
    authors = ["ann", "bob", "cy"].map(name => sign_up(name))
    replies = simulate(only: [], () => tasks.map_index(3, i => match i {
      0 => authors[i].post("/libraries", big_library("one"))
      else => authors[i].post("/mods", big_mod("mod{i}"))
    }))

    refusals = replies.filter(reply => reply.status() != 201).map(reply => refusal(reply))
    expect refusals == ["409 catalog_full", "409 catalog_full"]
  })
}

test "a catalog that's over its limit closes publishing, and nothing else" with scenarios {
  with_server(() => {
    ann = sign_up("ann")
    expect ann.post("/mods", snap_mod).status() == 201
    start(["CATALOG_MIB=0"])
    expect refusal(ann.post("/mods", snap_mod.replace(`"1"`, `"2"`))) == "409 catalog_full"
    expect refusal(ann.post("/libraries", library_of("one", "1", 0))) == "409 catalog_full"

    bob = sign_up("bob")
    expect install(bob, "snap", "1").status() == 200
    session = new_session(bob)
    expect grant_one(bob, "snap", "1", "camera").status() == 200
    expect enabled(bob, session) == "photo"
    expect bob.delete("/installs/snap/grants/camera").status() == 200
    expect enabled(bob, session) == ""
    expect ann.delete("/me").status() == 204
  })
}
