// Smaller rules that cut across the routes, tried in order on one server.
import json
import server/scenarios { Reply, TestClient, anonymous, as_user }
import ./helpers { install, new_session, refusal }
import ./main { with_server }

with scenarios

// It has the function `a`, which calls nothing, and the feature `f`, which starts there.
fn plain_mod(name: Str, version: Str = "1", starts: Size = 1) -> Text {
  json.object()
    .put("name", name)
    .put("version", version)
    .object("functions", json.object().put("a", List<Text>()))
    .object("features", json.object().put("f", List<Text>.filled(starts, "a")))
    .finish()
}

fn publish_and_install(player: TestClient, name: Str, starts: Size = 1) {
  expect player.post("/mods", plain_mod(name, "1", starts)).status() == 201
  expect install(player, name, "1").status() == 200
}

// That field of each item in the list.
fn column(reply: Reply, list: Str, field: Str) -> List<Text> {
  List.filled_by(reply.int_at("{list}.size"), i => reply.text_at("{list}.{i}.{field}"))
}

fn join_and_log_in_with_repeated_keys() -> TestClient {
  account = `{"name":"ann","password":"ann password"}`
  joining = anonymous().with_header("idempotency-key", "join")
  expect joining.post("/join", account).status() == 200
  expect refusal(joining.post("/join", account)) == "409 taken"

  logging_in = anonymous().with_header("idempotency-key", "login")
  (first, second) = (logging_in.post("/login", account), logging_in.post("/login", account))
  expect first.status() == 200 and second.status() == 200
  expect first.text_at("token") != second.text_at("token")
  as_user("ann").with_login(second)
}

test "account keys, the order of versions, odd cursors, an idle withdrawal and a repeated start" {
  with_server(() => {
    ann = join_and_log_in_with_repeated_keys()

    // Versions are in order as text, and a library may share a mod's name and version.
    for version in ["9", "10", "2", "1"] {
      expect ann.post("/mods", plain_mod("clock", version)).status() == 201
    }

    expect column(ann.get("/mods?name=clock"), "versions", "version") == ["1", "10", "2", "9"]
    library = `{"name":"clock","version":"1","functions":{"a":[]}}`
    expect ann.post("/libraries", library).status() == 201

    // A cursor that isn't real gives the first page.
    session = new_session(ann)
    (list, empty) = ("/sessions/{session}/features", `{"mods":[],"next":null}`)
    for query in ["", "?limit=1", "?from=nonsense"] { expect ann.get(list + query).body == empty }
    for name in ["a", "b", "c"] { publish_and_install(ann, name) }
    first = ann.get("{list}?limit=2")
    expect column(first, "mods", "mod") == ["a", "b"] and first.json_at("next") != "null"
    expect ann.get("{list}?limit=2&from=nonsense").body == first.body

    // A real one outlasts the mods on either side of it.
    next_page = "{list}?from={first.text_at("next")}"
    expect ann.delete("/installs/b").status() == 204
    last = ann.get(next_page)
    expect column(last, "mods", "mod") == ["c"] and last.json_at("next") == "null"
    expect ann.delete("/installs/c").status() == 204
    expect ann.get(next_page).body == empty

    // An ability that was never asked for can be withdrawn.
    report = ann.delete("/installs/a/grants/camera")
    expect report.status() == 200
    for place in ["in_new_sessions", "in_open_sessions.{session}"] {
      expect report.json_at(place) == `{"surviving":["f"],"stopping":[],"already_off":[]}`
    }

    publish_and_install(ann, "twice", starts: 2)
    expect ann.get(list).json_at("mods.1.features.0.starts") == `["twice/a","twice/a"]`
  })
}
