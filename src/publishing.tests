import json
import tasks
import server/scenarios { anonymous, kill, start, wait }
import ./helpers { audio_library, chat_mod, refusal, sign_up }
import ./main { with_server }

with scenarios

test "a library's version is published once, even across a crash" {
  with_server(() => {
    ann = sign_up("ann")
    expect anonymous().post("/libraries", audio_library).status() == 401
    expect ann.post("/libraries", audio_library).status() == 201

    kill()
    start([])
    expect refusal(ann.post("/libraries", audio_library)) == "409 version_exists"
  })
}

test "a publish that repeats its idempotency key gets the first reply" {
  with_server(() => {
    ann = sign_up("ann")
    for (path, manifest) in [("/libraries", audio_library), ("/mods", chat_mod)] {
      keyed = ann.with_header("idempotency-key", path)
      (first, again) = (keyed.post(path, manifest), keyed.post(path, manifest))
      expect first.status() == 201 and again.status() == 201 and again.body == first.body
    }
  })
}

test "a library's unknown call is refused by name" {
  with_server(() => {
    reply = sign_up("ann").post("/libraries", audio_library.replace("microphone", "mic"))
    expect refusal(reply) == "422 unknown_function"
    expect reply.text_at("message") == "audio/open calls engine/mic, which doesn't exist"
  })
}

test "a refusal quotes a name that has braces" {
  with_server(() => {
    library = `{"name":"audio","version":"1","functions":{"{callee}":["gone"]}}`
    expect sign_up("ann").post("/libraries", library).text_at("message")
      == `audio/{callee} calls audio/gone, which doesn't exist`
  })
}

test "a function that's listed twice can't hide its calls" {
  with_server(() => {
    twice = `{"name":"audio","version":"1","functions":{"a":["engine/camera"],"a":[]}}`
    expect sign_up("ann").post("/libraries", twice).status() == 400
  })
}

test "a name stays its author's, even after they leave" {
  with_server(() => {
    (ann, bo) = (sign_up("ann"), sign_up("bo"))
    update = audio_library.replace(`"1"`, `"2"`)
    expect ann.post("/libraries", audio_library).status() == 201
    expect refusal(bo.post("/libraries", update)) == "403 name_taken"

    expect ann.delete("/me").status() == 204
    wait(1h)
    expect refusal(sign_up("ann").post("/libraries", update)) == "403 name_taken"
  })
}

test "when two authors race for a name, one gets it" {
  with_server(() => {
    authors = [sign_up("ann"), sign_up("bo")]
    statuses = simulate(only: [], () => tasks.map_index(2, i => {
      authors[i].post("/libraries", audio_library.replace(`"1"`, "\"{i}\"")).status()
    }))

    expect statuses.sorted() == [201, 403]
  })
}

test "a mod is traced through the library version that it names" {
  with_server(() => {
    (ann, bo) = (sign_up("ann"), sign_up("bo"))
    expect ann.post("/libraries", audio_library).status() == 201
    filming = audio_library.replace(`"1"`, `"2"`).replace("microphone", "camera")
    expect ann.post("/libraries", filming).status() == 201

    reply = bo.post("/mods", chat_mod)
    expect reply.status() == 201
    expect reply.json_at("features.0")
      == `{"name":"voice","starts":["chat/talk"],"needs":["network","microphone"]}`
    expect reply.int_at("requests.size") == 2
    expect reply.json_at("requests.0.needed_by") == `["voice","text"]`
    expect reply.text_at("requests.1.meaning") == "Listen through your microphone"
    expect reply.json_at("requests.1.chain")
      == `["chat/talk","audio/wait","audio/record","audio/open","engine/microphone"]`

    expect refusal(bo.post("/mods", chat_mod)) == "409 version_exists"
    update = chat_mod.replace(`"1"`, `"2"`)
    expect refusal(ann.post("/mods", update)) == "403 name_taken"
    expect bo.post("/mods", update).json_at("features.0.needs") == `["network","camera"]`
  })
}

test "a mod that can't be traced is refused, and its name stays free" {
  (from, to, message) = each(
    (`"audio": "1"`, `"audio": "9"`, "there's no version 9 of the library audio"),
    (`"audio": "1"`, "", "chat/talk calls audio/wait, which doesn't exist"),
    (`"audio": "1"`, `"chat": "1"`, "a mod can't use a library of its own name"),
    (`["send"]`, `["sent"]`, "chat/type calls chat/sent, which doesn't exist"),
    (`["chime"]`, `["chime", "ring"]`, "bell starts at ring, which doesn't exist"),
  )

  with_server(() => {
    (ann, bo) = (sign_up("ann"), sign_up("bo"))
    expect ann.post("/libraries", audio_library).status() == 201
    reply = ann.post("/mods", chat_mod.replace(from, to))
    expect reply.status() == 422 and reply.text_at("message") == message
    expect bo.post("/mods", chat_mod).status() == 201
  })
}

test "a feature has to start at one of the mod's own functions" {
  with_server(() => {
    ann = sign_up("ann")
    for starts in [`[]`, `["audio/beep"]`, `["engine/camera"]`] {
      expect ann.post("/mods", chat_mod.replace(`["chime"]`, starts)).status() == 400
    }
  })
}

test "a mod with 37 features gets one request that lists them all" {
  names: List<Text> = List.filled_by(37, i => "f{i}")
  features: Map<Text, List<Text>> = Map.of(names, name => (name, ["a"]))
  mod = `{"name":"many","version":"1","functions":{"a":["engine/camera"]},"features":`
    + json.encode(features)
    + "}"
  with_server(() => {
    reply = sign_up("ann").post("/mods", mod)
    expect reply.status() == 201 and reply.int_at("requests.size") == 1
    expect reply.json_at("requests.0.needed_by") == json.encode(names)
  })
}
