import json
import server/scenarios { anonymous, kill, start }
import ./helpers { audio_library, chat_mod, sign_up }
import ./main { with_server }

with scenarios

test "anyone can list the abilities" {
  with_server(() => {
    expect anonymous().get("/abilities").json_at("abilities.3")
      == `{"ability":"microphone","function":"engine/microphone","meaning":"Listen through your microphone"}`
  })
}

test "what's published is shown to other members as it was sent, after a crash" {
  with_server(() => {
    (ann, bo) = (sign_up("ann"), sign_up("bo"))
    expect ann.post("/libraries", audio_library).status() == 201
    published = ann.post("/mods", chat_mod)

    kill()
    start([])
    expect bo.get("/mods/chat/1").body == published.body
    expect json.decode<ModManifest>(bo.get("/mods/chat/1/manifest").body)
      == json.decode<ModManifest>(chat_mod)
    expect json.decode<LibraryManifest>(bo.get("/libraries/audio/1").body)
      == json.decode<LibraryManifest>(audio_library)
    expect bo.get("/mods").json_at("versions") == `[{"name":"chat","version":"1"}]`
    for path in ["/mods/chat/2", "/mods/audio/1/manifest", "/libraries/chat/1"] {
      expect bo.get(path).status() == 404
    }
  })
}

test "versions are listed in pages, or for one name" {
  with_server(() => {
    ann = sign_up("ann")
    for library in [
      copy audio_library,
      audio_library.replace(`"1"`, `"2"`),
      audio_library.replace("audio", "audio2"),
    ] {
      expect ann.post("/libraries", library).status() == 201
    }

    first = ann.get("/libraries?limit=2")
    expect first.int_at("versions.size") == 2
    expect ann.get("/libraries?limit=2&from={first.text_at("next")}").body
      == `{"versions":[{"name":"audio2","version":"1"}],"next":null}`
    expect ann.get("/libraries?name=audio").json_at("versions") == first.json_at("versions")
  })
}
