import server/scenarios
import ./helpers { arena_player, chat_player, sign_up }
import ./main { with_server }

with scenarios

test "a chain starts in the feature that's asked about, even if another's is shorter" {
  with_server(() => {
    ann = arena_player("ann")
    expect ann.get("/mods/arena/2/chain?feature=scores&ability=microphone").body
      == `{"chain":["arena/send","arena/talk","engine/microphone"]}`
  })
}

test "a chain goes through the library version that the mod names" {
  with_server(() => {
    ann = chat_player("ann")
    expect ann.get("/mods/chat/2/chain?feature=voice&ability=camera").json_at("chain")
      == `["chat/talk","audio/wait","audio/record","audio/open","engine/camera"]`
    expect ann.get("/mods/chat/2/chain?feature=voice&ability=microphone").status() == 404
  })
}

test "there's no chain unless the version has such a feature that needs the ability" {
  with_server(() => {
    ann = arena_player("ann")
    for path in [
      "/mods/arena/2/chain?feature=scores&ability=camera",
      "/mods/arena/2/chain?feature=scores&ability=telepathy",
      "/mods/arena/2/chain?feature=log&ability=write_files",
      "/mods/arena/2/chain?feature=no/such&ability=network",
      "/mods/arena/3/chain?feature=scores&ability=network",
    ] {
      expect ann.get(path).status() == 404
    }
  })
}

test "a feature's name may have characters that a URL has to escape" {
  mod = `{"name":"odd","version":"1","functions":{"a":["engine/screen"]},"features":{"a+b&c=%#?":["a"]}}`
  with_server(() => {
    ann = sign_up("ann")
    expect ann.post("/mods", mod).status() == 201
    expect ann.get("/mods/odd/1/chain?feature=a%2Bb%26c%3D%25%23%3F&ability=screen")
        .json_at("chain")
      == `["odd/a","engine/screen"]`
  })
}
