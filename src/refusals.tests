import server/scenarios
import ./helpers { sign_up }
import ./main { with_server }

with scenarios

// What a refusal's blanks are made of. Names that are drawn from these often look like one.
table Piece | text: Str {
  open      | `{`
  close     | `}`
  word      | "start"
  caller    | `{caller}`
  callee    | `{callee}`
  feature   | `{feature}`
  start     | `{start}`
}

type Pieces = List<Piece> where 1 <= it.size <= 4

fn name_of(pieces: Pieces) -> Text { pieces.map(piece => piece.text).join("") }

fn mod_with(function: Text, callees: List<Text>, feature: Text, start: Text) -> Text {
  starts: List<Text> = [start]
  json.object()
    .put("name", "chat")
    .put("version", "1")
    .put("functions", Map.of_pairs([(function, callees)]))
    .put("features", Map.of_pairs([(feature, starts)]))
    .finish()
}

test "a refusal quotes the author's names as they wrote them" (first: Pieces, second: Pieces) {
  (known, unknown) = (name_of(first), "{name_of(second)}?")
  with_server(() => {
    ann = sign_up("ann")
    expect ann.post("/mods", mod_with(known, [unknown], known, known)).text_at("message")
      == "chat/{known} calls chat/{unknown}, which doesn't exist"
    expect ann.post("/mods", mod_with(known, [], known, unknown)).text_at("message")
      == "{known} starts at {unknown}, which doesn't exist"
  })
}
