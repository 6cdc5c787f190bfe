// The engine's abilities, which are what a player grants.
import json { Json }

// Saved rows hold these by name, so add to them freely, but don't rename or remove one.
pub table Ability | meaning: Str {
  read_files      | "Read files on your computer"
  write_files     | "Create, change and delete files on your computer"
  network         | "Send and receive data over the internet"
  microphone      | "Listen through your microphone"
  camera          | "See through your camera"
  clipboard       | "Read and change your clipboard"
  screen          | "Record your screen"
  run_programs    | "Start other programs"
}

pub Ability is Json

// A script uses an ability by calling the function of that name in the package "engine".
pub fn Ability.function(self) -> Text {
  claim result.bytes == "engine/".bytes + @name.bytes

  "engine/{@name}"
}

pub fn is_engine_function(function: Str) -> Bool {
  Ability.all.any(ability => ability.function() == function)
}
