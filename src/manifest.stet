// What authors submit. A *package* is a mod or a library. A function's *full name* is
// "package/function", and a call within one package may leave out the first part.
import json { Json }
import ./abilities

const package_characters = ascii_set("abcdefghijklmnopqrstuvwxyz0123456789_-")

const version_characters =
  ascii_set_where(c => c.is_letter() or c.is_digit() or c is '.' | '-' | '_')

// Players read these names in a chain of calls, so they have no spaces or characters outside ASCII,
// which could make one function pass for another.
const name_characters = ascii_set_where(c => c is '!'..='~' and c != '/')

fn is_word(text: Str, characters: AsciiSet, max_size: Int) -> Bool {
  1 <= text.size <= max_size and text.bytes.all(byte => characters.has(byte))
}

fn is_callee(text: Str) -> Bool {
  (first, rest) = text.cut('/')
  function = rest else return is_word(first, name_characters, 100)
  is_word(first, package_characters, 64) and is_word(function, name_characters, 100)
}

pub type PackageName = Text
  where is_word(it, package_characters, 64) and it != "engine",
    "must be 1 to 64 of a-z, 0-9, _ and -, and can't be engine"

// A version is part of a URL, where "." and ".." would mean something else.
pub type Version = Text
  where is_word(it, version_characters, 64) and not it.starts_with("."),
    "must be 1 to 64 letters, digits, dots, _ and -, and can't start with a dot"

// The name of a function or a feature.
pub type Name = Text
  where is_word(it, name_characters, 100), "must be 1 to 100 ASCII characters, with no space or /"

pub type Callee = Text where is_callee(it), "must be a function's name, or package/function"

// Each of a package's functions, with what it calls.
pub type Functions = Map<Name, List<Callee>>

pub data LibraryManifest is Json { name: PackageName, version: Version, functions: Functions }

// The mod's own functions that start a feature.
pub type Starts = List<Name> where not it.is_empty(), "must name a function"

// `libraries` has the version of each library that the mod uses, directly or through another. They
// may take megabytes, so the engine's list shares them with the saved manifest.
pub data ModManifest is Json {
  name: PackageName,
  version: Version,
  libraries: Frozen<Map<PackageName, Version>> = Frozen.of(Map()),
  functions: Functions,
  features: Map<Name, Starts>,
}

// A call that can't be followed might lead to any ability, so it's refused and never skipped.
pub data UnknownCall { caller: Text, callee: Text }

// Whether `full` is the function that's meant where `package` writes `function`.
pub spec fn is_full_name(full: Str, package: Str, function: Str) -> Bool {
  full.bytes
    == if function.has('/') { function.bytes } else { package.bytes + ['/'] + function.bytes }
}

pub spec fn names_one_of(full: Text, package: Text, functions: [Text]) -> Bool {
  any function in functions { is_full_name(full, package, function) }
}

pub fn full_name(package: Str, function: Str) -> Text {
  claim is_full_name(result, package, function)

  if function.has('/') { function } else { "{package}/{function}" }
}

// Checks the calls to the library's own functions and to the engine. Those to other packages are
// checked for each mod, since it's the mod that chooses their versions.
pub fn LibraryManifest.check_calls(self) {
  for caller, callees in @functions {
    for callee in callees {
      is_known = match callee.cut('/') {
        (own, none) => @functions.has(own)
        ("engine", _) => abilities.is_engine_function(callee)
        (package, some(function)) => package != @name or @functions.has(function)
      }

      if not is_known {
        fail UnknownCall { caller: full_name(@name, caller), callee: full_name(@name, callee) }
      }
    }
  }
}
