// The *engine's list*: for each of a player's mods, which features may start in one session, and
// why the others may not. A mod can come to many megabytes, and a full server has no room for that.
// So a page shares its large parts with the catalog, and is sent in pieces.
import json { Encoder, Json }
import server/http { Request, SignedIn }
import server/slots
import server/store
import server/verbs { Verbs }
import ./abilities { Ability }
import ./access { Player }
import ./manifest { PackageName, Version }
import ./permissions { Blocked }
import ./refusals
import ./room
import ./state { database, State }
import ./tracing { Feature }
import ./views { Paging }

pub fn add_routes(edit router: http.Router<Text>) {
  router.stream("GET /sessions/:session/features", list_mods)
}

// The features were traced through `version` and `libraries`, so the engine has to load just those.
pub data ListedMod is Json {
  mod: Text,
  version: Text,
  libraries: Frozen<Map<PackageName, Version>>,
  features: List<Feature>,
  blocked: Map<Text, Blocked>,
  ungranted: List<Ability>,
}

// `bytes` is the size of its mods' JSON, with a comma each. It's only exact for a small page.
data Page { mods: List<ListedMod> = [], next: Text? = none, bytes: Size = 0 }

Page is Json {
  writes_null = true
  skip bytes
}

// Whether it has the installed version, its libraries, and just those of its features that the
// session enables, with the reasons for the others, and what to ask for.
pub spec fn ListedMod.is_right(self, state: State, player: Text, session: Text) -> Bool {
  state.install_of(player, @mod) is some(install)
    and @version == install.version
    and state.releases.row((@mod, @version)) is some(release)
    and identical(@libraries, release.manifest.libraries)
    and every feature: Feature {
      @features.has(feature) == any at, traced in release.trace.features {
        traced == feature and install.enables(feature, at, session)
      }
    }
    and install.explains(@blocked, release.trace.features, session)
    and every ability: Ability {
      @ungranted.has(ability) == install.wants(ability, release.trace.features, session)
    }
}

fn list_mods(
  caller: SignedIn<Text>,
  edit out: http.Stream,
  request: Request,
  session: Str,
  paging: Paging,
) {
  claim if succeeds { send_page returned _ }
  claim before send_page(_, sent) {
    any page_in(_, player, asked, _) returned made {
      player.id() == caller.id and asked == session and identical(made, sent)
    }
  }

  // Others' downloads can only hold up a page whose one mod isn't ordinary.
  claim before send_large_page(_, sent) {
    sent.mods.size == 1 and sent.mods[0].json_bytes_up_to(small_page_bytes) > max_ordinary_bytes
  }

  page = database.read(request, state => page_in(state, access.reading(caller), session, paging))
  if page.is_large() { send_large_page(edit out, page) } else { send_page(edit out, page) }
}

// A caller who stops reading holds a page and a stream, so only this many may be large at once.
const large_pages = slots.Limit { name: "large pages", max_per_key: 128 }

fn send_large_page(edit out: http.Stream, page: Page) {
  if not room.can_send_large_read() { fail refusals.busy() }
  slots.try_run(large_pages, "all", () => send_page(edit out, page)) else fail refusals.busy()
}

fn send_page(edit out: http.Stream, page: Page) {
  out.send_with(http.json(200, ""), to => page.write(piece => to.add(piece)))
}

fn page_in(state: State, player: Player, session: Text, paging: Paging) -> Page {
  claim succeeds == state.sessions.has((player.id(), session))
  claim if succeeds and state.installs_follow_releases() {
    every listed in result.mods { listed.is_right(state, player.id(), session) }
  }

  claim if succeeds and result.is_large() {
    result.mods.size == 1 and result.mods[0].json_bytes_up_to(small_page_bytes) > max_ordinary_bytes
  }

  player.check_session(state, session)
  var page = Page {}
  for mod in installed_mods(state, player, paging.from, paging.limit).items {
    if not page.add_if_room(listed_mod(state, player, mod, session)) { break }
  }

  // The page may have ended early, and only the store can make a cursor for where it did.
  page.next = installed_mods(state, player, paging.from, page.mods.size).next
  page
}

fn installed_mods(state: State, player: Player, from: Str, limit: Int) -> store.Page<Text> {
  claim every mod in result.items { state.installs.has((player.id(), mod)) }

  state.installs.all().under(player.id()).page(from, limit, ((_, mod), _) => mod)
}

fn listed_mod(state: State, player: Player, mod: Text, session: Text) -> ListedMod {
  claim succeeds == state.installs.has((player.id(), mod))
  claim if succeeds {
    result.mod == mod and result.is_right(state, player.id(), session)
  }

  install = player.install(state, mod)
  features = state.read_features(mod, install.version, all => install.enabled(all, session))
  ListedMod {
    mod,
    version: install.version,
    libraries: state.libraries_of(mod, install),
    features,
    blocked: state.read_features(mod, install.version, all => install.blocked(all, session)),
    ungranted: state.read_features(mod, install.version, all => install.ungranted(all, session)),
  }
}

// ## The size of a page

// README.md promises that others' downloads never hold up a mod whose JSON is no larger.
const max_ordinary_bytes = 60_000

// With its `next`, a small page is under 64 KiB. The server library sends that all at once, and
// has room for it on every connection.
const small_page_bytes = 64_000

fn Page.is_large(self) -> Bool { @bytes > small_page_bytes }

// Returns false if the mod has to wait for the next page. Only the first can make a page large.
fn Page.add_if_room(edit self, take mod: ListedMod) -> Bool {
  bytes = @bytes + mod.json_bytes_up_to(small_page_bytes) + 1
  if bytes > small_page_bytes and not @mods.is_empty() { return false }

  @mods.push(mod)
  @bytes = bytes
  true
}

data PassedCap {}

// The size of its JSON, or `cap` if that's less. It doesn't encode much more than that.
fn ListedMod.json_bytes_up_to(self, cap: Size) -> Size {
  var out = Encoder.new(), bytes = 0
  write_mod(edit out, self, piece => {
    bytes += piece.size
    if bytes > cap { fail PassedCap {} }
  }) catch PassedCap(_) {}

  min(bytes + out.text.size, cap)
}

// ## A page's JSON

// The pieces that it adds make up `json.encode(self)`.
fn Page.write<E>(self, add: fn([u8]) fails E) fails E {
  var out = Encoder.new()
  out.open_object()
  out.add_name("mods")
  out.open_list()
  for mod in @mods { write_mod(edit out, mod, add) }
  out.close_list()
  write_field(edit out, "next", @next)
  out.close_object()
  add(out.finish())
}

fn write_mod<E>(edit out: Encoder, listed: ListedMod, add: fn([u8]) fails E) fails E {
  ListedMod { mod, version, libraries, features, blocked, ungranted } = listed
  out.open_object()
  write_field(edit out, "mod", mod)
  write_field(edit out, "version", version)
  out.add_name("libraries")
  out.open_object()
  for name, pinned in libraries.value {
    write_field(edit out, name, pinned)
    add_piece(edit out, add)
  }

  out.close_object()
  out.add_name("features")
  out.open_list()
  for feature in features { write_feature(edit out, feature, add) }
  out.close_list()
  out.add_name("blocked")
  out.open_object()
  for name, reasons in blocked {
    write_field(edit out, name, reasons)
    add_piece(edit out, add)
  }

  out.close_object()
  write_field(edit out, "ungranted", ungranted)
  out.close_object()
  add_piece(edit out, add)
}

fn write_feature<E>(edit out: Encoder, feature: Feature, add: fn([u8]) fails E) fails E {
  Feature { name, starts, needs } = feature
  out.open_object()
  write_field(edit out, "name", name)
  out.add_name("starts")
  out.open_list()
  for start in starts.value {
    out.add_text(start)
    add_piece(edit out, add)
  }

  out.close_list()
  write_field(edit out, "needs", needs)
  out.close_object()
}

fn write_field<T: Json>(edit out: Encoder, name: Str, value: T) {
  out.add_name(name)
  out.add_value(value, json.encode_to<T>)
}

const piece_bytes = 16 << 10

fn add_piece<E>(edit out: Encoder, add: fn([u8]) fails E) fails E {
  if out.text.size >= piece_bytes { add(out.take_written()) }
}
