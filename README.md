# Mod Capability Grants

An HTTP service that lets players control what game mods may do. Authors submit manifests of their
scripts' calls. The service follows those calls through shared libraries to the engine's abilities,
such as the microphone. Players grant abilities for one session or for good, and the engine fetches
the features that it may start. Players can preview an update, undo it, and switch each feature on or
off. NOTES.md has the rules that must always hold, and the smaller ones.

## Running it

    stet build
    tmp/main

It listens on `HOST` and `PORT` (127.0.0.1:8080), and keeps its data in the folder `DATA` (data/).
Give it at least 1 GiB (`STET_MEMORY`). With less, a full server may have no room to report on a
withdrawal from one of the largest mods, and then refuses it.

`CATALOG_MIB` limits what all published versions may weigh together, in whole MiB. A version that
would pass it gets 409 `catalog_full`, and 0 closes publishing. The default is 256. A version can
take twice its weight in memory, so that leaves a 1 GiB server room for well over 20,000 installs
with a grant each. To raise it, add 4 MiB of memory for each MiB of catalog and restart, as in
`CATALOG_MIB=512 STET_MEMORY=2G`.

Publishes go one at a time. One gets 503 `busy`, with nothing saved, if it has waited 10 seconds for
its turn, if too many are waiting already, or if memory is too short for it. Send it again later.

Two risks remain. Anyone may publish and nothing is removed, so a few accounts, or even one, can use
up the catalog, and nobody can publish until you raise the limit. And many accounts' own data, such
as their installs and idempotency keys, can still fill the two thirds of memory that data may
take. Players can then take abilities away, and the engine still gets its list, but they get 507 when
they install, grant, switch a feature, start a session or undo an update.

Callers who stop reading can use up the memory that's set aside for replies of over 64 KiB. Until they
let go, a read with such a reply gets 503, and a write with one may be saved and get 500 `unsure`.
Thousands of stalled connections at once can make a full server refuse ordinary lists too.

```sh
URL=http://127.0.0.1:8080
field() { python3 -c "import json, sys; print(json.load(sys.stdin)['$1'])"; }
TOKEN=$(curl -s $URL/join --json '{"name": "ann", "password": "a long password"}' | field token)
api() { curl -s -X "$1" "$URL$2" -H "Authorization: Bearer $TOKEN" ${3:+--json "$3"}; echo; }

# An author publishes a library, and a mod that uses it.
api POST /libraries '{"name": "audio", "version": "1.0", "functions": {
  "record": ["wait", "engine/microphone"], "wait": ["record"]}}'
api POST /mods '{"name": "chat", "version": "1.0", "libraries": {"audio": "1.0"},
  "functions": {"talk": ["audio/wait", "send"], "send": ["engine/network"]},
  "features": {"voice": ["talk"], "text": ["send"]}}'

# A player installs it, and is shown each request with its chain of calls, such as
# ["chat/talk", "audio/wait", "audio/record", "engine/microphone"].
api PUT /installs/chat '{"version": "1.0"}'
SESSION=$(api POST /sessions | field id)
api PUT /installs/chat/grants/network '{"version": "1.0"}'
api PUT /sessions/$SESSION/grants/chat/microphone '{"version": "1.0"}'

api GET /sessions/$SESSION/features           # The engine may start voice and text.
api DELETE /installs/chat/grants/microphone   # Text survives, and voice stops.
```

## Manifests

`functions` lists what each function calls: `name` in the same package, `package/name` in another,
or `engine/ABILITY`. A function that passes a callback should list it as a call. A mod's `libraries`
gives the version of every library that it uses, directly or through another, and `features` gives
the functions that start each feature. A published version never changes.

## Updates and switches

A feature starts exactly when all that it needs is granted, and it's neither held nor off.

In an update, a feature *gains* each ability that it needs and that the feature of that name didn't
need in the installed version. It's *held* for each of those that has a grant at that moment, for
good or for any session. A hold lasts until the player switches the feature on, or an update stops it
needing that ability. Off lasts through updates too. A feature that an update drops is forgotten
unless that update is undone, and uninstalling forgets everything.

The reply to an install, a grant or a switch has `grants`, `off`, `held`, which gives the abilities
that each held feature is held for, and `ungranted`, which leaves out what only switched-off features
need. A withdrawal counts held and switched-off features as `already_off`.

A preview has the versions `from` and `to`, each feature's `changes` as `{"change", "gains",
"loses"}`, and `after`, the reply that the update would get. For new sessions and for each open one,
it lists the features that are `surviving`, `stopping` and `starting`.

An *undo* takes back a mod's last update, at any time. The earlier version is installed again, with
the grants, features and holds that the update dropped, and without the holds that it made. It keeps
what the player has decided since, so a grant that was withdrawn, or whose session has ended, doesn't
come back. A feature *gets back* each ability that it needs in the earlier version and not in the
installed one. It's newly held for that exactly when the ability has a grant after the undo, and
either of these is so:
- The player has *widened* the ability since the update, by a grant that allowed more than they
  allowed at that moment. Repeating a grant, or narrowing one from for good to a session, doesn't count.
- The feature was off before the update, and isn't after the undo.

The reply to an install or an undo also has `undo_to`, the version that an undo would bring back.
It's `null` after a first install or an undo. Installing the version that's already installed leaves
it as it was, and going back by `PUT` is an ordinary update.

Data from before there were switches opens with nothing off or held, and data from before undos with
nothing to undo. Once this version has saved an install, an earlier one may refuse the data, so take
a backup first.

## Routes

Any member may be both an author and a player. All routes need a bearer token, apart from `/join`,
`/login`, `/abilities` and `/healthz`. A refusal is `{"error": CODE, "message": TEXT}`.

| Route | What it does |
|-|-|
| `POST /join`, `/login`, `/logout`, `DELETE /me` | Accounts |
| `GET /abilities` | Lists the engine's eight abilities |
| `POST /libraries`, `POST /mods` | Publishes a manifest. It's 422 if that can't be traced |
| `GET /libraries`, `GET /mods` | Lists versions, or those of one `?name=` |
| `GET /libraries/:name/:version`, `GET /mods/:name/:version/manifest` | Shows a manifest |
| `GET /mods/:name/:version` | Shows what each feature needs, and each request's chain |
| `GET /mods/:name/:version/chain?feature=F&ability=A` | Gives a shortest `chain` from that feature to that ability |
| `GET /installs/:mod/update?version=V` | Previews an update, and changes nothing |
| `PUT /installs/:mod` | Installs or updates to `{"version"}`, and shows its requests |
| `POST /installs/:mod/undo` | Takes back the last update, and replies as an install does. It's 409 `other_version` unless `{"version"}` is the installed one, and then 409 `nothing_to_undo` if `undo_to` is `null` |
| `GET /installs`, `GET /installs/:mod`, `DELETE /installs/:mod` | Lists, shows or uninstalls |
| `PUT /installs/:mod/grants/:ability` | Grants for good. `{"version"}` has to be the installed one |
| `PUT /sessions/:session/grants/:mod/:ability` | The same, for one session |
| `DELETE /installs/:mod/grants/:ability` | Withdraws, and lists the features that are `surviving`, `stopping` and `already_off`, in new sessions and in each open one |
| `GET /installs/:mod/grants/:ability/withdrawal` | Gives that answer without withdrawing |
| `POST /installs/:mod/off` | Switches `{"features"}` off in every session, and keeps their holds |
| `POST /installs/:mod/on` | Switches `{"version", "features"}` on, and lifts their holds. The version has to be the installed one |
| `POST /sessions`, `GET /sessions`, `DELETE /sessions/:session` | Starts, lists or ends game sessions |
| `GET /sessions/:session/features` | The engine's list: each mod's `version`, its `libraries`, the `features` that may start, in `blocked` each other one's `off`, `held_for` and `lacks`, and its `ungranted` in that session |

The engine signs in as the player, so it has to keep its token from the scripts. The service never sees
a script, so the engine has to stop a feature that uses an ability outside its `needs`. It learns of a
withdrawal when it next fetches its list.

A trace is only true of the versions that it went through. So the engine has to load each mod at the
list's `version`, with just the library versions in its `libraries`, such as `{"audio": "1.0"}`, even
if another mod names different ones. If it can't, it must start none of that mod's features.

An engine that can't get its list, for any reason, must run no feature that needs an ability until it
can, since the player may have withdrawn that. A page that breaks off counts as one that it didn't get.
A session doesn't expire, but a player's 21st open session ends their oldest, whose list then gets 404,
so its engine has to start another.

The engine has to ask the player for abilities from each mod's `ungranted` in its list. That has what
the mod's features lack in that session, counting those that are held, but not those that are off. An
install's own `ungranted` won't do, since it leaves out what's granted for any open session, such as
one that a crashed game left behind.

A list that has a `next` comes in pages: pass that as `?from=`, with a `limit` of up to 200. A page
may end before its `limit`, so follow `next` until it's `null`.

A mod is *ordinary* if its entry in the engine's list is at most 60,000 bytes of JSON, as it's sent.
If all of a player's mods are ordinary, every page of their list gets 200, even while 20 other accounts
each stall 16 downloads, and when memory is full. A page with a larger mod may get 503 `busy` while
others stall, and comes once they let go.

A manifest or a switch may take 2 MiB. A mod may have 1,000 features with 100,000 starts between them, and with
its libraries 50,000 functions and 200,000 calls. Its chains may take about 8 MiB, and all of an
author's versions about 256 MiB. A player may install 1,000 mods. Whatever is over a limit is
refused whole. Those sizes, and the catalog's, are weights: each name or call counts as its length
and 64 bytes more, or twice that in a feature, and each version as another 4,096.

## What's proved

**Of the saved data, whichever route changes it:**
- A feature needs just the abilities that it can reach, through any circles of calls, in its mod's
  manifest and the library versions that this names. The proof relies on a check at every publish,
  that the libraries that were traced are the saved ones.
- No publish leaves the catalog's total over its limit, since the total is checked on every one.
  That it's the sum of every version's weight is only tested.
- Each install is of a published version, and asks for just what that version does. It has no grant
  for anything else.
- A session's grant names one of that player's open sessions, so it ends with the session.
- Only the two grant routes add a new grant, and only for the mod, version, ability and session in
  the request. Installing, updating, withdrawing and starting a session add none. Only the undo route
  brings one back, and only one that the mod's last update dropped.
- An update remembers just the version, switches, holds and dropped grants from before it, and which
  abilities had a grant. Until the next update or undo, dropped grants may be forgotten, and one of
  those abilities is forgotten exactly when it's widened. Nothing else that it remembers can change.
  A first install or an undo leaves nothing to undo.
- After an update, a feature is held for just the granted abilities that it gained, and those that it
  was held for and still needs. It's off just if the feature of that name was.
- An undo switches no feature on or off if both versions have it. One that returns is off just if it
  was before the update.
- After an undo, a feature keeps its holds for what it still needs, and gets back those that the
  update lifted. It's newly held for an ability exactly when it gets that back, the ability has a
  grant, and either the update doesn't remember it as granted, or the feature was off and no longer is.
- Apart from an update, an undo or uninstalling, only the route that switches features on lifts a hold
  or ends an off, and only for the mod and version in the request.
- No route can change a published version, publish under another author's name, or change another
  player's installs or sessions. A route can only look inside the caller's own.

**Of what's shown:**
- A version's view has every traced feature and request. Each chain goes from a feature's start to
  the ability, and every step is a call in the saved manifests. If any chain leads from a feature to
  an ability, that ability is requested, and names that feature. `GET /mods/:name/:version` returns
  no other view than that of the version that was asked for.
- Each mod in the engine's list has the caller's installed version, the library versions that this
  was traced through, and just those of its features that are enabled in the session that was asked
  about. No chain of calls through those libraries takes a listed feature to an ability that isn't
  granted, and none is off or held. `blocked` has just the other features, with their true reasons,
  and `ungranted` has just what the features that aren't off lack in that session.
  The list is refused unless the session is one of the caller's open ones. That its pages leave no
  mod out is only tested.
- A page of that list is only treated as large, which others can hold up, if it has just one mod, and
  that was measured at over 60,000 bytes. That the measure is the size that's sent is only tested, and
  so is that other pages get 200.
- An install's `ungranted`, `off`, `held` and `undo_to` are true of the install that they're made from.
- A preview is made from the very install that the update would save from the same data. Its `after`
  shows that install, and its lists have just the features that survive, stop and start. Its
  `changes`, and that it has every open session, are only tested.
- A feature's chain goes from one of its starts to the ability, by calls in the saved manifests.

**Of the functions that decide.** That each route calls its function before it reports success is only
tested. So is that a grant, a switch, an update or a withdrawal leaves the player's other mods alone,
beyond the rules on saved data above.
- The check on a mod's calls fails exactly when the mod or one of its libraries has a call that can't
  be followed.
- Tracing finds a shortest chain for each request.
- A mod is *sound* if every library, start and callee that it names exists. Tracing refuses a sound
  mod only if it's over a limit on a mod's size. Where chains are equally short, any of them may be
  the one that counts toward the 8 MiB.
- A feature is enabled in a session exactly when all that it needs is granted, for good or for that
  session, and it's neither held nor off.
- The search for one feature's chain finds a shortest one whenever there's any.
- A switch is accepted exactly when the mod is installed and has all of the features named, and for
  switching on, when it names the installed version. It changes just those features, and no grant.
  Switching off keeps their holds. A first install has nothing off or held.
- A grant is accepted exactly when it names the installed version and an ability that this asks
  for, and any session that it names is open. A grant for one session allows nothing more in another.
- Any published version can be installed, unless it would be the player's 1,001st mod. An update is
  saved with just the grants for abilities that both versions ask for.
- An undo is accepted exactly when it names the installed version and there's an update to undo. It
  keeps just the grants that the earlier version asks for, and brings back those that the update
  dropped, unless they've been withdrawn or their session has ended. It changes no other mod.
- An undo straight after an update leaves just the version, grants, switches and holds from before
  it. That the grants are in the same order is only tested.
- A withdrawal is accepted whenever the mod is installed. The saved install then allows that ability
  in no session, has no grant of it for an undo to bring back, and keeps its other grants. The
  features that it reports as surviving are just those of the installed version that are enabled
  after it. Its routes pass on no other mod or ability than the request's. That the report has every
  open session, and its lists of what's stopping and already off, are only tested.

The proofs trust the server library to sign callers in, store the data and write replies as JSON.
The engine's list is written in pieces by our own code, which is only tested to give the same JSON. The
server may refuse any request for lack of memory, disk or time, even one that's "accepted" above.

The proofs show that each change keeps the saved data right. Nothing checks data that was saved before
a rule was added. The rules on saved data are also checked on each write, apart from the first, on
what a feature needs.

## What's only tested

- That a route acts on the mod, version, feature and session in the request, except where a rule
  above says so, and that it sends its result as JSON. Scenes cover this, and so does a plain model of
  two players and two mods, on generated manifests and steps.
- That a route answers a valid request at all. The proofs above would let one refuse everything.
- That a sound mod or library is published if there's room, and an unsound mod is refused.
- That a library is saved as it was sent and has its own calls checked, and that the chain shown is
  the shortest one that tracing found.
- That a feature's chain is given whenever it needs the ability, and that lists are in order.
- That uninstalling removes the install, and that ending a session closes it.
- That a 21st session ends the oldest, and that ending a session keeps the player's other grants.
- That acknowledged changes outlast crashes and disk faults, and that racing requests are safe.
- That no reply gives away what another player has installed, granted or switched off.
- Which refusal an undo gets.
- That over a whole history of grants, withdrawals and switches, an undo starts a feature with what it
  gets back only if the player still agrees to that. The rule for each step is proved above.
- That data from before the switches or undos opens (test/old_data.py), and that 1,000 features can
  be previewed, held, switched and brought back at once (test/wide_updates.py).
- That what's over a limit is refused, which test/largest.py tries through the built server. The
  slowest manifest there takes about two seconds to publish.
- That publishes at the same time each get a true answer or 503, that one gets through, and that players
  aren't refused meanwhile (test/publishing_at_once.py).
- That a full catalog stops nothing but publishing, and that the default one leaves room for 20,000
  installs, with the manifests that we found to take the most memory (test/room.py). They also fit
  if each has 1,000 features off and held, both now and in its undo, which slow/room_for_switches.py
  tries outside the gate.
- That abilities can be taken away when memory is full or an account has its 10,000 idempotency
  keys, and that large replies aren't kept in memory (test/full.py). Withdrawals also work while a
  full server's store rewrites its log (test/full_log.py).
- That a full server with 1 GiB answers every page of the engine's list, also after a restart, and that
  only 128 large pages can stall (test/full_lists.py). slow/full_of_keys.py tries one that's full of
  idempotency keys, outside the gate.
- That lists of ordinary mods, of any shape, come whole and in order while strangers stall downloads
  (test/stalled_lists.py), and that stalled replies of any kind leave a full server the memory for
  those lists and for withdrawals (test/stalled_replies.py).

Nothing checks that a manifest matches its scripts.
