# Mod Capability Grants

This HTTP service lets players control what game mods may do. A mod's author submits a manifest of
the calls that its scripts make. The service follows those calls through shared libraries to the
engine's abilities, such as the microphone, and shows the player why each one is needed. The player
grants abilities for one session or for good, and the engine fetches the features that it may start.
Players can also withdraw an ability, switch a feature off, and preview or undo an update.

## Try it

Run `stet build`, and then start `tmp/main`. In another terminal, run this, which needs curl and Python.

```sh
URL=http://127.0.0.1:8080
pick() { python3 -c "import json, sys; print(json.load(sys.stdin)$1)"; }
TOKEN=$(curl -s $URL/join --json '{"name": "ann", "password": "a long password"}' | pick "['token']")
api() { curl -s -X "$1" "$URL$2" -H "Authorization: Bearer $TOKEN" --json "${3:-}"; }

# An author publishes a library, and a mod that uses it.
api POST /libraries '{"name": "audio", "version": "1.0", "functions": {
  "record": ["wait", "engine/microphone"], "wait": ["record"]}}' > /dev/null
api POST /mods '{"name": "chat", "version": "1.0", "libraries": {"audio": "1.0"},
  "functions": {"talk": ["audio/wait", "send"], "send": ["engine/network"]},
  "features": {"voice": ["talk"], "text": ["send"]}}' > /dev/null

# A player installs it, and sees why it asks for the microphone.
api PUT /installs/chat '{"version": "1.0"}' | pick "['mod']['requests'][1]['chain']"

# She grants the network for good, and the engine learns why voice can't start yet.
SESSION=$(api POST /sessions | pick "['id']")
api PUT /installs/chat/grants/network '{"version": "1.0"}' > /dev/null
api GET /sessions/$SESSION/features | pick "['mods'][0]['blocked']"

# She grants the microphone for this session, and then withdraws it.
api PUT /sessions/$SESSION/grants/chat/microphone '{"version": "1.0"}' > /dev/null
api DELETE /installs/chat/grants/microphone | pick "['in_open_sessions']['$SESSION']"
```

On a new server, it prints these lines.

```text
['chat/talk', 'audio/wait', 'audio/record', 'engine/microphone']
{'voice': {'off': False, 'held_for': [], 'lacks': ['microphone']}}
{'surviving': ['text'], 'stopping': ['voice'], 'already_off': []}
```

## Manifests

`functions` lists what each function calls: `name` in the same package, `package/name` in another,
or `engine/ABILITY`. A function that passes a callback should list it as a call. A mod's `libraries`
gives the version of every library that it uses, directly or through another, and `features` gives
the functions that start each feature. A published version never changes.

## What an engine has to do

A *session* is one run of the game. The engine starts one, and fetches its *list* from
`GET /sessions/:session/features`. For each installed mod, the list gives the `version`, the
`libraries`, the `features` that may start and what's `ungranted`. `blocked` has each other feature,
with whether it's `off`, what it's `held_for` and what it `lacks`. The engine has these duties.

1. **Keep the token from the scripts,** since the engine signs in as the player.
2. **Read every page.** Pass a page's `next` as `?from=` until it's `null`. The `limit` may be up to
   200, but a page may end before it.
3. **Load just the versions in the list.** A trace is only true of the versions that it went through,
   so each mod has to run at its `version` with just its own `libraries`, even if another mod names
   different ones. If the engine can't do that, it must start none of that mod's features.
4. **Start only the listed features, and stop one that uses an ability outside its `needs`.** The
   service never sees a script, so it takes each manifest at its word.
5. **Ask the player for what's in the list's `ungranted`.** That has what the mod's features lack in
   this session, counting those that are held, but not those that are off. An install's own
   `ungranted` won't do, since it leaves out what's granted for any open session, such as one that a
   crashed game left behind.
6. **Fetch the list again to learn of a withdrawal,** and stop the features that it no longer has.
7. **Without its list, run no feature that needs an ability,** since the player may have withdrawn
   it. That holds whatever the reason, and a page that breaks off counts as one that didn't come.
8. **Start another session if the list gets 404.** A session doesn't expire, but a player's 21st open
   session ends their oldest.
9. **Try again later if a page gets 503.** A mod is *ordinary* if its entry in the list is at most
   60,000 bytes of JSON, as it's sent. If all of a player's mods are ordinary, every page gets 200,
   even while 20 other accounts each stall 16 downloads, and when memory is full. A page with a larger
   mod may get 503 `busy` while others stall, and comes once they let go.

## Switches, updates and undos

A feature starts exactly when all that it needs is granted, and it's neither *off* nor *held*. The
player switches it off, and an update may hold it.

In an update, a feature *gains* each ability that it needs and that the feature of that name didn't
need in the installed version. It's held for each of those that has a grant at that moment, for good
or for any session. A hold lasts until the player switches the feature on, or an update stops it
needing that ability. Off lasts through updates too. A feature that an update drops is forgotten
unless that update is undone, and uninstalling forgets everything.

An *undo* takes back a mod's last update, at any time. The earlier version is installed again, with
the grants, features and holds that the update dropped, and without the holds that it made. It keeps
what the player has decided since, so a grant that was withdrawn, or whose session has ended, doesn't
come back. A feature *gets back* each ability that it needs in the earlier version and not in the
installed one. It's newly held for that exactly when the ability has a grant after the undo, and
either of these is so:
- The player has *widened* the ability since the update, by a grant that allowed more than they
  allowed at that moment. Repeating a grant, or narrowing one from for good to a session, doesn't count.
- The feature was off before the update, and isn't after the undo.

## Routes

Any member may be both an author and a player. All routes need a bearer token, apart from `/join`,
`/login`, `/abilities` and `/healthz`. A refusal is `{"error": CODE, "message": TEXT}`, and a list that
has a `next` comes in pages, as the engine's does. NOTES.md has the smaller rules.

| Route | What it does |
|-|-|
| `POST /join`, `/login`, `/logout`, `DELETE /me` | Makes an account, signs in, signs out or deletes the account |
| `GET /abilities` | Lists the engine's eight abilities |
| `POST /libraries`, `POST /mods` | Publishes a manifest. It's 422 if that can't be traced |
| `GET /libraries`, `GET /mods` | Lists versions, or those of one `?name=` |
| `GET /libraries/:name/:version`, `GET /mods/:name/:version/manifest` | Shows a manifest |
| `GET /mods/:name/:version` | Shows what each feature needs, and each request's chain |
| `GET /mods/:name/:version/chain?feature=F&ability=A` | Gives a shortest `chain` from that feature to that ability |
| `GET /installs/:mod/update?version=V` | Previews an update, and changes nothing |
| `PUT /installs/:mod` | Installs or updates to `{"version"}`, and shows its requests |
| `POST /installs/:mod/undo` | Takes back the last update, and replies as an install does. It's 409 `other_version` unless `{"version"}` is the installed one, and then 409 `nothing_to_undo` if `undo_to` is `null` |
| `GET /installs`, `GET /installs/:mod`, `DELETE /installs/:mod` | Lists, shows or uninstalls |
| `PUT /installs/:mod/grants/:ability` | Grants for good. `{"version"}` has to be the installed one |
| `PUT /sessions/:session/grants/:mod/:ability` | The same, for one session |
| `DELETE /installs/:mod/grants/:ability` | Withdraws, and lists the features that are `surviving`, `stopping` and `already_off`, in new sessions and in each open one |
| `GET /installs/:mod/grants/:ability/withdrawal` | Gives that answer without withdrawing |
| `POST /installs/:mod/off` | Switches `{"features"}` off in every session, and keeps their holds |
| `POST /installs/:mod/on` | Switches `{"version", "features"}` on, and lifts their holds. The version has to be the installed one |
| `POST /sessions`, `GET /sessions`, `DELETE /sessions/:session` | Starts, lists or ends game sessions |
| `GET /sessions/:session/features` | Gives the engine its list |

The reply to an install, a grant or a switch has `grants`, `off`, `held` and `ungranted`. `held` gives
the abilities that each held feature is held for, and `ungranted` leaves out what only switched-off
features need. An install or an undo also gives `undo_to`, the version that an undo would bring back,
which is `null` after a first install or an undo.

A preview has the versions `from` and `to`, each feature's `changes` as `{"change", "gains",
"loses"}`, and `after`, the reply that the update would get. For new sessions and for each open one,
it lists the features that are `surviving`, `stopping` and `starting`.

## Running a server

The server listens on `HOST` and `PORT` (127.0.0.1:8080), and keeps its data in the folder `DATA`
(data/). It opens data from earlier builds, but they may refuse what it saves, so take a backup before
you upgrade. Give it at least 1 GiB of memory (`STET_MEMORY`). With less, a full server may have no
room to report on a withdrawal from one of the largest mods, and then refuses it.

A manifest or a switch may take 2 MiB. A mod may have 1,000 features with 100,000 starts between them,
and with its libraries 50,000 functions and 200,000 calls. Its chains may *weigh* 8 MiB, and all of an
author's versions 256 MiB. Each name or call weighs its length and 64 bytes more, or twice that in a
feature, and each version another 4,096. A player may install 1,000 mods. Whatever is over a limit is
refused whole.

`CATALOG_MIB` limits what all published versions may weigh together, in whole MiB. A version that
would pass it gets 409 `catalog_full`, and 0 closes publishing. The default is 256. A version can
take twice its weight in memory, so that leaves a 1 GiB server room for well over 20,000 installs
with a grant each. To raise it, add 4 MiB of memory for each MiB of catalog and restart, as in
`CATALOG_MIB=512 STET_MEMORY=2G`.

These risks remain:
- Anyone who joins may publish, and nothing is removed. So even one account can use up the catalog,
  and nobody can publish until you raise the limit.
- Many accounts' own data, such as their installs and idempotency keys, can fill the two thirds of
  memory that data may take. Players can then still withdraw, uninstall and end a session, and the
  engine still gets its list. But they get 507 when they install, grant, switch a feature, start a
  session or undo an update.
- Callers who stop reading can use up the memory that's set aside for replies of over 64 KiB. Until
  they let go, a read with such a reply gets 503, and a write with one may be saved and get 500
  `unsure`. Thousands of stalled connections can make a full server refuse ordinary lists too.

## What's proved

`stet prove --thorough` checks the proofs. **These hold of the saved data, whichever route changes it.**

- A feature needs just the abilities that it can reach, through any circles of calls, in its mod and
  the library versions that this names. Each publish checks that it traced the saved libraries.
- An install is of a published version, asks for just what that does, and has no other grant. A
  session's grant names one of that player's open sessions.
- Only the two grant routes add a new grant, and only the one in the request. Only an undo brings one
  back, and only one that the mod's last update dropped.
- Updates and undos leave just the switches and holds that are described above. Apart from those and
  uninstalling, only the route that switches features on lifts a hold or ends an off, and only for the
  mod and version in the request.
- An install remembers just what its last update replaced. Until the next update or undo, it can only
  forget dropped grants, and it notes exactly which abilities are widened.
- No route can change a published version, publish under another author's name, or look inside or
  change another player's installs or sessions.
- The catalog's total is checked against its limit on every publish. That it's the sum of every
  version's weight is only tested.

**These hold of what's shown.**

- A version's view has every traced feature, and a request for each ability that any of them can reach.
  Every chain that's shown goes from a feature's start to the ability, by calls in the saved manifests.
- Each mod in the engine's list has the installed version, the libraries that this was traced through,
  and just the features that may start in that session, which has to be the caller's. No chain of calls
  takes one of those to an ability that isn't granted. `blocked` and `ungranted` are exactly right.
  That the pages leave no mod out is only tested.
- A page is only treated as large, which others can hold up, if it has just one mod, measured at over
  60,000 bytes. The measure is only tested, and so is that other pages get 200.
- An install's `ungranted`, `off`, `held` and `undo_to` are true of it.
- A preview shows the very install that the update would save, and just the features that survive, stop
  and start. Its `changes`, and that it has every open session, are only tested.

**These hold of the functions that decide.** That each route calls its function is only tested. So is
that a grant, a switch, an update or a withdrawal leaves the player's other mods alone.

- The check on a mod's calls fails exactly when it or one of its libraries has a call that can't be
  followed. Tracing finds shortest chains, and refuses a *sound* mod, whose libraries, starts and
  callees all exist, only if it's over a limit on a mod's size. Where chains are equally short, any of
  them may be the one that's weighed.
- A grant is accepted exactly when it names the installed version, an ability that this asks for, and
  no session that isn't open. A grant for one session allows nothing more in another.
- A switch is accepted exactly when the installed version has all of its features and, for switching
  on, is the one named. It changes just those features, and no grant. Switching off keeps their holds.
- Any published version can be installed, unless it would be the player's 1,001st mod. A first install
  has nothing off or held, and an update keeps just the grants that both versions ask for.
- An undo is accepted exactly when it names the installed version and there's an update to undo. It
  leaves just the grants that are described above, and changes no other mod. Straight after an update,
  it leaves just what the player had before. That the grants are in the same order is only tested.
- A withdrawal is accepted whenever the mod is installed. The ability is then allowed in no session, an
  undo can't bring it back, and the other grants stay. The report's `surviving` has just the features
  that may still start. Its other lists, and that it has every open session, are only tested.

The proofs trust the server library to sign callers in, store the data and write JSON. Our own code
writes the engine's list, and is only tested to give the same JSON. The server may refuse any request
for lack of memory, disk or time, even one that's "accepted" above. The rules on saved data, apart from
the first, are also checked on each write, but nothing checks data that was saved before a rule was added.

## What's only tested

`stet test --thorough --scripts` runs the tests. Scenes check the following on a simulated server, and
a plain model of two players and two mods checks its replies to generated manifests and steps.

- A route answers a valid request at all, since the proofs above would let one refuse everything. It
  acts on the mod, version, feature and session in the request, and sends its result as JSON.
- A sound mod or library is published if there's room, and an unsound mod is refused. A library is
  saved as it was sent, and has its own calls checked.
- A request shows the shortest chain that tracing found, a feature's chain is given whenever it needs
  the ability, and lists are in order.
- Uninstalling removes the install. Ending a session closes it and keeps the player's other grants,
  and a 21st session ends the oldest.
- An undo that's refused gets the right refusal. Over a whole history of grants, withdrawals and
  switches, an undo starts a feature with what it gets back only if the player still agrees to that.
  The rule for each step is proved above.
- Acknowledged changes outlast crashes and disk faults, and racing requests are safe.
- No reply gives away what another player has installed, granted or switched off.

Scripts in test/ check the following on the built server. The gate doesn't run those in slow/.

- Data from earlier builds opens (old_data.py).
- What's over a limit is refused, and the slowest manifest takes about two seconds to publish
  (largest.py). A player can preview, hold, switch and bring back 1,000 features at once
  (wide_updates.py).
- Publishes at the same time each get a true answer or 503, one gets through, and players aren't
  refused meanwhile (publishing_at_once.py).
- A full catalog stops nothing but publishing. The default one leaves room for 20,000 installs, with
  the manifests that we found to take the most memory (room.py), even if each install has 1,000
  features off and held, both now and in its undo (slow/room_for_switches.py).
- Abilities can be taken away when memory is full or an account has its 10,000 idempotency keys, and
  large replies aren't kept in memory (full.py). Withdrawals also work while a full server's store
  rewrites its log (full_log.py).
- A full server with 1 GiB answers every page of the engine's list, also after a restart, and only 128
  large pages can stall (full_lists.py, slow/full_of_keys.py).
- Lists of ordinary mods, of any shape, come whole and in order while strangers stall downloads
  (stalled_lists.py). Stalled replies of any kind leave a full server the memory for those lists and
  for withdrawals (stalled_replies.py).

Nothing checks that a manifest matches its scripts.
