# Notes

## Rules that must always hold

1. A feature never starts unless I've granted its mod every ability that it can reach, through any
   library or circle of calls. If I've granted them all, and it's neither held nor off, it may start.
2. When I'm asked for an ability, the chain of calls that I'm shown is really in the manifests.
3. The library versions that the engine is told for a mod are exactly those that its features were
   traced through.
4. What I grant for one session counts in no other, and ends with it.
5. When I withdraw an ability, I'm told truly which features survive, and the others stop in every
   session. A full memory doesn't keep the engine from learning of it, even if I have the largest mods.
6. A feature that I've switched off never starts, until I switch it on, an update or an undo drops
   it, or I uninstall.
7. An update never gets an ability that I wasn't shown and didn't grant. Nor does an earlier grant let
   a feature start with an ability that it gained in the update, until I switch that feature on.
8. A preview says exactly what that update would do at that moment.
9. An undo changes no other mod. Straight after an update, it leaves me with just the version,
   switches, holds and grants that I had before, with the grants in the same order.
10. An undo never starts a feature with an ability that it gets back, unless I agreed to that for that
    feature, and haven't since taken it away.
11. Nobody else can see or change my mods, grants, switches and sessions.
12. Nobody can change a version after it's published, or publish under another author's name.
13. Publishing never takes the catalog over its limit, and a full catalog never stops me from
    installing, granting, starting a session or withdrawing.
14. Callers who stop reading can't run the server out of memory. Nor can up to 20 other accounts, with
    16 stalled downloads each of any size, keep my engine from a list of ordinary mods, as README.md
    defines them, even when memory is full.

## Other rules

### Publishing

- Mods and libraries share one set of names, and "engine" is reserved.
- When an author deletes their account, what they published stays and still counts in the catalog,
  and nobody can take their names.
- A manifest with a call that can't be followed is refused, even if no feature reaches that call.
- A manifest gets `catalog_full` only if nothing else is wrong with it, and then takes no name.
  Reaching the limit exactly is allowed.
- A `CATALOG_MIB` that isn't a usable whole number, even an empty one, stops the server before it
  opens its data. One that's below what's already published only closes publishing.
- Publishes go one at a time. One gets 503 `busy`, with nothing saved, if it has waited 10 seconds for
  its turn, if too many are waiting already, or if memory is too short for it. It can be sent again.
  The manifests that are waiting to be published may come to 32 MiB, and one author's to 16 MiB. Each
  counts as at least 256 KiB.
- A request shows one chain, the shortest from any feature, and lists every feature that needs it.

### Grants, switches and undos

- The latest answer counts: a grant for a session replaces one for good, and the other way around.
- Installing the version that's already installed leaves it as it was, and going back to an older one
  by `PUT` is an ordinary update.
- An ability that an update stops using loses its grant, and is asked for again if it comes back.
- A switch may name a feature twice, or name none. One that's already as asked stays so.
- A feature that's off is still held for what it gains. A withdrawal counts held and switched-off
  features as `already_off`.
- An undo doesn't bring back the grant of an ability that was withdrawn after the update, even while
  the installed version didn't ask for it. It does bring back a hold that the update lifted, even if
  the feature has been switched on since, as the player wasn't shown that ability then.
- Data from before there were switches opens with nothing off or held, and data from before undos
  with nothing to undo.
- In data from before undos kept track of widening, a grant that was widened since the update doesn't
  count as widened, unless the ability had no grant before the update. Later grants do count.

### Requests and replies

- A version that no manifest could have, such as "", gets 400 in a grant, a switch, a preview or an
  undo. A feature or an ability that can't exist gets 404 in a switch or a chain, like any other.
- `off`, `held`, `blocked` and a preview have their features in order of name.
- A `from` that isn't a real cursor gives the first page.
- A page of the engine's list ends before its mods, with a comma each, would pass 64,000 bytes. A mod
  that passes that alone has a *large* page to itself. While 128 of those are being sent, another gets
  503 `busy`.

### Idempotency keys

- A write that repeats an `idempotency-key` isn't done again. It gets the first reply, or 409
  `already_done` if that was over 2,000 bytes, as an install's often is, or any that lists many
  features as `off` or `held`.
- `/join`, `/login` and `/logout` ignore the key, and so do withdrawing, uninstalling and ending a
  session. A repeat of one of those runs again, and is answered for how things stand by then.
- An account may hold 10,000 keys, and each lasts a day. A write with one more gets 429, even one
  that deletes the account, and works if it's sent without a key.

### Memory

- Joining and logging in work for a while after memory is full, and then get 507 too.
- If data takes over two thirds of memory, as after lowering `STET_MEMORY`, a withdrawal may get 500,
  and should be sent again.
- On every route, replies of over 64 KiB have to leave some memory free. Once 80% is in use, a read
  with one gets 503 `unavailable`, and a large page gets 503 `busy`. Past 83%, a write with one is
  saved but gets 500 `unsure`. Neither applies until requests take a 64th of memory, beyond what data
  does.
