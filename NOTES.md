# Notes

## Open questions about the spec

- **May other routes refuse a large reply sooner, for the sake of rule 17?** The ticket that added the
  rule leaves them unchanged, but on a full server their stalled replies can take the memory that the
  engine's list needs. The rule wins for now: see "Replies of over 64 KiB" below.

The owner has decided these eight:

- **Manifests are taken at their word.** The service never sees a script, so the engine has to stop
  a feature that uses an ability outside its `needs`.
- **A grant is for one mod and one ability,** but a feature that gains a granted ability in an update
  is held until the player switches it on. An ability that an update stops using loses its grant, and
  is asked for again if it comes back.
- **A player has "seen" the requests of the version that they have installed,** which the reply to
  an install shows. A grant has to name that version and one ability.
- **There are eight abilities,** in src/abilities.stet.
- **The engine signs in as the player,** so it has to keep its token from the scripts.
- **Anyone who joins may publish,** and nothing published is removed. Each account has a quota, and
  the whole catalog has a limit.
- **Each mod runs with the library versions that it names,** and the engine's list gives them. So
  two installed mods may use different versions of one library.
- **Switching off and undoing are ordinary writes.** They obey an `idempotency-key`, and a full server
  may refuse them, since withdrawing and uninstalling still work there.

## Rules that must always hold

1. A feature never starts unless I've granted every ability that it can reach, through any library
   or circle of calls. If I've granted them all, and it's neither held nor off, it may start.
2. When I'm asked for an ability, the chain of calls that I'm shown is really in the manifests.
3. An update never gets an ability that I wasn't shown and didn't grant.
4. What I grant for one session counts in no other, and ends with it.
5. When I withdraw an ability, I'm told truly which features survive, and the others stop.
6. Nobody can change a version after it's published, or publish under another author's name.
7. Nobody else can see or change my mods, grants, switches and sessions.
8. Publishing never takes the catalog over its limit, and a full catalog never stops me from
   installing, granting, starting a session or withdrawing.
9. The library versions that the engine is told for a mod are exactly those that its features were
   traced through.
10. A grant from before an update never lets a feature start with an ability that it gained in that
    update, until I switch that feature on.
11. A feature that I've switched off never starts, until I switch it on, an update or an undo drops
    it, or I uninstall.
12. A preview says exactly what that update would do at that moment.
13. An undo straight after an update leaves me with just the version, grants, switches and holds that
    I had before it.
14. An undo changes no other mod.
15. An undo never starts a feature with an ability that it gets back, unless I agreed to that for that
    feature, and haven't since taken it away.
16. Whenever my withdrawal is accepted, a full memory doesn't keep the engine from learning of it,
    even if I have the largest mods.
17. Other accounts' stalled downloads never keep my engine from a list of ordinary mods, as README.md
    defines them. That's for up to 20 accounts with 16 each, of any size, even when memory is full.
18. Callers who stop reading can't run the server out of memory.

## Other rules

- Mods and libraries share one set of names, and "engine" is reserved.
- When an author deletes their account, what they published stays, and nobody can take their names.
- A version weighs the same in the catalog as in its author's quota. Every version counts, including
  a deleted account's. Reaching the limit exactly is allowed.
- The manifests that are waiting to be published may come to 32 MiB, and one author's to 16 MiB. Each
  counts as at least 256 KiB.
- A manifest gets `catalog_full` only if nothing else is wrong with it, and then takes no name.
- A `CATALOG_MIB` that isn't a usable whole number, even an empty one, stops the server before it
  opens its data. One that's below what's already published only closes publishing.
- A manifest with a call that can't be followed is refused, even if no feature reaches that call.
- A request shows one chain, the shortest from any feature, and lists every feature that needs it.
- A session doesn't expire. A player's 21st open session ends their oldest.
- The latest answer counts: a grant for a session replaces one for good, and the other way around.
- Uninstalling a mod drops its grants. Going back to an older version by `PUT` counts as an update.
- An undo doesn't bring back a grant whose session has ended (rule 4), or whose ability was withdrawn
  after the update, even while the installed version didn't ask for it (rule 5).
- An undo keeps what the player has granted, withdrawn and switched since the update, wherever the
  earlier version has that ability or feature. But a hold that the update lifted returns even if the
  feature has been switched on since, as the player wasn't shown that ability then.
- In data from before rule 15, a grant that was widened since the update doesn't count as widened,
  unless the ability had no grant before the update. Grants that are given from then on do.
- After an undo straight after an update, `grants` is in the order that it had before.
- A feature that's off is still held for what it gains, and a held one still counts in `ungranted`,
  both an install's and a session's.
- A switch may name a feature twice, or name none. One that's already as asked stays so.
- The objects `held`, `blocked` and `changes` have their features in order of name too.
- A version that no manifest could have, such as "", gets 400 in a switch, a preview or an undo, as
  it does in a grant. A feature or an ability that can't exist gets 404 in a switch or a chain, like
  any other.
- A withdrawal covers every session. The engine learns of it when it next fetches its list.
- A page of the engine's list ends before its mods, with a comma each, would pass 64,000 bytes. A mod
  that passes that alone has a *large* page to itself. While 128 of those are being sent, another gets
  503 `busy`.
- Replies of over 64 KiB have to leave some memory free. Once 80% is in use, a read with one gets 503
  `unavailable`, and a large page gets 503 `busy`. Past 83%, a write with one is saved but gets 500
  `unsure`. Neither applies until requests take a 64th of memory, beyond what data does.
- Memory is full once data takes two thirds of it. Accounts can still be made for a while longer.
- Withdrawing, uninstalling and ending a session work when the server's memory is full. They ignore
  an `idempotency-key`, so a repeat runs again, and is answered for how things stand by then.
- Any other write that repeats a key isn't done again. It gets the first reply, or 409
  `already_done` if that was over 2,000 bytes, as an install's often is, or any that lists many
  features as `off` or `held`.
- An account may hold 10,000 keys, and each lasts a day. A write with one more gets 429, even one
  that deletes the account, and works if it's sent without a key.
