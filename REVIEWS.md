# Reviews

## 2027-01-07, of 9e3d9ac

**No bug found.** All of this was tried on the built server, with 1 GiB.

- A new model of grants, holds, switches, previews, withdrawals and undos agreed with every reply, over
  17,700 random steps on mods with circular calls, with 1,144 undos and 29 kills. Every feature's chain
  was real and shortest.
- 200 races of four undos, a withdrawal, a grant and a session's end. Just one undo won each, and no
  grant came back.
- Odd input: repeated and escaped JSON keys, names such as `%41`, `a+b` and `{x}`, versions named like
  routes, a library that calls back into its mod, and bad cursors and session ids.
- Another player's ids, a deleted author's name, a grant's key repeated after a withdrawal, and a
  second server on the same data.
- The largest mod, with names that JSON doubles: publishing took 2 s, and its 25 MB preview 0.4 s.
  Ending a session with 1,000 installs of 160 grants took under 0.4 s, even with memory full.
- A data file cut short. After a clean stop, the server won't open one that lacks a write. After a
  kill, it logs a torn end and opens what's left, which can bring back a withdrawn grant.

### For the owner to decide

Each of these follows README.md, NOTES.md or the server library's limits, but could hurt a player.

1. **An undo can start a feature on a grant that was given without it in view** (NOTES.md's second
   open question). In version 1, `commands` and `spy` need the microphone, and version 2 drops `spy`.
   Install 1, grant the microphone for one session, update to 2, and end that session. Grant it for
   good, when the request lists only `commands`, and undo. `spy` may now start in every session. It
   also starts if the player withdrew the microphone after the update, and then granted it again,
   where going back by `PUT` holds it. Should a grant that ended or was withdrawn still count as
   something that the feature "could already use"?
2. **When memory is full, the engine may be unable to learn of a withdrawal.** A player has a small
   mod, and one with 100,000 starts. Withdrawing the small one's camera gets 200, but
   `GET /sessions/:session/features` gets 503 on every try. With `?limit=1` the small mod's page came,
   and with 50,000 starts the whole list did. To fill memory quickly, I raised `CATALOG_MIB` and
   published until 507. README.md warns only of refused writes, and doesn't tell the engine what to do
   when it can't get its list.
3. **A crashed game's grants linger, and hide the request.** Grant the camera for one session, leave
   that open, and start another. `ungranted` is `[]`, though the feature is blocked in the new session
   with `"lacks": ["camera"]`. So an engine that asks from `ungranted` doesn't ask again until the old
   session ends, and sessions don't expire. The 21st session also ends the oldest even if its game is
   still running, whose list then gets 404.
4. **Heavy publishes at the same time get 500 `unsure`.** This is the server library shedding work when
   memory is short. With 49,950 functions, 100,000 starts and an 8 MiB chain, 5 of 16 at once got it.
   Beside a full catalog, 2 of 2 did, where one alone gets 409 `catalog_full`. Another player's
   grants, withdrawals and lists all got 200 meanwhile.

## 2027-01-07, of e67bd5b

**No bug found.** This looked where the review above didn't, again on the built server with 1 GiB.

- A search for harm, with no model of the rules: 4,800 random histories, asking only whether a feature
  ran with an ability that the player hadn't agreed to for it, or had switched it off for. Apart from
  switches that README.md says are forgotten or lifted, it found just 1 above and 5 below.
- Random data carried through the builds of 9e03076, 7adc8de, cb49a63 and today, with up to 129
  features. Every reply was kept, and updates could then be undone exactly. The two earlier builds
  that I tried on today's data refused it.
- 30 kills and stops in the middle of seven callers' writes lost none of 76,000 acknowledged changes.
  Data behind a link opens. With its folder replaced while in use, or its file unable to grow, a
  withdrawal is refused, and never falsely acknowledged. I didn't try a disk that's really full.
- Logging out, and 60 accounts deleted in a race with their own writes. Whoever took the name next
  inherited no install or session.
- Unknown fields, broken UTF-8, paths that are cut short, conditional GETs, and switches of 2 MB.
- One player with ten of the largest mods, or 451 of the widest, got every page of the engine's list.
  Five new shapes of manifest all took less than twice their weight in memory.
- Strangers with 64 stalled downloads, or 48 of the heaviest chain searches at once, beside a full
  catalog. Some large reads got 503, but a player with small mods got no refusal.

### For the owner to decide

5. **An undo can start a feature with the very ability that it was switched off for.** In version 1,
   `commands` and `spy` need the microphone. In version 2, `spy` needs nothing. Install 1, switch
   `spy` off, and grant the microphone for good. Update to 2, switch the harmless `spy` on, and undo.
   `off` is `[]`, `held` is `{}`, and the engine may start `spy` with the microphone, which it never
   could before. Going back by `PUT` holds it. This follows NOTES.md, whose "could already use" leaves
   out a held feature, but not one that was off. Yet a hold would have returned here, "as the player
   wasn't shown that ability then". Should a feature that was off be held for what it gets back?
6. **A full server can refuse to log a player in, and they then can't withdraw.** With
   `CATALOG_MIB=4000`, have several authors publish libraries whose one function has a 16-letter name
   and calls itself 100,000 times, until 507. Top up with 100 calls each, and restart. The data now
   takes more memory than before, and `POST /login` gets 507, also after another restart. A token from
   before can still withdraw, but tokens last 30 days. This is the server library's limit, at 77% of
   memory. I didn't reach it with the default catalog, filled up with idempotency keys. README.md says
   that players can take abilities away from a full server, and doesn't say that they need a token
   already.
7. **`/join`, `/login` and `/logout` ignore an `idempotency-key`,** where NOTES.md says that "any other
   write" gets its first reply or `already_done`. A repeated join gets 409 `taken`, so a player whose
   first reply was lost is told that their own name is taken. A repeated login gets a new token. That's
   the server library's way, so it may be just NOTES.md that should change.
