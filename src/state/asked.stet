// The rules can't see a request, so a route records what its change was asked to do. main.stet says
// which routes may do that.
part of state

// What a player said yes to: one ability, in the version of a mod that they were shown.
pub data Consent { mod: Text, version: Text, grant: Grant }

// The features that a player asked to switch on, by their positions in the version that they named.
pub data SwitchOn { mod: Text, version: Text, features: BitSet }

// `serial` tells a new request from an earlier one for the same thing.
data Latest<T> { asked: T, serial: Int }

// What each player last asked for.
type LastAsked<T: Copy + Owned> = store.Table<Text, Latest<T>, store.Unsaved>

// Lets this change add that one grant.
pub fn State.record_consent(edit self, player: Str, consent: Consent) {
  record(edit @consents, player, consent)
}

// Lets this change switch those features on.
pub fn State.record_switch_on(edit self, player: Str, asked: SwitchOn) {
  record(edit @switch_ons, player, asked)
}

fn record<T: Copy + Owned>(edit table: LastAsked<T>, player: Str, asked: T) {
  serial = (table.get(player)?.serial else 0) + 1
  table.put(player, Latest { asked, serial })
}

// What was recorded for the player in this very change, if anything.
fn asked_between<T: Copy + Owned>(before: LastAsked<T>, after: LastAsked<T>, player: Str) -> T? {
  latest = try after.get(player)
  if latest.serial == before.get(player)?.serial { none } else { latest.asked }
}
