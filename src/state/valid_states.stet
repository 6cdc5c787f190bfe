// What's true of all of the saved data at once. `State.rules` proves that each change keeps it so.
// Only claims use this.
part of state

// What claims call a player's install.
pub spec fn State.install_of(self, player: Text, mod: Text) -> Install? {
  @installs.row((player, mod))?.read(private_rows.read_as(player))
}

pub spec fn State.grants_name_open_sessions(self) -> Bool {
  every player: Text, mod: Text {
    if @install_of(player, mod) is some(install) {
      every grant in install.grants {
        if grant.scope is :session(id) { @sessions.row((player, id)) is not none }
      }
    }
  }
}

// Each install is of a published version, and asks for just what that version does.
pub spec fn State.installs_follow_releases(self) -> Bool {
  every player: Text, mod: Text {
    if @installs.row((player, mod)) is not none {
      @install_of(player, mod) is some(install)
        and @releases.row((mod, install.version)) is some(release)
        and install.requested == release.trace.requests.map(request => request.ability)
    }
  }
}

pub spec fn State.has_true_traces(self) -> Bool {
  every key: (Text, Text) {
    if @releases.row(key) is some(release) { has_true_trace(release, @libraries) }
  }
}

pub proof fn new_state_is_valid() {
  claim State {}.grants_name_open_sessions() and State {}.has_true_traces()
  claim State {}.installs_follow_releases()
}
