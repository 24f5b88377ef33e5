// The rules that every change to the saved data has to follow. state.tests breaks each on purpose.
part of state

pub State is saved_state.Stored {
  keeps_members = true
  keeps_jobs = true
  staff_role = Role.staff.rank()  // The lowest rank for an export that takes `Staff`.

  // This runs after every change, whichever mutation, job or sign-up made it. If a rule is broken,
  // nothing is saved. Each `proved require` also shows that no mutation ever breaks its rule.
  fn rules(before: State, after: State, edit tx: saved_state.Tx) {
    // A new table won't compile until it's listed here. Give it a rule, or write `name: _`.
    State { names, bands, invitations, songs, shows, orders, setups, parts } = after

    only_own_name = names.all_changes(before.names, (member_id, _, _) => member_id == tx.user_id)
    tx.guard_rule(
      "only staff can set someone else's name",
      only_own_name or tx.role >= Role.staff.rank(),
    )

    leader_runs_band = bands.all_changes(before.bands, (_, old_band, new_band) => {
      previous = old_band else return true
      previous.leader_id == tx.user_id
        or (new_band is some(band) and band.differs_only_in_player(previous, tx.user_id))
    })

    kept_band = tx.keeps_rule("only its leader changes a band", leader_runs_band)
    proved require kept_band

    joined_freely = bands.all_changes(before.bands, (band_id, _, new_band) => {
      band = new_band else return true
      band.player_ids.all(id => id == tx.user_id or before.is_player(id, band_id))
    })

    kept_joining = tx.keeps_rule("nobody is put in a band by someone else", joined_freely)
    proved require kept_joining

    // A leader who is disabled later stays the leader, and the others can still come and go.
    new_leader_is_enabled = bands.all_changes(before.bands, (_, old_band, new_band) => {
      (some(previous), some(band)) = (old_band, new_band) else return true
      band.leader_id == previous.leader_id or tx.members.get(band.leader_id)?.disabled != true
    })

    kept_leader = tx.keeps_rule("no band is handed to a disabled account", new_leader_is_enabled)
    proved require kept_leader

    leader_invites = invitations.all_changes(before.invitations, (band_id, _, _) => {
      before.is_leader(tx.user_id, band_id) or after.is_leader(tx.user_id, band_id)
    })

    kept_invitations = tx.keeps_rule("only the leader makes an invitation link", leader_invites)
    proved require kept_invitations

    leader_edits_songs =
      songs.all_changes(before.songs, (key, _, _) => before.is_leader(tx.user_id, key.0))
    kept_songs = tx.keeps_rule("only the leader changes a band's songs", leader_edits_songs)
    proved require kept_songs

    leader_edits_shows =
      shows.all_changes(before.shows, (key, _, _) => before.is_leader(tx.user_id, key.0))
    kept_shows = tx.keeps_rule("only the leader changes a band's shows", leader_edits_shows)
    proved require kept_shows

    leader_orders =
      orders.all_changes(before.orders, (key, _, _) => before.is_leader(tx.user_id, key.0))
    kept_orders = tx.keeps_rule("only the leader changes a set list", leader_orders)
    proved require kept_orders

    // For a reordering, `made_from` is the list that the leader sent (running_order.stet). Editing
    // a break leaves both lists as they were.
    up_to_date = orders.all_changes(before.orders, (_, old_order, new_order) => {
      (some(previous), some(order)) = (old_order, new_order) else return true
      (order.row_ids == previous.row_ids and order.made_from == previous.made_from)
        or order.made_from == previous.row_ids
    })

    kept_up_to_date = tx.keeps_rule("no reordering is made from an outdated list", up_to_date)
    proved require kept_up_to_date

    own_setups = setups.all_changes(before.setups, (key, _, new_setup) => {
      (band_id, player_id, _) = key
      goes_with_band = new_setup is none and not bands.has(band_id)
      goes_with_band or (player_id == tx.user_id and before.is_player(player_id, band_id))
    })

    kept_setups = tx.keeps_rule("players alone edit their own setups", own_setups)
    proved require kept_setups

    own_parts = parts.all_changes(before.parts, (key, _, new_part) => {
      (band_id, player_id, song_id) = key
      goes_with_row = new_part is none and not songs.has((band_id, song_id))
      goes_with_row or (player_id == tx.user_id and before.is_player(player_id, band_id))
    })

    kept_parts = tx.keeps_rule("players alone edit their own parts", own_parts)
    proved require kept_parts

    // Otherwise another band's players could open it.
    owned_by_band = invitations.all_changes(before.invitations, (id, _, row) => is_owned(row, id))
      and songs.all_changes(before.songs, (key, _, row) => is_owned(row, key.0))
      and shows.all_changes(before.shows, (key, _, row) => is_owned(row, key.0))
      and setups.all_changes(before.setups, (key, _, row) => is_owned(row, key.0))

    kept_owners = tx.keeps_rule("a private row belongs to the band in its key", owned_by_band)
    proved require kept_owners
  }

  // A reference takes two rules, since it can be broken from either end.
  fn invariants(before: State, after: State, edit checks: saved_state.Checks) {
    State { bands, invitations, songs, shows, orders, setups, parts, names: _ } = after

    parts_are_real = parts.all_changes(before.parts, (key, _, new_part) => {
      (band_id, player_id, song_id) = key
      part = new_part else return true
      if part is :plays(setup_id) and not setups.has((band_id, player_id, setup_id)) {
        return false
      }

      songs.has((band_id, song_id))
    })

    checks.guard_rule("a part's song and setup exist", parts_are_real)

    setups_stay = setups.all_changes(before.setups, (key, _, setup) => {
      setup is not none or parts.count_by(it => it.setup, key) == 0
    })

    checks.guard_rule("a setup that's in use isn't deleted", setups_stay)

    parts_go = songs.all_changes(before.songs, (key, _, song) => {
      song is not none or parts.count_by(it => it.song, key) == 0
    })

    checks.guard_rule("a deleted song leaves no parts behind", parts_go)

    orders_are_real = orders.all_changes(before.orders, (key, _, new_order) => {
      order = new_order else return true
      order.song_ids().all(song_id => songs.has((key.0, song_id)))
    })

    checks.guard_rule("a set list has only the band's songs and its own breaks", orders_are_real)

    songs_come_off = songs.all_changes(before.songs, (key, _, song) => {
      song is not none
        or not orders.all().under(key.0).values().any(order => order.row_ids.has(key.1))
    })

    checks.guard_rule("a deleted song is on no set list", songs_come_off)

    // The parts go with the songs.
    rows_go = bands.all_changes(before.bands, (id, _, band) => {
      if band is not none { return true }
      counts = [
        songs.count_under(id),
        shows.count_under(id),
        orders.count_under(id),
        setups.count_under(id),
      ]
      counts.all(count => count == 0) and not invitations.has(id)
    })

    checks.guard_rule("a deleted band leaves nothing behind", rows_go)
  }
}

pub fn State.is_leader(self, user_id: Str, band_id: Str) -> Bool {
  @bands.get(band_id) is some(band) and band.leader_id == user_id
}

pub fn State.is_player(self, user_id: Text, band_id: Str) -> Bool {
  @bands.get(band_id) is some(band) and band.player_ids.has(user_id)
}

fn is_owned<T>(row: Private<T>?, band_id: Str) -> Bool { row is none or row?.owner == band_id }

// Whether all that has happened is that this player has joined or left.
fn Band.differs_only_in_player(self, other: Band, player_id: Str) -> Bool {
  @name == other.name
    and @leader_id == other.leader_id
    and @player_ids.all(id => id == player_id or other.player_ids.has(id))
    and other.player_ids.all(id => id == player_id or @player_ids.has(id))
}
