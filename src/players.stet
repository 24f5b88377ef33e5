// Who is in a band, and how they come and go.
import calls
import server/backend { Tx, User }
import ./access
import ./account
import ./bands
import ./limits
import ./player_names
import ./state { Band, State }

pub data ListedPlayer { key id: Text, name: Text, is_leader: Bool, is_me: Bool }

export query list(user: User, db: State, band_id: Text) -> List<ListedPlayer> {
  claim if succeeds {
    db.bands.row(band_id)?.player_ids == result.map(player => player.id)
  }

  claim if succeeds {
    player_names.are_right(result.map(player => player.name), db, band_id)
  }

  viewer = access.as_player(db, user, band_id)
  (ids, names) = (viewer.band.player_ids, player_names.in_band(db, viewer))
  List.filled_by(ids.size, who => ListedPlayer {
    id: ids[who],
    name: names[who],
    is_leader: ids[who] == viewer.band.leader_id,
    is_me: ids[who] == viewer.id,
  })
}

export query invitation_code(user: User, db: State, band_id: Text) -> Text? {
  access.invitation_code(db, access.as_player(db, user, band_id))
}

// What someone is shown when they open a band's link. The leader's name has no number, since that
// would tell a stranger what another player is called.
pub data Welcome { band_name: Text, leader_name: Text, has_joined: Bool }

export query welcome(user: User, db: State, band_id: Text, code: Text) -> Welcome {
  band = access.band_by_link(db, band_id, code)
  Welcome {
    band_name: band.name,
    leader_name: account.name_of(db, band.leader_id),
    has_joined: band.player_ids.has(user.id),
  }
}

export mutation join(user: User, edit db: State, band_id: Text, code: Text) {
  claim if succeeds { access.is_current_link(old db, band_id, code) }
  claim if succeeds { db.is_player(user.id, band_id) }

  var band = access.band_by_link(db, band_id, code)
  if band.player_ids.has(user.id) { return }
  if band.player_ids.size >= limits.players_per_band {
    fail calls.invalid("This band is full. It can have up to {limits.players_per_band} players.")
  }

  bands.check_room_for_band(db, user)
  band.player_ids.push(user.id)
  db.bands.put(band_id, band)
}

export mutation replace_link(user: User, edit db: State, edit tx: Tx, band_id: Text) {
  _ = access.as_leader(db, user, band_id)
  bands.make_link(edit db, edit tx, band_id)
}

export mutation leave(user: User, edit db: State, band_id: Text) {
  band = access.as_player(db, user, band_id).band
  db.bands.put(band_id, without_player(band, user.id))
}

export mutation remove(user: User, edit db: State, edit tx: Tx, band_id: Text, player_id: Text) {
  band = access.as_leader(db, user, band_id).band
  db.bands.put(band_id, without_player(band, player_id))
  bands.make_link(edit db, edit tx, band_id)  // Otherwise they could walk straight back in.
}

fn without_player(band: Band, player_id: Str) -> Band {
  if player_id == band.leader_id {
    fail calls.invalid("Make someone else the bandleader before you leave.")
  }

  Band { ..band, player_ids: band.player_ids.filter(id => id != player_id) }
}

export mutation hand_over(user: User, edit db: State, edit tx: Tx, band_id: Text, player_id: Text) {
  spec is_enabled = (old tx).members.get(player_id)?.disabled != true
  spec may_lead = (old db).is_player(player_id, band_id) and is_enabled
  claim succeeds == ((old db).is_leader(user.id, band_id) and may_lead)
  claim if succeeds { db.is_leader(player_id, band_id) }

  band = access.as_leader(db, user, band_id).band
  if not band.player_ids.has(player_id) { fail calls.invalid("They're no longer in the band.") }
  if tx.members.get(player_id) is some(member) and member.disabled {
    fail calls.invalid("Their account is disabled, so they can't lead the band.")
  }

  db.bands.put(band_id, Band { ..band, leader_id: player_id })
}
