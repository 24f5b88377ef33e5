// A person's bands, and what a leader does to a band as a whole.
import calls { Edit, Seen }
import server/backend { Tx, User }
import server/private_rows { Private }
import ./access
import ./limits
import ./naming
import ./state { Band, Invitation, State }

pub type Name = naming.Name

pub data ListedBand { key id: Text, name: Name, player_count: Int, is_leader: Bool }

fn listed(id: Str, band: Band, user: User) -> ListedBand {
  ListedBand {
    id,
    name: band.name,
    player_count: band.player_ids.size,
    is_leader: band.leader_id == user.id,
  }
}

export query mine(user: User, db: State) -> List<ListedBand> {
  access.bands_of(db, user).map(((id, band)) => listed(id, band, user))
}

export query one(user: User, db: State, band_id: Text) -> ListedBand {
  listed(band_id, access.as_player(db, user, band_id).band, user)
}

// Returns the new band's id.
export mutation start(user: User, edit db: State, edit tx: Tx, name: Name) -> Text {
  naming.check(name)
  check_room_for_band(db, user)
  id = tx.new_id()
  db.bands.insert(id, Band { name, leader_id: user.id, player_ids: [user.id] })
  make_link(edit db, edit tx, id)
  id
}

export mutation rename(user: User, edit db: State, band_id: Text, change: Edit<Name>) -> Name {
  band = access.as_leader(db, user, band_id).band
  name = change.over(band.name)
  naming.check(name, was: band.name)
  db.bands.put(band_id, Band { ..band, name })
  name
}

// Any earlier link stops working.
pub fn make_link(edit db: State, edit tx: Tx, band_id: Str) {
  db.invitations.put(band_id, Private(band_id, Invitation { code: tx.new_id() }))
}

pub fn check_room_for_band(db: State, user: User) {
  if access.bands_of(db, user).size >= limits.bands_per_person {
    fail calls.invalid("You can be in up to {limits.bands_per_person} bands. Leave one first.")
  }
}

export mutation delete(user: User, edit db: State, seen: Seen<ListedBand>) {
  id = seen.value.id
  seen.check_unchanged(listed(id, access.as_leader(db, user, id).band, user))
  db.remove_parts_and_orders(id)
  _ = db.setups.remove_range(:under(id))
  _ = db.shows.remove_range(:under(id))
  _ = db.songs.remove_range(:under(id))
  db.invitations.remove(id)
  db.bands.remove(id)
}
