// A player's own instruments and tunings, and how long they take to change to each.
import calls { Edit, Seen }
import server/backend { Tx, User }
import server/private_rows { Private }
import ../share/direction { isolated }
import ./access { Viewer }
import ./limits
import ./naming { ShortName, Taken }
import ./state { ChangeSeconds, Setup, State }

// Another of the player's setups. If `seconds` is none, a change from it takes the usual time.
pub data Origin { key id: Text, seconds: ChangeSeconds? }

pub data SetupDetails { name: ShortName, seconds: ChangeSeconds, origins: List<Origin> = [] }
pub data ListedSetup { key id: Text, details: SetupDetails }

fn listed(db: State, viewer: Viewer) -> List<ListedSetup> {
  own = access.setups_of(db, viewer, viewer.id)
  own.map(((id, setup)) => {
    others = own.map(other => other.0).filter(other_id => other_id != id)
    origins = others.map(from => Origin { id: from, seconds: setup.exceptions.get(from) })
    ListedSetup { id, details: SetupDetails { name: setup.name, seconds: setup.seconds, origins } }
  })
}

fn find(db: State, viewer: Viewer, id: Str) -> ListedSetup {
  listed(db, viewer).first_where(setup => setup.id == id)
    else fail calls.not_found("That isn't one of your instruments or tunings.")
}

export query mine(user: User, db: State, band_id: Text) -> List<ListedSetup> {
  listed(db, access.as_player(db, user, band_id))
}

// Returns the new setup's id.
export mutation add(
  user: User,
  edit db: State,
  edit tx: Tx,
  band_id: Text,
  name: ShortName,
  seconds: ChangeSeconds,
) -> Text {
  viewer = access.as_player(db, user, band_id)
  if db.setups.count_under((band_id, user.id)) >= limits.setups_per_player {
    fail calls.invalid("You can have up to {limits.setups_per_player} instruments and tunings.")
  }

  id = tx.new_id()
  save(edit db, viewer, id, SetupDetails { name, seconds })
  id
}

export mutation update(
  user: User,
  edit db: State,
  band_id: Text,
  id: Text,
  change: Edit<SetupDetails>,
) -> SetupDetails {
  viewer = access.as_player(db, user, band_id)
  saved = find(db, viewer, id).details
  save(edit db, viewer, id, change.over(saved), was: saved.name)
  find(db, viewer, id).details
}

fn save(edit db: State, viewer: Viewer, id: Str, details: SetupDetails, was: Str? = none) {
  others = access.setups_of(db, viewer, viewer.id).filter(row => row.0 != id)
  taken = Taken {
    others: others.map(row => Text(row.1.name)),
    lead_in: "You already have one called",
  }

  naming.check(details.name, was: was, taken: taken)

  var setup = Setup { name: details.name, seconds: details.seconds }
  for (other_id, _) in others {
    if details.origins.first_where(origin => origin.id == other_id)?.seconds is some(seconds) {
      setup.exceptions[other_id] = seconds
    }
  }

  db.setups.put((viewer.band_id, viewer.id, id), Private(viewer.band_id, setup))
}

// Other setups may still have a time for changing from this one. Nothing looks that up any more,
// and it goes when they're next saved.
export mutation delete(
  user: User,
  edit db: State,
  band_id: Text,
  id: Text,
  seen_name: Seen<ShortName>,
) {
  viewer = access.as_player(db, user, band_id)
  name = find(db, viewer, id).details.name
  seen_name.check_unchanged(name)
  uses = access.count_own_parts_using(db, viewer, id)
  if uses > 0 {
    songs = uses.with_noun("song", "songs")
    fail calls.invalid("You play {isolated(name)} on {songs}. Pick something else there first.")
  }

  db.setups.remove((band_id, user.id, id))
}
