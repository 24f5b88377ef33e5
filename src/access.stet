// Who may see and do what. Queries and mutations get their rows from these functions, and don't
// test the user themselves.
import calls
import extra/text_order
import server/backend { User }
import server/private_rows { Private, Reader }
import ../share/names { plain }
import ./running_order { RunningOrder }
import ./state { Band, Part, Setup, Show, Song, State }

// The bands that the user plays in, each with its id.
pub fn bands_of(db: State, user: User) -> List<(Text, Band)> {
  db.bands.all_with_key(it => it.player, user.id).to_list()
}

// A caller who plays in a band. Only this module can make one, so an export can't skip the check.
pub check Viewer {
  reader: Reader,
  pub readonly id: Text,
  pub readonly band_id: Text,
  pub readonly band: Band,
} where reader.owner == band_id

// A stranger gets the same answer whether or not the band exists.
pub fn as_player(db: State, user: User, band_id: Str) -> Viewer {
  claim succeeds == db.is_player(user.id, band_id)
  claim if succeeds { result.reader.owner == band_id }
  claim if succeeds {
    result.id == user.id and db.bands.row(band_id) == result.band
  }

  if db.bands.get(band_id) is some(band) and band.player_ids.has(user.id) {
    return Viewer { reader: private_rows.read_as(band_id), id: user.id, band_id, band }
  }

  fail calls.not_found("You aren't in that band, or it has been deleted.")
}

pub fn as_leader(db: State, user: User, band_id: Str) -> Viewer {
  claim succeeds == db.is_leader(user.id, band_id)

  viewer = as_player(db, user, band_id)
  if not viewer.is_leader() { fail calls.forbidden("Only the bandleader can do that.") }
  viewer
}

pub fn Viewer.is_leader(self) -> Bool { @band.leader_id == @id }

fn Viewer.open<T: Copy + Owned>(self, stored: Private<T>) -> T {
  stored.read(@reader) else panic("a row that's under a band's id belongs to that band")
}

// ## Invitations

// Only the leader is shown the code, so that they decide who gets it.
pub fn invitation_code(db: State, viewer: Viewer) -> Text? {
  claim if result is not none { viewer.band.leader_id == viewer.id }

  if not viewer.is_leader() { return none }
  viewer.open(try db.invitations.get(viewer.band_id)).code
}

// Returns the band that a link leads to. This opens a private row for a stranger, but only to
// compare its code with theirs.
pub fn band_by_link(db: State, band_id: Str, code: Str) -> Band {
  claim succeeds == is_current_link(db, band_id, code)

  if db.invitations.get(band_id) is some(stored)
      and stored.read(private_rows.read_as(band_id))?.code == code
      and db.bands.get(band_id) is some(band) {
    return band
  }

  fail calls.not_found("This invitation link no longer works. Ask the bandleader for a new one.")
}

// ## What every player may read

// The band's songs, each with its id, in the order of their titles.
pub fn repertoire(db: State, viewer: Viewer) -> List<(Text, Song)> {
  var found =
    db.songs.all().under(viewer.band_id).map(row => (row.key().1, viewer.open(row.value())))
  text_order.sort_by(edit found, ((_, song)) => plain(song.title))
  found
}

pub fn song_ids(db: State, viewer: Viewer) -> List<Text> {
  db.songs.all().under(viewer.band_id).keys().map(key => key.1)
}

pub fn song(db: State, viewer: Viewer, id: Str) -> Song {
  claim if succeeds { saved_song(db, viewer.band_id, id) == result }

  viewer.open(
    db.songs.get((viewer.band_id, id)) else fail calls.not_found("That song has been deleted.")
  )
}

// One player's setups, each with its id, oldest first.
pub fn setups_of(db: State, viewer: Viewer, player_id: Text) -> List<(Text, Setup)> {
  claim are_saved_setups(db, viewer.band_id, player_id, result)

  db.setups.all()
    .under((viewer.band_id, player_id))
    .to_list()
    .map(((key, stored)) => (key.2, viewer.open(stored)))
}

pub fn part(db: State, viewer: Viewer, player_id: Str, song_id: Str) -> Part? {
  db.part(viewer.reader, player_id, song_id)
}

pub fn count_own_parts_using(db: State, viewer: Viewer, setup_id: Str) -> Int {
  db.count_parts_using(viewer.reader, viewer.id, setup_id)
}

pub fn shows_by_date(db: State, viewer: Viewer) -> List<(Text, Show)> {
  found = db.shows.all().under(viewer.band_id).map(row => (row.key().1, viewer.open(row.value())))
  found.sorted_by(((_, show)) => show.date)
}

pub fn show(db: State, viewer: Viewer, id: Str) -> Show {
  claim if succeeds { saved_show(db, viewer.band_id, id) == result }

  stored =
    db.shows.get((viewer.band_id, id)) else fail calls.not_found("That show has been deleted.")
  viewer.open(stored)
}

pub fn order(db: State, viewer: Viewer, show_id: Str) -> RunningOrder {
  db.order(viewer.reader, show_id) else fail calls.not_found("That show has been deleted.")
}

// ## For claims, which never run

pub spec fn is_current_link(db: State, band_id: Text, code: Text) -> Bool {
  stored = db.invitations.row(band_id) else return false
  db.bands.row(band_id) is not none
    and stored.read(private_rows.read_as(band_id)) is some(invitation)
    and invitation.code == code
}

pub spec fn saved_song(db: State, band_id: Text, id: Text) -> Song? {
  (try db.songs.row((band_id, id))).read(private_rows.read_as(band_id))
}

pub spec fn saved_show(db: State, band_id: Text, id: Text) -> Show? {
  (try db.shows.row((band_id, id))).read(private_rows.read_as(band_id))
}

pub spec fn saved_setup(db: State, band_id: Text, player_id: Text, id: Text) -> Setup? {
  (try db.setups.row((band_id, player_id, id))).read(private_rows.read_as(band_id))
}

// Each is saved under its id for this player, and none comes twice.
pub spec fn are_saved_setups(
  db: State,
  band_id: Text,
  player_id: Text,
  setups: [(Text, Setup)],
) -> Bool {
  every number in 0..setups.size {
    (id, setup) = setups[number]
    identical(saved_setup(db, band_id, player_id, id), some(setup))
      and every earlier in 0..number { setups[earlier].0 != id }
  }
}
