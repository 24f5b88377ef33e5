// The songs that a band knows. The leader keeps this list, and makes each set list from it.
import calls { Edit, Seen }
import server/backend { Tx, User }
import server/private_rows { Private }
import ../share/clock { Length }
import ./access { Viewer }
import ./limits
import ./naming { Name, Taken }
import ./state { Note, Song, State }

pub data SongDetails { title: Name, length: Length, note: Note = "" }
pub data ListedSong { key id: Text, details: SongDetails }

pub fn SongDetails.new(song: Song) -> SongDetails {
  SongDetails { title: song.title, length: Length { seconds: song.seconds }, note: song.note }
}

export query list(user: User, db: State, band_id: Text) -> List<ListedSong> {
  viewer = access.as_player(db, user, band_id)
  access.repertoire(db, viewer).map(((id, song)) => ListedSong { id, details: SongDetails(song) })
}

// Returns the new song's id.
export mutation add(
  user: User,
  edit db: State,
  edit tx: Tx,
  band_id: Text,
  details: SongDetails,
) -> Text {
  leader = access.as_leader(db, user, band_id)
  if db.songs.count_under(band_id) >= limits.songs_per_band {
    fail calls.invalid("A band can have up to {limits.songs_per_band} songs. Delete one first.")
  }

  id = tx.new_id()
  save(edit db, leader, id, details)
  id
}

export mutation update(
  user: User,
  edit db: State,
  band_id: Text,
  id: Text,
  change: Edit<SongDetails>,
) -> SongDetails {
  leader = access.as_leader(db, user, band_id)
  saved = access.song(db, leader, id)
  details = change.over(SongDetails(saved))
  save(edit db, leader, id, details, was: saved.title)
  details
}

fn save(edit db: State, leader: Viewer, id: Str, details: SongDetails, was: Str? = none) {
  SongDetails { title, length, note } = details
  others = access.repertoire(db, leader).filter(row => row.0 != id).map(row => Text(row.1.title))
  taken = Taken { others, lead_in: "The band already has a song called" }
  naming.check(title, was: was, taken: taken, field: "title")
  song = Song { title, seconds: length.seconds, note }
  db.songs.put((leader.band_id, id), Private(leader.band_id, song))
}

export mutation delete(user: User, edit db: State, band_id: Text, seen: Seen<ListedSong>) {
  (leader, id) = (access.as_leader(db, user, band_id), seen.value.id)
  seen.check_unchanged(ListedSong { id, details: SongDetails(access.song(db, leader, id)) })
  db.remove_uses_of_song(band_id, id)
  db.songs.remove((band_id, id))
}
