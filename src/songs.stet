// The songs that a band knows. The leader keeps this list, and makes each set list from it.
import calls { Edit, Seen }
import server/backend { Tx, User }
import server/private_rows { Private }
import ../share/clock { Length }
import ../share/direction { isolated }
import ../share/names
import ./access { Viewer }
import ./limits
import ./new_names { check_not_blank }
import ./state { Name, Note, Song, State }

pub data SongDetails { title: Name, length: Length, note: Note = "" }
pub data ListedSong { key id: Text, details: SongDetails }

pub fn SongDetails.new(song: Song) -> SongDetails {
  SongDetails { title: song.title, length: Length { seconds: song.seconds }, note: song.note }
}

export query list(user: User, db: State, band_id: Text) -> List<ListedSong> {
  viewer = access.as_player(db, user, band_id)
  access.repertoire(db, viewer).map(((id, song)) => ListedSong { id, details: SongDetails(song) })
}

// Returns the new song's id.
export mutation add(
  user: User,
  edit db: State,
  edit tx: Tx,
  band_id: Text,
  details: SongDetails,
) -> Text {
  leader = access.as_leader(db, user, band_id)
  if db.songs.count_under(band_id) >= limits.songs_per_band {
    fail calls.invalid("A band can have up to {limits.songs_per_band} songs. Delete one first.")
  }

  id = tx.new_id()
  save(edit db, leader, id, details)
  id
}

export mutation update(
  user: User,
  edit db: State,
  band_id: Text,
  id: Text,
  change: Edit<SongDetails>,
) -> SongDetails {
  leader = access.as_leader(db, user, band_id)
  details = change.over(SongDetails(access.song(db, leader, id)))
  save(edit db, leader, id, details)
  details
}

fn save(edit db: State, leader: Viewer, id: Str, details: SongDetails) {
  SongDetails { title, length, note } = details
  repertoire = access.repertoire(db, leader)

  // Older rows may have the same title, or a blank one. Each can keep the one that it has.
  keeps_title = repertoire.any(((saved_id, saved)) => saved_id == id and saved.title == title)
  if not keeps_title { check_not_blank(title, 80, field: "title") }
  title_key = names.key(title)
  for (other_id, other) in repertoire {
    if other_id != id and not keeps_title and names.key(other.title) == title_key {
      fail calls.invalid("The band already has a song called {isolated(other.title)}.")
    }
  }

  song = Song { title, seconds: length.seconds, note }
  db.songs.put((leader.band_id, id), Private(leader.band_id, song))
}

export mutation delete(user: User, edit db: State, band_id: Text, seen: Seen<ListedSong>) {
  (leader, id) = (access.as_leader(db, user, band_id), seen.value.id)
  seen.check_unchanged(ListedSong { id, details: SongDetails(access.song(db, leader, id)) })
  db.remove_uses_of_song(band_id, id)
  db.songs.remove((band_id, id))
}
