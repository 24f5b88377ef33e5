// What a player does in each song. No export here takes a player's id, so each can only change the
// caller's own parts.
import calls
import server/backend { User }
import ./access { Viewer }
import ./songs { SongDetails }
import ./state { State }

pub type Part = state.Part

// `part` is none until the player has entered one.
pub data OwnPart { key song_id: Text, song: SongDetails, part: Part? }

export query mine(user: User, db: State, band_id: Text) -> List<OwnPart> {
  viewer = access.as_player(db, user, band_id)
  access.repertoire(db, viewer).map(((song_id, song)) => OwnPart {
    song_id,
    song: SongDetails(song),
    part: access.part(db, viewer, viewer.id, song_id),
  })
}

export query missing_count(user: User, db: State, band_id: Text) -> Int {
  songs_without_part(db, access.as_player(db, user, band_id)).size
}

fn songs_without_part(db: State, viewer: Viewer) -> List<Text> {
  access.song_ids(db, viewer).filter(song_id => access.part(db, viewer, viewer.id, song_id) is none)
}

// The song comes first, since that's what the page finds a pending call by.
export mutation set(user: User, edit db: State, song_id: Text, band_id: Text, part: Part) {
  save(edit db, access.as_player(db, user, band_id), song_id, part)
}

// For someone who plays the same thing on most songs. `song_ids` are those that they were shown as
// missing, since the leader may have added more. The parts that they've entered stay.
export mutation fill_in(
  user: User,
  edit db: State,
  band_id: Text,
  song_ids: List<Text>,
  part: Part,
) {
  viewer = access.as_player(db, user, band_id)
  shown = Set.of(song_ids)
  if not song_ids.is_empty() and not access.song_ids(db, viewer).any(id => shown.has(id)) {
    fail calls.not_found("Those songs have been deleted.")
  }

  for song_id in songs_without_part(db, viewer) {
    if shown.has(song_id) { save(edit db, viewer, song_id, part) }
  }
}

fn save(edit db: State, viewer: Viewer, song_id: Str, part: Part) {
  _ = access.song(db, viewer, song_id)
  if part is :plays(setup_id) and not db.setups.has((viewer.band_id, viewer.id, setup_id)) {
    fail calls.invalid("That isn't one of your instruments or tunings.")
  }

  db.put_part(viewer.band_id, viewer.id, song_id, part)
}
