// Proves that someone who isn't in a band always gets the same refusal, whatever it has saved and
// whatever they guess. Nothing calls this code. Add a line for each new query that takes a band.
import calls { CallError, Seen }
import error
import server/backend { User }
import ../share/moves { Move }
import ./bands
import ./orders
import ./overviews
import ./parts
import ./players
import ./set_lists
import ./setups
import ./shows
import ./songs
import ./state { State }
import ./suggestions

fn is_refused<T>(call: fn() -> T fails CallError | error.Error) -> Bool {
  _ = call() catch failure {
    return failure is CallError(refusal)
      and refusal == calls.not_found("You aren't in that band, or it has been deleted.")
  }

  false
}

pub fn queries_refuse_outsiders(user: User, db: State, band_id: Text, id: Text) -> Bool
    fails nothing {
  claim result

  if db.is_player(user.id, band_id) { return true }
  is_refused(() => bands.one(user, db, band_id))
    and is_refused(() => overviews.of_parts(user, db, band_id))
    and is_refused(() => overviews.of_shows(user, db, band_id))
    and is_refused(() => parts.mine(user, db, band_id))
    and is_refused(() => parts.missing_count(user, db, band_id))
    and is_refused(() => players.list(user, db, band_id))
    and is_refused(() => players.invitation_code(user, db, band_id))
    and is_refused(() => set_lists.of_show(user, db, band_id, id))
    and is_refused(() => setups.mine(user, db, band_id))
    and is_refused(() => shows.one(user, db, band_id, id))
    and is_refused(() => songs.list(user, db, band_id))
    and is_refused(() => suggestions.for_show(user, db, band_id, id))
}

// These are the mutations that edit a set list or a part.
pub fn mutations_refuse_outsiders(
  user: User,
  edit db: State,
  band_id: Text,
  show_id: Text,
  song_id: Text,
  list: Seen<List<Text>>,
  song_ids: List<Text>,
  move: Move,
  suggestion: Seen<suggestions.Suggestion>,
  part: parts.Part,
) -> Bool fails nothing {
  claim result

  if db.is_player(user.id, band_id) { return true }
  is_refused(() => orders.add_song(user, edit db, show_id, band_id, song_id))
    and is_refused(() => orders.remove_song(user, edit db, show_id, band_id, song_id))
    and is_refused(() => orders.move_song(user, edit db, show_id, band_id, list, move))
    and is_refused(() => orders.undo(user, edit db, show_id, band_id, list, song_ids))
    and is_refused(() => suggestions.accept(user, edit db, band_id, show_id, suggestion))
    and is_refused(() => parts.set(user, edit db, song_id, band_id, part))
    and is_refused(() => parts.fill_in(user, edit db, band_id, song_ids, part))
}
