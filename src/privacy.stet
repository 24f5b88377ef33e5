// Proves that someone who isn't in a band always gets the same refusal, whatever it has saved and
// whatever they guess. Nothing calls this code. Add a line for each new export that takes a band.
import calls { CallError, Edit, Seen }
import error
import server/backend { Tx, User }
import ../share/moves { Move }
import ./bands
import ./breaks
import ./naming
import ./orders
import ./overviews
import ./parts
import ./players
import ./set_lists
import ./setups
import ./shows
import ./songs
import ./state { State }
import ./suggestions

fn is_refused<T>(call: fn() -> T fails CallError | error.Error) -> Bool {
  _ = call() catch failure {
    return failure is CallError(refusal)
      and refusal == calls.not_found("You aren't in that band, or it has been deleted.")
  }

  false
}

pub fn queries_refuse_outsiders(user: User, db: State, band_id: Text, id: Text) -> Bool
    fails nothing {
  claim result

  if db.is_player(user.id, band_id) { return true }
  is_refused(() => bands.one(user, db, band_id))
    and is_refused(() => overviews.of_parts(user, db, band_id))
    and is_refused(() => overviews.of_shows(user, db, band_id))
    and is_refused(() => parts.mine(user, db, band_id))
    and is_refused(() => parts.missing_count(user, db, band_id))
    and is_refused(() => players.list(user, db, band_id))
    and is_refused(() => players.invitation_code(user, db, band_id))
    and is_refused(() => set_lists.of_show(user, db, band_id, id))
    and is_refused(() => setups.mine(user, db, band_id))
    and is_refused(() => shows.one(user, db, band_id, id))
    and is_refused(() => songs.list(user, db, band_id))
    and is_refused(() => suggestions.for_show(user, db, band_id, id))
}

pub fn order_and_part_mutations_refuse_outsiders(
  user: User,
  edit db: State,
  band_id: Text,
  show_id: Text,
  song_id: Text,
  chosen_id: Text,
  list: Seen<List<Text>>,
  song_ids: List<Text>,
  move: Move,
  suggestion: Seen<suggestions.Suggestion>,
  part: parts.Part,
) -> Bool fails nothing {
  claim result

  if db.is_player(user.id, band_id) { return true }
  is_refused(() => orders.add_song(user, edit db, band_id, show_id, song_id))
    and is_refused(() => orders.remove_row(user, edit db, band_id, show_id, song_id))
    and is_refused(() => orders.move_row(user, edit db, band_id, show_id, list, move))
    and is_refused(
      () => orders.swap_song(user, edit db, band_id, show_id, list, song_id, chosen_id)
    )
    and is_refused(() => orders.undo(user, edit db, band_id, show_id, list, song_ids))
    and is_refused(() => suggestions.accept(user, edit db, band_id, show_id, suggestion))
    and is_refused(() => parts.set(user, edit db, song_id, band_id, part))
    and is_refused(() => parts.fill_in(user, edit db, band_id, song_ids, part))
}

pub fn break_mutations_refuse_outsiders(
  user: User,
  edit db: State,
  edit tx: Tx,
  band_id: Text,
  show_id: Text,
  id: Text,
  details: breaks.BreakDetails,
  change: Edit<breaks.BreakDetails>,
) -> Bool fails nothing {
  claim result

  if db.is_player(user.id, band_id) { return true }
  is_refused(() => breaks.add(user, edit db, edit tx, band_id, show_id, id, details))
    and is_refused(() => breaks.update(user, edit db, band_id, show_id, id, change))
}

pub fn song_and_setup_mutations_refuse_outsiders(
  user: User,
  edit db: State,
  edit tx: Tx,
  band_id: Text,
  id: Text,
  song: Seen<songs.ListedSong>,
  song_change: Edit<songs.SongDetails>,
  setup_name: Seen<naming.ShortName>,
  seconds: state.ChangeSeconds,
  setup_change: Edit<setups.SetupDetails>,
) -> Bool fails nothing {
  claim result

  if db.is_player(user.id, band_id) { return true }
  is_refused(() => songs.add(user, edit db, edit tx, band_id, song.value.details))
    and is_refused(() => songs.update(user, edit db, band_id, id, song_change))
    and is_refused(() => songs.delete(user, edit db, band_id, song))
    and is_refused(() => setups.add(user, edit db, edit tx, band_id, setup_name.value, seconds))
    and is_refused(() => setups.update(user, edit db, band_id, id, setup_change))
    and is_refused(() => setups.delete(user, edit db, band_id, id, setup_name))
}

pub fn show_mutations_refuse_outsiders(
  user: User,
  edit db: State,
  edit tx: Tx,
  band_id: Text,
  id: Text,
  copy_of: Text?,
  show: Seen<shows.ShowDetails>,
  change: Edit<shows.ShowDetails>,
  end: suggestions.End,
  is_kept: Bool,
) -> Bool fails nothing {
  claim result

  if db.is_player(user.id, band_id) { return true }
  is_refused(() => shows.add(user, edit db, edit tx, band_id, copy_of, show.value))
    and is_refused(() => shows.update(user, edit db, band_id, id, change))
    and is_refused(() => shows.delete(user, edit db, band_id, id, show))
    and is_refused(() => suggestions.keep_end(user, edit db, band_id, id, end, is_kept))
}

pub fn band_mutations_refuse_outsiders(
  user: User,
  edit db: State,
  edit tx: Tx,
  player_id: Text,
  band: Seen<bands.ListedBand>,
  change: Edit<bands.Name>,
) -> Bool fails nothing {
  claim result

  band_id = band.value.id
  if db.is_player(user.id, band_id) { return true }
  is_refused(() => bands.rename(user, edit db, band_id, change))
    and is_refused(() => bands.delete(user, edit db, band))
    and is_refused(() => players.replace_link(user, edit db, edit tx, band_id))
    and is_refused(() => players.leave(user, edit db, band_id))
    and is_refused(() => players.remove(user, edit db, edit tx, band_id, player_id))
    and is_refused(() => players.hand_over(user, edit db, edit tx, band_id, player_id))
}
