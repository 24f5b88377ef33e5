// The leader's changes to a set list. The show comes first in each export, since that's what the
// page finds a pending call by.
import calls { Seen }
import server/backend { User }
import ../share/moves { Move, moved }
import ./access
import ./limits
import ./state { RunningOrder, State }

const outdated =
  "The set list has changed since you saw it, so nothing was moved. Have another look."

export mutation add_song(user: User, edit db: State, show_id: Text, band_id: Text, song_id: Text) {
  leader = access.as_leader(db, user, band_id)
  current = access.order(db, leader, show_id).song_ids
  _ = access.song(db, leader, song_id)
  if current.has(song_id) { return }
  if current.size >= limits.songs_per_show {
    fail calls.invalid("A set list can have up to {limits.songs_per_show} songs.")
  }

  db.orders.put((band_id, show_id), RunningOrder {
    song_ids: current + [song_id],
    made_from: current,
  })
}

export mutation remove_song(
  user: User,
  edit db: State,
  show_id: Text,
  band_id: Text,
  song_id: Text,
) {
  order = access.order(db, access.as_leader(db, user, band_id), show_id)
  db.orders.put((band_id, show_id), without(order, song_id))
}

pub fn remove_from_every_show(edit db: State, band_id: Text, song_id: Text) {
  for (key, order) in db.orders.all().under(band_id).to_list() {
    if order.song_ids.has(song_id) { db.orders.put(key, without(order, song_id)) }
  }
}

fn without(order: RunningOrder, song_id: Text) -> RunningOrder {
  if not order.song_ids.has(song_id) { return order }
  RunningOrder { song_ids: order.song_ids.filter(id => id != song_id), made_from: order.song_ids }
}

// `seen` is the list that the leader was looking at.
export mutation move_song(
  user: User,
  edit db: State,
  show_id: Text,
  band_id: Text,
  seen: Seen<List<Text>>,
  move: Move,
) {
  saved = access.order(db, access.as_leader(db, user, band_id), show_id)
  db.orders.put((band_id, show_id), reordered(saved, seen.value, move))
}

pub fn reordered(saved: RunningOrder, seen: List<Text>, move: Move) -> RunningOrder {
  claim succeeds == (seen == saved.song_ids and move.from < seen.size and move.to < seen.size)
  claim if succeeds { is_permutation(result.song_ids, saved.song_ids) }

  check_up_to_date(saved, seen)
  if max(move.from, move.to) >= seen.size {
    fail calls.invalid("There's no such place in the set list.")
  }

  RunningOrder { song_ids: moved(seen, move.from, move.to), made_from: seen }
}

fn check_up_to_date(saved: RunningOrder, seen: List<Text>) {
  Seen.of(seen).check_unchanged(saved.song_ids, outdated)
}

export mutation undo(
  user: User,
  edit db: State,
  show_id: Text,
  band_id: Text,
  seen: Seen<List<Text>>,
) {
  saved = access.order(db, access.as_leader(db, user, band_id), show_id)
  check_up_to_date(saved, seen.value)
  song_ids = undone(db, band_id, saved) else fail calls.invalid("There's nothing to undo.")
  db.orders.put((band_id, show_id), RunningOrder { song_ids, made_from: seen.value })
}

// The list as it was before its last change, without any songs that have since been deleted.
// Returns none if that's no different.
pub fn undone(db: State, band_id: Str, order: RunningOrder) -> List<Text>? {
  earlier = order.made_from.filter(id => db.songs.has((band_id, id)))
  if earlier == order.song_ids { none } else { earlier }
}
