// The leader's changes to a set list.
import calls { Seen }
import server/backend { User }
import ../share/adding { ChosenSet, goes_before_closer }
import ../share/kept_ends { KeptEnds }
import ../share/moves { Move, moved }
import ./access
import ./limits
import ./running_order { RunningOrder }
import ./state { State }

const outdated =
  "The set list has changed since you saw it, so nothing was moved. Have another look."

export mutation add_song(
  user: User,
  edit db: State,
  band_id: Text,
  show_id: Text,
  song_id: Text,
  set: ChosenSet = :last,
) {
  spec saved_before = (old db).saved_order(band_id, show_id)
  spec kept_before = access.saved_show(old db, band_id, show_id)?.kept else KeptEnds {}
  claim if succeeds {
    saved_before is some(before)
      and is_added(song_id, set, before, db.saved_list(band_id, show_id), kept_before)
  }

  claim if succeeds {
    saved_before is some(before)
      and keeps_its_ends(before, db.saved_list(band_id, show_id), kept_before)
  }

  claim if succeeds { db.keeps_breaks_of(saved_before, band_id, show_id) }

  leader = access.as_leader(db, user, band_id)
  saved = access.order(db, leader, show_id)
  _ = access.song(db, leader, song_id)
  (start, end) = saved.bounds_of(set)
    else fail calls.invalid("The break before that set has been removed, so nothing was added.")
  if saved.row_ids.has(song_id) { return }
  if saved.song_ids().size >= limits.songs_per_show {
    fail calls.invalid("A set list can have up to {limits.songs_per_show} songs.")
  }

  kept = access.show(db, leader, show_id).kept
  at = end - (if goes_before_closer(end - start, kept) { 1 } else { 0 })
  db.put_order(band_id, show_id, saved.with_row(song_id, at))
}

export mutation remove_row(user: User, edit db: State, band_id: Text, show_id: Text, row_id: Text) {
  order = access.order(db, access.as_leader(db, user, band_id), show_id)
  db.put_order(band_id, show_id, order.without(row_id))
}

// `seen` is the list that the leader was looking at.
export mutation move_row(
  user: User,
  edit db: State,
  band_id: Text,
  show_id: Text,
  seen: Seen<List<Text>>,
  move: Move,
) {
  spec is_current = (old db).has_list(band_id, show_id, seen.value)
  spec fits = move.from < seen.value.size and move.to < seen.value.size
  claim succeeds == ((old db).is_leader(user.id, band_id) and is_current and fits)
  claim if succeeds {
    db.has_list(band_id, show_id, moved(seen.value, move.from, move.to))
  }

  claim if succeeds {
    db.keeps_breaks_of((old db).saved_order(band_id, show_id), band_id, show_id)
  }

  saved = access.order(db, access.as_leader(db, user, band_id), show_id)
  db.put_order(band_id, show_id, with_move(saved, seen, move))
}

pub fn with_move(saved: RunningOrder, seen: Seen<List<Text>>, move: Move) -> RunningOrder {
  spec fits = move.from < seen.value.size and move.to < seen.value.size
  claim succeeds == (seen.value == saved.row_ids and fits)
  claim if succeeds { is_permutation(result.row_ids, saved.row_ids) }
  claim if succeeds { result.row_ids == moved(seen.value, move.from, move.to) }
  claim if succeeds { result.has_breaks_from(saved.breaks) }

  seen.check_unchanged(saved.row_ids, outdated)
  if max(move.from, move.to) >= seen.value.size {
    fail calls.invalid("There's no such place in the set list.")
  }

  if move.from == move.to { return saved }  // Undo should still take back the last real change.
  RunningOrder.reordered(seen, moved(seen.value, move.from, move.to), saved.breaks)
}

// Puts the chosen song in the old one's place, wherever that now is. `seen` is the list that the
// leader was looking at.
export mutation swap_song(
  user: User,
  edit db: State,
  band_id: Text,
  show_id: Text,
  seen: Seen<List<Text>>,
  old_id: Text,
  chosen_id: Text,
) {
  spec saved_before = (old db).saved_order(band_id, show_id)
  claim succeeds
    == ((old db).is_leader(user.id, band_id)
      and (old db).songs.row((band_id, chosen_id)) is not none
      and saved_before is some(before)
      and can_swap(before, seen.value, old_id, chosen_id))

  claim if fails { identical(db, old db) }
  claim if succeeds {
    saved_before is some(before)
      and is_swapped(before.row_ids, db.saved_list(band_id, show_id), old_id, chosen_id)
  }

  claim if succeeds {
    saved_before is some(before) and keeps_its_sets(before, db.saved_order(band_id, show_id))
  }

  claim if succeeds { db.keeps_breaks_of(saved_before, band_id, show_id) }

  // Another harm is losing a song to what looked like two songs changing places.
  claim if seen.value.has(chosen_id) {
    every id in (old db).saved_list(band_id, show_id) { db.saved_list(band_id, show_id).has(id) }
  }

  // It's one change, so Undo goes back to the whole list as it was.
  claim if succeeds and chosen_id != old_id {
    db.saved_order(band_id, show_id)?.made_from == saved_before?.row_ids
  }

  leader = access.as_leader(db, user, band_id)
  saved = access.order(db, leader, show_id)
  if saved.is_break(old_id) or saved.is_break(chosen_id) {
    fail calls.invalid("A break can't be swapped.")
  }

  at = saved.row_ids.find(old_id)
    else fail calls.invalid("That song is no longer on the set list, so nothing was swapped.")
  _ = access.song(db, leader, chosen_id) catch _ {
    fail calls.not_found("The song that you chose has been deleted, so nothing was swapped.")
  }

  if chosen_id == old_id { return }  // Undo should still take back the last real change.
  swapped = if is_trade(saved, seen.value, chosen_id) {
    with_trade(saved, seen, at, chosen_id)
  } else {
    saved.with_row_replaced(chosen_id, at)
  }

  prove is_swapped(saved.row_ids, swapped.row_ids, old_id, chosen_id)
  prove swapped.has_breaks_from(saved.breaks)
  prove keeps_its_sets(saved, swapped)
  db.put_order(band_id, show_id, swapped)
}

// A trade is a swap for another song that's on the list, as it's saved or as it was seen. Only that
// is a reordering, so any other swap works from an outdated list.
fn is_trade(saved: RunningOrder, seen: [Text], chosen_id: Text) -> Bool {
  saved.row_ids.has(chosen_id) or seen.has(chosen_id)
}

fn with_trade(
  saved: RunningOrder,
  seen: Seen<List<Text>>,
  at: Size,
  chosen_id: Text,
) -> RunningOrder {
  require at < saved.row_ids.size and is_trade(saved, seen.value, chosen_id)
  claim if succeeds {
    is_swapped(saved.row_ids, result.row_ids, saved.row_ids[at], chosen_id)
  }

  claim if succeeds {
    result.has_breaks_from(saved.breaks) and result.made_from == saved.row_ids
  }

  seen.check_unchanged(saved.row_ids, outdated)
  chosen_at = saved.row_ids.find(chosen_id) else never  // What was seen is what's saved.
  var row_ids = copy saved.row_ids
  row_ids.swap(at, chosen_at)
  RunningOrder.reordered(seen, row_ids, saved.breaks)
}

// A list that has been changed and changed back looks current, but has something else to undo. So
// the leader also sends `undo_to`, the list that they expect to get.
export mutation undo(
  user: User,
  edit db: State,
  band_id: Text,
  show_id: Text,
  seen: Seen<List<Text>>,
  undo_to: List<Text>,
) {
  claim if succeeds { (old db).has_list(band_id, show_id, seen.value) }
  claim if succeeds { db.has_list(band_id, show_id, undo_to) }
  claim if succeeds {
    db.keeps_breaks_of((old db).saved_order(band_id, show_id), band_id, show_id)
  }

  saved = access.order(db, access.as_leader(db, user, band_id), show_id)
  seen.check_unchanged(saved.row_ids, outdated)
  row_ids = undone(db, band_id, saved) else fail calls.invalid("There's nothing to undo.")
  if row_ids != undo_to { fail calls.invalid(outdated) }
  db.put_order(band_id, show_id, RunningOrder.reordered(seen, row_ids, saved.breaks))
}

// The list as it was before its last change, without any songs that have since been deleted.
// Returns none if that's no different.
pub fn undone(db: State, band_id: Str, order: RunningOrder) -> List<Text>? {
  earlier = order.made_from.filter(id => order.is_break(id) or db.songs.has((band_id, id)))
  if earlier == order.row_ids { none } else { earlier }
}

// ## What's proved

// The rows from `start` until `end` are the whole of the chosen set.
spec fn is_chosen(set: ChosenSet, list: RunningOrder, start: Int, end: Int) -> Bool {
  rows = list.row_ids
  every at in start..end { not list.is_break(rows[at]) }
    and (start == 0 or list.is_break(rows[start - 1]))
    and (end == rows.size or list.is_break(rows[end]))
    and match set {
      :first => start == 0
      :after(break_id) => start > 0 and rows[start - 1] == break_id
      :last => end == rows.size
    }
}

spec fn is_added(
  song_id: Text,
  set: ChosenSet,
  before: RunningOrder,
  after: [Text],
  kept: KeptEnds,
) -> Bool {
  rows = before.row_ids
  (start, end) = before.bounds_of(set) else return false
  if not (start <= end <= rows.size and is_chosen(set, before, start, end)) { return false }
  if rows.has(song_id) { return after == rows }
  goes_last = not kept.closer or start == end or (end - start == 1 and kept.opener)
  at = if goes_last { end } else { end - 1 }
  after == rows[..at] + [song_id] + rows[at..]
}

// The harm to rule out is losing an end of any set that the leader has asked to keep. A lone song
// can't stay at both ends, so it stays the opener.
spec fn keeps_its_ends(before: RunningOrder, after: [Text], kept: KeptEnds) -> Bool {
  rows = before.row_ids
  every was in 0..rows.size {
    (opened, closed) = (before.opens_set(rows, was), before.closes_set(rows, was))
    any now in was..min(was + 2, after.size) {
      after[now] == rows[was]
        and if kept.opener and opened { before.opens_set(after, now) }
        and if kept.closer and closed and not (kept.opener and opened) {
          before.closes_set(after, now)
        }
    }
  }
}

// `seen` only has to be up to date for a trade.
spec fn can_swap(list: RunningOrder, seen: [Text], old_id: Text, chosen_id: Text) -> Bool {
  is_trade = chosen_id != old_id and (list.row_ids.has(chosen_id) or seen.has(chosen_id))
  list.row_ids.has(old_id)
    and not list.is_break(old_id)
    and not list.is_break(chosen_id)
    and if is_trade { seen == list.row_ids }
}

spec fn is_swapped(before: [Text], after: [Text], old_id: Text, chosen_id: Text) -> Bool {
  after.size == before.size and every at in 0..before.size {
    was = before[at]
    after[at] == (if was == old_id { chosen_id } else if was == chosen_id { old_id } else { was })
  }
}

// The harm to rule out is a set that gains or loses a song, or a break that shifts.
spec fn keeps_its_sets(before: RunningOrder, saved_after: RunningOrder?) -> Bool {
  after = saved_after else return false
  after.row_ids.size == before.row_ids.size and every at in 0..before.row_ids.size {
    (was, now) = (before.row_ids[at], after.row_ids[at])
    if before.is_break(was) or after.is_break(now) { now == was }
  }
}
