// The move that's suggested for a set list, and what the leader can do about it.
import calls { Seen }
import server/backend { User }
import server/private_rows { Private }
import ../share/kept_ends { KeptEnds }
import ../share/moves { Move, moved }
import ./access { Viewer }
import ./best_move { BestMove }
import ./lineup
import ./orders
import ./state { State }
import ./timing

// `row_ids` is the list that it was worked out for. The song would become song `number` of the
// show, after the one whose title is `follows`, or else at the top of its set. A show without
// breaks has no `set_number`.
pub data Suggestion {
  row_ids: List<Text>,
  move: Move,
  saving: Int,
  title: Text,
  number: Int,
  follows: Text?,
  set_number: Int?,
}

pub data Advice { suggestion: Suggestion?, kept: KeptEnds }

fn suggest(db: State, viewer: Viewer, show_id: Str) -> Suggestion? {
  claim if succeeds { is_best_for_saved_rows(db, viewer, show_id, result) }
  claim if succeeds and result is some(found) {
    found.is_safe_to_accept(db, viewer.band_id, show_id)
  }

  list = access.order(db, viewer, show_id)
  band = lineup.load(db, viewer, list.song_ids())
  kept = access.show(db, viewer, show_id).kept
  BestMove { move, saving } = try best_move.find(band.players, band.in_order(list), kept)
  afterward = moved(list.row_ids, move.from, move.to)
  breaks_before = list.row_ids[..move.to].count(id => list.is_break(id))
  Suggestion {
    row_ids: list.row_ids,
    move,
    saving,
    title: access.song(db, viewer, afterward[move.to]).title,
    number: move.to - breaks_before + 1,
    follows: if move.to == 0 or list.is_break(afterward[move.to - 1]) {
      none
    } else {
      access.song(db, viewer, afterward[move.to - 1]).title
    },
    set_number: if list.break_count() == 0 { none } else { breaks_before + 1 },
  }
}

export query for_show(user: User, db: State, band_id: Text, show_id: Text) -> Advice {
  claim if succeeds { is_right_for(db, user, band_id, show_id, result.suggestion) }

  viewer = access.as_player(db, user, band_id)
  kept = access.show(db, viewer, show_id).kept
  Advice { suggestion: suggest(db, viewer, show_id), kept }
}

// A player's edit can spoil a suggestion without touching the order, so it's worked out again.
export mutation accept(
  user: User,
  edit db: State,
  band_id: Text,
  show_id: Text,
  seen: Seen<Suggestion>,
) {
  spec row_ids = seen.value.row_ids
  spec move = seen.value.move
  claim if succeeds { (old db).has_list(band_id, show_id, row_ids) }
  claim if succeeds { is_right_for(old db, user, band_id, show_id, seen.value) }
  claim if succeeds {
    db.has_list(band_id, show_id, moved(row_ids, move.from, move.to))
  }

  claim if succeeds {
    db.keeps_breaks_of((old db).saved_order(band_id, show_id), band_id, show_id)
  }

  leader = access.as_leader(db, user, band_id)
  outdated =
    "The set list or someone's parts have changed since that was suggested, so nothing was moved."
  seen.check_unchanged(suggest(db, leader, show_id) else fail calls.invalid(outdated), outdated)
  saved = access.order(db, leader, show_id)
  db.put_order(band_id, show_id, orders.with_move(saved, list_seen_in(seen), seen.value.move))
}

// Whoever saw a suggestion saw the list that it was for.
fn list_seen_in(seen: Seen<Suggestion>) -> Seen<List<Text>> {
  claim result.value == seen.value.row_ids

  Seen.of(seen.value.row_ids)
}

pub type End = opener | closer

export mutation keep_end(
  user: User,
  edit db: State,
  band_id: Text,
  show_id: Text,
  end: End,
  is_kept: Bool,
) {
  var show = access.show(db, access.as_leader(db, user, band_id), show_id)
  match end {
    :opener => show.kept.opener = is_kept
    :closer => show.kept.closer = is_kept
  }

  db.shows.put((band_id, show_id), Private(band_id, show))
}

// ## What's proved

spec fn is_right_for(
  db: State,
  user: User,
  band_id: Text,
  show_id: Text,
  found: Suggestion?,
) -> Bool {
  access.as_player(db, user, band_id) returns viewer
    and is_best_for_saved_rows(db, viewer, show_id, found)
    and if found is some(suggestion) { suggestion.is_safe_to_accept(db, band_id, show_id) }
}

// `lineup.load` has its own claim that it gives what's saved.
spec fn is_best_for_saved_rows(
  db: State,
  viewer: Viewer,
  show_id: Text,
  found: Suggestion?,
) -> Bool {
  show = access.saved_show(db, viewer.band_id, show_id) else return false
  access.order(db, viewer, show_id) returns saved
    and lineup.load(db, viewer, saved.song_ids()) returns band
    and is_best(band.players, band.in_order(saved), show.kept, found)
}

spec fn is_best(
  players: [timing.Player],
  order: [timing.Row],
  kept: KeptEnds,
  found: Suggestion?,
) -> Bool {
  every from in 0..order.size {
    best_move.none_saves_more(players, order, kept, from, order.size, found?.saving else 0)
  }
    and if found is some(Suggestion { move, saving, .. }) {
      saving > 0 and best_move.is_sound(players, order, kept, BestMove { move, saving })
    }
}

// The harms to rule out are moving another song than the one that's named, moving a break or taking
// a song past one, and losing any set's opener or closer that the leader has asked to keep.
spec fn Suggestion.is_safe_to_accept(self, db: State, band_id: Text, show_id: Text) -> Bool {
  show = access.saved_show(db, band_id, show_id) else return false
  list = db.saved_order(band_id, show_id) else return false
  if max(@move.from, @move.to) >= @row_ids.size { return false }
  afterward = moved(@row_ids, @move.from, @move.to)
  list.row_ids == @row_ids
    and access.saved_song(db, band_id, @row_ids[@move.from]) is some(song)
    and song.title == @title
    and every at in 0..@row_ids.size {
      stays = afterward[at] == @row_ids[at]
      if list.is_break(@row_ids[at]) { stays and (@move.from < at) == (@move.to < at) }
        and if show.kept.opener and list.opens_set(@row_ids, at) { stays }
        and if show.kept.closer and list.closes_set(@row_ids, at) { stays }
    }
}
