// The move that's suggested for a set list, and what the leader can do about it.
import calls { Seen }
import server/backend { User }
import server/private_rows { Private }
import ../share/moves { Move, moved }
import ./access { Viewer }
import ./best_move { BestMove }
import ./lineup
import ./orders
import ./state { State }

// `song_ids` is the list that it was worked out for. `follows` is the title that the song would
// come after, or none if it would open the show.
pub data Suggestion { song_ids: List<Text>, move: Move, saving: Int, title: Text, follows: Text? }

pub data Advice { suggestion: Suggestion?, keeps_opener: Bool, keeps_closer: Bool }

fn suggest(db: State, viewer: Viewer, show_id: Str) -> Suggestion? {
  song_ids = access.order(db, viewer, show_id).song_ids
  band = lineup.load(db, viewer, song_ids)
  pinned = access.show(db, viewer, show_id).pinned
  BestMove { move, saving } = try best_move.find(band.players, band.in_order(song_ids), pinned)
  afterward = moved(song_ids, move.from, move.to)
  Suggestion {
    song_ids,
    move,
    saving,
    title: access.song(db, viewer, afterward[move.to]).title,
    follows: if move.to == 0 {
      none
    } else {
      access.song(db, viewer, afterward[move.to - 1]).title
    },
  }
}

export query for_show(user: User, db: State, band_id: Text, show_id: Text) -> Advice {
  viewer = access.as_player(db, user, band_id)
  pinned = access.show(db, viewer, show_id).pinned
  Advice {
    suggestion: suggest(db, viewer, show_id),
    keeps_opener: pinned.opener,
    keeps_closer: pinned.closer,
  }
}

// A player's edit can spoil a suggestion without touching the order, so it's worked out again.
export mutation accept(
  user: User,
  edit db: State,
  band_id: Text,
  show_id: Text,
  seen: Seen<Suggestion>,
) {
  spec song_ids = seen.value.song_ids
  spec move = seen.value.move
  claim if succeeds { (old db).has_list(band_id, show_id, song_ids) }
  claim if succeeds {
    db.has_list(band_id, show_id, moved(song_ids, move.from, move.to))
  }

  leader = access.as_leader(db, user, band_id)
  outdated =
    "The set list or someone's parts have changed since that was suggested, so nothing was moved."
  seen.check_unchanged(suggest(db, leader, show_id) else fail calls.invalid(outdated), outdated)
  saved = access.order(db, leader, show_id)
  db.put_order(band_id, show_id, orders.with_move(saved, list_seen_in(seen), seen.value.move))
}

// Whoever saw a suggestion saw the list that it was for.
fn list_seen_in(seen: Seen<Suggestion>) -> Seen<List<Text>> {
  claim result.value == seen.value.song_ids

  Seen.of(seen.value.song_ids)
}

pub type End = opener | closer

export mutation pin(
  user: User,
  edit db: State,
  band_id: Text,
  show_id: Text,
  end: End,
  is_pinned: Bool,
) {
  var show = access.show(db, access.as_leader(db, user, band_id), show_id)
  match end {
    :opener => show.pinned.opener = is_pinned
    :closer => show.pinned.closer = is_pinned
  }

  db.shows.put((band_id, show_id), Private(band_id, show))
}
