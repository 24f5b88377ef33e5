// A show's set list, as the whole band sees it.
import server/backend { User }
import ./access
import ./orders
import ./songs { SongDetails }
import ./state { State }

pub data Entry { key song_id: Text, song: SongDetails }
pub data SetList { entries: List<Entry>, can_undo: Bool }

export query of_show(user: User, db: State, band_id: Text, show_id: Text) -> SetList {
  viewer = access.as_player(db, user, band_id)
  order = access.order(db, viewer, show_id)
  var entries = List<Entry>()
  for song_id in order.song_ids {
    entries.push(Entry { song_id, song: SongDetails(access.song(db, viewer, song_id)) })
  }

  SetList { entries, can_undo: orders.undone(db, band_id, order) is not none }
}
