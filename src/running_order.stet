// A show's saved set list. `State.rules` only lets it be replaced by one that was made from it.
// That would mean little if a mutation could put what it liked in `made_from`, so
// `in_same_order` and `reordered` are the only ways to make one.
import calls { Seen }
import server/store

// `made_from` is the list that the leader changed to get this one.
pub type RunningOrder { pub readonly song_ids: List<Text>, pub readonly made_from: List<Text> }
  where Set.of(song_ids).size == song_ids.size

pub RunningOrder is store.Row

// For adding and removing songs, which needn't be done from an up-to-date screen. Each caller has
// to prove that it reorders nothing.
pub fn RunningOrder.in_same_order(made_from: List<Text>, song_ids: List<Text>) -> RunningOrder {
  proved require song_ids.filter(id => made_from.has(id))
    == made_from.filter(id => song_ids.has(id))

  RunningOrder { song_ids, made_from }
}

// For any other change. A claim in main.stet stops the server from making up a `Seen`, so this is
// the list that the leader sent.
pub fn RunningOrder.reordered(seen: Seen<List<Text>>, song_ids: List<Text>) -> RunningOrder {
  claim result.made_from == seen.value

  RunningOrder { song_ids, made_from: seen.value }
}

pub fn RunningOrder.with_song(self, song_id: Text, at: Size) -> RunningOrder {
  require at <= @song_ids.size and not @song_ids.has(song_id)
  claim result.song_ids == @song_ids[..at] + [song_id] + @song_ids[at..]

  (earlier, later) = (@song_ids[..at], @song_ids[at..])
  song_ids = earlier + [song_id] + later
  prove earlier.filter(id => @song_ids.has(id)) == earlier
  prove later.filter(id => @song_ids.has(id)) == later
  prove earlier + later == @song_ids
  prove song_ids.filter(id => @song_ids.has(id)) == earlier + later
  prove every id in @song_ids { song_ids.has(id) }
  prove @song_ids.filter(id => song_ids.has(id)) == @song_ids
  RunningOrder.in_same_order(@song_ids, song_ids)
}

pub fn RunningOrder.without(self, song_id: Text) -> RunningOrder {
  if not @song_ids.has(song_id) { return self }
  RunningOrder.in_same_order(@song_ids, @song_ids.filter(id => id != song_id))
}
