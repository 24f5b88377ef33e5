// A show's saved set list. `State.rules` only lets it be replaced by one that was made from it.
// That would mean little if a mutation could put what it liked in `made_from`, so
// `in_same_order` and `reordered` are the only ways to make one.
import calls { Seen }
import server/store

// `made_from` is the list that the leader changed to get this one.
pub type RunningOrder { pub readonly row_ids: List<Text>, pub readonly made_from: List<Text> }
  where Set.of(row_ids).size == row_ids.size

pub RunningOrder is store.Row { row_ids as "song_ids" }

// For adding and removing rows, which needn't be done from an up-to-date screen. Each caller has
// to prove that it reorders nothing.
pub fn RunningOrder.in_same_order(made_from: List<Text>, row_ids: List<Text>) -> RunningOrder {
  proved require row_ids.filter(id => made_from.has(id)) == made_from.filter(id => row_ids.has(id))

  RunningOrder { row_ids, made_from }
}

// For any other change. A claim in main.stet stops the server from making up a `Seen`, so this is
// the list that the leader sent.
pub fn RunningOrder.reordered(seen: Seen<List<Text>>, row_ids: List<Text>) -> RunningOrder {
  claim result.made_from == seen.value

  RunningOrder { row_ids, made_from: seen.value }
}

pub fn RunningOrder.with_row(self, new_id: Text, at: Size) -> RunningOrder {
  require at <= @row_ids.size and not @row_ids.has(new_id)
  claim result.row_ids == @row_ids[..at] + [new_id] + @row_ids[at..]

  (earlier, later) = (@row_ids[..at], @row_ids[at..])
  row_ids = earlier + [new_id] + later
  prove earlier.filter(id => @row_ids.has(id)) == earlier
  prove later.filter(id => @row_ids.has(id)) == later
  prove earlier + later == @row_ids
  prove row_ids.filter(id => @row_ids.has(id)) == earlier + later
  prove every id in @row_ids { row_ids.has(id) }
  prove @row_ids.filter(id => row_ids.has(id)) == @row_ids
  RunningOrder.in_same_order(@row_ids, row_ids)
}

pub fn RunningOrder.without(self, row_id: Text) -> RunningOrder {
  if not @row_ids.has(row_id) { return self }
  RunningOrder.in_same_order(@row_ids, @row_ids.filter(id => id != row_id))
}
