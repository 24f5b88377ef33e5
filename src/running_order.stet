// A show's saved set list. `State.rules` only lets it be replaced by one that was made from it.
// That would mean little if a mutation could put what it liked in `made_from`, so
// `in_same_order` and `reordered` are the only ways to make one with other rows.
import calls { Seen }
import server/store
import ../share/adding { ChosenSet }
import ../share/clock { LengthSeconds }
import ./naming { ShortName }

pub data Break { name: ShortName, seconds: LengthSeconds }

// `made_from` is the list that the leader changed to get this one. `breaks` has those on either
// list, so that Undo can bring one back, and every other row is a song.
pub type RunningOrder {
  pub readonly row_ids: List<Text>,
  pub readonly made_from: List<Text>,
  pub readonly breaks: Map<Text, Break> = Map(),
} where Set.of(row_ids).size == row_ids.size

pub RunningOrder is store.Row { row_ids as "song_ids" }

fn RunningOrder.new(
  made_from: List<Text>,
  row_ids: List<Text>,
  known: Map<Text, Break>,
) -> RunningOrder {
  claim result.row_ids == row_ids
    and result.made_from == made_from
    and result.has_breaks_from(known)

  breaks = known.filter((id, _) => row_ids.has(id) or made_from.has(id))
  RunningOrder { row_ids, made_from, breaks }
}

// For adding, removing and replacing rows, which needn't be done from an up-to-date screen. Each
// caller has to prove that it reorders nothing.
pub fn RunningOrder.in_same_order(
  made_from: List<Text>,
  row_ids: List<Text>,
  breaks: Map<Text, Break>,
) -> RunningOrder {
  proved require row_ids.filter(id => made_from.has(id)) == made_from.filter(id => row_ids.has(id))

  RunningOrder(made_from, row_ids, breaks)
}

// For any other change. A claim in main.stet stops the server from making up a `Seen`, so this is
// the list that the leader sent.
pub fn RunningOrder.reordered(
  seen: Seen<List<Text>>,
  row_ids: List<Text>,
  breaks: Map<Text, Break>,
) -> RunningOrder {
  claim result.made_from == seen.value

  RunningOrder(seen.value, row_ids, breaks)
}

pub fn RunningOrder.with_row(self, new_id: Text, at: Size) -> RunningOrder {
  require at <= @row_ids.size and not @row_ids.has(new_id)
  claim result.row_ids == @row_ids[..at] + [new_id] + @row_ids[at..]
  claim result.has_breaks_from(@breaks) and result.breaks.get(new_id) == @breaks.get(new_id)

  (earlier, later) = (@row_ids[..at], @row_ids[at..])
  row_ids = earlier + [new_id] + later
  prove earlier.filter(id => @row_ids.has(id)) == earlier
  prove later.filter(id => @row_ids.has(id)) == later
  prove earlier + later == @row_ids
  prove row_ids.filter(id => @row_ids.has(id)) == earlier + later
  prove every id in @row_ids { row_ids.has(id) }
  prove @row_ids.filter(id => row_ids.has(id)) == @row_ids
  RunningOrder.in_same_order(@row_ids, row_ids, @breaks)
}

pub fn RunningOrder.with_row_replaced(self, new_id: Text, at: Size) -> RunningOrder {
  require at < @row_ids.size and not @row_ids.has(new_id)
  claim result.row_ids == @row_ids.map(id => if id == @row_ids[at] { new_id } else { id })
  claim result.has_breaks_from(@breaks) and result.made_from == @row_ids

  (earlier, later) = (@row_ids[..at], @row_ids[at + 1..])
  row_ids = earlier + [new_id] + later
  prove earlier.filter(id => @row_ids.has(id)) == earlier
  prove later.filter(id => @row_ids.has(id)) == later
  prove row_ids.filter(id => @row_ids.has(id)) == earlier + later
  prove earlier.filter(id => row_ids.has(id)) == earlier
  prove later.filter(id => row_ids.has(id)) == later
  prove not row_ids.has(@row_ids[at])
  prove earlier + [@row_ids[at]] + later == @row_ids
  prove @row_ids.filter(id => row_ids.has(id)) == earlier + later
  RunningOrder.in_same_order(@row_ids, row_ids, @breaks)
}

pub fn RunningOrder.without(self, row_id: Text) -> RunningOrder {
  if not @row_ids.has(row_id) { return self }
  RunningOrder.in_same_order(@row_ids, @row_ids.filter(id => id != row_id), @breaks)
}

// This isn't a change to the list, so it leaves the same thing to undo.
pub fn RunningOrder.with_break_details(self, id: Text, details: Break) -> RunningOrder {
  var edited = self
  edited.breaks[id] = details
  edited
}

pub fn RunningOrder.is_break(self, row_id: Str) -> Bool { @breaks.has(row_id) }

pub fn RunningOrder.song_ids(self) -> List<Text> { @row_ids.filter(id => not @is_break(id)) }

pub fn RunningOrder.break_count(self) -> Int { @row_ids.count(id => @is_break(id)) }

// The position of a set's first song, and the one after its last. Returns none if the break that
// began it is no longer on the list.
pub fn RunningOrder.bounds_of(self, set: ChosenSet) -> (Size, Size)? {
  start = match set {
    :first => 0
    :after(break_id) => (try @row_ids.find_where(id => id == break_id and @is_break(id))) + 1
    :last => @row_ids.find_last_where(id => @is_break(id)).map(at => at + 1) else 0
  }

  song_count = @row_ids[start..].find_where(id => @is_break(id)) else @row_ids.size - start
  (start, start + song_count)
}

// ## For claims, which never run

// Each row is a break just if `known` has it, and with the same name and length.
pub spec fn RunningOrder.has_breaks_from(self, known: Map<Text, Break>) -> Bool {
  every id in @row_ids { @breaks.get(id) == known.get(id) }
}

// In these two, `rows` may be this list or one that's made from it.
pub spec fn RunningOrder.opens_set(self, rows: [Text], at: Int) -> Bool {
  not @is_break(rows[at]) and (at == 0 or @is_break(rows[at - 1]))
}

pub spec fn RunningOrder.closes_set(self, rows: [Text], at: Int) -> Bool {
  not @is_break(rows[at]) and (at == rows.size - 1 or @is_break(rows[at + 1]))
}
