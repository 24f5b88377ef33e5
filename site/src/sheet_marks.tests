import ../../share/clock { Length }
import ../../src/set_lists { Cue, ShownPart }
import ./sets { Sets }

type Row = plays_bass | plays_banjo | plays_fiddle | sits_out | not_entered | interval

// One player's rows, with the changes that the server gives them.
fn entries_for(rows: [Row]) -> List<Entry> {
  var entries = List<Entry>(), holding: ShownSetup? = none, free_after = 0
  for at, row in rows {
    part: ShownPart = match row {
      :sits_out | :interval => :sits_out
      :not_entered => :not_entered
      else => :plays(ShownSetup { name: row.name, number: Int(row) })
    }

    var change: ShownChange? = none
    if part is :plays(to) {
      if holding is some(from) and from != to {
        change = ShownChange { from, to, seconds: 0, free_after, time_off: 0, unfinished: 0 }
      }

      holding = to
    }

    if part is not :sits_out { free_after = at }
    entries.push(Entry {
      id: "{at}",
      is_break: row is :interval,
      title: "",
      length: Length { seconds: 1 },
      note: "",
      pause: 0,
      start: at,
      cues: [Cue { player_id: "", player_name: "", part, change, causes_pause: false }],
    })
  }

  entries
}

test "whoever follows their marks begins each set with the setup that it names" (rows: List<Row>) {
  entries = entries_for(rows)
  placed = marks(entries, 0)
  var in_hand = first_setup(entries, 0), played_with = Map<Text, ShownSetup?>()
  for at, entry in entries {
    played_with[entry.id] = in_hand
    for mark in placed[at] { in_hand = mark.change.to }
  }

  for set in Sets(entries).all {
    on_stage = set.songs.filter(song => song.cues[0].part is not :sits_out)
    has_entered = on_stage.any(song => song.cues[0].part is :plays(_))
    expect start_of_set(set.songs, 0)
      == if has_entered { played_with[on_stage[0].id] } else { none }
  }
}
