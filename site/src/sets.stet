// The sets that a list's breaks divide it into.
import ../../share/adding { ChosenSet }
import ../../src/set_lists { Entry }

// `id` is how the server is told of this set.
pub data ShownSet { id: ChosenSet, songs: List<Entry> = [] }

// A list without breaks is one set.
pub fn of(entries: [Entry]) -> List<ShownSet> {
  var sets: List<ShownSet> = [ShownSet { id: :first }]
  for entry in entries {
    if entry.is_break {
      sets.push(ShownSet { id: :after(entry.id) })
    } else {
      sets[sets.size - 1].songs.push(entry)
    }
  }

  sets
}

pub fn breaks_in(entries: [Entry]) -> Size { entries.count(entry => entry.is_break) }

pub fn break_seconds(entries: [Entry]) -> Int {
  entries.sum(entry => if entry.is_break { entry.length.seconds } else { 0 })
}

pub fn songs_in(entries: [Entry]) -> Size { entries.count(entry => not entry.is_break) }
