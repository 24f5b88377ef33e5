// The sets that a list's breaks divide it into, and its songs' numbers. Every screen gets those
// from here, so that they agree.
import ../../share/adding { ChosenSet }
import ../../src/set_lists { Entry }

// `id` is how the server is told of this set.
pub data ShownSet { id: ChosenSet, number: Int, songs: List<Entry> = [] }

// A list without breaks is one set.
pub type Sets {
  pub readonly all: List<ShownSet>,
  pub readonly breaks: List<Entry>,
  song_numbers: Map<Text, Int>,
}

pub fn Sets.new(entries: [Entry]) -> Sets {
  var all: List<ShownSet> = [ShownSet { id: :first, number: 1 }]
  var breaks = List<Entry>(), song_numbers = Map<Text, Int>()
  for entry in entries {
    if entry.is_break {
      breaks.push(entry)
      all.push(ShownSet { id: :after(entry.id), number: all.size + 1 })
    } else {
      all[all.size - 1].songs.push(entry)
      song_numbers[entry.id] = song_numbers.size + 1
    }
  }

  Sets { all, breaks, song_numbers }
}

pub fn Sets.has_breaks(self) -> Bool { not @breaks.is_empty() }

pub fn Sets.song_count(self) -> Size { @song_numbers.size }

// Songs are numbered from 1, straight through the breaks. Returns none if it isn't a song of this
// list.
pub fn Sets.number_of(self, id: Str) -> Int? { @song_numbers.get(id) }

// The set to put a heading on. Returns none if it has gone, or if the list has no breaks.
pub fn Sets.headed(self, id: ChosenSet) -> read ShownSet? {
  if @has_breaks() { @all.first_where(set => set.id == id) } else { none }
}

// This leaves out the pauses.
pub fn total_length(entries: [Entry]) -> Int { entries.sum(entry => entry.length.seconds) }
