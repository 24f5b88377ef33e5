// Where each of a player's changes is marked on their sheet, and what it tells them to start with.
import ../../src/set_lists { Entry, ShownChange, ShownSetup }

// `needed_at` is the position of the song that the change is for.
pub data Mark { key needed_at: Size, change: ShownChange }

// Returns the marks that follow each row. `who` is the player's place in each entry's cues.
pub fn marks(entries: [Entry], who: Size) -> List<List<Mark>> {
  // set_lists.of_show is proved to meet these.
  require entries.all(entry => who < entry.cues.size)
  require every at in 0..entries.size {
    if entries[at].cues[who].change is some(change) {
      0 <= change.free_after < at and not entries[at].is_break
    }
  }

  claim result.size == entries.size
  claim marks_each_change_once(entries, entries.size, who, result)
  claim marks_nothing_else(entries, entries.size, who, result)

  var placed = List.filled(entries.size, List<Mark>())
  for needed_at, entry in entries {
    invariant placed.size == entries.size

    // Both claims hold of the entries so far.
    invariant marks_each_change_once(entries, needed_at, who, placed)
    invariant marks_nothing_else(entries, needed_at, who, placed)

    change = entry.cues[who].change else continue
    next = change.free_after + 1
    placed[if entries[next].is_break { next } else { change.free_after }].push(Mark {
      needed_at,
      change,
    })
  }

  placed
}

pub fn first_setup(entries: [Entry], who: Size) -> ShownSetup? {
  for entry in entries {
    if entry.cues[who].part is :plays(setup) { return setup }
  }

  none
}

// The setup to have in hand for the player's first song on stage in a set.
pub fn start_of_set(songs: [Entry], who: Size) -> ShownSetup? {
  on_stage = songs.map(song => song.cues[who]).filter(cue => cue.part is not :sits_out)
  first_entered = try on_stage.find_where(cue => cue.part is :plays(_))

  // A change for that song can't begin until those with missing parts are over.
  if first_entered > 0 and on_stage[first_entered].change is some(change) { return change.from }
  first_setup(songs, who)
}

// ## What's proved

// A song's marks are for changes that can begin when it ends, and a break's for those that can
// begin when it does. If a change could be either, it's the break's.
spec fn is_place_for(entries: [Entry], change: ShownChange, line: Int) -> Bool {
  if entries[change.free_after + 1].is_break {
    line - 1 == change.free_after
  } else {
    line == change.free_after
  }
}

// Each change for a row before `end` has one mark where it can begin, and none anywhere else.
spec fn marks_each_change_once(
  entries: [Entry],
  end: Size,
  who: Size,
  placed: [List<Mark>],
) -> Bool {
  every at in 0..end {
    if entries[at].cues[who].change is some(change) {
      every line in 0..placed.size {
        placed[line].count(mark => mark.needed_at == at)
          == if is_place_for(entries, change, line) { 1 } else { 0 }
      }
    }
  }
}

// The harms to rule out are a mark for a change that isn't this player's, and one that comes too
// late.
spec fn marks_nothing_else(entries: [Entry], end: Size, who: Size, placed: [List<Mark>]) -> Bool {
  every line in 0..placed.size {
    every mark in placed[line] {
      line < mark.needed_at < end and entries[mark.needed_at].cues[who].change == mark.change
    }
  }
}
