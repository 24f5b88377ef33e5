// When a player's change can begin, and how it fits in their time off. In each of these, `entry` is
// the song that the change is for.
import ../../src/set_lists { Entry, ShownChange }
import ./sets { total_length }

// The second of the show at which the player is free to start on it.
pub fn change_begins(change: ShownChange, entry: Entry) -> Int {
  entry.start - entry.pause - change.time_off
}

pub fn time_to_spare(change: ShownChange, entry: Entry) -> Int {
  entry.start - change_begins(change, entry) - change.seconds
}

pub fn time_taken(change: ShownChange, entry: Entry, breaks: [Entry]) -> Text {
  if change.time_off == 0 { return "{change.seconds} s" }
  begins = change_begins(change, entry)
  taken = breaks.filter(it => begins <= it.start < entry.start)
  the_break = if taken.size == 1 { "the break" } else { "the breaks" }
  (during, after) = if taken.is_empty() {
    (Text("while sitting out"), Text("sitting out"))
  } else if total_length(taken) == change.time_off {
    ("during {the_break}", Text(the_break))
  } else {
    ("while sitting out and during {the_break}", "sitting out and {the_break}")
  }

  if change.unfinished == 0 { return "{change.seconds} s, done {during}" }
  "{change.seconds} s, with {change.unfinished} s left after {after}"
}
