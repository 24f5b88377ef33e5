// Where an added song goes. The page says so beforehand, and the server puts it there.
import ./kept_ends { KeptEnds }

// A set goes by the break that begins it, since its number may have changed since the leader saw
// it. A screen that shows no breaks asks for the last.
pub type ChosenSet = first | after(break_id: Text) | last

// Otherwise it goes last in its set. That includes after a lone song that's kept at both ends.
pub fn goes_before_closer(song_count: Size, kept: KeptEnds) -> Bool {
  kept.closer and song_count > (if kept.opener { 1 } else { 0 })
}
