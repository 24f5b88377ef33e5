// How the boxes for adding and swapping find a song.
import text_search
import ../../share/names { single_spaced }
import ../../src/songs { ListedSong }

pub fn matches(song: ListedSong, typed: Str) -> Bool {
  text_search.contains(single_spaced(song.details.title), single_spaced(typed))
}
