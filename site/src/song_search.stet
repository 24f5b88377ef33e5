// How the boxes for adding and swapping find a song.
import text_search
import ../../share/names { key, plain }
import ../../src/songs { ListedSong }

// Enter picks the first, so a song whose whole title was typed goes there.
pub fn matching(songs: [ListedSong], typed: Str) -> List<ListedSong> {
  (sought, typed_key) = (plain(typed), key(typed))
  found = songs.filter(song => text_search.contains(plain(song.details.title), sought))
  whole = found.filter(song => key(song.details.title) == typed_key)
  whole + found.filter(song => not whole.has(song))
}
