// The box in which the leader adds a song to a set list, and chooses its set.
import widgets/combobox
import ../../share/adding { ChosenSet, goes_before_closer }
import ../../share/direction { isolated }
import ../../share/kept_ends { KeptEnds }
import ../../src/orders
import ../../src/set_lists { SetList }
import ../../src/songs { ListedSong }
import ./sets { Sets }
import ./song_search

pub view AddSongBox(
  band_id: Str,
  show_id: Str,
  list: SetList,
  kept: KeptEnds,
  repertoire: List<ListedSong>,
) {
  var typed = ""
  live row_ids = list.entries.map(entry => entry.id)
  live offered = song_search.matching(repertoire.filter(song => not @row_ids.has(song.id)), @typed)

  // A song goes in the last set, unless the leader has chosen another that's still there.
  var chosen: ChosenSet? = none
  live sets = Sets(list.entries)
  live set_index = @sets.all.find_where(set => set.id == @chosen) else @sets.all.size - 1
  live set = @sets.all[@set_index]
  live place = if goes_before_closer(@set.songs.size, kept) {
    "before the closer"
  } else {
    "to the end"
  }

  <div>
    <combobox.Combobox
      aria-label="Add a song"
      placeholder="Add a song {@place}…"
      text={@typed}
      options={@offered}
      mode={:auto_highlight}
      no_options="Nothing to add. New songs go in under Songs."
      on.input={@typed = value}
      on.pick={
        @typed = ""
        Server.orders.add_song(
          band_id,
          show_id,
          value.id,
          if @sets.has_breaks() { @set.id } else { :last },
        )
      }
    >
      view row(song) { "{isolated(song.details.title)} ({song.details.length})" }
    </combobox.Combobox>
  </div>
  if @sets.has_breaks() {
    <select
      aria-label="Set to add to"
      value={@set_index}
      on.change={@chosen = @sets.all.get(value)?.id}
    >
      for index, it in @sets.all key index { <option value="{index}">"Set {it.number}"</option> }
    </select>
  }
}
