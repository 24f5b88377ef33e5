// The dialog in which the leader chooses a song to take another's place.
import calls { Seen }
import widgets/combobox
import widgets/dialog
import ../../share/direction { isolated }
import ../../src/orders
import ../../src/set_lists { Entry }
import ../../src/songs { ListedSong }
import ./sets { Sets }
import ./song_search

// `shown` is the whole list, with any move that's still being sent.
pub view SwapDialog(
  band_id: Str,
  show_id: Str,
  song: Entry,
  shown: [Entry],
  repertoire: [ListedSong],
  on.close,
) {
  var typed = ""
  live offered = song_search.matching(repertoire.filter(it => it.id != song.id), @typed)
  live sets = Sets(shown)

  <dialog.Dialog class="swap" aria-label="Swap a song" on.close={on.close()}>
    <h2>"Swap “{isolated(song.title)}” for…"</h2>
    <combobox.Combobox
      aria-label="Song to swap for"
      placeholder="Search the band's songs…"
      popup_label="Songs"
      text={@typed}
      options={@offered}
      mode={:always_open}
      no_options="Nothing to swap for. New songs go in under Songs."
      on.input={@typed = value}
      on.pick={
        // allow(unchecked-edit): `deciding_on` would stop every swap after a change to the list.
        seen = Seen.of(shown.map(entry => entry.id))
        Server.orders.swap_song(band_id, show_id, seen, song.id, value.id)
        on.close()
      }
    >
      view row(other) {
        <span class="titled">"{isolated(other.details.title)} ({other.details.length})"</span>
        if @sets.number_of(other.id) is some(number) {
          " " <span class="badge">"Number {number}"</span>
        }
      }
    </combobox.Combobox>
    <footer><button type="button" on.click={on.close()}>"Cancel"</button></footer>
  </dialog.Dialog>
}
