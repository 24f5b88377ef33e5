// The button that takes back the last change to a set list.
import calls
import icons { Icon }
import ../../src/breaks
import ../../src/orders
import ../../src/set_lists { SetList }
import ../../src/suggestions

pub view UndoButton(band_id: Str, show_id: Str, list: SetList) {
  live row_ids = list.entries.map(entry => entry.id)
  live decision = calls.deciding_on(@row_ids)

  // Until a change is answered, an Undo would be for the one before it. A claim in src/main.stet
  // sends whoever adds another kind of change here.
  live is_saving = not (Server.orders.move_row.pending.is_empty()
    and Server.orders.add_song.pending.is_empty()
    and Server.orders.swap_song.pending.is_empty()
    and Server.breaks.add.pending.is_empty()
    and Server.orders.remove_row.pending.is_empty()
    and Server.suggestions.accept.pending.is_empty())

  <button
    class="ghost"
    disabled={@is_saving or list.undo_to is none}
    on.click={
      undo_to = list.undo_to else return
      await Server.orders.undo(band_id, show_id, @decision.seen, undo_to)
    }
  >
    <Icon name={icons.undo_2}/>
    "Undo"
  </button>
}
