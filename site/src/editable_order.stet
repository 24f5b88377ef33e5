// A show's songs and breaks in order, as the leader sees them, with rows that can be dragged.
import calls
import extra/sortable { Sortable }
import ../../share/moves { Move, moved }
import ../../src/orders
import ../../src/set_lists { SetList }
import ../../src/songs { ListedSong }
import ./entry_row { EntryRow, SetHeading }
import ./row_actions { OpenDialog, RowButtons, RowDialog }
import ./sets { Sets }

pub view EditableOrder(band_id: Str, show_id: Str, list: SetList, repertoire: List<ListedSong>) {
  // A move shows at once, and the next one is made from the list as it's shown. So if the first is
  // refused, the second is too.
  live pending =
    Server.orders.move_row.pending.last_where(call => call.args.show_id == show_id)?.args
  live shown_ids = match @pending {
    some(sent) => moved(sent.seen.value, sent.move.from, sent.move.to)
    none => list.entries.map(entry => entry.id)
  }

  live shown = @shown_ids.filter_map(id => list.entries.first_where(entry => entry.id == id))
  live sets = Sets(@shown)
  live decision = calls.deciding_on(@shown_ids)

  // The dialog is outside the rows, where a press would begin a drag.
  var opened: OpenDialog? = none

  <div class="editable-order" class.recounting={@pending is not none}>
    <SetHeading sets={@sets} which={:first}/>
    <Sortable
      class="running-order"
      items={@shown}
      id={entry => entry.id}
      name={entry => entry.title}
      label="Set list"
      on.move={
        move = Move { from: value.from.index, to: value.to.index }
        Server.orders.move_row(band_id, show_id, @decision.seen, move)
      }
    >
      view row(entry) {
        <EntryRow entry={entry} sets={@sets}>
          <RowButtons band_id={band_id} show_id={show_id} entry={entry} on.open={@opened = value}/>
        </EntryRow>
      }
    </Sortable>
  </div>
  if @opened is some(which) {
    <RowDialog
      band_id={band_id}
      show_id={show_id}
      which={which}
      shown={@shown}
      repertoire={repertoire}
      on.close={@opened = none}
    />
  }
}
