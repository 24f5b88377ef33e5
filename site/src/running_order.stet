// A show's songs and breaks in order. The leader can drag, add, swap and remove them, and undo.
import calls
import icons { Icon }
import extra/sortable { Sortable }
import widgets/combobox
import ../../share/adding { ChosenSet, goes_before_closer }
import ../../share/direction { isolated }
import ../../share/moves { Move, moved }
import ../../src/breaks
import ../../src/orders
import ../../src/set_lists { Entry, SetList }
import ../../src/songs { ListedSong }
import ../../src/suggestions { Advice }
import ./break_forms { BreakEditor, NewBreakDialog }
import ./entry_row { EntryRow, SetHeading }
import ./sets { Sets }
import ./song_search
import ./swap_dialog { SwapDialog }

pub view FixedOrder(list: SetList) {
  live sets = Sets(list.entries)

  <div>
    <SetHeading sets={@sets} which={:first}/>
    <ol class="running-order">
      for entry in list.entries {
        <li><EntryRow entry={entry} sets={@sets}/></li>
      }
    </ol>
  </div>
}

pub view EditableOrder(band_id: Str, show_id: Str, list: SetList, repertoire: List<ListedSong>) {
  // A move shows at once, and the next one is made from the list as it's shown. So if the first is
  // refused, the second is too.
  live pending = Server.orders.move_row.pending_for(show_id)
  live shown_ids = match @pending {
    some(sent) => moved(sent.seen.value, sent.move.from, sent.move.to)
    none => list.entries.map(entry => entry.id)
  }

  live shown = @shown_ids.filter_map(id => list.entries.first_where(entry => entry.id == id))
  live sets = Sets(@shown)
  live decision = calls.deciding_on(@shown_ids)

  // The dialogs are outside the rows, where a press would begin a drag.
  var adding_after: Entry? = none
  var editing: Entry? = none
  var swapping: Entry? = none

  <div class="editable-order" class.recounting={@pending is not none}>
    <SetHeading sets={@sets} which={:first}/>
    <Sortable
      class="running-order"
      items={@shown}
      id={entry => entry.id}
      name={entry => entry.title}
      label="Set list"
      on.move={
        move = Move { from: value.from.index, to: value.to.index }
        Server.orders.move_row(show_id, band_id, @decision.seen, move)
      }
    >
      view row(entry) {
        <EntryRow entry={entry} sets={@sets}>
          if entry.is_break {
            <button
              class="ghost icon small"
              aria-label="Edit {entry.title}"
              on.click={@editing = entry}
            >
              <Icon name={icons.pencil}/>
            </button>
          } else {
            <button
              class="ghost small"
              aria-label="Swap for… ({entry.title})"
              on.click={@swapping = entry}
            >
              "Swap for…"
            </button>
            <button
              class="ghost icon small"
              aria-label="Add a break after {entry.title}"
              data-tip="Add a break after this song"
              on.click={@adding_after = entry}
            >
              <Icon name={icons.coffee}/>
            </button>
          }
          <button
            class="ghost icon small"
            aria-label="Take {entry.title} off the list"
            on.click={await Server.orders.remove_row(show_id, band_id, entry.id)}
          >
            <Icon name={icons.x}/>
          </button>
        </EntryRow>
      }
    </Sortable>
  </div>
  if @adding_after is some(song) {
    <NewBreakDialog
      band_id={band_id}
      show_id={show_id}
      song={song}
      on.close={@adding_after = none}
    />
  }
  if @editing is some(opened) {
    latest = list.entries.first_where(entry => entry.id == opened.id) else opened
    <BreakEditor band_id={band_id} show_id={show_id} entry={latest} on.close={@editing = none}/>
  }
  if @swapping is some(song) {
    <SwapDialog
      band_id={band_id}
      show_id={show_id}
      song={song}
      shown={@shown}
      repertoire={repertoire}
      on.close={@swapping = none}
    />
  }
}

pub view OrderToolbar(
  band_id: Str,
  show_id: Str,
  list: SetList,
  advice: Advice,
  repertoire: List<ListedSong>,
) {
  var typed = ""
  live row_ids = list.entries.map(entry => entry.id)
  live decision = calls.deciding_on(@row_ids)
  live offered = song_search.matching(repertoire.filter(song => not @row_ids.has(song.id)), @typed)

  // A song goes in the last set, unless the leader has chosen another that's still there.
  var chosen: ChosenSet? = none
  live sets = Sets(list.entries)
  live set_index = @sets.all.find_where(set => set.id == @chosen) else @sets.all.size - 1
  live set = @sets.all[@set_index]
  live place = if goes_before_closer(@set.songs.size, advice.keeps_opener, advice.keeps_closer) {
    "before the closer"
  } else {
    "to the end"
  }

  // Until a change is answered, an Undo would be for the one before it.
  live is_saving = not (Server.orders.move_row.pending.is_empty()
    and Server.orders.add_song.pending.is_empty()
    and Server.orders.swap_song.pending.is_empty()
    and Server.breaks.add.pending.is_empty()
    and Server.orders.remove_row.pending.is_empty()
    and Server.suggestions.accept.pending.is_empty())

  <div class="order-toolbar">
    <div>
      <combobox.Combobox
        aria-label="Add a song"
        placeholder="Add a song {@place}…"
        text={@typed}
        options={@offered}
        mode={:auto_highlight}
        no_options="Nothing to add. New songs go in under Songs."
        on.input={@typed = value}
        on.pick={
          @typed = ""
          Server.orders.add_song(
            show_id,
            band_id,
            value.id,
            if @sets.has_breaks() { @set.id } else { :last },
          )
        }
      >
        view row(song) { "{isolated(song.details.title)} ({song.details.length})" }
      </combobox.Combobox>
    </div>
    if @sets.has_breaks() {
      <select
        aria-label="Set to add to"
        value={@set_index}
        on.change={@chosen = @sets.all.get(value)?.id}
      >
        for index, it in @sets.all key index { <option value="{index}">"Set {it.number}"</option> }
      </select>
    }
    <button
      class="ghost"
      disabled={@is_saving or list.undo_to is none}
      on.click={
        undo_to = list.undo_to else return
        await Server.orders.undo(show_id, band_id, @decision.seen, undo_to)
      }
    >
      <Icon name={icons.undo_2}/>
      "Undo"
    </button>
  </div>
}
