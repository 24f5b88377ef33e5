// The leader's buttons on a row of a set list, and the dialogs that they open.
import icons { Icon }
import ../../src/orders
import ../../src/set_lists { Entry }
import ../../src/songs { ListedSong }
import ./break_forms { BreakEditor, NewBreakDialog }
import ./swap_dialog { SwapDialog }

// Each has its row as it was when the button was pressed.
pub type OpenDialog = add_break(after: Entry) | edit_break(Entry) | swap(Entry)

pub view RowButtons(band_id: Str, show_id: Str, entry: Entry, on.open: OpenDialog) {
  if entry.is_break {
    <button
      class="ghost icon small"
      aria-label="Edit {entry.title}"
      on.click={on.open(:edit_break(entry))}
    >
      <Icon name={icons.pencil}/>
    </button>
  } else {
    <button
      class="ghost small"
      aria-label="Swap for… ({entry.title})"
      on.click={on.open(:swap(entry))}
    >
      "Swap for…"
    </button>
    <button
      class="ghost icon small"
      aria-label="Add a break after {entry.title}"
      data-tip="Add a break after this song"
      on.click={on.open(:add_break(entry))}
    >
      <Icon name={icons.coffee}/>
    </button>
  }
  <button
    class="ghost icon small"
    aria-label="Take {entry.title} off the list"
    on.click={await Server.orders.remove_row(band_id, show_id, entry.id)}
  >
    <Icon name={icons.x}/>
  </button>
}

// `shown` is the whole list, with any move that's still being sent.
pub view RowDialog(
  band_id: Str,
  show_id: Str,
  which: OpenDialog,
  shown: [Entry],
  repertoire: [ListedSong],
  on.close,
) {
  match which {
    :add_break(song) => <NewBreakDialog
      band_id={band_id}
      show_id={show_id}
      song={song}
      on.close={on.close()}
    />
    :edit_break(opened) => {
      latest = shown.first_where(entry => entry.id == opened.id) else opened
      <BreakEditor band_id={band_id} show_id={show_id} entry={latest} on.close={on.close()}/>
    }
    :swap(song) => <SwapDialog
      band_id={band_id}
      show_id={show_id}
      song={song}
      shown={shown}
      repertoire={repertoire}
      on.close={on.close()}
    />
  }
}
