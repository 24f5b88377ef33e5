// Adding a break to a set list, and editing one. orders.stet moves and removes it, like any row.
import calls { Edit }
import server/backend { Tx, User }
import ../share/clock { Length }
import ./access
import ./limits
import ./running_order { Break, BreakName }
import ./state { State }

pub data BreakDetails { name: BreakName, length: Length }

fn BreakDetails.to_save(self) -> Break { Break { name: @name, seconds: @length.seconds } }

// Puts a break straight after the song, wherever that now is, and returns its id.
export mutation add(
  user: User,
  edit db: State,
  edit tx: Tx,
  show_id: Text,
  band_id: Text,
  song_id: Text,
  details: BreakDetails,
) -> Text {
  saved = access.order(db, access.as_leader(db, user, band_id), show_id)
  song_at = saved.row_ids.find_where(id => id == song_id and not saved.is_break(id))
    else fail calls.invalid("That song is no longer on the set list, so no break was added.")
  if saved.break_count() >= limits.breaks_per_show {
    fail calls.invalid("A show can have up to {limits.breaks_per_show} breaks.")
  }

  id = tx.new_id()
  db.put_order(
    band_id,
    show_id,
    saved.with_break_details(id, details.to_save()).with_row(id, song_at + 1),
  )
  id
}

export mutation update(
  user: User,
  edit db: State,
  show_id: Text,
  band_id: Text,
  id: Text,
  change: Edit<BreakDetails>,
) -> BreakDetails {
  saved = access.order(db, access.as_leader(db, user, band_id), show_id)
  if not (saved.row_ids.has(id) and saved.is_break(id)) {
    fail calls.not_found("That break is no longer on the set list.")
  }

  Break { name, seconds } = saved.breaks[id]
  details = change.over(BreakDetails { name, length: Length { seconds } })
  db.put_order(band_id, show_id, saved.with_break_details(id, details.to_save()))
  details
}
