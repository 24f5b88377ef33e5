// Adding a break to a set list, and editing one. orders.stet moves and removes it, like any row.
import calls { Edit }
import server/backend { Tx, User }
import ../share/clock { Length }
import ./access
import ./limits
import ./naming { ShortName }
import ./running_order { Break }
import ./state { State }

pub data BreakDetails { name: ShortName, length: Length }

fn BreakDetails.to_save(self) -> Break { Break { name: @name, seconds: @length.seconds } }

// Puts a break straight after the song, wherever that now is, and returns its id.
export mutation add(
  user: User,
  edit db: State,
  edit tx: Tx,
  band_id: Text,
  show_id: Text,
  song_id: Text,
  details: BreakDetails,
) -> Text {
  spec before = (old db).saved_list(band_id, show_id)
  claim if succeeds {
    before.find(song_id) is some(at)
      and db.has_list(band_id, show_id, before[..=at] + [result] + before[at + 1..])
  }

  claim if succeeds { has_break(db, band_id, show_id, result, details) }

  saved = access.order(db, access.as_leader(db, user, band_id), show_id)
  naming.check(details.name)
  song_at = saved.row_ids.find_where(id => id == song_id and not saved.is_break(id))
    else fail calls.invalid("That song is no longer on the set list, so no break was added.")
  if saved.break_count() >= limits.breaks_per_show {
    fail calls.invalid("A show can have up to {limits.breaks_per_show} breaks.")
  }

  id = tx.new_id()
  added = saved.with_break_details(id, details.to_save()).with_row(id, song_at + 1)
  prove saved.row_ids.find(song_id) == song_at
  prove added.row_ids == saved.row_ids[..=song_at] + [id] + saved.row_ids[song_at + 1..]
  db.put_order(band_id, show_id, added)
  id
}

export mutation update(
  user: User,
  edit db: State,
  band_id: Text,
  show_id: Text,
  id: Text,
  change: Edit<BreakDetails>,
) -> BreakDetails {
  claim if succeeds { has_break(db, band_id, show_id, id, result) }

  // It isn't a change to the list, so no screen is outdated and Undo does what it would have.
  claim if succeeds {
    (old db).saved_order(band_id, show_id) is some(before)
      and db.saved_order(band_id, show_id) is some(after)
      and after.row_ids == before.row_ids
      and after.made_from == before.made_from
  }

  saved = access.order(db, access.as_leader(db, user, band_id), show_id)
  if not (saved.row_ids.has(id) and saved.is_break(id)) {
    fail calls.not_found("That break is no longer on the set list.")
  }

  Break { name, seconds } = saved.breaks[id]
  details = change.over(BreakDetails { name, length: Length { seconds } })
  naming.check(details.name, was: name)
  db.put_order(band_id, show_id, saved.with_break_details(id, details.to_save()))
  details
}

// ## What's proved

spec fn has_break(
  db: State,
  band_id: Text,
  show_id: Text,
  id: Text,
  details: BreakDetails,
) -> Bool {
  db.saved_order(band_id, show_id) is some(list)
    and list.breaks.get(id) is some(saved)
    and saved.name == details.name
    and saved.seconds == details.length.seconds
}
