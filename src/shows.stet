// A band's shows: where and when it plays, and for how long.
import calls { Edit, Seen }
import time
import server/backend { Tx, User }
import server/private_rows { Private }
import ../share/kept_ends { KeptEnds }
import ./access
import ./limits
import ./naming { Name }
import ./running_order { Break, RunningOrder }
import ./state { Show, SlotMinutes, State }

pub data ShowDetails { name: Name, date: time.Date, slot_minutes: SlotMinutes? = none }

pub fn ShowDetails.new(show: Show) -> ShowDetails {
  ShowDetails { name: show.name, date: show.date, slot_minutes: show.slot_minutes }
}

export query one(user: User, db: State, band_id: Text, id: Text) -> ShowDetails {
  ShowDetails(access.show(db, access.as_player(db, user, band_id), id))
}

// Returns the new show's id. It starts with the songs, breaks and kept ends of `copy_of`, if any.
export mutation add(
  user: User,
  edit db: State,
  edit tx: Tx,
  band_id: Text,
  copy_of: Text?,
  details: ShowDetails,
) -> Text {
  claim if succeeds and copy_of is some(original) {
    access.saved_show(db, band_id, result)?.kept
      == access.saved_show(old db, band_id, original)?.kept
  }

  claim if succeeds and copy_of is some(original) {
    db.has_list(band_id, result, (old db).saved_list(band_id, original))
      and db.keeps_breaks_of((old db).saved_order(band_id, original), band_id, result)
  }

  leader = access.as_leader(db, user, band_id)
  naming.check(details.name)
  if db.shows.count_under(band_id) >= limits.shows_per_band {
    fail calls.invalid("A band can have up to {limits.shows_per_band} shows. Delete an old one.")
  }

  var row_ids = List<Text>(), breaks = Map<Text, Break>(), kept = KeptEnds {}
  if copy_of is some(original) {
    order = access.order(db, leader, original)
    row_ids = order.row_ids
    breaks = order.breaks
    kept = access.show(db, leader, original).kept
  }

  ShowDetails { name, date, slot_minutes } = details
  id = tx.new_id()
  db.shows.insert((band_id, id), Private(band_id, Show { name, date, slot_minutes, kept }))
  db.insert_order(band_id, id, RunningOrder.in_same_order(row_ids, row_ids, breaks))
  id
}

export mutation update(
  user: User,
  edit db: State,
  band_id: Text,
  id: Text,
  change: Edit<ShowDetails>,
) -> ShowDetails {
  saved = access.show(db, access.as_leader(db, user, band_id), id)
  ShowDetails { name, date, slot_minutes } = change.over(ShowDetails(saved))
  naming.check(name, was: saved.name)
  edited = Show { ..saved, name, date, slot_minutes }
  db.shows.put((band_id, id), Private(band_id, edited))
  ShowDetails(edited)
}

export mutation delete(
  user: User,
  edit db: State,
  band_id: Text,
  id: Text,
  seen: Seen<ShowDetails>,
) {
  saved = access.show(db, access.as_leader(db, user, band_id), id)
  seen.check_unchanged(ShowDetails(saved))
  db.shows.remove((band_id, id))
  db.remove_order(band_id, id)
}
