// The only ways to a band's parts and set lists. Whatever tells anything about them takes a Reader,
// and only looks under its band. A `Private` row wouldn't do for a part, since its key and its
// index keys say all that's in it.
part of state

// ## Parts

pub fn State.part(self, reader: Reader, player_id: Str, song_id: Str) -> Part? {
  claim result == @saved_part(reader.owner, player_id, song_id)

  @parts.get((reader.owner, player_id, song_id))
}

pub fn State.count_parts_using(self, reader: Reader, player_id: Str, setup_id: Str) -> Int {
  @parts.count_by(it => it.setup, (reader.owner, player_id, setup_id))
}

pub fn State.put_part(edit self, band_id: Str, player_id: Str, song_id: Str, part: Part) {
  @parts.put((band_id, player_id, song_id), part)
}

// ## Set lists

pub fn State.order(self, reader: Reader, show_id: Str) -> RunningOrder? {
  claim if result is some(order) { @has_list(reader.owner, show_id, order.row_ids) }
  claim identical(result, @saved_order(reader.owner, show_id))

  @orders.get((reader.owner, show_id))
}

pub fn State.insert_order(edit self, band_id: Str, show_id: Str, take order: RunningOrder) {
  @orders.insert((band_id, show_id), order)
}

pub fn State.put_order(edit self, band_id: Str, show_id: Str, take order: RunningOrder) {
  @orders.put((band_id, show_id), order)
}

pub fn State.remove_order(edit self, band_id: Str, show_id: Str) {
  @orders.remove((band_id, show_id))
}

// ## Both

pub fn State.remove_uses_of_song(edit self, band_id: Text, song_id: Text) {
  for key in @parts.all_with_key(it => it.song, (band_id, song_id)).keys() { @parts.remove(key) }
  for (key, order) in @orders.all().under(band_id).to_list() {
    if order.row_ids.has(song_id) { @orders.put(key, order.without(song_id)) }
  }
}

pub fn State.remove_parts_and_orders(edit self, band_id: Text) {
  _ = @parts.remove_range(:under(band_id))
  _ = @orders.remove_range(:under(band_id))
}

// ## For claims, which never run

pub spec fn State.saved_part(self, band_id: Text, player_id: Text, song_id: Text) -> Part? {
  @parts.row((band_id, player_id, song_id))
}

pub spec fn State.saved_order(self, band_id: Text, show_id: Text) -> RunningOrder? {
  @orders.row((band_id, show_id))
}

pub spec fn State.has_list(self, band_id: Text, show_id: Text, row_ids: [Text]) -> Bool {
  @orders.row((band_id, show_id)) is some(order) and order.row_ids == row_ids
}

pub spec fn State.saved_list(self, band_id: Text, show_id: Text) -> [Text] {
  order = @orders.row((band_id, show_id)) else return []
  order.row_ids
}

pub spec fn State.keeps_breaks_of(
  self,
  earlier: RunningOrder?,
  band_id: Text,
  show_id: Text,
) -> Bool {
  (some(before), some(after)) = (earlier, @saved_order(band_id, show_id)) else return false
  after.has_breaks_from(before.breaks)
}
