// Everything that can alter a drawn band's figures, done both on the server and in the model.
import calls { Edit, Seen }
import ../share/moves { Move }
import ../share/adding { ChosenSet }
import ./account { change_name }
import ./breaks
import ./drawn_band { DrawnBand, DrawnShow }
import ./model_band { ModelPlayer, with_row_moved, with_song_added, with_song_swapped }
import ./orders
import ./parts
import ./players
import ./sample_band { show_details }
import ./setups
import ./shows
import ./songs { ListedSong }
import ./suggestions

pub type Step =
  | by_player(PlayerStep)
  | to_songs(SongStep)
  | to_show(ShowStep)
  | to_breaks(BreakStep)

pub type PlayerStep = set_part | fill_in | add_setup | retime_setup | delete_setup | rename | leave
pub type SongStep = add | update | delete
pub type ShowStep = add_or_remove | move | swap | undo | accept | keep_ends | make_copy
pub type BreakStep = add | update | move | remove

pub fn take_step(edit band: DrawnBand, step: Step) {
  match step {
    :by_player(kind) => player_step(edit band, kind)
    :to_songs(kind) => song_step(edit band, kind)
    :to_show(kind) => show_step(edit band, kind)
    :to_breaks(kind) => break_step(edit band, kind)
  }
}

fn any_song(edit band: DrawnBand) -> Text {
  if band.model.songs.is_empty() { band.add_song() }
  band.pick(band.model.songs.keys())
}

fn player_step(edit band: DrawnBand, step: PlayerStep) {
  who = band.rng.below(band.model.players.size)
  player = copy band.model.players[who]
  (client, band_id) = (band.client(player.login), copy band.real.id)

  // All that they can do is rejoin, which makes them the newest player.
  if player.has_left {
    band.real.admit(client)
    _ = band.model.players.remove(who)
    band.model.players.push(ModelPlayer { ..player, has_left: false })
    return
  }

  match step {
    :set_part => {
      song_id = any_song(edit band)
      band.set_part(who, song_id)
    }
    :fill_in => {
      part = band.new_part(who)
      client.send(Server.parts.fill_in(band_id, band.model.songs.keys(), part))
      for id in band.model.songs.keys() {
        if not player.parts.has(id) { band.model.players[who].parts[id] = part }
      }
    }
    :add_setup => if player.setups.size < 12 { band.add_setup(who) }
    :retime_setup => if not player.setups.is_empty() {
      number = band.rng.below(player.setups.size)
      band.retime_setup(who, number)
    }
    :delete_setup => if not player.setups.is_empty() { delete_first_setup(edit band, who) }
    :rename => {
      name = band.pick(["Ann", "Bo", "bo", "CY", "Bo (2)", "bo  (2)", "Bo\u{200b}", "B\u{ad}o (2)"])
      change_name(client, name)
      band.model.players[who].name = name
    }
    :leave => if player.login != "Ann" {
      client.send(Server.players.leave(band_id))
      band.model.players[who].has_left = true
    }
  }
}

// This renumbers the rest, which may still have a time for changing from it.
fn delete_first_setup(edit band: DrawnBand, who: Size) {
  client = band.client(band.model.players[who].login)
  setup = band.model.players[who].setups.remove(0)
  for song_id, part in copy band.model.players[who].parts {
    if part == :plays(setup.id) { band.set_part(who, song_id) }
  }

  client.send(Server.setups.delete(band.real.id, setup.id, Seen.of(setup.name)))
}

fn song_step(edit band: DrawnBand, step: SongStep) {
  id = any_song(edit band)
  details = copy band.model.songs.get(id) else never
  match step {
    :add => band.add_song()
    :update => {
      edited = band.new_song()
      _ = band.real.ann.send(Server.songs.update(band.real.id, id, Edit.of(details, edited)))
      band.model.songs[id] = edited
    }
    :delete => {
      band.real.ann.send(Server.songs.delete(band.real.id, Seen.of(ListedSong { id, details })))
      _ = band.model.songs.swap_remove(id)
      for edit player in band.model.players { _ = player.parts.swap_remove(id) }
      for edit show in band.shows {
        if show.row_ids.has(id) { show.change_to(show.row_ids.filter(other => other != id)) }
      }
    }
  }
}

fn show_step(edit band: DrawnBand, step: ShowStep) {
  number = band.rng.below(band.shows.size)
  var show = copy band.shows[number]
  (ann, band_id, seen) = (copy band.real.ann, copy band.real.id, Seen.of(show.row_ids))
  match step {
    :add_or_remove => {
      id = any_song(edit band)
      if show.row_ids.has(id) {
        ann.send(Server.orders.remove_row(band_id, show.id, id))
        show.change_to(show.row_ids.filter(other => other != id))
      } else {
        sets = [ChosenSet.first] + break_ids(show).map(it => ChosenSet.after(it)) + [ChosenSet.last]
        chosen = band.rng.below(sets.size)
        ann.send(Server.orders.add_song(band_id, show.id, id, sets[chosen]))
        set = min(chosen, break_ids(show).size)
        show.change_to(with_song_added(show.row_ids, show.breaks, set, id, show.kept))
      }
    }
    :move => if not show.row_ids.is_empty() {
      move = Move { from: band.rng.below(seen.value.size), to: band.rng.below(seen.value.size) }
      ann.send(Server.orders.move_row(band_id, show.id, seen, move))
      if move.from != move.to { show.change_to(with_row_moved(show.row_ids, move)) }
    }
    :swap => if show.row_ids.size > break_ids(show).size {
      old_id = band.pick(show.row_ids.filter(id => not show.breaks.has(id)))
      chosen_id = any_song(edit band)
      ann.send(Server.orders.swap_song(band_id, show.id, seen, old_id, chosen_id))
      if chosen_id != old_id {
        show.change_to(with_song_swapped(show.row_ids, old_id, chosen_id))
      }
    }
    :undo => if band.undone(show) != show.row_ids {
      ann.send(Server.orders.undo(band_id, show.id, seen, band.undone(show)))
      show.change_to(band.undone(show))
    }
    :accept => if band.model.best_move(show.row_ids, show.breaks, show.kept) is some(best) {
      ann.send(Server.suggestions.accept(band_id, show.id, Seen.of(best)))
      show.change_to(with_row_moved(show.row_ids, best.move))
    }
    :keep_ends => show.kept = band.keep_ends(show.id)
    :make_copy => {
      id = ann.send(Server.shows.add(band_id, show.id, show_details("Gig")))
      band.shows.push(DrawnShow { ..show, id, earlier: show.row_ids })
    }
  }

  band.shows[number] = show
}

fn break_ids(show: DrawnShow) -> List<Text> { show.row_ids.filter(id => show.breaks.has(id)) }

fn break_step(edit band: DrawnBand, step: BreakStep) {
  number = band.rng.below(band.shows.size)
  var show = copy band.shows[number]
  if step == :add or break_ids(show).is_empty() {
    band.add_break(edit show)
    band.shows[number] = show
    return
  }

  (ann, band_id, id) = (copy band.real.ann, copy band.real.id, band.pick(break_ids(show)))
  match step {
    :update => {
      edited = band.new_break()
      _ = ann.send(Server.breaks.update(band_id, show.id, id, Edit.of(show.breaks[id], edited)))
      show.breaks[id] = edited
    }
    :move => {
      move = Move { from: show.row_ids.find(id) else never, to: band.rng.below(show.row_ids.size) }
      ann.send(Server.orders.move_row(band_id, show.id, Seen.of(show.row_ids), move))
      if move.from != move.to { show.change_to(with_row_moved(show.row_ids, move)) }
    }
    else => {
      ann.send(Server.orders.remove_row(band_id, show.id, id))
      show.change_to(show.row_ids.filter(other => other != id))
    }
  }

  band.shows[number] = show
}
