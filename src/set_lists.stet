// A show's set list as the whole band sees it, with every pause and change worked out.
part set_list_claims

import server/backend { User }
import ../share/clock { Length }
import ./access { Viewer }
import ./lineup { Lineup, Member }
import ./orders
import ./player_names
import ./running_order { Break, RunningOrder }
import ./state { State }
import ./timing { RowTimes }

// `number` is the setup's place in its player's list.
pub data ShownSetup { name: Text, number: Int }

pub type ShownPart = plays(ShownSetup) | sits_out | not_entered

// The change can begin when the song at position `free_after` ends. By the time that the band is
// ready to go on, the player has had `time_off` seconds for it, and `unfinished` are left.
pub data ShownChange {
  from: ShownSetup,
  to: ShownSetup,
  seconds: Int,
  free_after: Int,
  time_off: Int,
  unfinished: Int,
}

// What one player does in one song or break, and the change that they make for it.
pub data Cue {
  key player_id: Text,
  player_name: Text,
  part: ShownPart,
  change: ShownChange?,
  causes_pause: Bool,
}

// A song, or a break, which everyone sits out and whose title is its name. `cues` is in the same
// order as the set list's `players`.
pub data Entry {
  key id: Text,
  is_break: Bool,
  title: Text,
  length: Length,
  note: Text,
  pause: Int,
  start: Int,
  cues: List<Cue>,
}

pub data PlayerTotals {
  key id: Text,
  name: Text,
  is_me: Bool,
  change_count: Int,
  silence_caused: Int,
  missing_count: Int,
}

pub data SetList {
  entries: List<Entry>,
  players: List<PlayerTotals>,
  silence: Int,
  running_time: Int,     // Music, silence and breaks.
  undo_to: List<Text>?,  // The ids of the rows that Undo would leave, if it has anything to do.
}

export query of_show(user: User, db: State, band_id: Text, show_id: Text) -> SetList {
  claim if succeeds { every_pause_is_right(result.entries) }
  claim if succeeds { result.adds_up() }
  claim if succeeds { breaks_blame_nobody(result.entries) }
  claim if succeeds {
    db.bands.row(band_id)?.player_ids == result.players.map(player => player.id)
  }

  claim if succeeds {
    player_names.are_right(result.players.map(player => player.name), db, band_id)
  }

  claim if succeeds {
    db.saved_order(band_id, show_id) is some(list)
      and result.entries.map(entry => entry.id) == list.row_ids
      and show_saved_rows(result.entries, db, band_id, list)
  }

  viewer = access.as_player(db, user, band_id)
  saved = access.order(db, viewer, show_id)
  band = lineup.load(db, viewer, saved.song_ids())
  entries = entries_for(db, viewer, band, saved)
  with_totals(entries, band.members, user.id, undo_to: orders.undone(db, band_id, saved))
}

fn entries_for(db: State, viewer: Viewer, band: Lineup, list: RunningOrder) -> List<Entry> {
  proved require band.is_as_saved(db, viewer.band_id)
  claim if succeeds { every_pause_is_right(result) }
  claim if succeeds {
    have_cues_for(result, band.members) and result.size == list.row_ids.size
  }

  claim if succeeds { show_saved_rows(result, db, viewer.band_id, list) }

  order = band.in_order(list)
  times = timing.schedule(band.players, order)
  var entries = List<Entry>()
  for at, id in list.row_ids {
    invariant entries.size == at
    invariant every done in 0..at { entries[done].end() == times[done].end }
    invariant every_pause_is_right(entries)
    invariant have_cues_for(entries, band.members)
    invariant show_saved_rows(entries, db, viewer.band_id, list)

    RowTimes { pause, start, .. } = times[at]
    (title, seconds, note) = match list.breaks.get(id) {
      some(Break { name, seconds }) => (Text(name), seconds, Text(""))
      none => {
        song = access.song(db, viewer, id)
        (Text(song.title), song.seconds, Text(song.note))
      }
    }

    cues = cues_for(band, order, times, at)
    prove every who in 0..cues.size { cues[who].is_as_saved(db, viewer.band_id, list, at) } by {
      cue_is_as_saved(db, viewer.band_id, list, band, who, order, times, at)
    }

    entries.push(Entry {
      id,
      is_break: list.is_break(id),
      title,
      length: Length { seconds },
      note,
      pause,
      start,
      cues,
    })
  }

  entries
}

fn cues_for(band: Lineup, order: [timing.Row], times: [RowTimes], at: Size) -> List<Cue> {
  proved require band.players.size == band.members.size and at < order.size and at < times.size
  proved require timing.pause_is_longest_change(band.players, order, times, at)
  claim name_the_slowest(result, times[at].pause)
  claim explain_the_silence(result, times[at].pause)

  List.filled_by(band.members.size, who => cue(band, who, order, times, at))
}

// `who` is the player's place in the lineup, and `at` is the row's in the order.
fn cue(band: Lineup, who: Size, order: [timing.Row], times: [RowTimes], at: Size) -> Cue {
  member = band.members[who]
  player = band.players[who]
  unfinished = player.unfinished(order, times, at)
  Cue {
    player_id: member.id,
    player_name: member.name,
    part: shown_part(member, player.part(order[at])),
    change: player.change_for(order, at).map(change => ShownChange {
      from: shown_setup(member, change.from),
      to: shown_setup(member, change.to),
      seconds: change.seconds,
      free_after: change.free_after,
      time_off: change.time_off(times, at),
      unfinished,
    }),
    causes_pause: unfinished > 0 and unfinished == times[at].pause,
  }
}

pub fn shown_part(member: Member, part: timing.Part) -> ShownPart {
  match part {
    :plays(number) => :plays(shown_setup(member, number))
    :sits_out => :sits_out
    :not_entered => :not_entered
  }
}

fn shown_setup(member: Member, number: Size) -> ShownSetup {
  ShownSetup { name: member.setups[number].1.name, number }
}

fn with_totals(
  take entries: List<Entry>,
  members: [Member],
  user_id: Str,
  take undo_to: List<Text>?,
) -> SetList {
  proved require every_pause_is_right(entries) and have_cues_for(entries, members)
  claim result.entries == old entries
  claim result.adds_up()
  claim result.players.map(player => player.id) == members.map(member => member.id)
  claim result.players.map(player => player.name) == members.map(member => member.name)

  players = List.filled_by(
    members.size,
    who => totals(entries, who, members[who], is_me: members[who].id == user_id),
  )
  silence = entries.sum(entry => entry.pause)
  running_time = entries.last().map(last => last.start + last.length.seconds) else 0
  proof if entries.size > 0 { ends_after_its_pauses_and_rows(entries, entries.size) }
  SetList { entries, players, silence, running_time, undo_to }
}

fn totals(entries: [Entry], who: Size, member: Member, is_me: Bool) -> PlayerTotals {
  PlayerTotals {
    id: member.id,
    name: member.name,
    is_me,
    change_count: entries.count(entry => entry.cues[who].change is not none),
    silence_caused: entries.sum(entry => if entry.cues[who].causes_pause {
      entry.pause
    } else {
      0
    }),
    missing_count: entries.count(entry => entry.cues[who].part is :not_entered),
  }
}
