// Gathers what a band has saved into the numbered form that timing.stet works on.
import ./access { Viewer }
import ./player_names
import ./running_order { RunningOrder }
import ./state { Setup, State }
import ./timing

// `setups` goes by setup number, and has each one with its id.
pub data Member { id: Text, name: Text, setups: List<(Text, Setup)> }

// `players` is in the same order as `members`, and `songs` goes by id.
pub data Lineup {
  members: List<Member> = [],
  players: List<timing.Player> = [],
  songs: Map<Text, timing.Row> = Map(),
}

// Has the band's current players, and their parts in these songs.
pub fn load(db: State, viewer: Viewer, song_ids: [Text]) -> Lineup {
  claim if succeeds {
    result.members.map(member => member.id) == viewer.band.player_ids
  }

  claim if succeeds {
    result.members.map(member => member.name) == player_names.in_band(db, viewer)
  }

  claim if succeeds { result.is_as_saved(db, viewer.band_id) }

  var songs = Map<Text, timing.Row>()
  for number, id in song_ids {
    invariant every done, song in songs {
      song.song_number is some(earlier) and earlier < number and song_ids[earlier] == done
    }

    songs[id] = timing.Row { song_number: number, seconds: access.song(db, viewer, id).seconds }
  }

  (ids, names) = (viewer.band.player_ids, player_names.in_band(db, viewer))
  members = List.filled_by(ids.size, who => Member {
    id: ids[who],
    name: names[who],
    setups: access.setups_of(db, viewer, ids[who]),
  })

  players = members.map(member => load_player(db, viewer, member, song_ids))
  Lineup { members, players, songs }
}

pub fn Lineup.in_order(self, list: RunningOrder) -> List<timing.Row> {
  claim @has_rows_of(list, result)

  list.row_ids.map(id => match list.breaks.get(id) {
    some(found) => timing.Row { song_number: none, seconds: found.seconds }
    none => @songs.get(id) else panic("the lineup was loaded without this song")
  })
}

fn load_player(db: State, viewer: Viewer, member: Member, song_ids: [Text]) -> timing.Player {
  claim member.has_times_of(result) and result.parts.size == song_ids.size
  claim every number in 0..song_ids.size {
    member.by_id(result.parts[number]) == db.saved_part(viewer.band_id, member.id, song_ids[number])
  }

  parts = song_ids.map(id => numbered(access.part(db, viewer, member.id, id), member.setups))
  timing.Player { parts, change_seconds: change_seconds(member.setups) }
}

fn numbered(part: state.Part?, setups: [(Text, Setup)]) -> timing.Part {
  match part {
    none => :not_entered
    some(:sits_out) => :sits_out
    some(:plays(id)) =>
      :plays(setups.find_where(setup => setup.0 == id) else panic("a part's setup exists"))
  }
}

fn change_seconds(setups: [(Text, Setup)]) -> List<List<state.ChangeSeconds>> {
  setups.map(((from_id, _)) => setups.map(((_, to)) => to.exceptions.get(from_id) else to.seconds))
}

// ## What's proved

// Every length, part and change time is the one that the band has saved.
pub spec fn Lineup.is_as_saved(self, db: State, band_id: Text) -> Bool {
  @players.size == @members.size
    and every id, song in @songs {
      not song.is_break() and access.saved_song(db, band_id, id)?.seconds == song.seconds
    }
    and every who in 0..@members.size {
      (member, player) = (@members[who], @players[who])
      access.are_saved_setups(db, band_id, member.id, member.setups)
        and member.has_times_of(player)
        and every id, song in @songs {
          member.by_id(player.part(song)) == db.saved_part(band_id, member.id, id)
        }
    }
}

// Each break has its saved length, and every other row is that song.
pub spec fn Lineup.has_rows_of(self, list: RunningOrder, order: [timing.Row]) -> Bool {
  order.size == list.row_ids.size and every at in 0..order.size {
    match list.breaks.get(list.row_ids[at]) {
      some(saved) => order[at].is_break() and order[at].seconds == saved.seconds
      none => @songs.get(list.row_ids[at]) == order[at]
    }
  }
}

// The saved part that a numbered one stands for.
pub spec fn Member.by_id(self, part: timing.Part) -> state.Part? {
  match part {
    :plays(number) => some(:plays(@setups[number].0))
    :sits_out => some(:sits_out)
    :not_entered => none
  }
}

pub spec fn Member.has_times_of(self, player: timing.Player) -> Bool {
  player.change_seconds.size == @setups.size and every from in 0..@setups.size {
    every to in 0..@setups.size {
      player.change_seconds[from][to] == seconds_asked(@setups[from].0, @setups[to].1)
    }
  }
}

// A change takes the new setup's time, unless that has another for coming from this one.
pub spec fn seconds_asked(from_id: Text, to: Setup) -> Int {
  if to.exceptions.has(from_id) { to.exceptions[from_id] } else { to.seconds }
}
