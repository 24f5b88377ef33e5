// Gathers what a band has saved into the numbered form that timing.stet works on.
import ./access { Viewer }
import ./account
import ./state { Setup, State }
import ./timing

pub data Member { id: Text, name: Text, setup_names: List<Text> }

// `players` is in the same order as `members`, and `songs` goes by id.
pub data Lineup {
  members: List<Member> = [],
  players: List<timing.Player> = [],
  songs: Map<Text, timing.Song> = Map(),
}

// Has the band's current players, and their parts in these songs.
pub fn load(db: State, viewer: Viewer, song_ids: [Text]) -> Lineup {
  var loaded = Lineup {}
  for number, id in song_ids {
    loaded.songs[id] = timing.Song { number, seconds: access.song(db, viewer, id).seconds }
  }

  for id in viewer.band.player_ids {
    setups = access.setups_of(db, viewer, id)
    setup_names = setups.map(((_, setup)) => Text(setup.name))
    parts = song_ids.map(song_id => numbered(access.part(db, viewer, id, song_id), setups))
    loaded.members.push(Member { id, name: account.name_of(db, id), setup_names })
    loaded.players.push(timing.Player { parts, change_seconds: change_seconds(setups) })
  }

  loaded
}

pub fn Lineup.in_order(self, song_ids: [Text]) -> List<timing.Song> {
  song_ids.map(id => @songs.get(id) else panic("the lineup was loaded without this song"))
}

fn numbered(part: state.Part?, setups: [(Text, Setup)]) -> timing.Part {
  match part {
    none => :not_entered
    some(:sits_out) => :sits_out
    some(:plays(id)) =>
      :plays(setups.find_where(setup => setup.0 == id) else panic("a part's setup exists"))
  }
}

fn change_seconds(setups: [(Text, Setup)]) -> List<List<state.ChangeSeconds>> {
  setups.map(((from_id, _)) => setups.map(((_, to)) => to.exceptions.get(from_id) else to.seconds))
}
