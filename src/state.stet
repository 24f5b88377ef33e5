// What the server saves. Rows are held in memory, and each change is synced to a log on disk before
// the reply is sent.
part private_tables
part rules

import time
import server/members
import server/private_rows { Private, Reader }
import server/saved_state
import server/store
import ../share/clock { LengthSeconds }
import ../share/kept_ends { KeptEnds }
import ./naming { Name, ShortName, UserName }
import ./roles { Role }
import ./running_order { RunningOrder }

// A form shows the message that follows each `where`.
pub type Note = Text where it.char_count() <= 120, "Keep this to 120 characters."

// The players are in the order that they joined.
pub data Band { name: Name, leader_id: Text, player_ids: List<Text> }
  where player_ids.has(leader_id)

pub data BandIndexes { player: store.Index<Text> }

pub BandIndexes is store.Indexes<Text, Band> {
  fn add_keys(edit self, _id: Text, band: Band) {
    for player_id in band.player_ids { @player.add(player_id) }
  }
}

// Whoever has the code may join the band.
pub data Invitation { code: Text }

pub data Song { title: Name, seconds: LengthSeconds, note: Note }

pub type ChangeSeconds = Int where 0 <= it <= 900, "Enter from 0 to 900 seconds."

// An instrument or a tuning. `seconds` is how long its player takes to change to it, unless
// `exceptions` has a time under the id of the setup that they're coming from.
pub data Setup {
  name: ShortName,
  seconds: ChangeSeconds,
  exceptions: Map<Text, ChangeSeconds> = Map(),
}

pub type Part = plays(setup_id: Text) | sits_out

// Each index goes by the key of the row that a part refers to.
pub data PartIndexes { song: store.Index<(Text, Text)>, setup: store.Index<(Text, Text, Text)> }

pub PartIndexes is store.Indexes<(Text, Text, Text), Part> {
  fn add_keys(edit self, key: (Text, Text, Text), part: Part) {
    (band_id, player_id, song_id) = key
    @song.add((band_id, song_id))
    if part is :plays(setup_id) { @setup.add((band_id, player_id, setup_id)) }
  }
}

pub type SlotMinutes = Int where 1 <= it <= 600, "Enter from 1 to 600 minutes, or leave it blank."

pub data Show {
  name: Name,
  date: time.Date,
  slot_minutes: SlotMinutes?,
  kept: KeptEnds = KeptEnds {},
}

pub Show is store.Row { kept as "pinned" }

// A private row's owner is its band, and so is the first part of every key after `bands`.
pub type State {
  // By user id. Show these to others, and not email addresses.
  pub names: store.Table<Text, UserName> = store.Table(),
  pub bands: store.Table<Text, Band, store.InMemory, BandIndexes> = store.Table(),
  pub invitations: store.Table<Text, Private<Invitation>> = store.Table(),
  pub songs: store.Table<(Text, Text), Private<Song>> = store.Table(),  // by band and song
  pub shows: store.Table<(Text, Text), Private<Show>> = store.Table(),  // by band and show

  // By band, player and setup.
  pub setups: store.Table<(Text, Text, Text), Private<Setup>> = store.Table(),

  // Keep these two private (private_tables.stet). Parts go by band, player and song.
  parts: store.Table<(Text, Text, Text), Part, store.InMemory, PartIndexes> = store.Table(),
  orders: store.Table<(Text, Text), RunningOrder> = store.Table(),  // by band and show
}

pub State is store.Tables

pub const database = saved_state.Database<State>.new()

// Users sign in with an email address that they've shown is theirs. Their session is in a cookie.
pub const store_options: saved_state.Options = saved_state.Options {
  members: members.Options {
    token_transport: :cookie,
    names: :confirmed_emails,
    // So that an admin who leaves can be removed by another.
    top_role: Role.admin.rank(),
  },
}
