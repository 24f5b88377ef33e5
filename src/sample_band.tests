// The band that the scenes share.
import calls { ExportCall, Seen }
import test_tabs { BrowserTab }
import time
import server/scenarios { TestClient }
import ../share/clock { Length }
import ./songs { SongDetails }
import ./account { joined }
import ./bands
import ./breaks { BreakDetails }
import ./players
import ./shows

pub data SampleBand { id: Text, ann: TestClient, bo: TestClient, cy: TestClient }

// Ann leads the Night Owls, and Bo and Cy play in it.
pub fn night_owls() -> SampleBand {
  (ann, bo, cy) = (joined("Ann"), joined("Bo"), joined("Cy"))
  band = SampleBand { id: ann.send(Server.bands.start("Night Owls")), ann, bo, cy }
  band.admit(band.bo)
  band.admit(band.cy)
  band
}

pub fn SampleBand.code(self) -> Text {
  @ann.send(Server.players.invitation_code(@id)) else panic("the leader is shown the code")
}

pub fn SampleBand.admit(self, newcomer: TestClient) {
  newcomer.send(Server.players.join(@id, @code()))
}

pub fn SampleBand.player_id(self, name: Str) -> Text {
  @ann.send(Server.players.list(@id)).first_where(it => it.name == name)?.id else never
}

pub fn SampleBand.open(self, person: TestClient, section: Str) -> BrowserTab {
  person.open_tab("/bands/{@id}/{section}")
}

pub fn song_details(title: Str, length: Str) -> SongDetails {
  SongDetails { title, length: Length.read(length) else never }
}

pub fn break_details(name: Str, length: Str) -> BreakDetails {
  BreakDetails { name, length: Length.read(length) else never }
}

pub fn SampleBand.add_song(self, title: Str, length: Str = "3:00") -> Text {
  @ann.send(Server.songs.add(@id, song_details(title, length)))
}

pub fn SampleBand.song(self, title: Str) -> songs.ListedSong {
  @ann.send(Server.songs.list(@id)).first_where(it => it.details.title == title) else never
}

pub fn SampleBand.deleting_song(self, title: Str) -> ExportCall<()> {
  Server.songs.delete(@id, Seen.of(@song(title)))
}

pub fn show_details(name: Str, date: Str = "2027-03-05") -> shows.ShowDetails {
  shows.ShowDetails { name, date: time.Date.parse(date) else never }
}
