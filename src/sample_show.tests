// The show that the scenes share, and their ways to read it and change it, on the server and on its
// screen. Its figures were worked out by hand:
//
//     Song           Ann           Bo              Cy                 Pause before it
//     Anchor  3:00   Piano         Tele            Bass
//     Bramble 0:50   Piano         Banjo (40 s)    sits out           40, for Bo
//     Cinder  4:00   Organ (10 s)  Tele (20 s)     Upright (120 s)    30, for Cy (120 - 40 - 50)
//     Dusk    2:30   Piano (8 s)   Drop D (8 s)    Upright            8, for Ann and Bo
//     Ember   3:20   sits out      Banjo (40 s)    Upright            40, for Bo
import calls { Edit, ExportCall, Seen }
import test_tabs { BrowserTab, css }
import server/scenarios { TestClient }
import ../share/adding { ChosenSet }
import ../share/kept_ends { KeptEnds }
import ../share/moves { Move }
import ./breaks { BreakDetails }
import ./orders
import ./parts
import ./sample_band { SampleBand, break_details, night_owls, show_details }
import ./set_lists { SetList }
import ./setups
import ./shows
import ./suggestions

pub data SampleShow { id: Text, band: SampleBand }

pub fn the_cellar() -> SampleShow {
  band = night_owls()
  details = shows.ShowDetails { ..show_details("The Cellar"), slot_minutes: 15 }
  show = SampleShow { id: band.ann.send(Server.shows.add(band.id, none, details)), band }
  for (title, length) in [
    ("Anchor", "3:00"), ("Bramble", "0:50"), ("Cinder", "4:00"), ("Dusk", "2:30"),
    ("Ember", "3:20"),
  ] {
    show.add_new_song(title, length)
  }

  show.enter(band.ann, [("Piano", 8), ("Organ", 10)], "0010-")
  show.enter(band.bo, [("Tele", 20), ("Banjo", 40), ("Drop D", 35)], "01021")
  show.enter(band.cy, [("Bass", 15), ("Upright", 120)], "0-111")

  drop_d = copy band.bo.send(Server.setups.mine(band.id))[2]
  var retuned = copy drop_d.details
  retuned.origins[0].seconds = 8
  _ = band.bo.send(Server.setups.update(band.id, drop_d.id, Edit.of(drop_d.details, retuned)))
  show
}

// The same show, with a 10:00 Interval after Bramble. Every change for Cinder fits in that.
pub fn with_interval() -> SampleShow {
  show = the_cellar()
  _ = show.band.ann.send(show.adding_break("Bramble", "Interval", "10:00"))
  show
}

pub fn SampleShow.add_new_song(self, title: Str, length: Str = "3:00") {
  @band.ann.send(@adding(@band.add_song(title, length)))
}

// The band knows Fable, with Ann on Piano, Bo on Tele and Cy on Upright, but it isn't on the list.
pub fn SampleShow.learn_fable(self) {
  fable = @band.add_song("Fable", "3:00")
  for (player, name) in [
    (copy @band.ann, "Piano"),
    (copy @band.bo, "Tele"),
    (copy @band.cy, "Upright"),
  ] {
    setup = player.send(Server.setups.mine(@band.id)).first_where(it => it.details.name == name)
    player.send(Server.parts.set(fable, @band.id, :plays(setup?.id else never)))
  }
}

// `choices` has a character for each song, which is a setup's number or a dash for sitting out.
fn SampleShow.enter(self, player: TestClient, own: [(Str, Int)], choices: Str) {
  ids = own.map(((name, seconds)) => player.send(Server.setups.add(@band.id, name, seconds)))
  for at, song_id in @row_ids() {
    part: parts.Part = if choices[at].to_digit(10) is some(number) {
      :plays(ids[number])
    } else {
      :sits_out
    }

    player.send(Server.parts.set(song_id, @band.id, part))
  }
}

pub fn SampleShow.keep(self, kept: KeptEnds) {
  @band.ann.send(Server.suggestions.keep_end(@band.id, @id, :opener, kept.opener))
  @band.ann.send(Server.suggestions.keep_end(@band.id, @id, :closer, kept.closer))
}

// ## What's saved

pub fn SampleShow.set_list(self) -> SetList {
  @band.ann.send(Server.set_lists.of_show(@band.id, @id))
}

pub fn SampleShow.row_ids(self) -> List<Text> { @set_list().entries.map(entry => entry.id) }

// The first letter of each title, as in "ABCDE", or "ABICDE" with the Interval.
pub fn SampleShow.initials(self) -> Text {
  @set_list().entries.map(entry => Text(entry.title.first_bytes(1))).join("")
}

// ## Calls for a scene to send
// Each is made from the list as it is now, so one that's sent later comes from an outdated screen.

pub fn SampleShow.adding(self, song_id: Str, set: ChosenSet = :last) -> ExportCall<()> {
  Server.orders.add_song(@band.id, @id, song_id, set)
}

pub fn SampleShow.removing(self, at: Size) -> ExportCall<()> {
  Server.orders.remove_row(@band.id, @id, @row_ids()[at])
}

pub fn SampleShow.moving(self, from: Size, to: Size) -> ExportCall<()> {
  Server.orders.move_row(@band.id, @id, Seen.of(@row_ids()), Move { from, to })
}

pub fn SampleShow.swapping(self, title: Str, chosen: Str) -> ExportCall<()> {
  (old_id, chosen_id) = (@band.song(title).id, @band.song(chosen).id)
  Server.orders.swap_song(@band.id, @id, Seen.of(@row_ids()), old_id, chosen_id)
}

pub fn SampleShow.undoing(self) -> ExportCall<()> {
  undo_to = @set_list().undo_to else []
  Server.orders.undo(@band.id, @id, Seen.of(@row_ids()), undo_to)
}

pub fn SampleShow.accepting(self) -> ExportCall<()> {
  advice = @band.ann.send(Server.suggestions.for_show(@band.id, @id))
  Server.suggestions.accept(@band.id, @id, Seen.of(advice.suggestion else never))
}

pub fn SampleShow.adding_break(self, after: Str, name: Str, length: Str) -> ExportCall<Text> {
  Server.breaks.add(@band.id, @id, @band.song(after).id, break_details(name, length))
}

// An edit of the first break.
pub fn SampleShow.editing_break(self, name: Str, length: Str) -> ExportCall<BreakDetails> {
  entry = @set_list().entries.first_where(it => it.is_break) else never
  change = Edit.of(break_details(entry.title, "{entry.length}"), break_details(name, length))
  Server.breaks.update(@band.id, @id, entry.id, change)
}

// ## On the show's screen

pub fn SampleShow.open(self, person: TestClient) -> BrowserTab {
  person.open_tab("/bands/{@band.id}/shows/{@id}")
}

// The leader's phone, which hears of no change until its network is set to :ok.
pub fn SampleShow.lagging_phone(self) -> BrowserTab {
  phone = @band.ann.open_tab("/bands/{@band.id}/shows/{@id}", browser: "phone")
  phone.set_network(:offline)
  phone
}

pub fn shown_initials(tab: BrowserTab) -> Text {
  tab.texts(css(".entry strong")).map(title => Text(title.first_bytes(1))).join("")
}

pub fn headings(tab: BrowserTab) -> List<Text> { tab.texts(css(".set-heading")) }

// The silence, the longest pause, the music, any breaks, and the running time.
pub fn figures(tab: BrowserTab) -> List<Text> { tab.texts(css(".stats dt + dd")) }

// The songs that "Swap for…" offers.
pub fn offers(tab: BrowserTab) -> List<Text> { tab.texts(css("dialog [role=option]")) }

pub fn add_on_page(tab: BrowserTab, title: Str) {
  tab.type("Add a song", title)
  tab.press_in("Add a song", "enter")
}

pub fn move_down(tab: BrowserTab, title: Str) {
  tab.press_in("Move {title}", "space")
  tab.press("down")
  tab.press("space")
}

pub fn swap_on_page(tab: BrowserTab, title: Str, chosen: Str) {
  tab.click("Swap for… ({title})")
  tab.type("Song to swap for", chosen)
  tab.press_in("Song to swap for", "enter")
}

pub fn add_break(tab: BrowserTab, after: Str, length: Str) {
  tab.click("Add a break after {after}")
  tab.type("Length (0:01 to 59:59)", length)
  tab.click("Add break")
}

pub fn edit_break(tab: BrowserTab, name: Str, field: Str, typed: Str) {
  tab.click("Edit {name}")
  tab.type(field, typed)
  tab.click("Save")
}
