// Which names and titles are accepted. song_search.tests has how they're sorted and found, and
// player_names.tests how players who share one are told apart.
import calls { CallError, Edit, ExportCall, Seen }
import test_tabs { css }
import server/backend
import server/private_rows { Private }
import server/scenarios { Reply, anonymous }
import ./account { signed_in }
import ./bands
import ./breaks
import ./main { play }
import ./people
import ./running_order { Break, RunningOrder }
import ./sample_band { SampleBand, break_details, night_owls, show_details, song_details }
import ./sample_show { SampleShow, the_cellar, with_interval }
import ./setups { SetupDetails }
import ./shows { ShowDetails }
import ./songs { SongDetails }
import ./state { Setup, Show, Song, sample_state }

with scenarios

// ## A name isn't too long

test "a title has up to 80 characters and a note up to 120, however many bytes" with test_tabs {
  play(() => {
    band = night_owls()
    tab = band.open(band.ann, "songs")
    tab.type("Length (m:ss)", "3:00")
    for (title_size, note_size, refusal) in [
      (81, 120, "Enter a name of up to 80 characters."),
      (80, 121, "Keep this to 120 characters."),
      (80, 120, ""),
    ] {
      tab.type("Title", "é".repeat(title_size))
      tab.type("Note", "é".repeat(note_size))
      tab.click("Add song")
      expect tab.texts(css(".field-error")).join(" ") == refusal
    }

    expect tab.texts(css("td strong, td small")) == ["é".repeat(80), "é".repeat(120)]
  })
}

// ## A new name isn't blank

test "each form refuses a lone U+200E as blank" with test_tabs {
  set_time_limit(2m)
  play(() => {
    show = the_cellar()
    (band, at_show) = ("/bands/{show.band.id}", "/bands/{show.band.id}/shows/{show.id}")
    tab = show.band.ann.open_tab("/")
    for (path, opener, field, other, typed, limit) in [
      (Text("/account"), "", "Name", "", "", 100),
      ("/", "", "Band name", "", "", 80),
      ("{band}/players", "", "Band name", "", "", 80),
      (band, "New show", "Venue or occasion", "Date", "2027-04-01", 80),
      ("{band}/songs", "", "Title", "Length (m:ss)", "3:00", 80),
      ("{band}/parts", "", "Instrument or tuning", "Seconds to change to it", "5", 30),
      ("{band}/parts", "Edit Piano", "Name", "", "", 30),
      (at_show, "Add a break after Dusk", "Name", "Length (0:01 to 59:59)", "9:00", 30),
    ] {
      tab.visit(path)
      if opener != "" { tab.click(opener) }
      if other != "" { tab.type(other, typed) }
      tab.type(field, "\u{200e}")
      tab.press_in(field, "enter")
      expect tab.has_text(css("form [role=alert]"), "Enter a name of up to {limit} characters.")
    }
  })
}

// Sends every request that names something, as a caller who skips the form could.
fn name_everything(show: SampleShow, name: Str) -> List<Reply> {
  (ann, band_id, dusk) = (copy show.band.ann, copy show.band.id, show.band.song("Dusk"))
  details = ann.send(Server.shows.one(band_id, show.id))
  piano = copy ann.send(Server.setups.mine(band_id))[0]

  // The added song and setup take the name, so the edited ones have it twice over.
  retitled = Edit.of(dusk.details, song_details(name.repeat(2), "3:00"))
  renamed = Edit.of(piano.details, SetupDetails { ..piano.details, name: name.repeat(2) })
  [
    anonymous().post_call(Server.account.join(name, "di@example.com", "a-password", none)),
    signed_in("admin").post_call(Server.people.invite(name, "ed@example.com", :member)),
    ann.post_call(Server.account.rename(Edit.of("Ann", name))),
    ann.post_call(Server.bands.start(name)),
    ann.post_call(Server.bands.rename(band_id, Edit.of("Night Owls", name))),
    ann.post_call(Server.shows.add(band_id, none, show_details(name))),
    ann.post_call(Server.shows.update(band_id, show.id, Edit.of(details, ShowDetails {
      ..details,
      name,
    }))),
    ann.post_call(Server.songs.add(band_id, song_details(name, "3:00"))),
    ann.post_call(Server.songs.update(band_id, dusk.id, retitled)),
    ann.post_call(Server.setups.update(band_id, piano.id, renamed)),
    ann.post_call(Server.setups.add(band_id, name, 5)),
    ann.post_call(show.editing_break(name, "5:00")),
    ann.post_call(Server.breaks.add(band_id, show.id, dusk.id, break_details(name, "5:00"))),
  ]
}

table Unseen  | text: Str {
  space       | " "
  wide_space  | "\u{3000}"
  zero_width  | "\u{200b}"
  soft_hyphen | "\u{ad}"
  mark        | "\u{200e}"
  override    | "\u{202e}"
  filler      | "\u{3164}"
  selector    | "\u{fe0f}"
  tag         | "\u{e0041}"
}

type Padding = List<Unseen> where it.size <= 10

test "a new name is refused as blank just if none of it can be seen" (padding: Padding) {
  set_time_limit(2m)
  play(() => {
    show = with_interval()
    name = padding.map(it => Text(it.text)).join("")

    // The types of names already refuse these, so a test can't make such a call.
    unseen = if name.is_blank() { name + "\u{61c}" } else { name }
    limits = [100, 100, 100, 80, 80, 80, 80, 80, 80, 30, 30, 30, 30]
    for at, reply in name_everything(show, unseen) {
      expect reply.contains("Enter a name of up to {limits[at]} characters.")
    }

    expect show.initials() == "ABICDE"
    expect name_everything(show, "{unseen}x").filter(reply => reply.status() != 200) == []
  })
}

// ## A song's or a setup's new name is free

test "a stray space doesn't make a second song or setup" {
  play(() => {
    band = the_cellar().band
    _ = band.add_song("Blue Moon")
    expect band.add_song("Blue  Moon") fails e
      and e.message == "The band already has a song called Blue Moon."
    _ = band.add_song("BlueMoon")
    expect band.bo.send(Server.setups.add(band.id, "Drop  D", 35)) fails e
      and e.message == "You already have one called Drop D."
  })
}

test "an invisible character doesn't make a second song or setup" {
  play(() => {
    band = the_cellar().band
    expect band.add_song("Anchor\u{200b}") fails e
      and e.message == "The band already has a song called Anchor."
    expect band.bo.send(Server.setups.add(band.id, "Tele\u{200b}", 20)) fails e
      and e.message == "You already have one called Tele."
  })
}

test "a name can change its own capitals, but not take another's" {
  play(() => {
    band = the_cellar().band
    _ = band.ann.send(retitling(band, "Anchor", "ANCHOR"))
    expect band.ann.send(retitling(band, "Bramble", "anchor")) fails e
      and e.message == "The band already has a song called ANCHOR."
    _ = band.bo.send(renaming_setup(band, "Tele", "TELE"))
    expect band.bo.send(renaming_setup(band, "Banjo", "tele")) fails e
      and e.message == "You already have one called TELE."
    _ = band.cy.send(Server.setups.add(band.id, "Tele", 20))
  })
}

fn retitling(band: SampleBand, from: Str, to: Str) -> ExportCall<SongDetails> {
  song = band.song(from)
  change = Edit.of(song.details, SongDetails { ..song.details, title: to })
  Server.songs.update(band.id, song.id, change)
}

// The setup is one of Bo's.
fn renaming_setup(band: SampleBand, from: Str, to: Str) -> ExportCall<SetupDetails> {
  own = band.bo.send(Server.setups.mine(band.id))
  setup = own.first_where(it => it.details.name == from) else never
  change = Edit.of(setup.details, SetupDetails { ..setup.details, name: to })
  Server.setups.update(band.id, setup.id, change)
}

table Spaces | text: Str {
  absent     | ""
  one        | " "
  two        | "  "
  no_break   | "\u{a0}"
  mixed      | " \t\u{a0} "
}

// One way to type three words.
data Typed { edge: Spaces, first: Spaces, second: Spaces, is_capital: Bool }

fn Typed.text(self) -> Text {
  blue = if @is_capital { "BLUE" } else { "blue" }
  "{@edge.text}Old{@first.text}{blue}{@second.text}Moon{@edge.text}"
}

// Only whether the words are apart tells one name from another.
fn Typed.breaks(self) -> (Bool, Bool) { (@first is :absent, @second is :absent) }

type Tries = List<Typed> where it.size <= 10

test "a new or edited name is refused just if another has its words" (tries: Tries, edits: Bool) {
  set_time_limit(2m)
  play(() => {
    band = night_owls()
    var taken = Set<(Bool, Bool)>()
    for number, typed in tries {
      replies = add_song_and_setup(band, if edits { "Spare {number}" } else { typed.text() })
      is_new = taken.add(typed.breaks())
      for reply in if edits { rename_both(band, "Spare {number}", typed.text()) } else { replies } {
        expect if is_new { reply.status() == 200 } else { reply.contains("already") }
      }
    }
  })
}

fn add_song_and_setup(band: SampleBand, name: Str) -> List<Reply> {
  [
    band.ann.post_call(Server.songs.add(band.id, song_details(name, "3:00"))),
    band.bo.post_call(Server.setups.add(band.id, name, 5)),
  ]
}

fn rename_both(band: SampleBand, from: Str, to: Str) -> List<Reply> {
  [band.ann.post_call(retitling(band, from, to)), band.bo.post_call(renaming_setup(band, from, to))]
}

// ## A name that's already saved can be kept

test "a pair that's already saved can still be edited, and told apart" {
  (ann, pair) = (backend.fake_user("ann"), ["Blue Moon", "Blue  Moon"])
  var db = sample_state()
  for number, name in pair {
    db.songs.insert(("owls", "{number}"), Private("owls", Song {
      title: name,
      seconds: 60,
      note: "",
    }))

    db.setups.insert(("owls", "ann", "{number}"), Private("owls", Setup { name, seconds: 5 }))
  }

  number = each(0..2)
  (id, name, twin) = ("{number}", pair[number], pair[1 - number])
  typed = each(name, twin, "Blue   Moon", "Harvest Moon")
  setup = setups.mine(ann, db, "owls")[number].details
  longer = Edit.of(song_details(name, "1:00"), song_details(typed, "2:00"))
  slower = Edit.of(setup, SetupDetails { ..setup, name: typed, seconds: 9 })
  if typed == name or typed == "Harvest Moon" {
    expect songs.update(ann, edit db, "owls", id, longer).length.seconds == 120
    expect setups.update(ann, edit db, "owls", id, slower).seconds == 9
  } else {
    expect songs.update(ann, edit db, "owls", id, longer) fails CallError(e)
      and e.message.contains("already")
    expect setups.update(ann, edit db, "owls", id, slower) fails CallError(e)
      and e.message.contains("already")
  }
}

test "songs that were saved with invisible characters can still be edited or deleted" {
  (ann, saved) = (backend.fake_user("ann"), ["Anchor", "Anchor\u{200b}", "\u{200e}"])
  var db = sample_state()
  for number, title in saved {
    db.songs.insert(("owls", "{number}"), Private("owls", Song { title, seconds: 60, note: "" }))
  }

  expect songs.list(ann, db, "owls").map(song => song.id) == ["2", "0", "1", "dusk"]
  number = each(0..3)
  (id, title) = ("{number}", saved[number])
  edited = song_details(each(title, "Beacon"), "2:00")
  expect songs.update(ann, edit db, "owls", id, Edit.of(song_details(title, "1:00"), edited))
    == edited
  expect songs.update(
    ann,
    edit db,
    "owls",
    id,
    Edit.of(edited, song_details("Anchor\u{ad}", "2:00")),
  ) fails CallError(e) and e.message.contains("already")
  songs.delete(ann, edit db, "owls", Seen.of(songs.ListedSong { id, details: edited }))
  expect songs.list(ann, db, "owls").size == 3
}

test "anything else that was saved with a blank name can be edited and keep it" {
  (ann, name) = (backend.fake_user("ann"), "\u{200e}")
  var db = sample_state()
  db.names.put("ann", name)
  _ = db.bands.update("owls", band => { band.name = name })
  (gig, moved) = (show_details(name), show_details(name, "2027-04-01"))
  db.shows.put(("owls", "cellar"), Private("owls", Show {
    name,
    date: gig.date,
    slot_minutes: none,
  }))

  db.setups.insert(("owls", "ann", "uke"), Private("owls", Setup { name, seconds: 5 }))
  order = RunningOrder.in_same_order(
    [],
    ["rest"],
    Map.of([0], _ => (Text("rest"), Break { name, seconds: 60 })),
  )
  db.put_order("owls", "cellar", order)

  expect account.rename(ann, edit db, Edit.of(name, name)) == name
  expect bands.rename(ann, edit db, "owls", Edit.of(name, name)) == name
  expect shows.update(ann, edit db, "owls", "cellar", Edit.of(gig, moved)) == moved
  slower = Edit.of(SetupDetails { name, seconds: 5 }, SetupDetails { name, seconds: 9 })
  expect setups.update(ann, edit db, "owls", "uke", slower).seconds == 9
  longer = Edit.of(break_details(name, "1:00"), break_details(name, "2:00"))
  expect breaks.update(ann, edit db, "owls", "cellar", "rest", longer).length.seconds == 120
}
