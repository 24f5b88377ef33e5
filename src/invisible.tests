// Characters that Unicode calls default-ignorable don't count in a name or a title.
import calls { CallError, Edit, Seen }
import test_tabs { css }
import server/backend
import server/private_rows { Private }
import server/scenarios
import ./account { change_name }
import ./bands
import ./breaks
import ./main { play }
import ./running_order { Break, RunningOrder }
import ./sample_band { break_details, night_owls, show_details, song_details }
import ./sample_show { swap_on_page, the_cellar }
import ./setups { SetupDetails }
import ./shows
import ./songs
import ./state { Setup, Show, Song, sample_state }

with scenarios

test "an invisible character doesn't let Cy pass for Bo, and a Cyrillic letter still counts"
    with test_tabs {
  play(() => {
    band = night_owls()
    (typed, shown) = each(
      ("Bo\u{200b}", "Bo\u{200b} (2)"),
      ("Bo\u{202e}", "Bo (2)"),
      ("B\u{ad}o", "B\u{ad}o (2)"),
      ("B\u{43e}", "B\u{43e}"),
    )
    change_name(band.cy, typed)
    expect band.open(band.ann, "players").texts(css(".players strong")) == ["Ann", "Bo", shown]
    expect band.cy.send(Server.account.my_name()) == typed
  })
}

test "an invisible character doesn't make a second song or setup" {
  play(() => {
    band = the_cellar().band
    expect band.add_song("Anchor\u{200b}") fails e
      and e.message == "The band already has a song called Anchor."
    expect band.bo.send(Server.setups.add(band.id, "Tele\u{200b}", 20)) fails e
      and e.message == "You already have one called Tele."
  })
}

test "each form refuses a lone U+200E as blank" with test_tabs {
  set_time_limit(2m)
  play(() => {
    show = the_cellar()
    (band, at_show) = ("/bands/{show.band.id}", "/bands/{show.band.id}/shows/{show.id}")
    tab = show.band.ann.open_tab("/")
    for (path, opener, field, other, typed, limit) in [
      (Text("/account"), "", "Name", "", "", 100),
      ("/", "", "Band name", "", "", 80),
      ("{band}/players", "", "Band name", "", "", 80),
      (band, "New show", "Venue or occasion", "Date", "2027-04-01", 80),
      ("{band}/songs", "", "Title", "Length (m:ss)", "3:00", 80),
      ("{band}/parts", "", "Instrument or tuning", "Seconds to change to it", "5", 30),
      ("{band}/parts", "Edit Piano", "Name", "", "", 30),
      (at_show, "Add a break after Dusk", "Name", "Length (0:01 to 59:59)", "9:00", 30),
    ] {
      tab.visit(path)
      if opener != "" { tab.click(opener) }
      if other != "" { tab.type(other, typed) }
      tab.type(field, "\u{200e}")
      tab.press_in(field, "enter")
      expect tab.has_text(css("form [role=alert]"), "Enter a name of up to {limit} characters.")
    }
  })
}

test "every search finds a song, whichever of the two has an invisible character" with test_tabs {
  play(() => {
    show = the_cellar()
    (saved, sought) = each(("Ga\u{200b}le", "gale"), ("Gale", "g\u{2060}a\u{ad}le"))
    for (title, length) in [("A Gale", "1:01"), (saved, "1:02")] {
      _ = show.band.add_song(title, length)
    }

    table = show.band.open(show.band.ann, "songs")
    table.type("Search songs", sought)
    expect table.texts(css(".titled strong")) == ["A Gale", saved]
    expect table.value("Search songs") == sought

    tab = show.open(show.band.ann)
    tab.type("Add a song", sought)
    tab.press_in("Add a song", "enter")
    expect show.set_list().entries.last()?.length.seconds == 62
    swap_on_page(tab, "Anchor", sought)
    expect show.set_list().entries.first()?.length.seconds == 62
  })
}

test "songs that were saved with invisible characters can still be edited or deleted" {
  (ann, saved) = (backend.fake_user("ann"), ["Anchor", "Anchor\u{200b}", "\u{200e}"])
  var db = sample_state()
  for number, title in saved {
    db.songs.insert(("owls", "{number}"), Private("owls", Song { title, seconds: 60, note: "" }))
  }

  expect songs.list(ann, db, "owls").map(song => song.id) == ["2", "0", "1", "dusk"]
  number = each(0..3)
  (id, title) = ("{number}", saved[number])
  edited = song_details(each(title, "Beacon"), "2:00")
  expect songs.update(ann, edit db, "owls", id, Edit.of(song_details(title, "1:00"), edited))
    == edited
  expect songs.update(
    ann,
    edit db,
    "owls",
    id,
    Edit.of(edited, song_details("Anchor\u{ad}", "2:00")),
  ) fails CallError(e) and e.message.contains("already")
  songs.delete(ann, edit db, "owls", Seen.of(songs.ListedSong { id, details: edited }))
  expect songs.list(ann, db, "owls").size == 3
}

test "anything else that was saved with a blank name can be edited and keep it" {
  (ann, name) = (backend.fake_user("ann"), "\u{200e}")
  var db = sample_state()
  db.names.put("ann", name)
  _ = db.bands.update("owls", band => { band.name = name })
  (gig, moved) = (show_details(name), show_details(name, "2027-04-01"))
  db.shows.put(("owls", "cellar"), Private("owls", Show {
    name,
    date: gig.date,
    slot_minutes: none,
  }))

  db.setups.insert(("owls", "ann", "uke"), Private("owls", Setup { name, seconds: 5 }))
  order = RunningOrder.in_same_order(
    [],
    ["rest"],
    Map.of([0], _ => (Text("rest"), Break { name, seconds: 60 })),
  )
  db.put_order("owls", "cellar", order)

  expect account.rename(ann, edit db, Edit.of(name, name)) == name
  expect bands.rename(ann, edit db, "owls", Edit.of(name, name)) == name
  expect shows.update(ann, edit db, "owls", "cellar", Edit.of(gig, moved)) == moved
  slower = Edit.of(SetupDetails { name, seconds: 5 }, SetupDetails { name, seconds: 9 })
  expect setups.update(ann, edit db, "owls", "uke", slower).seconds == 9
  longer = Edit.of(break_details(name, "1:00"), break_details(name, "2:00"))
  expect breaks.update(ann, edit db, "cellar", "owls", "rest", longer).length.seconds == 120
}
