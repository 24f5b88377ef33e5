// Wherever titles or names are compared, a run of spaces counts as one.
import calls { CallError, Edit }
import test_tabs { css }
import server/backend
import server/private_rows { Private }
import server/scenarios { Reply }
import ./main { play }
import ./sample_band { SampleBand, night_owls, song_details }
import ./sample_show { swap_on_page, the_cellar }
import ./setups { SetupDetails }
import ./songs
import ./state { Setup, Song, sample_state }

with scenarios

test "a stray space doesn't make a second song or setup" {
  play(() => {
    band = the_cellar().band
    _ = band.add_song("Blue Moon")
    expect band.add_song("Blue  Moon") fails e
      and e.message == "The band already has a song called Blue Moon."
    _ = band.add_song("BlueMoon")
    expect band.bo.send(Server.setups.add(band.id, "Drop  D", 35)) fails e
      and e.message == "You already have one called Drop D."
  })
}

table Spaces | text: Str {
  absent     | ""
  one        | " "
  two        | "  "
  no_break   | "\u{a0}"
  mixed      | " \t\u{a0} "
}

// One way to type three words.
data Typed { edge: Spaces, first: Spaces, second: Spaces, is_capital: Bool }

fn Typed.text(self) -> Text {
  blue = if @is_capital { "BLUE" } else { "blue" }
  "{@edge.text}Old{@first.text}{blue}{@second.text}Moon{@edge.text}"
}

// Only whether the words are apart tells one name from another.
fn Typed.breaks(self) -> (Bool, Bool) { (@first is :absent, @second is :absent) }

type Tries = List<Typed> where it.size <= 10

test "a new or edited name is refused just if another has its words" (tries: Tries, edits: Bool) {
  set_time_limit(2m)
  play(() => {
    band = night_owls()
    var taken = Set<(Bool, Bool)>()
    for number, typed in tries {
      replies = add_song_and_setup(band, if edits { "Spare {number}" } else { typed.text() })
      is_new = taken.add(typed.breaks())
      for reply in if edits { rename_both(band, "Spare {number}", typed.text()) } else { replies } {
        expect if is_new { reply.status() == 200 } else { reply.contains("already") }
      }
    }
  })
}

fn add_song_and_setup(band: SampleBand, name: Str) -> List<Reply> {
  [
    band.ann.post_call(Server.songs.add(band.id, song_details(name, "3:00"))),
    band.bo.post_call(Server.setups.add(band.id, name, 5)),
  ]
}

fn rename_both(band: SampleBand, from: Str, to: Str) -> List<Reply> {
  (song, own) = (band.song(from), band.bo.send(Server.setups.mine(band.id)))
  setup = own.first_where(it => it.details.name == from) else never
  retitled = Edit.of(song.details, song_details(to, "3:00"))
  renamed = Edit.of(setup.details, SetupDetails { ..setup.details, name: to })
  [
    band.ann.post_call(Server.songs.update(band.id, song.id, retitled)),
    band.bo.post_call(Server.setups.update(band.id, setup.id, renamed)),
  ]
}

test "songs are sorted and found whatever their spacing" with test_tabs {
  play(() => {
    show = the_cellar()
    (saved, sought) = each((" ", "  "), ("  ", " "), ("\u{a0} ", "   "))
    for (title, length) in [
      (Text("Blue Moon"), "1:01"),
      ("Blue{saved}Sky", "1:02"),
      ("Blue Tide", "1:03"),
    ] {
      _ = show.band.add_song(title, length)
    }

    tab = show.band.open(show.band.ann, "songs")
    tab.type("Search songs", "blue")
    expect tab.texts(css("td:nth-child(2)")) == ["1:01", "1:02", "1:03"]
    tab.click("Song")
    expect tab.texts(css("td:nth-child(2)")) == ["1:01", "1:02", "1:03"]
    tab.type("Search songs", "blue{sought}sky")
    expect tab.texts(css("td:nth-child(2)")) == ["1:02"]

    adding = show.open(show.band.ann)
    adding.type("Add a song", "blue{sought}sky")
    adding.press_in("Add a song", "enter")
    expect show.set_list().entries.last()?.length.seconds == 62
    swap_on_page(adding, "Anchor", "blue{sought}sky")
    expect show.set_list().entries.first()?.length.seconds == 62
  })
}

test "a pair that's already saved can still be edited, and told apart" {
  (ann, pair) = (backend.fake_user("ann"), ["Blue Moon", "Blue  Moon"])
  var db = sample_state()
  for number, name in pair {
    db.songs.insert(("owls", "{number}"), Private("owls", Song {
      title: name,
      seconds: 60,
      note: "",
    }))

    db.setups.insert(("owls", "ann", "{number}"), Private("owls", Setup { name, seconds: 5 }))
  }

  number = each(0..2)
  (id, name, twin) = ("{number}", pair[number], pair[1 - number])
  typed = each(name, twin, "Blue   Moon", "Harvest Moon")
  setup = setups.mine(ann, db, "owls")[number].details
  longer = Edit.of(song_details(name, "1:00"), song_details(typed, "2:00"))
  slower = Edit.of(setup, SetupDetails { ..setup, name: typed, seconds: 9 })
  if typed == name or typed == "Harvest Moon" {
    expect songs.update(ann, edit db, "owls", id, longer).length.seconds == 120
    expect setups.update(ann, edit db, "owls", id, slower).seconds == 9
  } else {
    expect songs.update(ann, edit db, "owls", id, longer) fails CallError(e)
      and e.message.contains("already")
    expect setups.update(ann, edit db, "owls", id, slower) fails CallError(e)
      and e.message.contains("already")
  }
}
