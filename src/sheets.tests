// sample_show.tests shows how these figures were worked out.
import test_tabs { BrowserTab, css }
import server/scenarios { wait }
import ./main { play }
import ./sample_show { SampleShow, the_cellar, with_interval }
import ./players
import ./parts
import ./setups

with scenarios, test_tabs

test "a change is marked where it can begin, before the song that's sat out" {
  play(() => {
    show = the_cellar()
    tab = show.open(show.band.cy)
    tab.click("My sheet")
    expect tab.is_visible("Cy's sheet") and tab.is_visible("Start with Bass · 1 change")
    expect tab.texts(css(".line strong, .part, .mark b, .mark p")) == [
      "Anchor",
      "Bass",
      "Change from Bass to Upright",
      "Start now, for “Cinder”. Takes 120 s, and the band waits 0:30 for you.",
      "Bramble",
      "Sit out for 0:50",
      "Cinder",
      "Upright",
      "Dusk",
      "Upright",
      "Ember",
      "Upright",
    ]
  })
}

test "every change is marked, whether or not the band waits for it" {
  play(() => {
    show = the_cellar()
    tab = show.open(show.band.ann)
    tab.click("Bo's sheet")
    expect tab.texts(css(".mark b")) == [
      "Change from Tele to Banjo",
      "Change from Banjo to Tele",
      "Change from Tele to Drop D",
      "Change from Drop D to Banjo",
    ]
    expect tab.texts(css(".mark p")) == [
      "Takes 40 s, and the band waits 0:40 for you.",
      "Takes 20 s, with 0:10 to spare.",
      "Takes 8 s, and the band waits 0:08 for you.",
      "Takes 40 s, and the band waits 0:40 for you.",
    ]
  })
}

test "someone who sits out the opener starts with the setup for their first song" {
  play(() => {
    show = the_cellar()
    show.band.ann.send(show.moving(0, 4))
    show.add_new_song("Fable")
    tab = show.open(show.band.cy)
    tab.click("My sheet")
    expect tab.is_visible("Start with Upright · 1 change") and tab.is_visible("Enter yours")
    expect tab.texts(css(".part"))
      == ["Sit out for 0:50", "Upright", "Upright", "Upright", "Bass", "Not entered"]
  })
}

test "the time to spare counts the song that's sat out, and the pauses on both sides of it" {
  play(() => {
    show = the_cellar()
    show.band.ann.send(show.moving(4, 2))
    tab = show.open(show.band.ann)
    tab.click("My sheet")

    // That's 30 + 200 + 20 seconds, less the 10 that the change takes.
    expect tab.texts(css(".mark p"))[0]
      == "Start now, for “Cinder”. Takes 10 s, with 4:00 to spare."
  })
}

test "a change that's finished while sitting out is marked, and holds nobody up" {
  play(() => {
    show = the_cellar()
    band = show.band
    for player in [copy band.bo, copy band.cy] { player.send(Server.players.leave(band.id)) }
    for at in [1, 3] {
      band.ann.send(Server.parts.set(show.row_ids()[at], band.id, :sits_out))
    }

    tab = show.open(band.ann)
    expect tab.is_visible("No silences")
    tab.click("My sheet")
    expect tab.texts(css(".mark p")) == ["Start now, for “Cinder”. Takes 10 s, with 0:40 to spare."]
  })
}

test "an open sheet stays its player's as others leave and songs come off" {
  play(() => {
    show = the_cellar()
    band = show.band
    tab = show.open(band.cy)
    tab.click("My sheet")
    band.bo.send(Server.players.leave(band.id))
    band.ann.send(show.removing(1))
    wait(5s)
    expect tab.is_visible("Cy's sheet")
    expect tab.texts(css(".mark b, .mark p"))
      == ["Change from Bass to Upright", "Takes 120 s, and the band waits 2:00 for you."]
  })
}

test "a change that can begin when a break does is marked there" {
  play(() => {
    show = with_interval()
    tab = show.open(show.band.bo)
    tab.click("My sheet")
    expect tab.texts(css(".summary"))
      == ["Start with Tele · 4 changes", "Start set 1 with Tele", "Start set 2 with Tele"]
    expect tab.texts(css(".line:not(.interval) .position")) == ["1", "2", "3", "4", "5"]
    expect tab.texts(css("li:nth-child(3) :is(strong, .part, .mark b, .mark p, h2)")) == [
      "Interval",
      "Break for 10:00",
      "Change from Banjo to Tele",
      "Start now, for “Cinder”. Takes 20 s, with 9:40 to spare.",
      "Set 2",
    ]
  })
}

test "a change that can begin before a break stays marked there" {
  play(() => {
    show = with_interval()
    tab = show.open(show.band.cy)
    tab.click("My sheet")
    expect tab.is_visible("Start set 2 with Upright")
    expect tab.texts(css(".line strong, .mark b"))
      == ["Anchor", "Change from Bass to Upright", "Bramble", "Interval", "Cinder", "Dusk", "Ember"]
  })
}

test "a set that a player sits out has no setup to start with" {
  play(() => {
    show = with_interval()
    show.band.ann.send(show.moving(2, 4))
    tab = show.open(show.band.ann)
    tab.click("My sheet")
    expect tab.texts(css(".set-start > *")) == ["Set 1", "Start set 1 with Piano", "Set 2"]
  })
}

// Nobody has entered Gale. `initials` gives the order of the rows, as in "ABIGCDE".
fn with_gale(initials: Str) -> SampleShow {
  show = with_interval()
  show.add_new_song("Gale")
  for to, initial in initials.bytes {
    show.band.ann.send(show.moving(show.initials().find(initial) else never, to))
  }

  show
}

fn set_starts(tab: BrowserTab, player: Str) -> List<Text> {
  tab.click(css(".others a", text: player))
  tab.texts(css(".set-start p"))
}

test "a set that opens with a missing part starts with the setup that's already held" {
  play(() => {
    show = with_gale("ABIGCDE")
    (band, tab) = (copy show.band, show.open(show.band.cy))
    expect tab.texts(css(".stats dd"))[0] == "3:28"
    tab.click("My sheet")
    expect set_starts(tab, "Ann")[1] == "Start set 2 with Piano"
    expect set_starts(tab, "Bo")[1] == "Start set 2 with Banjo"
    expect set_starts(tab, "Cy")[1] == "Start set 2 with Bass"
    expect tab.texts(css(".line strong, .mark b"))[3..5] == ["Gale", "Change from Bass to Upright"]

    upright = copy band.cy.send(Server.setups.mine(band.id))[1]
    band.cy.send(Server.parts.set(band.song("Gale").id, band.id, :plays(upright.id)))
    wait(5s)
    expect set_starts(tab, "Cy")[1] == "Start set 2 with Upright"
    expect tab.texts(css(".line strong, .mark b"))[..2] == ["Anchor", "Change from Bass to Upright"]
  })
}

test "a set's start goes by the first song on stage, and by the first setup if none is held" {
  play(() => {
    (initials, player, first, second) = each(
      ("AIBGCDE", "Cy", "Bass", "Bass"),
      ("AIBGCDE", "Bo", "Tele", "Banjo"),
      ("GABICDE", "Cy", "Bass", "Upright"),
    )
    show = with_gale(initials)
    tab = show.open(show.band.cy)
    tab.click("My sheet")
    expect set_starts(tab, player) == ["Start set 1 with {first}", "Start set 2 with {second}"]
  })
}

test "a set in which no setup has been entered names none, even if one is held" {
  play(() => {
    show = with_gale("ABCDEIG")
    tab = show.open(show.band.cy)
    tab.click("My sheet")
    expect set_starts(tab, "Cy") == ["Start set 1 with Bass"]
  })
}
