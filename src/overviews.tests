// sample_show.tests shows how these figures were worked out.
import test_tabs { css }
import server/scenarios { wait }
import ./main { play }
import ./sample_band { show_details }
import ./sample_show { the_cellar }
import ./bands

with scenarios, test_tabs

test "the list of songs says who plays what" {
  play(() => {
    band = the_cellar().band
    _ = band.add_song("Ace")
    tab = band.open(band.bo, "songs")
    expect tab.texts(css("th")) == ["Song", "Length", "Ann", "Bo", "Cy"]
    expect tab.texts(css("td"))[..15] == [
      "Ace", "3:00", "Not entered", "Not entered", "Not entered",
      "Anchor", "3:00", "Piano", "Tele", "Bass",
      "Bramble", "0:50", "Piano", "Banjo", "Sits out",
    ]
  })
}

test "the list of shows gives each one's own length and silence" {
  play(() => {
    show = the_cellar()
    band = show.band
    _ = band.ann.send(Server.shows.add(band.id, show.id, show_details("The Attic", "2027-04-01")))
    band.ann.send(show.moving(0, 4))
    show.add_new_song("Ace")
    tab = band.bo.open_tab("/bands/{band.id}")
    widths = tab.bounding_boxes(css(".tile:last-child .hush")).map(box => box.width)
    expect widths.map(width => (width / widths[0] * 40.0).round()) == [40.0, 30.0, 8.0, 40.0]
    expect tab.texts(css(".figures > *")) == [
      "6 songs · 18:08", "1:28 of silence", "Parts missing", "5 songs · 15:38", "1:58 of silence",
    ]
  })
}

// A scene starts on March 1.
test "the first screen has the coming shows of all of a person's bands, soonest first" {
  play(() => {
    band = the_cellar().band
    duo = band.bo.send(Server.bands.start("Bo's Duo"))
    for (name, date) in [("Tonight", "2027-03-01"), ("Last night", "2027-02-28")] {
      _ = band.bo.send(Server.shows.add(duo, none, show_details(name, date)))
    }

    expect band.bo.open_tab("/").texts(css(".tile small, .tile h3"))
      == ["Bo's Duo", "Tonight", "Night Owls", "The Cellar"]
    expect band.cy.open_tab("/").texts(css(".tile h3")) == ["The Cellar"]
  })
}

test "a screen that's left open stops saying that a past show is coming up" {
  play(() => {
    tab = the_cellar().band.bo.open_tab("/")
    expect tab.is_visible("The Cellar")
    wait(24h * 6)
    expect not tab.is_visible("The Cellar")
  })
}
