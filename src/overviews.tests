// sample_show.tests shows how these figures were worked out.
import calls { Edit }
import test_tabs { css, open_blank_tab }
import server/scenarios { move_clock, wait }
import ./main { play }
import ./sample_band { night_owls, show_details, song_details }
import ./sample_show { SampleShow, the_cellar, with_interval }
import ./bands
import ./songs

with scenarios, test_tabs

test "the list of songs says who plays what" {
  play(() => {
    band = the_cellar().band
    _ = band.add_song("Ace")
    tab = band.open(band.bo, "songs")
    expect tab.texts(css("th")) == ["Song", "Length", "Ann", "Bo", "Cy"]
    expect tab.texts(css("td"))[..15] == [
      "Ace", "3:00", "Not entered", "Not entered", "Not entered",
      "Anchor", "3:00", "Piano", "Tele", "Bass",
      "Bramble", "0:50", "Piano", "Banjo", "Sits out",
    ]
  })
}

test "the list of shows gives each one's own length and silence" {
  play(() => {
    show = the_cellar()
    band = show.band
    _ = band.ann.send(Server.shows.add(band.id, show.id, show_details("The Attic", "2027-04-01")))
    band.ann.send(show.moving(0, 4))
    show.add_new_song("Ace")
    tab = band.bo.open_tab("/bands/{band.id}")
    widths = tab.bounding_boxes(css(".tile:last-child .hush")).map(box => box.width)
    expect widths.map(width => (width / widths[0] * 40.0).round()) == [40.0, 30.0, 8.0, 40.0]
    expect tab.texts(css(".figures > *")) == [
      "6 songs · 18:08", "1:28 of silence", "3:08 over the 15-minute slot", "Parts missing",
      "5 songs · 15:38", "1:58 of silence",
    ]
  })
}

test "each list of shows compares a show without breaks with its slot, until that's cleared" {
  play(() => {
    show = the_cellar()
    tab = show.band.bo.open_tab(if each(true, false) { "/" } else { "/bands/{show.band.id}" })
    expect tab.texts(css(".figures > *"))
      == ["5 songs · 15:38", "1:58 of silence", "0:38 over the 15-minute slot"]

    ann = show.open(show.band.ann)
    ann.click("More for this show")
    ann.click("Edit details")
    ann.type("Minutes on stage (optional)", "")
    ann.click("Save")
    wait(5s)
    expect tab.texts(css(".figures > *")) == ["5 songs · 15:38", "1:58 of silence"]
  })
}

test "each list of shows counts a show's breaks, and compares it with its slot" {
  play(() => {
    show = with_interval()
    band = show.band
    details = shows.ShowDetails { ..show_details("The Attic", "2027-04-01"), slot_minutes: 30 }
    second = SampleShow { ..show, id: band.ann.send(Server.shows.add(band.id, show.id, details)) }
    _ = band.ann.send(second.editing_break("Interval", "5:00"))
    tab = band.bo.open_tab(if each(true, false) { "/" } else { "/bands/{band.id}" })
    expect tab.texts(css(".figures > *")) == [
      "5 songs · 25:08", "1:28 of silence", "10:00 of breaks", "10:08 over the 15-minute slot",
      "5 songs · 20:08", "1:28 of silence", "5:00 of breaks", "9:52 left of the 30-minute slot",
    ]

    // The Interval is drawn as a twelfth of the 908 seconds on stage.
    widths = tab.bounding_boxes(css(".tile:first-child :is(.hush, .rest)")).map(box => box.width)
    expect widths.map(width => (width / widths[0] * 40.0).round()) == [40.0, 75.0, 8.0, 40.0]
    expect tab.count(css(".tile:first-child .rest")) == 1
  })
}

test "every screen agrees that a show just fills its slot, or is a second over" {
  play(() => {
    show = the_cellar()
    (band, cinder) = (copy show.band, show.band.song("Cinder"))
    (length, verdict, is_red) = each(
      ("3:22", "0:00 left of the 15-minute slot", false),
      ("3:23", "0:01 over the 15-minute slot", true),
    )
    shorter = Edit.of(cinder.details, song_details("Cinder", length))
    _ = band.ann.send(Server.songs.update(band.id, cinder.id, shorter))
    tab = show.open(band.ann)
    for path in [tab.address(), "/bands/{band.id}", "/"] {
      tab.visit(path)
      expect tab.is_visible(verdict) and tab.is_visible(css(".danger", text: verdict)) == is_red
    }
  })
}

// A scene starts on March 1.
test "the first screen has the coming shows of all of a person's bands, soonest first" {
  play(() => {
    band = the_cellar().band
    duo = band.bo.send(Server.bands.start("Bo's Duo"))
    for (name, date) in [("Tonight", "2027-03-01"), ("Last night", "2027-02-28")] {
      _ = band.bo.send(Server.shows.add(duo, none, show_details(name, date)))
    }

    expect band.bo.open_tab("/").texts(css(".tile small, .tile h3"))
      == ["Bo's Duo", "Tonight", "Night Owls", "The Cellar"]
    expect band.cy.open_tab("/").texts(css(".tile h3")) == ["The Cellar"]
  })
}

test "a screen that's left open stops saying that a past show is coming up" {
  play(() => {
    band = the_cellar().band
    move_clock(24h * 4 + 15h - 2m)  // It's now 23:58 on the night of the show.
    tab = band.bo.open_tab("/")
    expect tab.is_visible("The Cellar")
    wait(3m)
    expect not tab.is_visible("The Cellar")
  })
}

// A scene starts just after 09:00 UTC.
test "on each list of shows, one passes at the reader's own midnight" {
  set_time_limit(2m)
  play(() => {
    band = night_owls()
    for (name, date) in [("Monday", "2027-03-01"), ("Tuesday", "2027-03-02")] {
      _ = band.ann.send(Server.shows.add(band.id, none, show_details(name, date)))
    }

    (zone, until_midnight) = each(("UTC", 15h), ("Asia/Tokyo", 6h), ("America/New_York", 20h))
    move_clock(until_midnight - 2m)
    band.bo.open_tab("/", browser: "phone").close()  // This signs the phone in.
    tab = open_blank_tab(browser: "phone")
    tab.set_time_zone(zone)
    tab.visit(if each(true, false) { "/" } else { "/bands/{band.id}" })
    coming_up = css(".tiles:not(.past) h3")
    wait(1m)
    expect tab.texts(coming_up) == ["Monday", "Tuesday"]
    wait(2m)
    expect tab.texts(coming_up) == ["Tuesday"]
    tab.hide()
    wait(24h, jumps: 4)
    tab.show()
    expect tab.texts(coming_up).is_empty()
  })
}
