// sample_show.tests shows how these figures were worked out.
import calls { Edit }
import test_tabs { BrowserTab, css }
import server/scenarios { becomes_true }
import ./main { play }
import ./sample_band { song_details }
import ./sample_show { the_cellar, with_interval }
import ./parts
import ./players
import ./songs

with scenarios

test "the set list shows each silence, who causes it and why" with test_tabs {
  play(() => {
    show = the_cellar()
    tab = show.open(if each(true, false) { show.band.ann } else { show.band.cy })
    expect tab.texts(css(".song strong")) == ["Anchor", "Bramble", "Cinder", "Dusk", "Ember"]
    expect tab.texts(css(".song .position")) == ["1", "2", "3", "4", "5"]
    expect tab.texts(css(".song .length")) == ["3:00", "0:50", "4:00", "2:30", "3:20"]
    expect tab.texts(css(".sitting-out")) == ["Without Cy", "Without Ann"]
    expect tab.texts(css(".gap .pause")) == [
      "0:40 silence, waiting for Bo",
      "0:30 silence, waiting for Cy",
      "0:08 silence, waiting for Ann and Bo",
      "0:40 silence, waiting for Bo",
    ]
    expect tab.texts(css(".gap .count")) == ["1 change", "3 changes", "2 changes", "1 change"]
    expect tab.texts(css("summary .setup"))[..4] == ["Tele", "Banjo", "Bass", "Upright"]

    for number in 2..=5 {
      tab.click(css(".running-order > :nth-child({number}) summary"))
    }

    expect tab.texts(css(".gap .who")).join(" ") == "Bo Cy Bo Ann Ann Bo Bo"
    expect tab.texts(css(".change .setup"))[..4] == ["Tele", "Banjo", "Bass", "Upright"]
    expect tab.texts(css(".gap .takes"))
      == ["40 s", "120 s, with 30 s left after sitting out", "20 s", "10 s", "8 s", "8 s", "40 s"]
  })
}

test "the totals add up, for the show and for each player" with test_tabs {
  play(() => {
    show = the_cellar()
    tab = show.open(show.band.bo)
    expect tab.texts(css(".stats dd")) == [
      "1:58",
      "in 4 pauses",
      "0:40",
      "before Bramble",
      "13:40",
      "in 5 songs",
      "15:38",
      "0:38 over the 15-minute slot",
    ]
    expect tab.texts(css(".waits strong")) == ["Bo", "Cy", "Ann"]
    expect tab.texts(css(".waits small")) == ["4 changes", "1 change", "2 changes"]
    expect tab.texts(css(".waits b")) == ["1:28", "0:30", "0:08"]
  })
}

test "the breaks have their own total, and count toward the slot" with test_tabs {
  play(() => {
    show = with_interval()
    expect show.open(show.band.bo).texts(css(".stats dd")) == [
      "1:28", "in 3 pauses",
      "0:40", "before Bramble",
      "13:40", "in 5 songs",
      "10:00", "in 1 break",
      "25:08", "10:08 over the 15-minute slot",
    ]
  })
}

test "a longer song covers a change, and everyone's screen follows" with test_tabs {
  play(() => {
    show = the_cellar()
    band = show.band
    (tab, bramble) = (show.open(band.cy), band.song("Bramble"))
    tab.click(css(".running-order > :nth-child(3) summary"))
    longer = Edit.of(bramble.details, song_details("Bramble", "1:20"))
    _ = band.ann.send(Server.songs.update(band.id, bramble.id, longer))
    expect becomes_true(5s, () => tab.is_visible("120 s, done while sitting out"))
    expect tab.texts(css(".gap .pause"))[1] == "0:20 silence, waiting for Bo"
  })
}

test "missing parts are pointed out, and cause no pause" with test_tabs {
  play(() => {
    show = the_cellar()
    band = show.band
    show.add_new_song("Fable")
    band.bo.send(Server.parts.fill_in(band.id, show.row_ids(), :sits_out))
    (ann, bo) = (show.open(band.ann), show.open(band.bo))
    expect bo.is_visible(
      "Parts are missing from Ann for 1 song and Cy for 1 song, so these figures may change."
    )
    expect ann.is_visible("Enter yours") and not bo.is_visible("Enter yours")
    expect bo.texts(css(".gap .pause"))[4] == "Straight in"
  })
}

test "someone who has left isn't waited for, until they rejoin" with test_tabs {
  play(() => {
    show = the_cellar()
    band = show.band
    band.bo.send(Server.players.leave(band.id))
    expect show.set_list().entries.map(entry => entry.pause) == [0, 0, 70, 8, 0]
    expect show.open(band.ann).is_visible("0:02 left of the 15-minute slot")
    band.admit(band.bo)
    expect show.set_list().entries.map(entry => entry.pause) == [0, 40, 30, 8, 40]
  })
}

// Measures what's drawn in Cy's lane, and gives the second at which each span starts and ends.
fn drawn_for_cy(tab: BrowserTab, kind: Str, drawn_seconds: F64 = 938.0) -> List<(Int, Int)> {
  lane = tab.bounding_box(css(".lane:last-child"))
  tab.bounding_boxes(css(".lane:last-child .{kind}")).map(box => {
    (
      second_at((box.x - lane.x) / lane.width, drawn_seconds),
      second_at((box.x + box.width - lane.x) / lane.width, drawn_seconds),
    )
  })
}

fn second_at(fraction: F64, whole: F64) -> Int { (fraction * whole).round().to_int() else never }

test "the timeline draws the songs, silences and changes to scale" with test_tabs {
  play(() => {
    show = the_cellar()
    tab = show.open(show.band.cy)
    expect tab.texts(css(".lane:last-child .playing")) == ["Bass", "Upright", "Upright", "Upright"]
    expect drawn_for_cy(tab, "playing") == [(0, 180), (300, 540), (548, 698), (738, 938)]
    expect drawn_for_cy(tab, "out") == [(220, 270)]
    expect drawn_for_cy(tab, "changing") == [(180, 300)]
    expect drawn_for_cy(tab, "hush") == [(180, 220), (270, 300), (540, 548), (698, 738)]
  })
}

// The music and silence come to 908 seconds, so the Interval is drawn as 75. Cy's change ends 30
// seconds into it, which is drawn as 4.
test "the timeline shortens a long break, and doesn't draw it as a silence" with test_tabs {
  play(() => {
    show = with_interval()
    tab = show.open(show.band.cy)
    expect tab.texts(css(".titles > :not(.hush)"))
      == ["Interval", "1. Anchor", "2. Bramble", "3. Cinder", "4. Dusk", "5. Ember"]
    expect drawn_for_cy(tab, "playing", 983.0) == [(0, 180), (345, 585), (593, 743), (783, 983)]
    expect drawn_for_cy(tab, "out", 983.0) == [(220, 270)]
    expect drawn_for_cy(tab, "rest", 983.0) == [(270, 345)]
    expect drawn_for_cy(tab, "changing", 983.0) == [(180, 274)]
    expect drawn_for_cy(tab, "hush", 983.0) == [(180, 220), (585, 593), (743, 783)]
  })
}

test "a long title before the longest pause stays on a phone's screen" with test_tabs {
  play(() => {
    show = the_cellar()
    bramble = show.band.song("Bramble")
    longer = Edit.of(bramble.details, song_details("Supercalifragilisticexpialidocious", "0:50"))
    _ = show.band.ann.send(Server.songs.update(show.band.id, bramble.id, longer))
    tab = show.open(show.band.bo)
    tab.resize(360, 800)
    expect not tab.overflows_horizontally(css("html"))
  })
}
