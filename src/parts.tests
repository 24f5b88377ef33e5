import calls { Seen }
import test_tabs { BrowserTab, css }
import server/scenarios { wait }
import ./drawn_band { DrawnBand }
import ./drawn_edits { Step, take_step }
import ./main { play }
import ./sample_band { night_owls }
import ./setups
import ./bands

with scenarios

fn chosen(tab: BrowserTab) -> List<Text> { tab.texts(css(".parts [aria-pressed=true]")) }

test "a player picks some parts, and fills in the rest without losing those" with test_tabs {
  play(() => {
    band = night_owls()
    for title in ["Anchor", "Bramble", "Cinder", "Dusk"] { _ = band.add_song(title) }
    for name in ["Tele", "Banjo"] { _ = band.bo.send(Server.setups.add(band.id, name, 20)) }
    tab = band.open(band.bo, "parts")
    tab.click("Banjo on Bramble")
    expect tab.is_visible("3 songs still to enter") and tab.texts(css("nav .badge")) == ["3"]
    tab.click("Sit out Cinder")
    tab.click("Fill in the rest…")
    tab.click("With Tele")
    tab.reload()
    expect chosen(tab) == ["Tele", "Banjo", "Sit out", "Tele"]
    expect tab.count(css("nav .badge")) == 0
    expect band.ann.send(Server.parts.missing_count(band.id)) == 4
  })
}

test "filling in the rest leaves out a song that the player hasn't seen" with test_tabs {
  play(() => {
    band = night_owls()
    _ = band.add_song("Anchor")
    tab = band.open(band.bo, "parts")
    tab.set_network(:late_request(2s))
    tab.click("Fill in the rest…")
    tab.click("Sit them out")
    _ = band.add_song("Bramble")
    wait(6s)
    expect chosen(tab) == ["Sit out"] and tab.is_visible("1 song still to enter")
  })
}

test "filling in only songs that the band doesn't have is refused" {
  play(() => {
    band = night_owls()
    (anchor, duo) = (band.add_song("Anchor"), band.bo.send(Server.bands.start("Bo's Duo")))
    expect band.bo.send(Server.parts.fill_in(duo, [anchor], :sits_out)) fails e
      and e.kind is :not_found
  })
}

type Steps = List<Step> where it.size <= 12

test "a late fill-in enters just the parts that were shown as missing, and still are" (
  seed: u64,
  steps: Steps,
) with test_tabs {
  set_time_limit(5m)
  play(() => {
    var band = DrawnBand(night_owls(), seed)
    band.add_song()  // So that there's something to fill in.
    (ann, listing) = (copy band.real.ann, Server.parts.mine(band.real.id))
    shown = ann.send(listing).filter(row => row.part is none).map(row => row.song_id)
    tab = band.real.open(ann, "parts")
    tab.set_network(:offline)
    tab.click("Fill in the rest…")
    tab.click("Sit them out")
    for step in steps { take_step(edit band, step) }

    var expected = ann.send(listing)
    for edit row in expected {
      if row.part is none and shown.has(row.song_id) { row.part = :sits_out }
    }

    tab.set_network(:ok)
    wait(10s)
    expect ann.send(listing) == expected
  })
}

test "a choice shows at once, and goes back if it can't be saved" with test_tabs {
  play(() => {
    band = night_owls()
    _ = band.add_song("Anchor")
    tab = band.open(band.bo, "parts")
    tab.set_network(:offline)
    tab.click("Sit out Anchor")
    expect chosen(tab) == ["Sit out"]
    wait(1m)
    expect chosen(tab).is_empty() and tab.has_text(css("body"), "The server can't be reached")
  })
}

test "nobody plays someone else's setup, and one that's in use can't be deleted" {
  play(() => {
    band = night_owls()
    (anchor, banjo) =
      (band.add_song("Anchor"), band.bo.send(Server.setups.add(band.id, "Banjo", 9)))
    playing = Server.parts.set(anchor, band.id, :plays(banjo))
    expect band.ann.send(playing) fails e
      and e.message == "That isn't one of your instruments or tunings."
    band.bo.send(playing)

    deleting = Server.setups.delete(band.id, banjo, Seen.of("Banjo"))
    expect band.bo.send(deleting) fails e
      and e.message == "You play Banjo on 1 song. Pick something else there first."

    // The part goes with its song.
    band.ann.send(band.deleting_song("Anchor"))
    expect band.bo.send(playing) fails e and e.message == "That song has been deleted."
    band.bo.send(deleting)
  })
}
