import test_tabs { css }
import server/scenarios
import ./main { play }
import ./sample_band { night_owls, song_details }

with scenarios

test "the leader adds, edits and deletes songs" with test_tabs {
  play(() => {
    band = night_owls()
    tab = band.open(band.ann, "songs")
    expect tab.is_visible("The band has no songs yet.")
    for (title, length) in [("Zephyr", "3:05"), ("anchor", "12:40")] {
      tab.type("Title", title)
      tab.type("Length (m:ss)", length)
      tab.click("Add song")
    }

    expect tab.texts(css("td strong")) == ["anchor", "Zephyr"]
    expect tab.texts(css("td:nth-child(2)")) == ["12:40", "3:05"]

    tab.click("Edit Zephyr")
    tab.type(css(`dialog [placeholder="3:45"]`), "0:59")
    tab.click("Save")
    tab.click("Delete anchor")
    tab.click("Delete")
    expect tab.texts(css("td:nth-child(2)")) == ["0:59"]
  })
}

test "a wrong length or a repeated title is explained" with test_tabs {
  play(() => {
    band = night_owls()
    _ = band.add_song("Zephyr")
    tab = band.open(band.ann, "songs")
    tab.type("Title", " zephyr")
    tab.type("Length (m:ss)", "4")
    tab.click("Add song")
    expect tab.is_visible("This must be minutes and seconds, such as 3:45.")
    tab.type("Length (m:ss)", "4:00")
    tab.click("Add song")
    expect tab.is_visible("The band already has a song called Zephyr.")
  })
}

test "a player reads the songs, but can't change them" with test_tabs {
  play(() => {
    band = night_owls()
    id = band.add_song("Zephyr")
    tab = band.open(band.bo, "songs")
    expect tab.is_visible("Zephyr")
    expect not tab.is_visible("Add song") and not tab.is_visible("Edit Zephyr")

    (zephyr, other) = (band.song("Zephyr"), song_details("Bass Solo", "20:00"))
    expect band.bo.send(Server.songs.add(band.id, other)) fails e and e.kind is :forbidden
    expect band.bo.send(Server.songs.update(band.id, id, Edit.of(zephyr.details, other))) fails e
      and e.kind is :forbidden
    expect band.bo.send(band.deleting_song("Zephyr")) fails e and e.kind is :forbidden
  })
}
