import calls { ExportCall }
import server/scenarios
import ./main { play }
import ./sample_band { show_details, song_details }
import ./sample_show { SampleShow, the_cellar }
import ./songs
import ./bands
import ./shows

with scenarios

fn undoing(show: SampleShow) -> ExportCall<()> {
  Server.orders.undo(show.id, show.band.id, Seen.of(show.song_ids()))
}

test "a reordering is refused once a song has been moved, added or removed" {
  play(() => {
    show = the_cellar()
    (ann, late) = (copy show.band.ann, each(show.moving(0, 2), undoing(show)))
    match each("moved", "added", "removed") {
      "moved" => ann.send(show.moving(4, 3))
      "added" => show.add_new_song("Fable")
      else => ann.send(Server.orders.remove_song(show.id, show.band.id, show.song_ids()[4]))
    }

    before = show.initials()
    expect ann.send(late) fails e and e.message.contains("has changed since you saw it")
    expect show.initials() == before
  })
}

test "undo takes back the last change, but doesn't bring back a deleted song" {
  play(() => {
    show = the_cellar()
    band = show.band
    band.ann.send(show.moving(0, 2))
    expect show.initials() == "BCADE"
    band.ann.send(undoing(show))
    expect show.initials() == "ABCDE"

    band.ann.send(Server.songs.delete(band.id, Seen.of(band.song("Cinder"))))
    expect show.initials() == "ABDE" and not show.set_list().can_undo
    expect band.ann.send(undoing(show)) fails e and e.message == "There's nothing to undo."
  })
}

test "a set list takes up to 60 of the band's own songs, once each" {
  play(() => {
    show = the_cellar()
    (ann, band_id) = (copy show.band.ann, copy show.band.id)
    other_band = ann.send(Server.bands.start("Side Project"))
    foreign = ann.send(Server.songs.add(other_band, song_details("Zephyr", "1:00")))
    expect ann.send(Server.orders.add_song(show.id, band_id, foreign)) fails e
      and e.kind is :not_found
    expect ann.send(show.moving(0, 5)) fails e and e.message.contains("no such place")
    ann.send(Server.orders.add_song(show.id, band_id, show.song_ids()[0]))
    expect show.initials() == "ABCDE"

    for number in 6..=60 { show.add_new_song("Song {number}") }
    expect show.add_new_song("Encore") fails e and e.message.contains("up to 60 songs")
  })
}

test "only the leader changes a set list" {
  play(() => {
    show = the_cellar()
    band = show.band
    for call in [
      show.moving(0, 1),
      undoing(show),
      Server.orders.add_song(show.id, band.id, band.add_song("Fable")),
      Server.orders.remove_song(show.id, band.id, show.song_ids()[0]),
    ] {
      expect band.bo.send(call) fails e and e.message == "Only the bandleader can do that."
    }
  })
}

test "a copy of a show starts with its set list, and then goes its own way" {
  play(() => {
    show = the_cellar()
    id = show.band.ann.send(Server.shows.add(show.band.id, show.id, show_details("The Attic")))
    second = SampleShow { ..show, id }
    show.band.ann.send(second.moving(4, 0))
    expect second.initials() == "EABCD" and show.initials() == "ABCDE"
  })
}
