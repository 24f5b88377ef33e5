// What "Keep the opener" and "Keep the closer" do as songs are added, and as a show is copied.
import server/scenarios
import ./main { play }
import ./sample_band { show_details }
import ./sample_show { SampleShow, the_cellar }
import ./shows
import ./state { Pinned }
import ./suggestions

with scenarios

fn keep(show: SampleShow, pinned: Pinned) {
  show.band.ann.send(Server.suggestions.pin(show.band.id, show.id, :opener, pinned.opener))
  show.band.ann.send(Server.suggestions.pin(show.band.id, show.id, :closer, pinned.closer))
}

test "an added song goes just before a kept closer" {
  play(() => {
    show = the_cellar()
    keep(show, Pinned { closer: true })
    show.add_new_song("Fable")
    expect show.initials() == "ABCDFE"
  })
}

test "a copy of a show keeps the ends that the original does" {
  play(() => {
    (show, pinned) = (the_cellar(), Pinned { opener: each(false, true), closer: each(false, true) })
    keep(show, pinned)
    id = show.band.ann.send(Server.shows.add(show.band.id, show.id, show_details("The Attic")))
    advice = show.band.ann.send(Server.suggestions.for_show(show.band.id, id))
    expect Pinned { opener: advice.keeps_opener, closer: advice.keeps_closer } == pinned
  })
}
