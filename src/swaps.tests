// Swapping a song for another, as the server does it. swap_screens.tests goes through the page.
import calls { Seen }
import server/scenarios
import ./bands
import ./main { play }
import ./sample_band { song_details }
import ./sample_show { the_cellar, with_interval }
import ./songs
import ./orders

with scenarios

test "a song takes another's place or trades with it, and one Undo takes that back" {
  play(() => {
    show = with_interval()
    show.learn_fable()
    (ann, before) = (copy show.band.ann, show.set_list().entries)
    for (title, chosen, initials) in [
      ("Anchor", "Fable", "FBICDE"),
      ("Cinder", "Fable", "ABIFDE"),
      ("Ember", "Fable", "ABICDF"),
      ("Dusk", "Cinder", "ABIDCE"),
      ("Bramble", "Cinder", "ACIBDE"),
      ("Ember", "Anchor", "EBICDA"),
    ] {
      ann.send(show.swapping(title, chosen))
      expect show.initials() == initials
      ann.send(show.undoing())
      expect show.set_list().entries == before
    }
  })
}

test "a swap that reorders nothing goes by the saved list, whatever the screen had" {
  play(() => {
    show = the_cellar()
    show.learn_fable()
    ann = copy show.band.ann
    for_fable = show.swapping("Dusk", "Fable")
    ann.send(show.moving(3, 1))
    ann.send(for_fable)
    expect show.initials() == "AFBCE"
  })
}

test "a trade is a reordering, so it's refused from an outdated list" {
  play(() => {
    show = with_interval()
    show.learn_fable()
    ann = copy show.band.ann
    (chosen, meanwhile) = each(
      ("Anchor", show.moving(2, 3)),
      ("Anchor", show.removing(1)),
      // Only the screen takes this for a trade.
      ("Anchor", show.removing(0)),
      // Only the saved list makes this one.
      ("Fable", show.swapping("Anchor", "Fable")),
    )
    late = show.swapping("Dusk", chosen)
    ann.send(meanwhile)
    before = show.set_list()
    expect ann.send(late) fails e and e.message.contains("has changed since you saw it")
    expect show.set_list() == before
  })
}

test "a refused swap gives its reason, and leaves the list and its Undo as they were" {
  play(() => {
    show = with_interval()
    (band, ann, seen) = (copy show.band, copy show.band.ann, show.row_ids())
    (anchor, bramble, interval, dusk) = (seen[0], seen[1], seen[2], seen[4])
    other_band = ann.send(Server.bands.start("Side Project"))
    foreign = ann.send(Server.songs.add(other_band, song_details("Zephyr", "1:00")))
    (fable, deleted) = (band.add_song("Fable"), band.add_song("Ghost"))
    ann.send(band.deleting_song("Ghost"))
    ann.send(show.removing(1))
    before = show.set_list()
    for (sender, old_id, chosen_id, reason) in [
      (ann, bramble, fable, "no longer on the set list"),
      (ann, bramble, anchor, "no longer on the set list"),
      (ann, dusk, deleted, "you chose has been deleted"),
      (ann, dusk, foreign, "you chose has been deleted"),
      (ann, interval, fable, "A break can't be swapped"),
      (ann, dusk, interval, "A break can't be swapped"),
      (band.bo, dusk, fable, "Only the bandleader"),
      (band.bo, dusk, anchor, "Only the bandleader"),
    ] {
      for list in [copy seen, show.row_ids()] {
        swap = Server.orders.swap_song(band.id, show.id, Seen.of(list), old_id, chosen_id)
        expect sender.send(swap) fails e and e.message.contains(reason)
        expect show.set_list() == before
      }
    }
  })
}

test "swapping a song for itself leaves the last change to be undone" {
  play(() => {
    show = the_cellar()
    show.band.ann.send(show.moving(0, 2))
    show.band.ann.send(show.swapping("Dusk", "Dusk"))
    show.band.ann.send(show.undoing())
    expect show.initials() == "ABCDE"
  })
}

test "once a swap's old song has been deleted, Undo just takes the chosen one off" {
  play(() => {
    show = the_cellar()
    show.learn_fable()
    show.band.ann.send(show.swapping("Dusk", "Fable"))
    show.band.ann.send(show.band.deleting_song("Dusk"))
    show.band.ann.send(show.undoing())
    expect show.initials() == "ABCE"
  })
}
