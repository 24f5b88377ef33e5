// What "Keep the opener" and "Keep the closer" do as songs are added, and as a show is copied.
import tasks
import test_tabs { BrowserTab }
import server/scenarios
import ./main { play }
import ./orders
import ./sample_band { show_details }
import ./sample_show { SampleShow, the_cellar }
import ./shows
import ./state { Pinned }
import ./suggestions

with scenarios

fn keep(show: SampleShow, pinned: Pinned) {
  show.band.ann.send(Server.suggestions.pin(show.band.id, show.id, :opener, pinned.opener))
  show.band.ann.send(Server.suggestions.pin(show.band.id, show.id, :closer, pinned.closer))
}

test "an added song goes just before a kept closer" {
  play(() => {
    show = the_cellar()
    keep(show, Pinned { closer: true })
    show.add_new_song("Fable")
    expect show.initials() == "ABCDFE"
  })
}

test "a copy of a show keeps the ends that the original does" {
  play(() => {
    (show, pinned) = (the_cellar(), Pinned { opener: each(false, true), closer: each(false, true) })
    keep(show, pinned)
    id = show.band.ann.send(Server.shows.add(show.band.id, show.id, show_details("The Attic")))
    advice = show.band.ann.send(Server.suggestions.for_show(show.band.id, id))
    expect Pinned { opener: advice.keeps_opener, closer: advice.keeps_closer } == pinned
  })
}

fn add_on_page(tab: BrowserTab, title: Str) {
  tab.type("Add a song", title)
  tab.press_in("Add a song", "enter")
}

test "a song that's added to a short list goes where the box says" with test_tabs {
  play(() => {
    (show, pinned) = (the_cellar(), Pinned { opener: each(false, true), closer: each(false, true) })
    keep(show, pinned)
    for id in show.song_ids() {
      show.band.ann.send(Server.orders.remove_song(show.id, show.band.id, id))
    }

    tab = show.open(show.band.ann)
    lists = match (pinned.opener, pinned.closer) {
      (_, false) => ["A", "AB", "ABC"]
      (false, true) => ["A", "BA", "BCA"]
      (true, true) => ["A", "AB", "ACB"]
    }

    for number, title in ["Anchor", "Bramble", "Cinder"] {
      is_last = lists[number].ends_with(title.first_bytes(1))
      promise = if is_last { "Add a song to the end…" } else { "Add a song before the closer…" }
      expect tab.attribute("Add a song", "placeholder") == promise
      add_on_page(tab, title)
      expect show.initials() == lists[number]
    }
  })
}

test "the ticks outlast the songs that are taken off" {
  play(() => {
    (show, pinned) = (the_cellar(), Pinned { opener: each(false, true), closer: each(false, true) })
    keep(show, pinned)
    ids = show.song_ids()
    for id in ids[1..] {
      show.band.ann.send(Server.orders.remove_song(show.id, show.band.id, id))
    }

    show.band.ann.send(Server.orders.add_song(show.id, show.band.id, ids[1]))
    expect show.initials() == (if pinned == Pinned { closer: true } { "BA" } else { "AB" })
  })
}

test "two songs that are added at once both go before the closer" {
  set_time_limit(2m)
  play(() => {
    show = the_cellar()
    band = show.band
    keep(show, Pinned { closer: true })
    sent = ["Fable", "Gale"].map(it => Server.orders.add_song(show.id, band.id, band.add_song(it)))
    _ = simulate(only: [], () => tasks.map_index(2, i => band.ann.post_call(sent[i])))
    expect show.initials() is "ABCDFGE" | "ABCDGFE"
  })
}
