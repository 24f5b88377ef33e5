// What "Keep the opener" and "Keep the closer" do as songs are added, and as a show is copied.
import tasks
import test_tabs { css }
import server/scenarios { becomes_true }
import ../share/adding { ChosenSet }
import ../share/kept_ends { KeptEnds }
import ./main { play }
import ./sample_band { show_details }
import ./sample_show { add_on_page, shown_initials, the_cellar, with_interval }
import ./shows
import ./suggestions

with scenarios

test "an added song goes just before a kept closer" {
  play(() => {
    show = the_cellar()
    show.keep(KeptEnds { closer: true })
    show.add_new_song("Fable")
    expect show.initials() == "ABCDFE"
  })
}

test "a song goes in the chosen set, before that set's kept closer" {
  play(() => {
    (show, closer) = (with_interval(), each(false, true))
    show.keep(KeptEnds { closer })
    (set, last, before_closer) = each(
      (ChosenSet.first, "ABFICDE", "AFBICDE"),
      (ChosenSet.after(show.row_ids()[2]), "ABICDEF", "ABICDFE"),
      (ChosenSet.last, "ABICDEF", "ABICDFE"),
    )
    show.band.ann.send(show.adding(show.band.add_song("Fable"), set))
    expect show.initials() == (if closer { before_closer } else { last })
  })
}

test "an empty set takes a song, and its lone song stays the opener if both ends are kept" {
  play(() => {
    show = with_interval()
    (ann, band) = (copy show.band.ann, copy show.band)
    middle = ChosenSet.after(ann.send(show.adding_break("Bramble", "Toast", "0:10")))
    show.keep(KeptEnds { opener: true, closer: true })
    for (title, initials) in [
      ("Fable", "ABTFICDE"), ("Gale", "ABTFGICDE"), ("Haze", "ABTFHGICDE"),
    ] {
      ann.send(show.adding(band.add_song(title), middle))
      expect show.initials() == initials
    }
  })
}

test "a song isn't added to a set whose break has gone, or that follows a song" {
  play(() => {
    show = with_interval()
    set = ChosenSet.after(show.row_ids()[each(1, 2)])
    show.band.ann.send(show.removing(2))
    adding = show.adding(show.band.add_song("Fable"), set)
    expect show.band.ann.send(adding) fails e and e.message.contains("has been removed")
    expect show.initials() == "ABCDE"
  })
}

test "a copy of a show keeps the ends that the original does" {
  play(() => {
    (show, kept) = (the_cellar(), KeptEnds { opener: each(false, true), closer: each(false, true) })
    show.keep(kept)
    id = show.band.ann.send(Server.shows.add(show.band.id, show.id, show_details("The Attic")))
    advice = show.band.ann.send(Server.suggestions.for_show(show.band.id, id))
    expect advice.kept == kept
  })
}

test "a song that's added to a short list goes where the box says" with test_tabs {
  play(() => {
    (show, kept) = (the_cellar(), KeptEnds { opener: each(false, true), closer: each(false, true) })
    show.keep(kept)
    for _ in 0..5 { show.band.ann.send(show.removing(0)) }
    tab = show.open(show.band.ann)
    lists = match (kept.opener, kept.closer) {
      (_, false) => ["A", "AB", "ABC"]
      (false, true) => ["A", "BA", "BCA"]
      (true, true) => ["A", "AB", "ACB"]
    }

    for number, title in ["Anchor", "Bramble", "Cinder"] {
      is_last = lists[number].ends_with(title.first_bytes(1))
      promise = if is_last { "Add a song to the end…" } else { "Add a song before the closer…" }
      expect tab.attribute("Add a song", "placeholder") == promise
      add_on_page(tab, title)
      expect show.initials() == lists[number]
    }
  })
}

test "the ticks outlast the songs that are taken off" {
  play(() => {
    (show, kept) = (the_cellar(), KeptEnds { opener: each(false, true), closer: each(false, true) })
    show.keep(kept)
    ids = show.row_ids()
    for _ in ids[1..] { show.band.ann.send(show.removing(1)) }
    show.band.ann.send(show.adding(ids[1]))
    expect show.initials() == (if kept == KeptEnds { closer: true } { "BA" } else { "AB" })
  })
}

test "two songs that are added at once both go before the closer" {
  set_time_limit(2m)
  play(() => {
    show = the_cellar()
    band = show.band
    show.keep(KeptEnds { closer: true })
    sent = ["Fable", "Gale"].map(it => show.adding(band.add_song(it)))
    _ = simulate(only: [], () => tasks.map_index(2, i => band.ann.post_call(sent[i])))
    expect show.initials() is "ABCDFGE" | "ABCDGFE"
  })
}

// ABCDFE has 40 + 30 + 8 + 20 + 40 seconds of silence, and ABCFDE has 40 + 30 + 8 + 8 + 40.
test "the closer stays through an added song, its suggestion and Undo" with test_tabs {
  play(() => {
    show = the_cellar()
    band = show.band
    show.learn_fable()
    tab = show.open(band.ann)
    tab.click("Keep the closer (Ember)")
    add_on_page(tab, "Fable")
    expect shown_initials(tab) == "ABCDFE" and tab.texts(css(".stats dd"))[0] == "2:18"
    expect tab.is_checked("Keep the closer (Ember)")
    expect tab.is_visible("Move “Dusk” down to number 5, after “Fable”")
    expect tab.is_visible("The best single move saves 0:12, and leaves 2:06 of silence.")
    tab.click("Undo")
    expect shown_initials(tab) == "ABCDE" and tab.texts(css(".stats dd"))[0] == "1:58"
  })
}

test "a tick keeps whichever song is at its end, even for an outdated screen" with test_tabs {
  set_time_limit(2m)
  play(() => {
    show = the_cellar()
    _ = show.band.add_song("Fable")
    tab = show.open(show.band.ann)
    phone = show.lagging_phone()
    tab.click("Keep the closer (Ember)")
    tab.press_in("Move Ember", "space")
    for _ in 0..4 { tab.press("up") }
    tab.press("space")
    expect tab.is_checked("Keep the closer (Dusk)")
      and not tab.is_checked("Keep the opener (Ember)")

    expect shown_initials(phone) == "ABCDE"
    add_on_page(phone, "Fable")
    phone.set_network(:ok)
    expect becomes_true(20s, () => shown_initials(phone) == "EABCFD")
    expect show.initials() == "EABCFD"
  })
}

test "a copy's ticks can be cleared, and the original's stay" with test_tabs {
  play(() => {
    show = the_cellar()
    show.keep(KeptEnds { opener: true, closer: true })
    (tab, ticks) =
      (show.open(show.band.ann), ["Keep the opener (Anchor)", "Keep the closer (Ember)"])
    tab.click("More for this show")
    tab.click("Copy to a new show")
    tab.type("Venue or occasion", "The Attic")
    tab.type("Date", "2027-04-01")
    tab.click("Add show")
    expect tab.texts(css("h1")) == ["The Attic"] and ticks.all(tick => tab.is_checked(tick))
    expect tab.is_visible("No single move saves any time")

    for tick in ticks { tab.click(tick) }
    expect tab.is_visible("Move “Anchor” down to number 5, after “Ember”")
    expect tab.is_visible("The best single move saves 0:30, and leaves 1:28 of silence.")
    original = show.open(show.band.ann)
    expect ticks.all(tick => original.is_checked(tick))
  })
}
