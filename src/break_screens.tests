// What the screens make of breaks. sample_show.tests shows how the pauses were worked out.
import test_tabs { css }
import server/scenarios { becomes_true, wait }
import ../share/kept_ends { KeptEnds }
import ./main { play }
import ./sample_show {
  add_break, add_on_page, edit_break, figures, headings, move_down, offers, shown_initials,
  the_cellar, with_interval,
}

with scenarios, test_tabs

test "the leader adds a break, and a player sees the two sets appear" {
  play(() => {
    show = the_cellar()
    (ann, bo) = (show.open(show.band.ann), show.open(show.band.bo))
    expect headings(ann) == [] and headings(bo) == []
    add_break(ann, "Bramble", "10:00")
    expect becomes_true(5s, () => shown_initials(bo) == "ABICDE")
    for tab in [copy ann, copy bo] {
      expect tab.texts(css(".break strong, .break .length")) == ["Interval", "10:00"]
      expect tab.texts(css(".position")) == ["1", "2", "3", "4", "5"]
      expect tab.texts(css(".sitting-out")) == ["Without Cy", "Without Ann"]
      expect tab.texts(css(".gap .pause"))[..2] == ["0:40 silence, waiting for Bo", "Straight in"]
      expect headings(tab) == [
        "Set 1 2 songs · 0:40 of silence · lasts 4:30",
        "Set 2 3 songs · 0:48 of silence · lasts 10:38",
      ]
    }

    for control in [
      "Add a break after Dusk",
      "Edit Interval",
      "Move Interval",
      "Take Interval off the list",
    ] {
      expect ann.is_visible(control) and not bo.is_visible(control)
    }
  })
}

test "a short break leaves a silence, and a second beside it leaves an empty set" {
  play(() => {
    show = with_interval()
    tab = show.open(show.band.ann)
    tab.click(css(".running-order > :nth-child(4) summary"))
    expect tab.texts(css("[open] .takes"))[2]
      == "120 s, done while sitting out and during the break"

    edit_break(tab, "Interval", "Length (0:01 to 59:59)", "0:15")
    expect tab.texts(css(".gap .pause"))[1] == "0:15 silence, waiting for Cy"
    expect headings(tab)[1] == "Set 2 3 songs · 1:03 of silence · lasts 10:53"
    expect tab.texts(css("[open] .takes")) == [
      "120 s, with 15 s left after sitting out and the break",
      "20 s, with 5 s left after the break",
      "10 s, done during the break",
    ]

    add_break(tab, "Bramble", "0:10")
    expect tab.texts(css("[open] .takes")) == [
      "120 s, with 5 s left after sitting out and the breaks",
      "10 s, done during the breaks",
      "20 s, done during the breaks",
    ]

    expect tab.texts(css(".break .length")) == ["0:10", "0:15"]
    expect tab.texts(css(".gap .pause"))[1] == "0:05 silence, waiting for Cy"
    expect headings(tab)[1..] == [
      "Set 2 0 songs · 0:00 of silence · lasts 0:00",
      "Set 3 3 songs · 0:53 of silence · lasts 10:43",
    ]
  })
}

test "a break is renamed and removed, and Undo brings it back as it last was" {
  play(() => {
    show = with_interval()
    tab = show.open(show.band.ann)
    edit_break(tab, "Interval", "Name", "Raffle")
    tab.click("Take Raffle off the list")
    expect headings(tab) == [] and figures(tab) == ["1:58", "0:40", "13:40", "15:38"]
    tab.click("Undo")
    expect shown_initials(tab) == "ABRCDE"
    expect tab.texts(css(".break strong, .break .length")) == ["Raffle", "10:00"]
  })
}

test "a song or a break that's dragged shows at once in its new set, and can be undone" {
  play(() => {
    show = with_interval()
    tab = show.open(show.band.ann)
    tab.set_network(:late_request(5s))
    (title, initials, first_set) =
      each(("Interval", "ABCIDE", "3 songs"), ("Bramble", "AIBCDE", "1 song"))
    move_down(tab, title)
    expect shown_initials(tab) == initials and headings(tab)[0].contains(first_set)
    expect tab.texts(css(".position")) == ["1", "2", "3", "4", "5"]
    wait(20s)
    expect show.initials() == initials
    tab.click("Undo")
    wait(20s)
    expect shown_initials(tab) == "ABICDE"
  })
}

test "with a break at the top, set 1 is empty, and every screen numbers the songs alike" {
  play(() => {
    show = with_interval()
    tab = show.open(show.band.ann)
    tab.press_in("Move Interval", "space")
    for key in ["up", "up", "space"] { tab.press(key) }
    expect shown_initials(tab) == "IABCDE" and figures(tab).last() == "25:38"
    expect headings(tab) == [
      "Set 1 0 songs · 0:00 of silence · lasts 0:00",
      "Set 2 5 songs · 1:58 of silence · lasts 15:38",
    ]

    expect tab.is_visible("Keep the opener (Anchor)")
    expect tab.is_visible("Move “Anchor” down to number 5, after “Ember”")
    expect tab.is_visible("The best single move saves 0:30, and leaves 1:28 of silence.")
    expect tab.texts(css(".position")) == ["1", "2", "3", "4", "5"]
    expect tab.texts(css(".titles > :not(.hush)"))
      == ["Interval", "1. Anchor", "2. Bramble", "3. Cinder", "4. Dusk", "5. Ember"]
    tab.click("Swap for… (Dusk)")
    expect offers(tab) == [
      "Anchor (3:00) Number 1",
      "Bramble (0:50) Number 2",
      "Cinder (4:00) Number 3",
      "Ember (3:20) Number 5",
    ]

    tab.click("Cancel")
    tab.click("Bo's sheet")
    expect tab.texts(css(".line:not(.interval) .position")) == ["1", "2", "3", "4", "5"]
    expect tab.texts(css(".set-start > *")) == ["Set 1", "Set 2", "Start set 2 with Tele"]
  })
}

test "a break stays when the songs around it are deleted" {
  play(() => {
    show = with_interval()
    for title in ["Anchor", "Bramble", "Cinder", "Dusk", "Ember"] {
      show.band.ann.send(show.band.deleting_song(title))
    }

    tab = show.open(if each(true, false) { show.band.ann } else { show.band.bo })
    expect tab.is_visible("This set list has no songs yet.") and shown_initials(tab) == "I"
    expect headings(tab).size == 2 and figures(tab).last() == "10:00"
  })
}

test "a break needs a name of up to 30 characters, and a length from 0:01 to 59:59" {
  set_time_limit(2m)
  play(() => {
    show = the_cellar()
    tab = show.open(show.band.ann)
    tab.click("Add a break after Bramble")
    for (name, length) in [
      (Text("Tea"), "0:00"),
      ("Tea", "60:00"),
      (" ", "1:00"),
      ("É".repeat(31), "1:00"),
    ] {
      tab.type("Name", name)
      tab.type("Length (0:01 to 59:59)", length)
      tab.click("Add break")
      expect tab.count(css("[aria-invalid=true]")) == 1 and show.initials() == "ABCDE"
    }

    tab.type("Name", "É".repeat(30))
    tab.type("Length (0:01 to 59:59)", each("0:01", "59:59"))
    tab.click("Add break")
    expect tab.texts(css(".break strong")) == ["É".repeat(30)]
  })
}

// ## Suggestions, kept ends and adding

test "the suggestion stays within a set, though a move across the break would save more" {
  play(() => {
    show = with_interval()
    tab = show.open(show.band.ann)
    expect tab.is_visible("Move “Anchor” down to number 2, after “Bramble”")
    expect tab.is_visible("The best single move saves 0:20, and leaves 1:08 of silence.")
    if each(true, false) {
      tab.click("Make this move")
      expect show.initials() == "BAICDE" and show.set_list().silence == 88 - 20
    } else {
      show.band.ann.send(show.moving(1, 5))
      expect show.set_list().silence == 88 - 40
    }
  })
}

test "a move to the top of a set is put as that set's new opener" {
  play(() => {
    show = with_interval()
    tab = show.open(show.band.ann)
    edit_break(tab, "Interval", "Length (0:01 to 59:59)", "0:15")
    expect (figures(tab).first(), figures(tab).last()) == (some("1:43"), some("15:38"))
    expect tab.is_visible("Open set 2 with “Ember”")
    expect tab.is_visible("The best single move saves 0:20, and leaves 1:23 of silence.")
    tab.click("Make this move")
    expect show.initials() == "ABIECD"
  })
}

test "the ticks keep every set's ends, and a song goes in the last set or the chosen one" {
  play(() => {
    show = with_interval()
    show.learn_fable()
    tab = show.open(show.band.ann)
    tab.click("Keep the openers (Anchor and Cinder)")
    tab.click("Keep the closers (Bramble and Ember)")
    add_on_page(tab, "Fable")
    expect shown_initials(tab) == "ABICDFE" and figures(tab)[0] == "1:48"
    expect tab.is_visible("Move “Dusk” down to number 5, after “Fable”")
    expect tab.is_visible("The best single move saves 0:12, and leaves 1:36 of silence.")

    tab.click("Undo")
    tab.type("Set to add to", "Set 1")
    add_on_page(tab, "Fable")
    expect shown_initials(tab) == "AFBICDE" and figures(tab)[0] == "3:28"
    expect tab.is_visible("No single move saves any time")
  })
}

test "with breaks, the card says why it has no move to suggest" {
  play(() => {
    show = with_interval()
    show.keep(KeptEnds { opener: true, closer: true })
    (tab, card) = (show.open(show.band.ann), css(".suggestion :is(strong, p)"))
    expect tab.texts(card)
      == ["No single move saves any time", "Only moves within a set are suggested."]

    for title in ["Anchor", "Cinder", "Dusk"] { add_break(tab, title, "10:00") }
    expect figures(tab).last() == "53:40"
    expect tab.texts(card)
      == ["No silences", "Every song can start as soon as the last song or break ends."]
  })
}

test "a set that a deleted song has left empty takes the next song, whatever is kept" {
  play(() => {
    show = with_interval()
    show.learn_fable()
    show.band.ann.send(show.moving(2, 4))
    show.band.ann.send(show.band.deleting_song("Ember"))
    tab = show.open(show.band.ann)
    expect shown_initials(tab) == "ABCDI" and headings(tab)[1].starts_with("Set 2 0 songs")
    expect (figures(tab).first(), figures(tab).last()) == (some("1:18"), some("21:38"))

    tab.click("Keep the opener (Anchor)")
    tab.click("Keep the closer (Dusk)")
    expect tab.attribute("Add a song", "placeholder") == "Add a song to the end…"
    tab.type("Set to add to", "Set 1")
    expect tab.attribute("Add a song", "placeholder") == "Add a song before the closer…"
    tab.type("Set to add to", "Set 2")
    add_on_page(tab, "Fable")
    expect shown_initials(tab) == "ABCDIF" and tab.is_checked("Keep the closers (Dusk and Fable)")
  })
}

type FromOutdatedScreen = drag | add | add_after_removal

test "a screen that shows a break elsewhere can add to its set, but can't reorder" {
  set_time_limit(2m)
  play(() => {
    show = with_interval()
    show.learn_fable()
    (tab, attempt) =
      (show.open(show.band.ann), each(FromOutdatedScreen.drag, :add, :add_after_removal))
    phone = show.lagging_phone()
    move_down(tab, "Interval")
    expect shown_initials(tab) == "ABCIDE" and figures(tab)[0] == "1:50"
    if attempt == :add_after_removal { tab.click("Take Interval off the list") }

    expect shown_initials(phone) == "ABICDE"
    if attempt == :drag {
      phone.press_in("Move Ember", "space")
      phone.press("up")
      phone.press("space")
    } else {
      add_on_page(phone, "Fable")
    }

    phone.set_network(:ok)
    (initials, notice) = match attempt {
      :drag => ("ABCIDE", "The set list has changed since you saw it")
      :add => ("ABCIDEF", "Fable")
      :add_after_removal => ("ABCDE", "The break before that set has been removed")
    }

    expect becomes_true(
      20s,
      () => shown_initials(phone) == initials and phone.has_text(css("body"), notice),
    )
    expect show.initials() == initials
  })
}

test "a screen that shows no breaks adds to the last set" {
  play(() => {
    show = the_cellar()
    show.learn_fable()
    show.keep(KeptEnds { closer: true })
    tab = show.open(show.band.ann)
    expect not tab.is_visible("Set to add to")
    tab.set_network(:late_request(2s))
    add_on_page(tab, "Fable")
    _ = show.band.ann.send(show.adding_break("Bramble", "Interval", "10:00"))
    wait(6s)
    expect show.initials() == "ABICDFE"
  })
}
