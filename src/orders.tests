import calls
import test_tabs { BrowserTab, css }
import server/scenarios { wait }
import ./main { play }
import ./sample_band { show_details, song_details }
import ./sample_show { SampleShow, add_break, move_down, shown_initials, swap_on_page, the_cellar }
import ./songs
import ./bands
import ./shows

with scenarios

test "a reordering is refused once a song has been moved, added or removed" {
  play(() => {
    show = the_cellar()
    (ann, late) = (copy show.band.ann, each(show.moving(0, 2), show.undoing()))
    match each("moved", "added", "removed") {
      "moved" => ann.send(show.moving(4, 3))
      "added" => show.add_new_song("Fable")
      else => ann.send(show.removing(4))
    }

    before = show.initials()
    expect ann.send(late) fails e and e.message.contains("has changed since you saw it")
    expect show.initials() == before
  })
}

fn make_change_elsewhere(show: SampleShow, change: Str) {
  ember = show.band.song("Ember").id
  show.band.ann.send(match change {
    "move" => show.moving(2, 3)
    "remove" => Server.orders.remove_row(show.band.id, show.id, ember)
    "add" => show.adding(ember)
    else => show.undoing()
  })
}

// Several of these pairs leave the list looking as it did.
test "whatever overtakes an Undo, it does what it would have done, or else nothing" {
  play(() => {
    show = the_cellar()
    show.band.ann.send(show.moving(0, 1))
    late = show.undoing()
    for _ in 0..2 {
      make_change_elsewhere(show, each("move", "remove", "add", "undo"))
    }

    before = show.initials()
    reply = show.band.ann.post_call(late)
    if reply.status() == 200 {
      expect show.initials() == "ABCDE"
    } else {
      expect reply.contains("has changed since you saw it") and show.initials() == before
    }
  })
}

test "undo takes back the last change, but doesn't bring back a deleted song" {
  play(() => {
    show = the_cellar()
    band = show.band
    band.ann.send(show.moving(0, 2))
    expect show.initials() == "BCADE"
    band.ann.send(show.undoing())
    expect show.initials() == "ABCDE"

    band.ann.send(band.deleting_song("Cinder"))
    expect show.initials() == "ABDE" and show.set_list().undo_to is none
    expect band.ann.send(show.undoing()) fails e and e.message == "There's nothing to undo."
  })
}

test "moving a song to where it is leaves the last change to be undone" {
  play(() => {
    show = the_cellar()
    show.band.ann.send(show.moving(0, 2))
    show.band.ann.send(show.moving(1, 1))
    show.band.ann.send(show.undoing())
    expect show.initials() == "ABCDE"
  })
}

test "a set list takes up to 60 of the band's own songs, once each" {
  play(() => {
    show = the_cellar()
    (ann, band_id) = (copy show.band.ann, copy show.band.id)
    other_band = ann.send(Server.bands.start("Side Project"))
    foreign = ann.send(Server.songs.add(other_band, song_details("Zephyr", "1:00")))
    expect ann.send(show.adding(foreign)) fails e and e.kind is :not_found
    expect ann.send(show.moving(0, 5)) fails e and e.message.contains("no such place")
    ann.send(show.adding(show.row_ids()[0]))
    expect show.initials() == "ABCDE"

    for number in 6..=60 { show.add_new_song("Song {number}") }
    expect show.add_new_song("Encore") fails e and e.message.contains("up to 60 songs")
  })
}

test "only the leader changes a set list" {
  play(() => {
    show = the_cellar()
    band = show.band
    for call in [
      show.moving(0, 1),
      show.undoing(),
      show.adding(band.add_song("Fable")),
      show.removing(0),
    ] {
      expect band.bo.send(call) fails e and e.message == "Only the bandleader can do that."
    }
  })
}

test "a copy of a show starts with its set list, and then goes its own way" {
  play(() => {
    show = the_cellar()
    id = show.band.ann.send(Server.shows.add(show.band.id, show.id, show_details("The Attic")))
    second = SampleShow { ..show, id }
    show.band.ann.send(second.moving(4, 0))
    expect second.initials() == "EABCD" and show.initials() == "ABCDE"
  })
}

// ## Through the page

test "the leader moves, removes and adds songs, and the pauses follow" with test_tabs {
  play(() => {
    show = the_cellar()
    tab = show.open(show.band.ann)
    move_down(tab, "Anchor")
    expect shown_initials(tab) == "BACDE"
    expect tab.texts(css(".pause b"))
      == ["0:20 silence", "2:00 silence", "0:08 silence", "0:40 silence"]

    tab.click("Take Cinder off the list")
    tab.type("Add a song", "cin")
    tab.click("Cinder (4:00)")
    expect shown_initials(tab) == "BADEC"
    tab.click("Undo")
    expect shown_initials(tab) == "BADE" and show.initials() == "BADE"

    player = show.open(show.band.bo)
    expect not player.is_visible("Move Anchor") and not player.is_visible("Undo")
  })
}

test "Undo takes back a list's first song, and a second Undo puts it back" with test_tabs {
  play(() => {
    band = the_cellar().band
    id = band.ann.send(Server.shows.add(band.id, none, show_details("The Attic")))
    tab = band.open(band.ann, "shows/{id}")
    expect tab.is_disabled("Undo")
    tab.type("Add a song", "cin")
    tab.click("Cinder (4:00)")
    for initials in ["", "C"] {
      wait(1s)
      tab.click("Undo")
      expect shown_initials(tab) == initials
    }
  })
}

test "a song can be dragged to the top with the mouse" with test_tabs {
  play(() => {
    show = the_cellar()
    tab = show.open(show.band.ann)
    tab.resize(1280, 1400)
    tab.point_at("Move Cinder", 5.0, 5.0)
    tab.pointer_down()
    for y in [100.0, 40.0, 2.0] { tab.point_at(css(".running-order"), 10.0, y) }
    tab.pointer_up()
    wait(1s)
    expect show.initials() == "CABDE"
  })
}

test "two quick moves on a slow connection both show at once, and are both saved" with test_tabs {
  play(() => {
    show = the_cellar()
    tab = show.open(show.band.ann)
    tab.set_network(:late_request(5s))
    move_down(tab, "Anchor")
    move_down(tab, "Dusk")
    expect shown_initials(tab) == "BACED" and show.initials() == "ABCDE"
    wait(20s)
    expect shown_initials(tab) == "BACED" and show.initials() == "BACED"
  })
}

test "a move that another has overtaken goes back, and the leader is told" with test_tabs {
  play(() => {
    show = the_cellar()
    tab = show.open(show.band.ann)
    tab.set_network(:late_request(2s))
    move_down(tab, "Anchor")
    show.band.ann.send(show.moving(4, 0))
    wait(6s)
    expect tab.has_text(css("body"), "The set list has changed since you saw it")
    expect shown_initials(tab) == "EABCD" and show.initials() == "EABCD"
  })
}

test "a move is refused once if the list changed while the song was held" with test_tabs {
  play(() => {
    show = the_cellar()
    tab = show.open(show.band.ann)
    tab.press_in("Move Anchor", "space")
    tab.press("down")
    show.band.ann.send(show.moving(4, 1))
    wait(2s)
    tab.press("space")
    expect tab.has_text(css("body"), "has changed since") and show.initials() == "AEBCD"
    move_down(tab, "Anchor")
    expect show.initials() == "EABCD"
  })
}

test "a drop below a song that was added meanwhile is refused, and the list stays" with test_tabs {
  play(() => {
    show = the_cellar()
    tab = show.open(show.band.ann)
    tab.press_in("Move Ember", "space")
    show.add_new_song("Fable")
    wait(2s)
    tab.press("down")
    tab.press("space")
    expect tab.has_text(css("body"), "has changed since")
    expect shown_initials(tab) == "ABCDEF" and show.initials() == "ABCDEF"
  })
}

test "an Undo that another change has overtaken is refused" with test_tabs {
  play(() => {
    show = the_cellar()
    tab = show.open(show.band.ann)
    tab.set_network(:late_request(2s))
    tab.click("Undo")
    show.band.ann.send(show.moving(4, 0))
    wait(6s)
    expect tab.has_text(css("body"), "The set list has changed since you saw it")
    expect shown_initials(tab) == "EABCD" and show.initials() == "EABCD"
  })
}

test "a late Undo doesn't take off a song that has just been put back" with test_tabs {
  play(() => {
    show = the_cellar()
    ann = copy show.band.ann
    ann.send(show.moving(0, 1))
    tab = show.open(ann)
    tab.set_network(:late_request(2s))
    tab.click("Undo")
    ann.send(show.removing(3))
    ann.send(show.undoing())
    wait(6s)
    expect show.initials() == "BACDE"
  })
}

test "Undo of a move that's never saved doesn't take a song off instead" with test_tabs {
  play(() => {
    show = the_cellar()
    tab = show.open(show.band.ann)
    tab.set_network(:offline)
    move_down(tab, "Anchor")
    wait(20s)
    if not tab.is_disabled("Undo") { tab.click("Undo") }
    wait(13s)  // The page gives up on a call after 30 seconds.
    tab.set_network(:ok)
    wait(30s)
    expect show.initials() == "ABCDE"
  })
}

type PageChange = move | remove | add | add_break | accept | swap

fn make_change(tab: BrowserTab, change: PageChange) {
  match change {
    :move => move_down(tab, "Anchor")
    :remove => tab.click("Take Cinder off the list")
    :accept => tab.click("Make this move")
    :swap => swap_on_page(tab, "Dusk", "Fable")
    :add_break => {
      add_break(tab, "Bramble", "10:00")
      if tab.is_visible("Add break") { tab.press("escape") }
    }
    :add => {
      tab.type("Add a song", "fab")
      tab.click("Fable (3:00)")
    }
  }
}

test "Undo, pressed as soon as it's offered, takes back just the latest change" with test_tabs {
  set_time_limit(2m)
  play(() => {
    show = the_cellar()
    _ = show.band.add_song("Fable")
    tab = show.open(show.band.ann)
    tab.set_network(each(:late_request(5s), :late_reply(5s), :offline))
    make_change(tab, each(:move, :remove, :add, :add_break, :accept, :swap))
    wait(1500ms)
    is_offered = not tab.is_disabled("Undo")
    if is_offered { tab.click("Undo") }

    // An outage outlasts the change, which the page gives up on after 30 seconds.
    wait(29s)
    tab.set_network(:ok)
    wait(10s)
    if not is_offered and shown_initials(tab) != "ABCDE" { tab.click("Undo") }
    expect shown_initials(tab) == "ABCDE" and show.initials() == "ABCDE"
    expect not tab.has_text(css("body"), "has changed since") and not tab.is_disabled("Undo")
  })
}

test "a move is made once, whatever the network does" with test_tabs {
  play(() => {
    show = the_cellar()
    tab = show.open(show.band.ann)
    tab.set_network(each(:lost_request(1), :lost_reply(1), :repeat(5s)))
    move_down(tab, "Anchor")
    wait(45s)
    expect shown_initials(tab) == "BACDE" and show.initials() == "BACDE"
    expect not tab.has_text(css("body"), "has changed since")
  })
}

test "the leader copies a show from its menu" with test_tabs {
  play(() => {
    show = the_cellar()
    tab = show.open(show.band.ann)
    tab.click("More for this show")
    tab.click("Copy to a new show")
    tab.type("Venue or occasion", "The Attic")
    tab.type("Date", "2027-04-01")
    tab.click("Add show")
    expect tab.texts(css("h1")) == ["The Attic"] and shown_initials(tab) == "ABCDE"
    expect not tab.is_visible("Add show")
  })
}
