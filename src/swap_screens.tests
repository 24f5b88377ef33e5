// Swapping a song through the page. sample_show.tests shows how the pauses were worked out.
import test_tabs { BrowserTab, css }
import server/scenarios { becomes_true, wait }
import ./main { play }
import ./sample_show {
  SampleShow, add_break, edit_break, figures, headings, move_down, offers, shown_initials,
  swap_on_page, the_cellar, with_interval,
}

with scenarios, test_tabs

fn cellar_with_fable() -> SampleShow {
  show = the_cellar()
  show.learn_fable()
  show
}

// The swap is made before the phone can catch up.
fn swap_and_reconnect(phone: BrowserTab, title: Str, chosen: Str) {
  swap_on_page(phone, title, chosen)
  phone.set_network(:ok)
}

test "the leader swaps in a new song, a player sees the figures follow, and Undo takes it back" {
  play(() => {
    show = cellar_with_fable()
    (ann, bo, before) = (show.open(show.band.ann), show.open(show.band.bo), show.set_list().entries)
    ann.click("Swap for… (Dusk)")
    expect offers(ann) == [
      "Anchor (3:00) Number 1",
      "Bramble (0:50) Number 2",
      "Cinder (4:00) Number 3",
      "Ember (3:20) Number 5",
      "Fable (3:00)",
    ]

    ann.type("Song to swap for", "fab")
    expect offers(ann) == ["Fable (3:00)"]
    ann.click(css("dialog [role=option]"))
    expect becomes_true(5s, () => shown_initials(bo) == "ABCFE") and ann.count(css("dialog")) == 0
    expect bo.texts(css(".gap .pause"))[2] == "0:08 silence, waiting for Ann"
    expect figures(bo) == ["1:58", "0:40", "14:10", "16:08"]
    expect bo.texts(css(".waits strong, .waits small"))[..2] == ["Bo", "3 changes"]
    bo.click("My sheet")
    expect bo.texts(css(".line strong")) == ["Anchor", "Bramble", "Cinder", "Fable", "Ember"]

    ann.click("Undo")
    expect shown_initials(ann) == "ABCDE" and show.set_list().entries == before
    ann.click("Undo")
    expect shown_initials(ann) == "ABCFE"
  })
}

test "two songs trade places across a break, which can't be swapped itself" {
  play(() => {
    show = cellar_with_fable()
    tab = show.open(show.band.ann)
    add_break(tab, "Bramble", "10:00")
    expect tab.count(css(".song button", text: "Swap for…")) == 5
    expect not tab.has_text(css(".break"), "Swap for…")
    tab.click("Swap for… (Bramble)")
    expect offers(tab) == [
      "Anchor (3:00) Number 1",
      "Cinder (4:00) Number 3",
      "Dusk (2:30) Number 4",
      "Ember (3:20) Number 5",
      "Fable (3:00)",
    ]

    tab.click("Ember (3:20) Number 5")
    expect shown_initials(tab) == "AEICDB"
    expect tab.texts(css(".gap .pause"))[0] == "2:00 silence, waiting for Cy"
    expect headings(tab) == [
      "Set 1 2 songs · 2:00 of silence · lasts 8:20",
      "Set 2 3 songs · 0:48 of silence · lasts 8:08",
    ]

    expect (figures(tab).first(), figures(tab).last()) == (some("2:48"), some("26:28"))
    tab.click("Undo")
    expect shown_initials(tab) == "ABICDE"
  })
}

test "a kept opener can be swapped, and the tick then keeps the new one" {
  play(() => {
    show = cellar_with_fable()
    tab = show.open(show.band.ann)
    tab.click("Keep the opener (Anchor)")
    tab.click("Keep the closer (Ember)")
    swap_on_page(tab, "Anchor", "Fable")
    expect tab.is_checked("Keep the opener (Fable)") and tab.is_checked("Keep the closer (Ember)")
    expect figures(tab)[0] == "1:48"
    expect tab.is_visible("Move “Bramble” down to number 4, after “Dusk”")
    expect tab.is_visible("The best single move saves 0:50, and leaves 0:58 of silence.")
  })
}

test "a phone that still shows a removed song can swap another, but not that one, nor trade" {
  set_time_limit(2m)
  play(() => {
    show = cellar_with_fable()
    phone = show.lagging_phone()
    show.open(show.band.ann).click("Take Bramble off the list")
    (title, chosen, initials, notice) = each(
      ("Bramble", "Fable", "ACDE", "That song is no longer on the set list"),
      ("Dusk", "Fable", "ACFE", "2:48"),
      ("Dusk", "Anchor", "ACDE", "The set list has changed since you saw it"),
    )
    expect shown_initials(phone) == "ABCDE"
    swap_and_reconnect(phone, title, chosen)
    expect becomes_true(
      20s,
      () => shown_initials(phone) == initials and phone.has_text(css("body"), notice),
    )
    expect show.initials() == initials
  })
}

test "a trade with a song that has since come off is refused, until the phone has caught up" {
  play(() => {
    show = cellar_with_fable()
    (phone, laptop) = (show.lagging_phone(), show.open(show.band.ann))
    laptop.click("Take Ember off the list")
    before = show.set_list()
    phone.click("Swap for… (Dusk)")
    phone.click("Ember (3:20) Number 5")
    phone.set_network(:ok)
    expect becomes_true(20s, () => phone.has_text(css("body"), "has changed since you saw it"))
    expect show.initials() == "ABCD" and figures(laptop)[0] == "1:18"
    expect show.set_list() == before and before.undo_to?.last() == show.band.song("Ember").id

    expect becomes_true(20s, () => shown_initials(phone) == "ABCD")
    swap_on_page(phone, "Dusk", "Ember")
    expect show.initials() == "ABCE"
  })
}

test "from an outdated phone, a swap that's no trade works, and a deleted song is the first reason" {
  set_time_limit(2m)
  play(() => {
    show = cellar_with_fable()
    (band, phone) = (copy show.band, show.lagging_phone())
    adding_fable = show.adding(band.song("Fable").id)
    deleting_ember = band.deleting_song("Ember")
    (meanwhile, chosen, initials, notice) = each(
      (show.removing(4), "Fable", "ABCF", "1:18"),
      (adding_fable, "Fable", "ABCDEF", "The set list has changed since you saw it"),
      (deleting_ember, "Ember", "ABCD", "The song that you chose has been deleted"),
    )
    band.ann.send(meanwhile)
    swap_and_reconnect(phone, "Dusk", chosen)
    expect becomes_true(
      20s,
      () => shown_initials(phone) == initials and phone.has_text(css("body"), notice),
    )
    expect show.initials() == initials
  })
}

test "a phone that hasn't heard of a break's edit can trade, and Undo keeps that edit" {
  play(() => {
    show = with_interval()
    (phone, laptop) = (show.lagging_phone(), show.open(show.band.ann))
    edit_break(laptop, "Interval", "Length (0:01 to 59:59)", "5:00")
    edit_break(laptop, "Interval", "Name", "Raffle")
    expect shown_initials(phone) == "ABICDE"
    swap_and_reconnect(phone, "Dusk", "Anchor")
    expect becomes_true(20s, () => shown_initials(phone) == "DBRCAE")
    expect (figures(phone).first(), figures(phone).last()) == (some("2:55"), some("21:35"))

    phone.click("Undo")
    expect shown_initials(phone) == "ABRCDE" and phone.texts(css(".break .length")) == ["5:00"]
  })
}

test "a phone that still offers a deleted song is told so, and nothing changes" {
  play(() => {
    show = cellar_with_fable()
    (phone, before) = (show.lagging_phone(), show.set_list())
    show.band.ann.send(show.band.deleting_song("Fable"))
    swap_and_reconnect(phone, "Dusk", "Fable")
    expect becomes_true(20s, () => phone.has_text(css("body"), "you chose has been deleted"))
    expect show.set_list() == before
    expect not show.open(show.band.bo).has_text(css("body"), "Swap for…")
  })
}

test "a change that arrives while the leader is choosing renumbers the offers, and stops no swap" {
  play(() => {
    show = cellar_with_fable()
    tab = show.open(show.band.ann)
    tab.click("Swap for… (Dusk)")
    show.band.ann.send(show.moving(4, 0))
    wait(2s)
    (offer, initials) = each(("Fable (3:00)", "EABCF"), ("Ember (3:20) Number 1", "DABCE"))
    tab.click(offer)
    expect show.initials() == initials
  })
}

test "a trade can follow a move that's still being sent, and a move can follow the trade" {
  play(() => {
    show = the_cellar()
    tab = show.open(show.band.ann)
    tab.set_network(:late_request(5s))
    move_down(tab, "Anchor")
    swap_on_page(tab, "Anchor", "Ember")
    wait(20s)
    expect shown_initials(tab) == "BECDA"
    move_down(tab, "Bramble")
    wait(20s)
    expect show.initials() == "EBCDA"
  })
}

test "a swap is made once, whatever the network does" {
  set_time_limit(2m)
  play(() => {
    show = cellar_with_fable()
    tab = show.open(show.band.ann)
    tab.set_network(each(:lost_request(1), :lost_reply(1), :repeat(5s)))
    (chosen, initials) = each(("Fable", "ABCFE"), ("Anchor", "DBCAE"))
    swap_on_page(tab, "Dusk", chosen)
    wait(45s)
    expect shown_initials(tab) == initials and not tab.has_text(css("body"), ", so nothing was")
  })
}

test "Cancel swaps nothing, and the next search starts afresh" {
  play(() => {
    show = cellar_with_fable()
    tab = show.open(show.band.ann)
    tab.click("Swap for… (Dusk)")
    tab.type("Song to swap for", "zephyr")
    expect tab.is_visible("Nothing to swap for. New songs go in under Songs.")
    tab.click("Cancel")
    tab.click("Swap for… (Dusk)")
    expect offers(tab).size == 5 and show.initials() == "ABCDE"
  })
}

test "a full list can have a swap" {
  set_time_limit(2m)
  play(() => {
    show = cellar_with_fable()
    for number in 6..=60 { show.add_new_song("Song {number}") }
    tab = show.open(show.band.ann)
    swap_on_page(tab, "Dusk", "Fable")
    expect shown_initials(tab) == "ABCFE" + "S".repeat(55)
  })
}

test "on a phone, a song's title has most of its row, above the leader's buttons" {
  play(() => {
    show = the_cellar()
    tab = show.open(show.band.ann)
    tab.resize(320, 700)
    (row, title) = (tab.bounding_boxes(css(".song"))[0], tab.bounding_boxes(css(".song strong"))[0])
    expect title.width > row.width * 0.75 and not tab.overflows_horizontally(css("html"))
    expect tab.bounding_box("Swap for… (Anchor)").y >= title.y + title.height
  })
}
