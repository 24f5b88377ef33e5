// Only three moves save anything in the sample show, whose pauses come to 118 seconds:
//
//     BCDEA  20 +  8 + 40 + 20 = 88
//     ABECD  40 + 30 + 20 +  8 = 98
//     EABCD  20 + 40 + 30 +  8 = 98
import calls
import test_tabs { css }
import server/scenarios
import ./main { play }
import ./sample_show { the_cellar }
import ./parts

with scenarios

test "the leader makes the suggested move, and it saves what it said" with test_tabs {
  play(() => {
    show = the_cellar()
    tab = show.open(show.band.ann)
    expect tab.is_visible("Move “Anchor” down to number 5, after “Ember”")
    expect tab.is_visible("The best single move saves 0:30, and leaves 1:28 of silence.")
    tab.click("Make this move")
    expect show.initials() == "BCDEA" and tab.texts(css(".stats dd"))[0] == "1:28"

    // Next comes BECDA, with 0 + 20 + 8 + 20.
    expect tab.is_visible("The best single move saves 0:40, and leaves 0:48 of silence.")
    tab.click("Make this move")
    expect show.initials() == "BECDA"
    tab.click("Undo")
    expect show.initials() == "BCDEA"
  })
}

test "the suggestion leaves the opener and the closer alone if it's asked to" with test_tabs {
  play(() => {
    show = the_cellar()
    tab = show.open(show.band.ann)
    tab.click("Keep the opener (Anchor)")
    expect tab.is_visible("Move “Ember” up to number 3, after “Bramble”")
    expect tab.is_visible("The best single move saves 0:20, and leaves 1:38 of silence.")
    tab.click("Keep the closer (Ember)")
    expect tab.is_visible("No single move saves any time")
    tab.click("Keep the opener (Anchor)")
    tab.reload()
    expect tab.is_checked("Keep the closer (Ember)")
      and not tab.is_checked("Keep the opener (Anchor)")
  })
}

test "a suggestion is refused once the order or a part has changed" {
  play(() => {
    show = the_cellar()
    (band, late) = (copy show.band, show.accepting())
    if each(true, false) {
      band.ann.send(show.moving(2, 3))
    } else {
      band.bo.send(Server.parts.set(show.row_ids()[0], band.id, :sits_out))
    }

    before = show.initials()
    expect band.ann.send(late) fails e and e.message.contains("changed since that was suggested")
    expect show.initials() == before
  })
}

test "a player sees the suggestion, but can't act on it" with test_tabs {
  play(() => {
    show = the_cellar()
    (bo, tab) = (copy show.band.bo, show.open(show.band.bo))
    expect tab.is_visible("Move “Anchor” down to number 5, after “Ember”")
    expect not tab.is_visible("Make this move") and tab.is_disabled("Keep the opener (Anchor)")
    expect bo.send(show.accepting()) fails e and e.kind is :forbidden
    expect bo.send(Server.suggestions.keep_end(show.band.id, show.id, :opener, true)) fails e
      and e.kind is :forbidden
  })
}

// DABCE has 20 + 40 + 30 + 40, and CDABE has 8 + 20 + 40 + 30.
test "a move to the top is put as a new opener" with test_tabs {
  play(() => {
    show = the_cellar()
    show.band.ann.send(show.moving(3, 0))
    tab = show.open(show.band.ann)
    expect tab.is_visible("Open with “Cinder”")
    expect tab.is_visible("The best single move saves 0:32, and leaves 1:38 of silence.")
  })
}

test "a kept opener stays kept when the show's details are edited" with test_tabs {
  play(() => {
    show = the_cellar()
    tab = show.open(show.band.ann)
    tab.click("Keep the opener (Anchor)")
    tab.click("More for this show")
    tab.click("Edit details")
    tab.type("Venue or occasion", "The Attic")
    tab.click("Save")
    expect tab.is_visible("The Attic") and tab.is_checked("Keep the opener (Anchor)")
  })
}
