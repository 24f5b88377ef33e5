import test_tabs { css }
import server/scenarios
import ./main { play }
import ./sample_band { night_owls, show_details }
import ./sample_show { the_cellar }
import ./set_lists

with scenarios

test "the leader adds, edits and deletes a show" with test_tabs {
  play(() => {
    band = night_owls()
    tab = band.ann.open_tab("/bands/{band.id}")
    tab.click("New show")
    tab.type("Venue or occasion", "The Cellar")
    tab.type("Date", "2027-03-05")
    tab.click("Add show")
    expect tab.is_visible("The Cellar") and tab.is_visible("Friday, March 5, 2027")

    tab.click("More for this show")
    tab.click("Edit details")
    tab.type("Date", "2027-03-06")
    tab.click("Save")
    expect tab.is_visible("Saturday, March 6, 2027")

    tab.click("More for this show")
    tab.click("Delete show")
    tab.click("Delete")
    expect tab.is_visible("No shows are coming up.")
  })
}

test "a slot lasts from 1 to 600 minutes" with test_tabs {
  play(() => {
    show = the_cellar()
    tab = show.open(show.band.ann)
    tab.click("More for this show")
    tab.click("Edit details")
    tab.type("Minutes on stage (optional)", each("0", "601"))
    tab.click("Save")
    expect tab.is_visible("Enter from 1 to 600 minutes, or leave it blank.")
    tab.type("Minutes on stage (optional)", "600")
    tab.click("Save")
    expect tab.is_visible("9:44:22 left of the 600-minute slot")
  })
}

// A scene starts on March 1.
test "today's show is still to come, and yesterday's has passed" with test_tabs {
  play(() => {
    band = night_owls()
    for (name, date) in [
      ("Far off", "9999-12-31"), ("Long ago", "1999-01-01"), ("Today", "2027-03-01"),
      ("Yesterday", "2027-02-28"),
    ] {
      _ = band.ann.send(Server.shows.add(band.id, none, show_details(name, date)))
    }

    tab = band.bo.open_tab("/bands/{band.id}")
    expect tab.texts(css(".upcoming h3")) == ["Today", "Far off"]
    expect tab.texts(css(".past h3")) == ["Yesterday", "Long ago"]
    expect not tab.is_visible("New show")
  })
}

test "a deleted show's set list goes with it" {
  play(() => {
    (band, cellar) = (night_owls(), show_details("The Cellar"))
    id = band.ann.send(Server.shows.add(band.id, none, cellar))
    band.ann.send(Server.shows.delete(band.id, id, Seen.of(cellar)))
    expect band.ann.send(Server.set_lists.of_show(band.id, id)) fails e
      and e.message == "That show has been deleted."
  })
}

test "a player can't add, edit or delete a show" {
  play(() => {
    (band, cellar) = (night_owls(), show_details("The Cellar"))
    id = band.ann.send(Server.shows.add(band.id, none, cellar))
    change = Edit.of(cellar, show_details("The Attic"))
    expect band.bo.send(Server.shows.add(band.id, none, cellar)) fails e and e.kind is :forbidden
    expect band.bo.send(Server.shows.update(band.id, id, change)) fails e and e.kind is :forbidden
    expect band.bo.send(Server.shows.delete(band.id, id, Seen.of(cellar))) fails e
      and e.kind is :forbidden
  })
}
