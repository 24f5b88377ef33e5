import test_tabs { css, open_tab }
import server/scenarios { anonymous }
import ./account { join_by_form, joined }
import ./main { play }
import ./sample_band { night_owls }
import ./sample_show { the_cellar }
import ./players

test "someone joins the site and starts a band, which only they see" with scenarios, test_tabs {
  play(() => {
    tab = open_tab("/")
    join_by_form(tab, "ann")
    expect tab.is_visible("You aren't in a band yet")
    tab.type("Band name", "Night Owls")
    tab.click("Start the band")
    tab.visit("/")
    expect tab.texts(css(".tile h2")) == ["Night Owls"]
    expect tab.has_text(css(".tile"), "1 player") and tab.is_visible("You lead")
    expect joined("bo").send(Server.bands.mine()).is_empty()
    expect anonymous().send(Server.bands.mine()) fails e and e.kind is :signed_out
  })
}

test "nobody is in more than 30 bands" with scenarios {
  play(() => {
    ann = joined("ann")
    for number in 1..=30 { _ = ann.send(Server.bands.start("Band {number}")) }
    expect ann.send(Server.bands.start("One more")) fails e and e.message.contains("up to 30 bands")

    bo = joined("bo")
    id = bo.send(Server.bands.start("Bo's Duo"))
    code = bo.send(Server.players.invitation_code(id)) else never
    expect ann.send(Server.players.join(id, code)) fails e and e.message.contains("up to 30 bands")
  })
}

test "only its leader can delete a band, and their other bands stay" with scenarios, test_tabs {
  play(() => {
    band = the_cellar().band
    _ = band.ann.send(Server.bands.start("Side Project"))
    seen = Seen.of(band.bo.send(Server.bands.one(band.id)))
    expect band.bo.send(Server.bands.delete(seen)) fails e and e.kind is :forbidden

    tab = band.open(band.ann, "players")
    tab.click("Delete the band")
    tab.click("Delete")
    expect tab.texts(css(".tile h2")) == ["Side Project"]
    expect band.bo.send(Server.bands.mine()).is_empty()
  })
}

test "a new band's leader is shown which first steps are done" with scenarios, test_tabs {
  play(() => {
    band = night_owls()
    tab = band.ann.open_tab("/bands/{band.id}")
    expect tab.texts(css(".done a")) == ["Invite your players"]
    _ = band.add_song("Anchor")
    tab.reload()
    expect tab.texts(css(".done a")) == ["Invite your players", "Add your songs"]
    tab.click("Enter your parts")
    tab.click("Sit out Anchor")
    tab.click("Shows")
    expect tab.count(css(".done")) == 3
  })
}
