import calls { Edit }
import tasks
import test_tabs { css }
import server/scenarios { becomes_true }
import ./account { change_name, joined }
import ./bands
import ./main { play }
import ./parts
import ./players
import ./sample_band { SampleBand, night_owls }
import ./sample_show { the_cellar }

expect told_apart([]) == []
expect told_apart(["Bo", "Al", "BO", "Al", "bo"]) == ["Bo", "Al", "BO (2)", "Al (2)", "bo (3)"]
expect told_apart(["Bo Li", " bo  li "]) == ["Bo Li", "bo  li (2)"]
expect told_apart(["Bo", "Bo", "Bo", "bo  (3)"]) == ["Bo", "Bo (2)", "Bo (4)", "bo  (3)"]
expect told_apart(["Bo (2)", "Bo", "Bo (2)", "Bo"]) == ["Bo (2)", "Bo", "Bo (2) (2)", "Bo (3)"]

fn listed_names(band: SampleBand) -> List<Text> {
  band.ann.send(Server.players.list(band.id)).map(player => player.name)
}

test "a second Bo is numbered on each of the band's open screens" with scenarios, test_tabs {
  play(() => {
    show = the_cellar()
    band = show.band
    (list, songs) = (show.open(band.ann), band.open(band.ann, "songs"))
    roster = band.open(band.ann, "players")
    sheet = band.open(band.cy, "shows/{show.id}/sheets/{band.player_id("Cy")}")
    change_name(band.cy, "Bo")

    everyone: List<Text> = ["Ann", "Bo", "Bo (2)"]
    expect becomes_true(5s, () => [list, songs, roster, sheet].all(tab => tab.is_visible("Bo (2)")))
    expect list.texts(css(".gap .pause"))[..2]
      == ["0:40 silence, waiting for Bo", "0:30 silence, waiting for Bo (2)"]
    expect list.texts(css(".sitting-out")) == ["Without Bo (2)", "Without Ann"]
    expect list.texts(css(".waits strong")) == ["Bo", "Bo (2)", "Ann"]
    expect list.texts(css(".lane + .lane-name")) == everyone
    expect songs.texts(css("th"))[2..5] == everyone
    expect sheet.texts(css("h1")) == ["Bo (2)'s sheet"]
      and sheet.texts(css(".others a")) == everyone
    expect roster.texts(css(".players strong")) == everyone
    expect roster.texts(css(".players .avatar")) == ["A", "B", "B2"]
  })
}

test "an invisible character doesn't let Cy pass for Bo, and a Cyrillic letter still counts"
    with scenarios, test_tabs {
  play(() => {
    band = night_owls()
    (typed, shown) = each(
      ("Bo\u{200b}", "Bo\u{200b} (2)"),
      ("Bo\u{202e}", "Bo (2)"),
      ("B\u{ad}o", "B\u{ad}o (2)"),
      ("B\u{43e}", "B\u{43e}"),
    )
    change_name(band.cy, typed)
    expect band.open(band.ann, "players").texts(css(".players strong")) == ["Ann", "Bo", shown]
    expect band.cy.send(Server.account.my_name()) == typed
  })
}

test "the leader is asked about the right Bo, who is plain in another band"
    with scenarios, test_tabs {
  play(() => {
    owls = night_owls()
    larks = SampleBand { ..owls, id: owls.ann.send(Server.bands.start("Larks")) }
    larks.admit(owls.cy)
    change_name(owls.cy, "Bo")
    expect listed_names(larks) == ["Ann", "Bo"]

    tab = owls.open(owls.ann, "players")
    tab.click("More for Bo (2)")
    if each(true, false) {
      tab.click("Remove from the band")
      expect tab.is_visible("Remove Bo (2)?")
      tab.click("Remove")
      expect owls.cy.send(Server.bands.one(owls.id)) fails e and e.kind is :not_found
      expect listed_names(owls) == ["Ann", "Bo"]
    } else {
      tab.click("Make bandleader")
      expect tab.is_visible("Make Bo (2) the bandleader?")
      tab.click("Hand over")
      expect owls.cy.send(Server.bands.one(owls.id)).is_leader
    }
  })
}

test "a number avoids someone's own name, and follows who is in the band" with scenarios {
  play(() => {
    (band, di) = (night_owls(), joined("Di"))
    change_name(band.cy, "bo")
    expect listed_names(band) == ["Ann", "Bo", "bo (2)"]
    change_name(di, "Bo (2)")
    band.admit(di)
    expect listed_names(band) == ["Ann", "Bo", "bo (3)", "Bo (2)"]
    band.bo.send(Server.players.leave(band.id))
    expect listed_names(band) == ["Ann", "bo", "Bo (2)"]
    band.admit(band.bo)
    expect listed_names(band) == ["Ann", "bo", "Bo (2)", "Bo (3)"]
  })
}

test "players who take one name at once are numbered as they joined" with scenarios {
  set_time_limit(2m)
  play(() => {
    band = night_owls()
    people = [copy band.cy, copy band.bo, copy band.ann]
    sent = ["Cy", "Bo", "Ann"].map(name => Server.account.rename(Edit.of(name, "Sam")))
    _ = simulate(only: [], () => tasks.map_index(3, i => people[i].post_call(sent[i])))
    expect listed_names(band) == ["Sam", "Sam (2)", "Sam (3)"]
  })
}

test "an invitation doesn't tell a stranger that the leader has a namesake" with scenarios {
  play(() => {
    band = night_owls()
    opening = Server.players.welcome(band.id, band.code())
    band.ann.send(Server.players.hand_over(band.id, band.player_id("Cy")))
    change_name(band.cy, "Bo")
    expect joined("Di").send(opening).leader_name == "Bo"
  })
}

test "the first Bo's two missing parts aren't put down to the second" with scenarios, test_tabs {
  play(() => {
    show = the_cellar()
    band = show.band
    change_name(band.cy, "Bo")
    for title in ["Fable", "Gale"] { show.add_new_song(title) }
    for player in [copy band.ann, copy band.cy] {
      player.send(Server.parts.fill_in(band.id, show.row_ids(), :sits_out))
    }

    expect show.open(band.ann).texts(css(".alert span"))
      == ["Parts are missing from Bo for 2 songs, so these figures may change."]
  })
}

test "the player who was picked is removed, even if the numbers shift" with scenarios, test_tabs {
  play(() => {
    (band, di) = (night_owls(), joined("Di"))
    band.admit(di)
    for person in [copy band.cy, copy di] { change_name(person, "Bo") }
    tab = band.open(band.ann, "players")
    tab.click("More for Bo (2)")
    tab.click("Remove from the band")
    band.bo.send(Server.players.leave(band.id))
    expect becomes_true(5s, () => tab.count(css(".players strong")) == 3)
    tab.click("Remove")
    expect band.cy.send(Server.bands.mine()) == [] and di.send(Server.bands.mine()).size == 1
  })
}
