import calls { Edit }
import tasks
import test_tabs { css, open_tab }
import server/scenarios { becomes_true }
import ./account { join_by_form, joined, signed_in }
import ./main { play }
import ./people { invited }
import ./sample_band { night_owls }

with scenarios

test "a newcomer opens the leader's link, makes an account and joins" with test_tabs {
  play(() => {
    band = night_owls()
    leader = band.open(band.ann, "players")
    leader.click("Copy link")
    path = "/join/{band.id}/{band.code()}"
    expect leader.copied() is some(link) and link.starts_with("http") and link.ends_with(path)

    newcomer = open_tab(path, browser: "phone")
    expect newcomer.has_text(css(".alert"), "You've been invited to a band.")
    join_by_form(newcomer, "Di")
    expect newcomer.is_visible("Ann has invited you to play.")
    newcomer.click("Join the band")
    expect becomes_true(5s, () => leader.texts(css(".players strong")) == ["Ann", "Bo", "Cy", "Di"])
  })
}

test "only the leader is shown the link, and nobody joins without it" {
  play(() => {
    (band, mal) = (night_owls(), joined("Mal"))
    expect band.bo.send(Server.players.invitation_code(band.id)) is none
    own_band = mal.send(Server.bands.start("Magpies"))
    own_code = mal.send(Server.players.invitation_code(own_band)) else never
    for code in [Text(""), own_code] {
      expect mal.send(Server.players.join(band.id, code)) fails e and e.kind is :not_found
      expect mal.send(Server.players.welcome(band.id, code)) fails e and e.kind is :not_found
    }
  })
}

test "joining twice counts once, and a band has up to 20 players" {
  play(() => {
    band = night_owls()
    band.admit(band.bo)
    for number in 4..=20 { band.admit(joined("player{number}")) }
    expect band.admit(joined("late")) fails e and e.message.contains("This band is full.")
  })
}

test "a removed player loses the band at once, and their old link doesn't work" with test_tabs {
  play(() => {
    band = night_owls()
    (old_code, leader, bo) =
      (band.code(), band.open(band.ann, "players"), band.open(band.bo, "players"))
    leader.click("More for Bo")
    leader.click("Remove from the band")
    leader.click("Remove")
    expect becomes_true(5s, () => bo.is_visible("You aren't in that band, or it has been deleted."))
    expect band.bo.send(Server.players.welcome(band.id, old_code)) fails _
    expect band.bo.send(Server.players.join(band.id, old_code)) fails e
      and e.message.contains("no longer works")
  })
}

test "a leader renames the band, and can leave once they've handed it over" with test_tabs {
  play(() => {
    band = night_owls()
    (tab, ann_id) = (band.open(band.ann, "players"), band.player_id("Ann"))
    tab.type("Band name", "Early Birds")
    tab.click("Rename")
    expect band.ann.send(Server.players.leave(band.id)) fails e
      and e.message == "Make someone else the bandleader before you leave."

    tab.click("More for Bo")
    tab.click("Make bandleader")
    tab.click("Hand over")
    expect not tab.is_visible("Copy link") and not tab.is_visible("More for Cy")
    tab.click("Leave the band")
    tab.click("Leave")
    expect tab.is_visible("You aren't in a band yet")

    left = band.bo.send(Server.bands.one(band.id))
    expect left.is_leader and left.player_count == 2 and left.name == "Early Birds"
    expect band.bo.send(Server.players.hand_over(band.id, ann_id)) fails e
      and e.message == "They're no longer in the band."
  })
}

test "a player can't run the band" {
  play(() => {
    band = night_owls()
    for call in [
      Server.players.remove(band.id, band.player_id("Cy")),
      Server.players.hand_over(band.id, band.player_id("Bo")),
      Server.players.replace_link(band.id),
    ] {
      expect band.bo.send(call) fails e and e.message == "Only the bandleader can do that."
    }

    renaming = Server.bands.rename(band.id, Edit.of("Night Owls", "Bo's Band"))
    expect band.bo.send(renaming) fails e and e.kind is :forbidden
  })
}

test "replacing the link ends the old one" with test_tabs {
  play(() => {
    (band, di) = (night_owls(), joined("Di"))
    old_code = band.code()
    band.open(band.ann, "players").click("Replace link")
    tab = di.open_tab("/join/{band.id}/{old_code}")
    expect tab.is_visible("This invitation link no longer works. Ask the bandleader for a new one.")
    band.admit(di)
  })
}

test "a band isn't handed to a disabled player until they're enabled again" with test_tabs {
  play(() => {
    (band, admin) = (night_owls(), signed_in("admin"))
    (tab, cy_id) = (band.open(band.ann, "players"), band.player_id("Cy"))
    for is_disabled in [true, false] {
      admin.send(Server.people.set_disabled(cy_id, is_disabled))
      tab.click("More for Cy")
      tab.click("Make bandleader")
      tab.click("Hand over")
      if is_disabled {
        expect tab.is_visible("Their account is disabled, so they can't lead the band.")
      }

      leaders = band.ann.send(Server.players.list(band.id)).filter(it => it.is_leader)
      expect leaders.map(it => it.name) == [if is_disabled { "Ann" } else { "Cy" }]
    }
  })
}

test "nobody takes over from a disabled leader, who can hand over once staff enable them" {
  play(() => {
    (band, (clerk, _)) = (night_owls(), invited("clerk", :staff))
    ann_id = band.player_id("Ann")
    handing_over = Server.players.hand_over(band.id, band.player_id("Bo"))
    clerk.send(Server.people.set_disabled(ann_id, true))
    expect band.bo.send(handing_over) fails e and e.kind is :forbidden
    expect clerk.send(handing_over) fails e and e.kind is :not_found
    band.cy.send(Server.players.leave(band.id))

    clerk.send(Server.people.set_disabled(ann_id, false))
    signed_in("ann").send(handing_over)
    expect band.bo.send(Server.bands.one(band.id)).is_leader
  })
}

test "a handover that races with a disabling is saved just if it isn't refused" {
  set_time_limit(2m)
  play(() => {
    band = night_owls()
    (cy_id, callers) = (band.player_id("Cy"), [copy band.ann, signed_in("admin")])
    sent = [Server.players.hand_over(band.id, cy_id), Server.people.set_disabled(cy_id, true)]
    order = each([0, 1], [1, 0])
    replies = simulate(only: [], () => {
      tasks.map_index(2, i => callers[order[i]].post_call(sent[order[i]]))
    })

    refusals = replies.count(reply => reply.contains("Their account is disabled"))
    expect replies.count(reply => reply.status() == 200) == 2 - refusals
    expect band.ann.send(Server.bands.one(band.id)).is_leader == (refusals == 1)
  })
}
