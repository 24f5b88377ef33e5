import test_tabs { css, open_tab }
import server/scenarios { becomes_true }
import ./account { join_by_form, joined }
import ./main { play }
import ./sample_band { night_owls }

with scenarios

test "a newcomer opens the leader's link, makes an account and joins" with test_tabs {
  play(() => {
    band = night_owls()
    leader = band.open(band.ann, "players")
    leader.click("Copy link")
    path = "/join/{band.id}/{band.code()}"
    expect leader.copied() is some(link) and link.starts_with("http") and link.ends_with(path)

    newcomer = open_tab(path, browser: "phone")
    join_by_form(newcomer, "Di")
    expect newcomer.is_visible("Ann has invited you to play.")
    newcomer.click("Join the band")
    expect becomes_true(5s, () => leader.texts(css(".players strong")) == ["Ann", "Bo", "Cy", "Di"])
  })
}

test "only the leader is shown the link, and nobody joins without it" {
  play(() => {
    (band, mal) = (night_owls(), joined("Mal"))
    expect band.bo.send(Server.players.invitation_code(band.id)) is none
    own_band = mal.send(Server.bands.start("Magpies"))
    own_code = mal.send(Server.players.invitation_code(own_band)) else never
    for code in [Text(""), own_code] {
      expect mal.send(Server.players.join(band.id, code)) fails e and e.kind is :not_found
      expect mal.send(Server.players.welcome(band.id, code)) fails e and e.kind is :not_found
    }
  })
}

test "joining twice counts once, and a band has up to 20 players" {
  play(() => {
    band = night_owls()
    band.admit(band.bo)
    for number in 4..=20 { band.admit(joined("player{number}")) }
    expect band.admit(joined("late")) fails e and e.message.contains("This band is full.")
  })
}
