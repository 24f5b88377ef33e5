import test_tabs { css }
import server/scenarios
import ./main { play }
import ./sample_band { night_owls }

with scenarios

test "a player lists their setups, with a quicker time for one change" with test_tabs {
  play(() => {
    band = night_owls()
    tab = band.open(band.bo, "parts")
    for (name, seconds) in [("Tele", "20"), ("Drop D", "35"), ("Banjo", "40")] {
      tab.type("Instrument or tuning", name)
      tab.type("Seconds to change to it", seconds)
      tab.click("Add")
    }

    tab.click("Edit Drop D")
    tab.type("Seconds from Tele", "8")
    tab.click("Save")
    expect tab.texts(css(".setups small"))
      == ["20 s to change to", "35 s to change to", "8 s from Tele", "40 s to change to"]

    tab.click("Delete Tele")
    tab.click("Delete Banjo")
    expect tab.texts(css(".setups small")) == ["35 s to change to"]
  })
}

test "a wrong time, a repeated name or a thirteenth setup is explained" with test_tabs {
  play(() => {
    band = night_owls()
    for number in 1..=11 {
      _ = band.bo.send(Server.setups.add(band.id, "Harp {number}", 5))
    }

    tab = band.open(band.bo, "parts")
    tab.type("Instrument or tuning", "harp 1")
    tab.type("Seconds to change to it", each("-1", "901"))
    tab.click("Add")
    expect tab.is_visible("Enter from 0 to 900 seconds.")
    tab.type("Seconds to change to it", "900")
    tab.click("Add")
    expect tab.is_visible("You already have one called Harp 1.")
    _ = band.bo.send(Server.setups.add(band.id, "Harp 12", 5))
    tab.click("Add")
    expect tab.is_visible("You can have up to 12 instruments and tunings.")
  })
}

test "not even the leader can edit or delete someone else's setup" {
  play(() => {
    band = night_owls()
    id = band.bo.send(Server.setups.add(band.id, "Banjo", 40))
    before = band.bo.send(Server.setups.mine(band.id))
    quicker = Edit.of(before[0].details, SetupDetails { name: "Banjo", seconds: 1 })
    expect band.ann.send(Server.setups.update(band.id, id, quicker)) fails e
      and e.message == "That isn't one of your instruments or tunings."
    expect band.ann.send(Server.setups.delete(band.id, id, Seen.of("Banjo"))) fails e
      and e.kind is :not_found
    expect band.bo.send(Server.setups.mine(band.id)) == before
  })
}
