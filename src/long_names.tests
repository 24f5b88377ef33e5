// Every name is about as long as it may be, with nowhere to break.
import test_tabs { css }
import server/scenarios
import ./account { change_name, joined }
import ./bands
import ./breaks
import ./main { play }
import ./orders
import ./parts
import ./players
import ./sample_band { break_details, show_details, song_details }
import ./setups
import ./shows
import ./songs { SongDetails }

test "the longest names fit on a phone, on each of a band's screens" with scenarios, test_tabs {
  set_time_limit(2m)
  play(() => {
    (leader, namesake, has_breaks) = (joined("Ann"), joined("Bo"), each(false, true))
    for person in [copy leader, copy namesake] { change_name(person, "W".repeat(100)) }
    id = leader.send(Server.bands.start("W".repeat(80)))
    show_id = leader.send(Server.shows.add(id, none, show_details("W".repeat(80))))
    for letter in ["M", "O", "W"] {
      song = SongDetails { ..song_details(letter.repeat(80), "3:00"), note: letter.repeat(120) }
      song_id = leader.send(Server.songs.add(id, song))
      setup_id = leader.send(Server.setups.add(id, letter.repeat(30), 900))
      leader.send(Server.orders.add_song(id, show_id, song_id))
      if has_breaks {
        _ = leader.send(
          Server.breaks.add(id, show_id, song_id, break_details(letter.repeat(30), "0:01"))
        )
      }

      if letter != "O" { leader.send(Server.parts.set(song_id, id, :plays(setup_id))) }
    }

    code = leader.send(Server.players.invitation_code(id)) else never
    namesake.send(Server.players.join(id, code))
    player_id = leader.send(Server.players.list(id))[0].id
    tab = leader.open_tab("/")
    tab.resize(360, 800)
    var too_wide = List<Text>()
    for (screen, path) in [
      ("home", Text("/")),
      ("account", "/account"),
      ("join", "/join/{id}/{code}"),
      ("shows", "/bands/{id}"),
      ("songs", "/bands/{id}/songs"),
      ("parts", "/bands/{id}/parts"),
      ("players", "/bands/{id}/players"),
      ("show", "/bands/{id}/shows/{show_id}"),
      ("sheet", "/bands/{id}/shows/{show_id}/sheets/{player_id}"),
    ] {
      tab.visit(path)
      if tab.overflows_horizontally(css("html")) { too_wide.push(screen) }
    }

    expect too_wide == []

    // A name that's cut short would lose its number.
    tab.visit("/bands/{id}/shows/{show_id}")
    expect not tab.overflows_horizontally(css(".lane-name:nth-last-child(2)"))
    tab.click("Swap for… ({"M".repeat(80)})")
    expect not tab.overflows_horizontally(css("dialog"))
    expect not tab.overflows_horizontally(css("dialog [role=listbox]"))
    tab.click("Cancel")
    tab.visit("/bands/{id}/players")
    tab.click("More for {"W".repeat(100)} (2)")
    tab.click("Remove from the band")
    expect not tab.overflows_horizontally(css("dialog"))
  })
}
