import calls { Edit, Seen }
import server/access_test { Customer }
import server/request_search
import server/scenarios { TestClient, anonymous }
import server/two_worlds
import ./account { change_name, joined, signed_in }
import ./main { play }
import ./people { invited }
import ./bands
import ./breaks
import ./players
import ./sample_band { break_details, show_details, song_details }
import ../share/moves { moved }
import ./songs
import ./setups
import ./parts
import ./shows
import ./orders
import ./suggestions

// This fails if a user can see or change what's another's, or use what's only for staff. It finds
// each export by itself. If the app is meant to share something, list that here.
test "each route keeps users apart" with scenarios {
  set_time_limit(5m)
  access_test.run(play, set_up_users, shared_routes())
}

// This is a test of its own because the staff in the one above may disable the leader, who then
// couldn't remove anyone. That test covers the staff's routes.
test "no route works for a player who has been removed" with scenarios {
  set_time_limit(5m)
  access_test.run(
    play,
    set_up_removal,
    shared_routes() + [
      :untested("/_calls/people/*"),
      // Links to the leader's other bands rightly go on working. players.tests tries this band's.
      :outlives_removal("POST /_calls/players/welcome"),
      :outlives_removal("POST /_calls/players/join"),
    ],
  )
}

fn shared_routes() -> List<access_test.Exception> {
  [
    :shared("/_calls/account/join"),
    :shared("/_calls/reset/*"),
    // An invitation link works for whoever has it.
    :shared_input("POST /_calls/players/welcome", "code"),
    :shared_input("POST /_calls/players/join", "code"),
  ]
}

// The tests above let a `:shared` route send anything. This one plays a scene twice, changing only
// a secret, and fails if any route then sends an outsider something different.
test "only staff can tell what a member's email address is" with scenarios {
  set_time_limit(5m)
  two_worlds.run(play, worlds => {
    (admin, (bo, _)) = (signed_in("admin"), invited("bo"))
    _ = worlds.secretly_either(
      owner: admin,
      outsiders: [bo, anonymous()],
      () => admin.post_call(Server.people.invite("Ann", "ann@example.com", :member)),
      () => admin.post_call(Server.people.invite("Ann", "amy@example.com", :member)),
    )
  })
}

// Each search takes about half a minute.
type SearchSeed = u8 where it < 8

// This sends generated requests as a band's leader and player, and fails if one gets a 500.
test "no request panics or breaks a rule" (seed: SearchSeed) with scenarios {
  set_time_limit(5m)
  request_search.run(play, seed, set_up_search)
}

// List what a lower role may use after `except`, so that a route that's added later is refused too.
const only_for_admins = """
  /_calls/people/* except /_calls/people/list /_calls/people/invite /_calls/people/withdraw
  /_calls/people/set_disabled
  """

// This is called for each of two users, on one server. If the test can't make an export work, it
// prints a line to add here, and a release waits for that.
fn set_up_users(name: Str) -> Customer {
  (user, signed_out, admin) = (joined(name), joined("old-{name}"), signed_in("admin"))
  expect signed_out.post("/_calls/sign_out", "").status() == 204
  ((clerk, _), (leaver, leaver_id)) =
    (invited("clerk-{name}", :staff), invited("left-{name}", :staff))
  bandmate = joined("mate-{name}")
  _ = set_up_band(name, user, [copy bandmate, copy leaver])
  Customer {
    people: [user, bandmate],
    staff: [copy admin, copy clerk],  // They may see every user's account.
    staff_only: ["/_calls/people/*"],
    refused: [(signed_out, "/_calls/account/my_name"), (clerk, only_for_admins)],
    leavers: [(leaver, admin.new_call(Server.people.set_disabled(leaver_id, true)))],
  }
}

fn set_up_removal(name: Str) -> Customer {
  (leader, bandmate) = (joined(name), joined("mate-{name}"))
  (dropped, dropped_id) = invited("dropped-{name}")
  band_id = set_up_band(name, leader, [copy bandmate, copy dropped])
  removal = leader.new_call(Server.players.remove(band_id, dropped_id))
  Customer { people: [leader, bandmate], leavers: [(dropped, removal)] }
}

// The search only gets these calls to save by replaying ones that did.
fn set_up_search(name: Str) -> Customer {
  customer = set_up_removal(name)
  (leader, bandmate) = (copy customer.people[0], copy customer.people[1])
  band = leader.send(Server.bands.mine())[0]
  _ = leader.send(Server.bands.rename(band.id, Edit.of(band.name, "The New {name}s")))

  bandmate_id = leader.send(Server.players.list(band.id))[1].id
  for (person, going) in [
    (copy bandmate, Server.players.leave(band.id)),
    (copy leader, Server.players.remove(band.id, bandmate_id)),
  ] {
    person.send(going)
    code = leader.send(Server.players.invitation_code(band.id)) else never
    bandmate.send(Server.players.join(band.id, code))
  }

  repertoire = leader.send(Server.songs.list(band.id))
  bandmate.send(Server.parts.fill_in(band.id, repertoire.map(song => song.id), :sits_out))
  (first, details) = (song_details("Jam", "2:00"), song_details("Encore for {name}", "1:00"))
  id = leader.send(Server.songs.add(band.id, first))
  _ = leader.send(Server.songs.update(band.id, id, Edit.of(first, details)))
  leader.send(Server.songs.delete(band.id, Seen.of(songs.ListedSong { id, details })))
  customer
}

// Returns the band's id.
fn set_up_band(name: Str, leader: TestClient, bandmates: [TestClient]) -> Text {
  change_name(leader, "Maestro {name}")
  band_id = leader.send(Server.bands.start("The {name}s"))
  code = leader.send(Server.players.invitation_code(band_id)) else never
  for bandmate in bandmates {
    _ = bandmate.send(Server.players.welcome(band_id, code))
    bandmate.send(Server.players.join(band_id, code))
  }

  set_up_show(name, leader, band_id, set_up_parts(name, leader, band_id))
  band_id
}

// The leader plays banjo, fiddle and banjo on three songs, whose ids this returns.
fn set_up_parts(name: Str, leader: TestClient, band_id: Text) -> List<Text> {
  kazoo = setups.SetupDetails { name: "Kazoo", seconds: 3 }
  kazoo_id = leader.send(Server.setups.add(band_id, kazoo.name, kazoo.seconds))
  quicker = Edit.of(kazoo, setups.SetupDetails { ..kazoo, seconds: 2 })
  _ = leader.send(Server.setups.update(band_id, kazoo_id, quicker))
  leader.send(Server.setups.delete(band_id, kazoo_id, Seen.of("Kazoo")))

  setup_ids =
    ["banjo", "fiddle"].map(it => leader.send(Server.setups.add(band_id, "{name} {it}", 30)))
  var song_ids = List<Text>()
  for number in 0..3 {
    song_id = leader.send(Server.songs.add(band_id, song_details("Ode {number} to {name}", "3:00")))
    leader.send(Server.parts.set(song_id, band_id, :plays(setup_ids[number % 2])))
    song_ids.push(song_id)
  }

  song_ids
}

fn set_up_show(name: Str, leader: TestClient, band_id: Text, song_ids: List<Text>) {
  show_id = leader.send(Server.shows.add(band_id, none, show_details("Club {name}")))
  for song_id in song_ids {
    leader.send(Server.orders.add_song(band_id, show_id, song_id))
  }

  // Taking off a row that isn't there does nothing, so the tests need to see a real one go.
  leader.send(Server.orders.remove_row(band_id, show_id, song_ids[2]))
  leader.send(Server.orders.add_song(band_id, show_id, song_ids[2]))

  suggested = leader.send(Server.suggestions.for_show(band_id, show_id)).suggestion else never
  leader.send(Server.suggestions.accept(band_id, show_id, Seen.of(suggested)))
  afterward = moved(song_ids, suggested.move.from, suggested.move.to)
  leader.send(Server.orders.undo(band_id, show_id, Seen.of(afterward), song_ids))
  leader.send(Server.orders.move_row(band_id, show_id, Seen.of(song_ids), suggested.move))
  leader.send(Server.orders.undo(band_id, show_id, Seen.of(afterward), song_ids))
  leader.send(
    Server.orders.swap_song(band_id, show_id, Seen.of(song_ids), song_ids[0], song_ids[1])
  )

  (tea, raffle) = (break_details("Tea", "0:05"), break_details("{name}'s raffle", "0:10"))
  break_id = leader.send(Server.breaks.add(band_id, show_id, song_ids[2], tea))
  _ = leader.send(Server.breaks.update(band_id, show_id, break_id, Edit.of(tea, raffle)))
  leader.send(Server.orders.remove_row(band_id, show_id, song_ids[0]))
  leader.send(Server.orders.add_song(band_id, show_id, song_ids[0], :after(break_id)))
}
