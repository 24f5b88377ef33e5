// What outsiders can learn of a band. Most of these tests change a secret in one of two worlds, and
// fail if anything that an outsider is sent then differs, even a refusal.
import calls { Edit, Seen }
import server/scenarios { Reply, TestClient, anonymous }
import server/two_worlds
import ../share/moves { Move }
import ./account { joined, signed_in }
import ./main { play }
import ./bands
import ./breaks
import ./orders
import ./overviews
import ./parts
import ./players
import ./sample_band { break_details, show_details, song_details }
import ./sample_show { SampleShow, the_cellar }
import ./setups
import ./shows
import ./songs
import ./suggestions
import ./set_lists

with scenarios

test "a stranger gets nothing from a band, and nor does the site's admin" {
  play(() => {
    show = the_cellar()
    (id, outsider) =
      (copy show.band.id, if each(true, false) { joined("Mal") } else { signed_in("admin") })
    for reply in [
      outsider.post_call(Server.set_lists.of_show(id, show.id)),
      outsider.post_call(Server.suggestions.for_show(id, show.id)),
      outsider.post_call(Server.overviews.of_parts(id)),
      outsider.post_call(Server.overviews.of_shows(id)),
      outsider.post_call(Server.players.list(id)),
      outsider.post_call(Server.players.invitation_code(id)),
      outsider.post_call(Server.songs.list(id)),
      outsider.post_call(Server.parts.fill_in(id, show.row_ids(), :sits_out)),
      outsider.post_call(show.moving(0, 1)),
    ] {
      expect reply.status() == 404 and reply.contains("You aren't in that band")
    }
  })
}

test "nothing that a stranger calls tells them what a band plays" {
  set_time_limit(5m)
  two_worlds.run(play, worlds => {
    (ann, mal) = (joined("Ann"), joined("Mal"))
    band_id = ann.send(Server.bands.start("Night Owls"))
    (anchor, zephyr) = (song_details("Anchor", "3:00"), song_details("Zephyr", "4:10"))
    _ = worlds.secretly_either(
      owner: ann,
      outsiders: [copy mal, anonymous()],
      () => ann.post_call(Server.songs.add(band_id, anchor)),
      () => ann.post_call(Server.songs.add(band_id, zephyr)),
    )

    // A right guess mustn't be refused in other words than a wrong one.
    guess = songs.ListedSong { id: ann.send(Server.songs.list(band_id))[0].id, details: anchor }
    _ = mal.post_call(Server.songs.add(band_id, anchor))
    _ = mal.post_call(Server.songs.update(band_id, guess.id, Edit.of(anchor, anchor)))
    _ = mal.post_call(Server.songs.delete(band_id, Seen.of(guess)))
  })
}

// ## Everything that a band keeps to itself

// What the band had before the secret, and so still has in just one of the worlds.
data Known {
  show: SampleShow,
  row_ids: List<Text>,
  band: bands.ListedBand,
  details: shows.ShowDetails,
  song: songs.ListedSong,
  setup: setups.ListedSetup,
  suggestion: suggestions.Suggestion,
  bo_id: Text,
  break_id: Text,
}

fn Known.of(show: SampleShow) -> Known {
  (ann, id) = (copy show.band.ann, copy show.band.id)
  break_id = ann.send(show.adding_break("Ember", "Encore", "2:00"))
  Known {
    show,
    row_ids: show.row_ids(),
    band: ann.send(Server.bands.one(id)),
    details: ann.send(Server.shows.one(id, show.id)),
    song: show.band.song("Anchor"),
    setup: ann.send(Server.setups.mine(id))[0],
    suggestion: ann.send(Server.suggestions.for_show(id, show.id)).suggestion else never,
    bo_id: show.band.player_id("Bo"),
    break_id,
  }
}

// These share a pair of worlds, since each pair takes about a hundred runs.
fn Known.change_secrets(self, leaver: TestClient) -> Reply {
  (ann, id) = (copy @show.band.ann, copy @band.id)
  slower = Edit.of(@setup.details, setups.SetupDetails { name: "Harp", seconds: 300 })
  retitled = Edit.of(@song.details, song_details("Zephyr", "4:10"))
  postponed = Edit.of(@details, show_details("The Attic", "2027-04-01"))
  _ = ann.send(Server.setups.update(id, @setup.id, slower))
  _ = ann.send(Server.songs.update(id, @song.id, retitled))
  _ = ann.send(Server.shows.update(id, @show.id, postponed))
  _ = ann.send(@show.editing_break("Raffle", "9:00"))
  ann.send(Server.parts.set(@song.id, id, :sits_out))
  ann.send(@show.moving(0, 4))
  ann.send(Server.suggestions.keep_end(id, @show.id, :opener, true))

  // A count can leak too, so each table gets another row.
  _ = ann.send(Server.setups.add(id, "Kazoo", 1))
  _ = ann.send(Server.shows.add(id, @show.id, show_details("The Barn")))
  @show.add_new_song("Fable")
  ann.send(Server.parts.fill_in(id, @show.row_ids(), :sits_out))
  _ = ann.send(@show.adding_break("Dusk", "Tea", "5:00"))
  leaver.post_call(Server.players.leave(id))
}

// A right guess mustn't be refused in other words than a wrong one. two_worlds can't make these
// calls up, since several of their arguments have to agree.
fn Known.guess(self, outsider: TestClient, band_id: Text) {
  (seen, show_id) = (Seen.of(@row_ids), copy @show.id)
  for call in [
    Server.orders.move_row(band_id, show_id, seen, Move { from: 0, to: 1 }),
    Server.orders.undo(band_id, show_id, seen, @row_ids[..4]),
    Server.orders.swap_song(band_id, show_id, seen, @row_ids[0], @row_ids[1]),
    Server.suggestions.accept(band_id, show_id, Seen.of(@suggestion)),
    Server.parts.set(@song.id, band_id, :plays(@setup.id)),
    Server.setups.delete(band_id, @setup.id, Seen.of(@setup.details.name)),
    Server.songs.delete(band_id, Seen.of(@song)),
    Server.shows.delete(band_id, show_id, Seen.of(@details)),
    Server.players.hand_over(band_id, @bo_id),
    Server.bands.delete(Seen.of(@band)),
  ] {
    expect outsider.send(call) fails _
  }

  expect outsider.send(Server.set_lists.of_show(band_id, show_id)) fails _
  expect outsider.send(Server.shows.one(band_id, show_id)) fails _
  expect outsider.send(Server.suggestions.for_show(band_id, show_id)) fails _

  (song, setup, encore) = (copy @song.details, copy @setup.details, break_details("Encore", "2:00"))
  _ = outsider.post_call(Server.parts.fill_in(band_id, @row_ids, :sits_out))
  _ = outsider.post_call(Server.songs.add(band_id, song))
  _ = outsider.post_call(Server.songs.update(band_id, @song.id, Edit.of(song, song)))
  _ = outsider.post_call(Server.setups.update(band_id, @setup.id, Edit.of(setup, setup)))
  _ = outsider.post_call(Server.breaks.add(band_id, show_id, @song.id, encore))
  _ = outsider.post_call(Server.breaks.update(band_id, show_id, @break_id, Edit.of(encore, encore)))
  _ = outsider.post_call(Server.shows.add(band_id, show_id, @details))
  _ = outsider.post_call(Server.shows.update(band_id, show_id, Edit.of(@details, @details)))
  _ = outsider.post_call(Server.bands.rename(@band.id, Edit.of(@band.name, @band.name)))
}

test "a stranger, an admin or a removed player can't tell what a band has changed" {
  set_time_limit(10m)
  two_worlds.run(play, worlds => {
    (show, di, mal) = (the_cellar(), joined("Di"), joined("Mal"))
    (band, magpies) = (copy show.band, mal.send(Server.bands.start("Magpies")))
    old_code = band.code()
    band.admit(di)
    band.ann.send(Server.players.remove(band.id, band.player_id("Cy")))
    known = Known.of(show)

    // Outsiders try whatever the owner is shown. Bo isn't shown the link, so they only have the old
    // one.
    outsiders = [copy mal, signed_in("admin"), copy band.cy, anonymous()]
    _ = worlds.secretly(owner: band.bo, outsiders: outsiders, () => {
      _ = band.ann.send(Server.bands.rename(band.id, Edit.of("Night Owls", "Early Birds")))
      known.change_secrets(di)
    })

    for outsider in outsiders {
      known.guess(outsider, band.id)
      expect outsider.send(Server.players.welcome(band.id, old_code)) fails _
    }

    known.guess(mal, magpies)  // Mal tries the Owls' ids in a band of their own.
  })
}

test "a link tells someone who hasn't joined no more than its two names" {
  set_time_limit(10m)
  two_worlds.run(
    play,
    worlds => {
      (show, di, mal) = (the_cellar(), joined("Di"), joined("Mal"))
      show.band.admit(di)
      known = Known.of(show)
      _ = worlds.secretly(
        owner: show.band.ann,
        outsiders: [copy mal],
        () => known.change_secrets(di),
      )
      _ = mal.send(Server.players.welcome(show.band.id, show.band.code()))
      known.guess(mal, show.band.id)
    },
    except: ["POST /_calls/players/join"],
  )
}
