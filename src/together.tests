// What happens between people: several acting at once, a stranger, and a server that crashes.
import calls { Seen }
import tasks
import server/scenarios { anonymous, kill, start }
import server/two_worlds
import ./account { joined, signed_in }
import ./main { play }
import ./sample_band { song_details }
import ./sample_show { the_cellar, with_interval }
import ./parts
import ./set_lists
import ./suggestions
import ./overviews
import ./players
import ./songs
import ./bands

with scenarios

test "of three moves made at once from the same list, exactly one is saved" {
  set_time_limit(2m)
  play(() => {
    show = the_cellar()
    moves = [show.moving(0, 4), show.moving(3, 1), show.moving(2, 0)]
    replies =
      simulate(only: [], () => tasks.map_index(moves.size, i => show.band.ann.post_call(moves[i])))
    expect replies.count(reply => reply.status() == 200) == 1
    winner = replies.find_where(reply => reply.status() == 200) else never
    expect show.initials() == ["BCDEA", "ADBCE", "CABDE"][winner]
  })
}

test "of a move, an Undo and a suggestion taken at once, exactly one is saved" {
  set_time_limit(2m)
  play(() => {
    show = the_cellar()
    (ann, sent) = (copy show.band.ann, [show.moving(2, 0), show.undoing(), show.accepting()])

    // A simulation this long tries few orders, so each call has a turn at starting first.
    first = each(0..3)
    replies =
      simulate(only: [], () => tasks.map_index(3, i => ann.post_call(sent[(first + i) % 3])))
    expect replies.count(reply => reply.contains("changed since")) == 2
    winner = replies.find_where(reply => reply.status() == 200) else never
    expect show.initials() == ["CABDE", "ABCD", "BCDEA"][(first + winner) % 3]
  })
}

test "of a break and a song that are dragged at once, exactly one is moved" {
  set_time_limit(2m)
  play(() => {
    show = with_interval()
    moves = [show.moving(2, 3), show.moving(5, 0)]
    replies = simulate(only: [], () => tasks.map_index(2, i => show.band.ann.post_call(moves[i])))
    expect replies.count(reply => reply.status() == 200) == 1
    expect show.initials() == (if replies[0].status() == 200 { "ABCIDE" } else { "EABICD" })
  })
}

test "of two swaps made at once for the same song, one is saved and the other refused" {
  set_time_limit(2m)
  play(() => {
    show = the_cellar()
    show.learn_fable()
    swaps = [show.swapping("Anchor", "Fable"), show.swapping("Dusk", "Fable")]
    replies = simulate(only: [], () => tasks.map_index(2, i => show.band.ann.post_call(swaps[i])))
    expect replies.count(reply => reply.contains("changed since")) == 1
    expect show.initials() == (if replies[0].status() == 200 { "FBCDE" } else { "ABCFE" })
  })
}

test "a song that's swapped in as it's deleted doesn't stay on the list" {
  set_time_limit(2m)
  play(() => {
    show = the_cellar()
    show.learn_fable()
    deleting = show.band.deleting_song("Fable")
    sent = [show.swapping("Dusk", "Fable"), deleting]
    replies = simulate(only: [], () => tasks.map_index(2, i => show.band.ann.post_call(sent[i])))
    is_refused = replies[0].contains("you chose has been deleted")
    expect show.initials() == (if is_refused { "ABCDE" } else { "ABCE" })
  })
}

test "of two breaks that are added at once, only one can be the fifth" {
  set_time_limit(2m)
  play(() => {
    show = with_interval()
    (ann, adding) = (copy show.band.ann, show.adding_break("Dusk", "Tea", "1:00"))
    for _ in 2..=4 { _ = ann.send(adding) }
    replies = simulate(only: [], () => tasks.map_index(2, _ => ann.post_call(adding)))
    expect replies.count(reply => reply.contains("up to 5 breaks")) == 1
    expect show.initials() == "ABICDTTTTE"
  })
}

test "two players edit their parts while the leader moves that song, and nothing is lost" {
  set_time_limit(2m)
  play(() => {
    show = the_cellar()
    band = show.band
    sitting_out = Server.parts.set(show.row_ids()[0], band.id, :sits_out)
    (people, sent) = (
      [copy band.ann, copy band.bo, copy band.cy],
      [show.moving(0, 4), copy sitting_out, sitting_out],
    )
    _ = simulate(only: [], () => tasks.map_index(3, i => people[i].post_call(sent[i])))
    expect show.initials() == "BCDEA"
    expect show.set_list().entries[4].cues.map(cue => cue.part is :sits_out) == [false, true, true]
  })
}

test "a move is saved once, even if the server crashes or its disk fails" {
  set_time_limit(5m)
  play(() => {
    show = the_cellar()
    (ann, move) = (show.band.ann.with_header("idempotency-key", "first-move"), show.moving(0, 2))
    _ = simulate(() => ann.post_call(move))
    ann.send(move)
    expect show.initials() == "BCADE"
  })
}

test "after a restart the set list is the same, and an outdated move is still refused" {
  play(() => {
    show = the_cellar()
    late = show.moving(0, 1)
    show.band.ann.send(show.moving(4, 0))
    before = show.set_list()
    kill()
    start([])
    expect show.band.ann.send(late) fails e and e.code == "changed_elsewhere"
    expect show.set_list() == before
  })
}

test "after a restart, Undo still takes back a swap" {
  play(() => {
    show = the_cellar()
    show.learn_fable()
    show.band.ann.send(show.swapping("Dusk", "Fable"))
    kill()
    start([])
    expect show.initials() == "ABCFE"
    show.band.ann.send(show.undoing())
    expect show.initials() == "ABCDE"
  })
}

test "after a restart, Undo still brings back a removed break" {
  play(() => {
    show = with_interval()
    before = show.set_list().entries
    show.band.ann.send(show.removing(2))
    kill()
    start([])
    show.band.ann.send(show.undoing())
    expect show.set_list().entries == before
  })
}

test "a stranger gets nothing from a band, and nor does the site's admin" {
  play(() => {
    show = the_cellar()
    (id, outsider) =
      (copy show.band.id, if each(true, false) { joined("Mal") } else { signed_in("admin") })
    for reply in [
      outsider.post_call(Server.set_lists.of_show(id, show.id)),
      outsider.post_call(Server.suggestions.for_show(id, show.id)),
      outsider.post_call(Server.overviews.of_parts(id)),
      outsider.post_call(Server.overviews.of_shows(id)),
      outsider.post_call(Server.players.list(id)),
      outsider.post_call(Server.players.invitation_code(id)),
      outsider.post_call(Server.songs.list(id)),
      outsider.post_call(Server.parts.fill_in(id, show.row_ids(), :sits_out)),
      outsider.post_call(show.moving(0, 1)),
    ] {
      expect reply.status() == 404 and reply.contains("You aren't in that band")
    }
  })
}

test "nothing that a stranger calls tells them what a band plays" {
  set_time_limit(5m)
  two_worlds.run(play, worlds => {
    (ann, mal) = (joined("Ann"), joined("Mal"))
    band_id = ann.send(Server.bands.start("Night Owls"))
    (anchor, zephyr) = (song_details("Anchor", "3:00"), song_details("Zephyr", "4:10"))
    _ = worlds.secretly_either(
      owner: ann,
      outsiders: [copy mal, anonymous()],
      () => ann.post_call(Server.songs.add(band_id, anchor)),
      () => ann.post_call(Server.songs.add(band_id, zephyr)),
    )

    // A right guess mustn't be refused in other words than a wrong one.
    guess = songs.ListedSong { id: ann.send(Server.songs.list(band_id))[0].id, details: anchor }
    _ = mal.post_call(Server.songs.add(band_id, anchor))
    _ = mal.post_call(Server.songs.update(band_id, guess.id, calls.Edit.of(anchor, anchor)))
    _ = mal.post_call(Server.songs.delete(band_id, Seen.of(guess)))
  })
}
