// What happens when several people act at once, or the server crashes.
import calls
import tasks
import server/scenarios { kill, start }
import ./main { play }
import ./sample_show { the_cellar, with_interval }
import ./parts

with scenarios

test "of three moves made at once from the same list, exactly one is saved" {
  set_time_limit(2m)
  play(() => {
    show = the_cellar()
    moves = [show.moving(0, 4), show.moving(3, 1), show.moving(2, 0)]
    replies =
      simulate(only: [], () => tasks.map_index(moves.size, i => show.band.ann.post_call(moves[i])))
    expect replies.count(reply => reply.status() == 200) == 1
    winner = replies.find_where(reply => reply.status() == 200) else never
    expect show.initials() == ["BCDEA", "ADBCE", "CABDE"][winner]
  })
}

test "of a move, an Undo and a suggestion taken at once, exactly one is saved" {
  set_time_limit(2m)
  play(() => {
    show = the_cellar()
    (ann, sent) = (copy show.band.ann, [show.moving(2, 0), show.undoing(), show.accepting()])

    // A simulation this long tries few orders, so each call has a turn at starting first.
    first = each(0..3)
    replies =
      simulate(only: [], () => tasks.map_index(3, i => ann.post_call(sent[(first + i) % 3])))
    expect replies.count(reply => reply.contains("changed since")) == 2
    winner = replies.find_where(reply => reply.status() == 200) else never
    expect show.initials() == ["CABDE", "ABCD", "BCDEA"][(first + winner) % 3]
  })
}

test "of a break and a song that are dragged at once, exactly one is moved" {
  set_time_limit(2m)
  play(() => {
    show = with_interval()
    moves = [show.moving(2, 3), show.moving(5, 0)]
    replies = simulate(only: [], () => tasks.map_index(2, i => show.band.ann.post_call(moves[i])))
    expect replies.count(reply => reply.status() == 200) == 1
    expect show.initials() == (if replies[0].status() == 200 { "ABCIDE" } else { "EABICD" })
  })
}

test "of two swaps made at once for the same song, one is saved and the other refused" {
  set_time_limit(2m)
  play(() => {
    show = the_cellar()
    show.learn_fable()
    swaps = [show.swapping("Anchor", "Fable"), show.swapping("Dusk", "Fable")]
    replies = simulate(only: [], () => tasks.map_index(2, i => show.band.ann.post_call(swaps[i])))
    expect replies.count(reply => reply.contains("changed since")) == 1
    expect show.initials() == (if replies[0].status() == 200 { "FBCDE" } else { "ABCFE" })
  })
}

test "a song that's swapped in as it's deleted doesn't stay on the list" {
  set_time_limit(2m)
  play(() => {
    show = the_cellar()
    show.learn_fable()
    deleting = show.band.deleting_song("Fable")
    sent = [show.swapping("Dusk", "Fable"), deleting]
    replies = simulate(only: [], () => tasks.map_index(2, i => show.band.ann.post_call(sent[i])))
    is_refused = replies[0].contains("you chose has been deleted")
    expect show.initials() == (if is_refused { "ABCDE" } else { "ABCE" })
  })
}

test "of two breaks that are added at once, only one can be the fifth" {
  set_time_limit(2m)
  play(() => {
    show = with_interval()
    (ann, adding) = (copy show.band.ann, show.adding_break("Dusk", "Tea", "1:00"))
    for _ in 2..=4 { _ = ann.send(adding) }
    replies = simulate(only: [], () => tasks.map_index(2, _ => ann.post_call(adding)))
    expect replies.count(reply => reply.contains("up to 5 breaks")) == 1
    expect show.initials() == "ABICDTTTTE"
  })
}

test "two players edit their parts while the leader moves that song, and nothing is lost" {
  set_time_limit(2m)
  play(() => {
    show = the_cellar()
    band = show.band
    sitting_out = Server.parts.set(show.row_ids()[0], band.id, :sits_out)
    (people, sent) = (
      [copy band.ann, copy band.bo, copy band.cy],
      [show.moving(0, 4), copy sitting_out, sitting_out],
    )
    _ = simulate(only: [], () => tasks.map_index(3, i => people[i].post_call(sent[i])))
    expect show.initials() == "BCDEA"
    expect show.set_list().entries[4].cues.map(cue => cue.part is :sits_out) == [false, true, true]
  })
}

test "a move is saved once, even if the server crashes or its disk fails" {
  set_time_limit(5m)
  play(() => {
    show = the_cellar()
    (ann, move) = (show.band.ann.with_header("idempotency-key", "first-move"), show.moving(0, 2))
    _ = simulate(() => ann.post_call(move))
    ann.send(move)
    expect show.initials() == "BCADE"
  })
}

test "after a restart the set list is the same, and an outdated move is still refused" {
  play(() => {
    show = the_cellar()
    late = show.moving(0, 1)
    show.band.ann.send(show.moving(4, 0))
    before = show.set_list()
    kill()
    start([])
    expect show.band.ann.send(late) fails e and e.code == "changed_elsewhere"
    expect show.set_list() == before
  })
}

test "after a restart, Undo still takes back a swap" {
  play(() => {
    show = the_cellar()
    show.learn_fable()
    show.band.ann.send(show.swapping("Dusk", "Fable"))
    kill()
    start([])
    expect show.initials() == "ABCFE"
    show.band.ann.send(show.undoing())
    expect show.initials() == "ABCDE"
  })
}

test "after a restart, Undo still brings back a removed break" {
  play(() => {
    show = with_interval()
    before = show.set_list().entries
    show.band.ann.send(show.removing(2))
    kill()
    start([])
    show.band.ann.send(show.undoing())
    expect show.set_list().entries == before
  })
}
