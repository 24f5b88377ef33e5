// sample_show.tests shows how the pauses were worked out.
import server/scenarios
import ./main { play }
import ./sample_band { show_details }
import ./sample_show { SampleShow, the_cellar, with_interval }
import ./shows

with scenarios

fn pauses(show: SampleShow) -> List<Int> { show.set_list().entries.map(entry => entry.pause) }

test "a break is time off for everyone, and counts toward the running time" {
  play(() => {
    show = with_interval()
    list = show.set_list()
    expect show.initials() == "ABICDE" and pauses(show) == [0, 40, 0, 0, 8, 40]
    expect list.entries[3].start == 14 * 60 + 30
    expect (list.silence, list.running_time) == (88, 25 * 60 + 8)
    expect list.players.map(player => player.silence_caused) == [8, 88, 0]
    expect list.players.all(player => player.missing_count == 0)
  })
}

test "what a short break leaves of a change is a silence, and the suggestion is outdated" {
  play(() => {
    show = with_interval()
    (ann, late) = (copy show.band.ann, show.accepting())
    _ = ann.send(show.editing_break("Interval", "0:15"))
    expect pauses(show) == [0, 40, 0, 15, 8, 40]
    expect show.set_list().entries[3].cues.map(cue => cue.causes_pause) == [false, false, true]
    expect ann.send(late) fails e and e.message.contains("changed since that was suggested")

    _ = ann.send(show.adding_break("Bramble", "Toast", "0:10"))
    expect show.initials() == "ABTICDE" and pauses(show) == [0, 40, 0, 0, 5, 8, 40]
  })
}

test "a reordering is refused once a break has been moved, added, removed or replaced" {
  play(() => {
    show = with_interval()
    (ann, late) = (copy show.band.ann, each(show.moving(5, 4), show.undoing(), show.accepting()))
    change = each("moved", "added", "removed", "replaced")
    if change == "moved" { ann.send(show.moving(2, 3)) }
    if change is "removed" | "replaced" { ann.send(show.removing(2)) }
    if change is "added" | "replaced" { _ = ann.send(show.adding_break("Bramble", "Tea", "10:00")) }

    before = show.initials()
    expect ann.send(late) fails e and e.message.contains("changed since")
    expect show.initials() == before
  })
}

test "editing a break doesn't outdate the list, or change what Undo does" {
  play(() => {
    show = with_interval()
    (ann, move, undo) = (copy show.band.ann, show.moving(5, 4), show.undoing())
    _ = ann.send(show.editing_break("Raffle", "5:00"))
    if each(true, false) {
      ann.send(move)
      expect show.initials() == "ABRCED"
    } else {
      ann.send(undo)
      expect show.initials() == "ABCDE"
      ann.send(show.undoing())
      expect show.initials() == "ABRCDE" and show.set_list().running_time == 20 * 60 + 8
    }
  })
}

test "a break follows its song to where it's saved, and is refused if that has gone" {
  play(() => {
    show = the_cellar()
    (ann, late) = (copy show.band.ann, show.adding_break("Bramble", "Interval", "10:00"))
    ann.send(show.moving(1, 4))
    id = ann.send(late)
    expect show.initials() == "ACDEBI"

    ann.send(show.removing(4))
    after_break =
      Server.breaks.add(show.band.id, show.id, id, sample_band.break_details("Tea", "1:00"))
    expect ann.send(each(late, after_break)) fails e
      and e.message.contains("no longer on the set list")
    expect show.initials() == "ACDEI"
  })
}

test "an edit of a break is refused once it has been removed, or edited elsewhere" {
  play(() => {
    show = with_interval()
    (ann, late) = (copy show.band.ann, show.editing_break("Tea", "1:00"))
    _ = ann.send(show.editing_break("Raffle", "9:00"))
    expect ann.send(late) fails e and e.code == "changed_elsewhere"

    current = show.editing_break("Tea", "1:00")
    ann.send(show.removing(2))
    expect ann.send(current) fails e and e.message == "That break is no longer on the set list."
    ann.send(show.undoing())
    expect show.initials() == "ABRCDE"
  })
}

test "a copy of a show gets its own breaks" {
  play(() => {
    show = with_interval()
    (ann, band_id) = (copy show.band.ann, copy show.band.id)
    id = ann.send(Server.shows.add(band_id, show.id, show_details("The Attic")))
    second = SampleShow { ..show, id }
    _ = ann.send(second.editing_break("Interval", "5:00"))
    expect second.set_list().running_time == 20 * 60 + 8
    expect show.set_list().running_time == 25 * 60 + 8
  })
}

test "a show takes five breaks besides its 60 songs" {
  play(() => {
    show = with_interval()
    (ann, another) = (copy show.band.ann, show.adding_break("Anchor", "Tea", "59:59"))
    for _ in 2..=5 { _ = ann.send(another) }
    expect ann.send(another) fails e and e.message == "A show can have up to 5 breaks."
    for number in 6..=60 { show.add_new_song("Song {number}") }
    expect show.add_new_song("Encore") fails e and e.message.contains("up to 60 songs")

    // One that's only kept for Undo doesn't count.
    ann.send(show.removing(1))
    _ = ann.send(another)
    expect show.row_ids().size == 65
  })
}

test "the server refuses a name or a length that the form wouldn't send" {
  play(() => {
    show = the_cellar()
    (name, length, status) = each(
      (Text("Tea"), "0:00", 400),
      (Text("Tea"), "60:00", 400),
      (Text(" "), "1:00", 400),
      ("É".repeat(31), "1:00", 400),
      ("É".repeat(30), "59:59", 200),
    )
    ids =
      "\"show_id\":\"{show.id}\",\"band_id\":\"{show.band.id}\",\"song_id\":\"{show.row_ids()[0]}\""
    body = "\{{ids},\"details\":\{\"name\":\"{name}\",\"length\":\"{length}\"}}"
    ann = show.band.ann.with_header("idempotency-key", "first-break")
    expect ann.post("/_calls/breaks/add", body).status() == status
    expect show.row_ids().size == (if status == 200 { 6 } else { 5 })
  })
}

test "only the leader adds, edits, moves or removes a break" {
  play(() => {
    show = with_interval()
    bo = copy show.band.bo
    for reply in [
      bo.post_call(show.adding_break("Dusk", "Tea", "1:00")),
      bo.post_call(show.editing_break("Tea", "1:00")),
      bo.post_call(show.moving(2, 3)),
      bo.post_call(show.removing(2)),
    ] {
      expect reply.status() == 403 and reply.contains("Only the bandleader can do that.")
    }

    expect show.initials() == "ABICDE"
  })
}
