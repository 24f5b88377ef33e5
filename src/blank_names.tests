// Sends every request that names something, as a caller who skips the form could.
import calls { Edit }
import server/scenarios { Reply, anonymous }
import ./account { signed_in }
import ./bands
import ./breaks
import ./main { play }
import ./people
import ./sample_band { break_details, show_details, song_details }
import ./sample_show { SampleShow, with_interval }
import ./setups { SetupDetails }
import ./shows { ShowDetails }
import ./songs

with scenarios

fn name_everything(show: SampleShow, name: Str) -> List<Reply> {
  (ann, band_id, dusk) = (copy show.band.ann, copy show.band.id, show.band.song("Dusk"))
  details = ann.send(Server.shows.one(band_id, show.id))
  piano = copy ann.send(Server.setups.mine(band_id))[0]

  // The added song and setup take the name, so the edited ones have it twice over.
  retitled = Edit.of(dusk.details, song_details(name.repeat(2), "3:00"))
  renamed = Edit.of(piano.details, SetupDetails { ..piano.details, name: name.repeat(2) })
  [
    anonymous().post_call(Server.account.join(name, "di@example.com", "a-password", none)),
    signed_in("admin").post_call(Server.people.invite(name, "ed@example.com", :member)),
    ann.post_call(Server.account.rename(Edit.of("Ann", name))),
    ann.post_call(Server.bands.start(name)),
    ann.post_call(Server.bands.rename(band_id, Edit.of("Night Owls", name))),
    ann.post_call(Server.shows.add(band_id, none, show_details(name))),
    ann.post_call(Server.shows.update(band_id, show.id, Edit.of(details, ShowDetails {
      ..details,
      name,
    }))),
    ann.post_call(Server.songs.add(band_id, song_details(name, "3:00"))),
    ann.post_call(Server.songs.update(band_id, dusk.id, retitled)),
    ann.post_call(Server.setups.update(band_id, piano.id, renamed)),
    ann.post_call(Server.setups.add(band_id, name, 5)),
    ann.post_call(show.editing_break(name, "5:00")),
    ann.post_call(Server.breaks.add(show.id, band_id, dusk.id, break_details(name, "5:00"))),
  ]
}

table Unseen  | text: Str {
  space       | " "
  wide_space  | "\u{3000}"
  zero_width  | "\u{200b}"
  soft_hyphen | "\u{ad}"
  mark        | "\u{200e}"
  override    | "\u{202e}"
  filler      | "\u{3164}"
  selector    | "\u{fe0f}"
  tag         | "\u{e0041}"
}

type Padding = List<Unseen> where it.size <= 10

test "a new name is refused as blank just if none of it can be seen" (padding: Padding) {
  set_time_limit(2m)
  play(() => {
    show = with_interval()
    name = padding.map(it => Text(it.text)).join("")

    // The types of names already refuse these, so a test can't make such a call.
    unseen = if name.is_blank() { name + "\u{61c}" } else { name }
    for reply in name_everything(show, unseen) { expect reply.contains("Enter a name of up to") }
    expect show.initials() == "ABICDE"
    expect name_everything(show, "{unseen}x").filter(reply => reply.status() != 200) == []
  })
}
