// Compares what the server says of a drawn band with what model_band.tests makes of it.
import server/scenarios
import ./drawn_band { DrawnBand }
import ./drawn_edits { Step, take_step }
import ./main { play }
import ./overviews { PlayerParts, Stretch }
import ./sample_band { SampleBand, night_owls }
import ./set_lists
import ./bands
import ./suggestions

with scenarios

fn expect_agreement(band: DrawnBand, viewer: Str) {
  (client, band_id) = (band.client(viewer), copy band.real.id)
  listed = client.send(Server.overviews.of_shows(band_id))
  expect listed.map(show => show.id) == band.shows.map(show => show.id)
  for number, show in band.shows {
    undo_to = if band.undone(show) == show.row_ids { none } else { some(band.undone(show)) }
    list = band.model.play_out(show.row_ids, show.breaks, viewer, undo_to)
    expect client.send(Server.set_lists.of_show(band_id, show.id)) == list
    expect client.send(Server.suggestions.for_show(band_id, show.id)).suggestion
      == band.model.best_move(show.row_ids, show.breaks, show.kept)
    expect listed[number].lacks_parts == list.players.any(player => player.missing_count > 0)
    expect listed[number].stretches == list.entries.map(entry => Stretch {
      pause: entry.pause,
      seconds: entry.length.seconds,
      is_break: entry.is_break,
    })
  }

  everyone = band.model.present().map(player => PlayerParts {
    id: player.id,
    name: player.name,
    parts: Map.of(band.model.songs.keys(), id => (copy id, player.shown_part(id))),
  })

  expect client.send(Server.overviews.of_parts(band_id)) == everyone
}

test "two bands of the same people each get their own pauses, causes and totals" (seed: u64) {
  set_time_limit(5m)
  play(() => {
    owls = night_owls()
    larks = SampleBand { ..owls, id: owls.ann.send(Server.bands.start("Larks")) }
    larks.admit(owls.bo)
    larks.admit(owls.cy)
    (first, second) = (DrawnBand(owls, seed), DrawnBand(larks, ~seed))
    expect_agreement(first, "Ann")
    expect_agreement(second, "Cy")
  })
}

type Steps = List<Step> where it.size <= 12

test "the figures and the suggestion follow every kind of edit" (seed: u64, steps: Steps) {
  set_time_limit(5m)
  play(() => {
    var band = DrawnBand(night_owls(), seed)
    for step in steps {
      take_step(edit band, step)
      expect_agreement(band, "Ann")
    }
  })
}
