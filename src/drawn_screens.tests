// Reads the screens of a drawn band, and compares them with what model_band.tests makes of it.
import test_tabs { BrowserTab, css }
import server/scenarios
import ../share/clock { as_clock }
import ./drawn_band { DrawnBand }
import ./main { play }
import ./sample_band { night_owls }
import ./set_lists { Entry, SetList }

with scenarios, test_tabs

test "the set list names whoever causes each silence, and totals it" (seed: u64) {
  set_time_limit(5m)
  play(() => {
    (tab, list) = open_drawn_show(seed)
    expect tab.texts(css(".song strong")) == list.entries.map(entry => entry.title)
    expect tab.texts(css(".gap .pause"))
      == list.entries[min(1, list.entries.size)..].map(pause_line)

    figures = tab.texts(css(".stats dt + dd"))
    longest = list.entries.map(entry => entry.pause).max() else 0
    music = list.entries.sum(entry => entry.length.seconds)
    expect figures == [list.silence, longest, music, list.running_time].map(as_clock)

    ranked = list.players.sorted_by(player => -player.silence_caused)
    expect tab.texts(css(".waits strong")) == ranked.map(player => player.name)
    expect tab.texts(css(".waits b")) == ranked.map(player => as_clock(player.silence_caused))
    expect tab.texts(css(".waits small"))
      == ranked.map(player => player.change_count.with_noun("change", "changes"))
  })
}

test "each sheet marks each of its player's changes once, where it can begin" (seed: u64) {
  set_time_limit(5m)
  play(() => {
    (tab, list) = open_drawn_show(seed)
    tab.click("My sheet")
    for who, player in list.players {
      tab.click(css(".others a", text: player.name))
      expect tab.is_visible("{player.name}'s sheet")
      expect tab.count(css(".mark")) == player.change_count
      expect tab.texts(css(".summary b, .line strong, .part, .mark b, .mark p")) == sheet(list, who)
    }
  })
}

// Returns Bo's tab, and what it should show.
fn open_drawn_show(seed: u64) -> (BrowserTab, SetList) {
  band = DrawnBand(night_owls(), seed)
  show = band.shows[0]
  (band.real.open(band.real.bo, "shows/{show.id}"), band.model.play_out(show.row_ids, show.breaks))
}

fn pause_line(entry: Entry) -> Text {
  waiting = "{as_clock(entry.pause)} silence, waiting for"
  match entry.cues.filter(cue => cue.causes_pause).map(cue => cue.player_name) {
    [] => "Straight in"
    [only] => "{waiting} {only}"
    [first, second] => "{waiting} {first} and {second}"
    else => "{waiting} Ann, Bo, and Cy"
  }
}

// A mark goes back above the songs that are sat out just before the one that it's for.
fn sheet(list: SetList, who: Size) -> List<Text> {
  var first_setup = List<Text>(), lines = List<Text>(), sat_out = List<Text>(), free_since = 0
  for entry in list.entries {
    cue = entry.cues[who]
    if cue.part is :sits_out {
      sat_out += [entry.title, "Sit out for {entry.length}"]
      continue
    }

    if cue.change is some(change) {
      lead = if sat_out.is_empty() { "" } else { "Start now, for “{entry.title}”. " }
      outcome = if cue.causes_pause {
        "and the band waits {as_clock(entry.pause)} for you"
      } else {
        "with {as_clock(entry.start - free_since - change.seconds)} to spare"
      }

      lines.push("Change from {change.from.name} to {change.to.name}")
      lines.push("{lead}Takes {change.seconds} s, {outcome}.")
    }

    if cue.part is :plays(setup) and first_setup.is_empty() { first_setup.push(setup.name) }
    lines.append(replace(edit sat_out, []))
    lines.push(entry.title)
    lines.push(if cue.part is :plays(setup) { setup.name } else { "Not entered" })
    free_since = entry.start + entry.length.seconds
  }

  first_setup + lines + sat_out
}
