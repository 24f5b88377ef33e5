// Reads the screens of a drawn band, and compares them with what model_band.tests makes of it.
import test_tabs { BrowserTab, css }
import server/scenarios
import ../share/clock { as_clock }
import ./drawn_band { DrawnBand }
import ./main { play }
import ./model_band { sets_of }
import ./sample_band { break_details, night_owls }
import ./set_lists { Entry, SetList }

with scenarios, test_tabs

test "the set list names whoever causes each silence, and totals it" (seed: u64) {
  set_time_limit(5m)
  play(() => {
    (tab, list) = open_drawn_show(seed)
    songs = list.entries.filter(entry => not entry.is_break)
    expect tab.texts(css(".entry strong")) == list.entries.map(entry => entry.title)
    expect tab.texts(css(".gap .pause")) == songs[min(1, songs.size)..].map(pause_line)
    expect tab.texts(css(".set-heading")) == headings(list)

    figures = tab.texts(css(".stats dt + dd"))
    longest = list.entries.map(entry => entry.pause).max() else 0
    music = songs.sum(song => song.length.seconds)
    rest = list.entries.filter(entry => entry.is_break).sum(entry => entry.length.seconds)
    break_total: List<Int> = if rest > 0 { [rest] } else { [] }
    expect figures
      == ([list.silence, longest, music] + break_total + [list.running_time]).map(as_clock)

    ranked = list.players.sorted_by(player => -player.silence_caused)
    expect tab.texts(css(".waits strong")) == ranked.map(player => player.name)
    expect tab.texts(css(".waits b")) == ranked.map(player => as_clock(player.silence_caused))
    expect tab.texts(css(".waits small"))
      == ranked.map(player => player.change_count.with_noun("change", "changes"))
  })
}

test "each sheet marks each of its player's changes once, where it can begin" (seed: u64) {
  set_time_limit(5m)
  play(() => {
    (tab, list) = open_drawn_show(seed)
    tab.click("My sheet")
    for who, player in list.players {
      tab.click(css(".others a", text: player.name))
      expect tab.is_visible("{player.name}'s sheet")
      expect tab.count(css(".mark")) == player.change_count
      expect tab.texts(css(".summary b")) == first_setups(list, who)
      expect tab.texts(css(".line strong, .part, .mark b, .mark p")) == sheet(list, who)
    }
  })
}

// Returns Bo's tab, and what it should show.
fn open_drawn_show(seed: u64) -> (BrowserTab, SetList) {
  band = DrawnBand(night_owls(), seed)
  show = band.shows[each(0, 1)]
  (band.real.open(band.real.bo, "shows/{show.id}"), band.model.play_out(show.row_ids, show.breaks))
}

fn pause_line(entry: Entry) -> Text {
  waiting = "{as_clock(entry.pause)} silence, waiting for"
  match entry.cues.filter(cue => cue.causes_pause).map(cue => cue.player_name) {
    [] => "Straight in"
    [only] => "{waiting} {only}"
    [first, second] => "{waiting} {first} and {second}"
    else => "{waiting} Ann, Bo, and Cy"
  }
}

// The list cut at each break.
fn sets_in(list: SetList) -> List<List<Entry>> {
  breaks = Map.of(
    list.entries.filter(it => it.is_break),
    it => (copy it.id, break_details(it.title, "{it.length}")),
  )
  sets_of(list.entries.map(entry => entry.id), breaks)
    .map(ids => list.entries.filter(entry => ids.has(entry.id)))
}

fn headings(list: SetList) -> List<Text> {
  sets = sets_in(list)
  List.filled_by(if sets.size == 1 { 0 } else { sets.size }, at => {
    songs = sets[at]
    began = songs.first().map(song => song.start - song.pause) else 0
    ended = songs.last().map(song => song.start + song.length.seconds) else 0
    silence = as_clock(ended - began - songs.sum(song => song.length.seconds))
    "Set {at + 1} {songs.size.with_noun("song", "songs")} · {silence} of silence · lasts {as_clock(ended - began)}"
  })
}

// The setups that the player starts the show with, and then each set, if it has several.
fn first_setups(list: SetList, who: Size) -> List<Text> {
  sets = sets_in(list)
  ([copy list.entries] + (if sets.size > 1 { sets } else { [] })).filter_map(rows => {
    first_entered = try setups_used(rows, who).first()
    opener = rows.first_where(row => row.cues[who].part is not :sits_out) else never
    held = setups_used(list.entries.filter(row => row.start <= opener.start), who).last()
    held else first_entered
  })
}

fn setups_used(rows: [Entry], who: Size) -> List<Text> {
  rows.filter_map(row => if row.cues[who].part is :plays(setup) { some(setup.name) } else { none })
}

// A mark goes back above the songs that are sat out just before the one that it's for. If a break
// is the first of that time off, the mark goes under it.
fn sheet(list: SetList, who: Size) -> List<Text> {
  var lines = List<Text>(), sat_out = List<Text>(), free_since = 0
  for entry in list.entries {
    cue = entry.cues[who]
    if entry.is_break {
      edit shown = if entry.start == free_since and sat_out.is_empty() { lines } else { sat_out }
      shown += [copy entry.title, "Break for {entry.length}"]
      continue
    }

    if cue.part is :sits_out {
      sat_out += [entry.title, "Sit out for {entry.length}"]
      continue
    }

    if cue.change is some(change) {
      lead = if entry.start - entry.pause == free_since {
        ""
      } else {
        "Start now, for “{entry.title}”. "
      }

      outcome = if cue.causes_pause {
        "and the band waits {as_clock(entry.pause)} for you"
      } else {
        "with {as_clock(entry.start - free_since - change.seconds)} to spare"
      }

      lines.push("Change from {change.from.name} to {change.to.name}")
      lines.push("{lead}Takes {change.seconds} s, {outcome}.")
    }

    lines.append(replace(edit sat_out, []))
    lines.push(entry.title)
    lines.push(if cue.part is :plays(setup) { setup.name } else { "Not entered" })
    free_since = entry.start + entry.length.seconds
  }

  lines + sat_out
}
