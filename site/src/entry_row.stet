// One row of a set list. A song has the silence before it and the changes that are made for it, and
// a break has the heading of the set that it begins.
import icons { Icon }
import locale
import ../../share/adding { ChosenSet }
import ../../share/clock { as_clock }
import ../../share/direction { isolated, isolated_player }
import ../../src/set_lists { Cue, Entry }
import ./badges { ChangeBadges }
import ./changes { time_taken }
import ./sets { Sets, ShownSet, total_length }

// `sets` is of the list as it's shown, with any move that's still being sent. `children` are the
// leader's buttons.
pub view EntryRow(entry: Entry, sets: Sets, children: view()) {
  if entry.is_break {
    <div class="entry">
      <div class="break">
        <Icon name={icons.coffee}/>
        <div class="titled"><strong>{isolated(entry.title)}</strong></div>
        <span class="length">"{entry.length}"</span>
        children()
      </div>
      <SetHeading sets={sets} which={:after(entry.id)}/>
    </div>
  } else if sets.number_of(entry.id) is some(number) {
    <SongRow entry={entry} number={number} breaks={sets.breaks}>children()</SongRow>
  }
}

pub view SetHeading(sets: Sets, which: ChosenSet) {
  ShownSet { number, songs, .. } = sets.headed(which) else return
  silence = songs.sum(song => song.pause)
  length = silence + total_length(songs)

  <h2 class="set-heading">
    "Set {number} "
    <small>
      "{songs.size.with_noun("song", "songs")} · {as_clock(silence)} of silence · lasts {as_clock(length)}"
    </small>
  </h2>
}

view SongRow(entry: Entry, number: Int, breaks: [Entry], children: view()) {
  live sitting_out = names(entry.cues.filter(cue => cue.part is :sits_out))

  <div class="entry">
    if number > 1 { <Gap entry={entry} breaks={breaks}/> }
    <div class="song">
      <span class="position">"{number}"</span>
      <div class="titled">
        <strong>{isolated(entry.title)}</strong>
        <small>{isolated(entry.note)}</small>
        if not @sitting_out.is_empty() {
          <small class="sitting-out">"Without {@sitting_out}"</small>
        }
      </div>
      <span class="length">"{entry.length}"</span>
      children()
    </div>
  </div>
}

fn names(cues: [Cue]) -> Text {
  locale.list(cues.map(cue => isolated_player(cue.player_name)))
}

// This is one line, which opens to show everyone's changes.
view Gap(entry: Entry, breaks: [Entry]) {
  live changing = entry.cues.filter(cue => cue.change is not none)
  live slowest_first = @changing.sorted_by(cue => -(cue.change?.unfinished else 0))

  if @changing.is_empty() {
    <div class="gap"><Pause entry={entry}/></div>
  } else {
    <details class="gap" class.silent={entry.pause > 0}>
      <summary>
        <Pause entry={entry}/>
        if @changing.count(cue => cue.causes_pause) == 1
            and @slowest_first.first()?.change is some(slowest) {
          <span class="wide-only"><ChangeBadges change={slowest}/></span>
        }
        <span class="count">{@changing.size.with_noun("change", "changes")}</span>
      </summary>
      for cue in @slowest_first {
        change = cue.change else continue
        <p class="change">
          <span class="who">{isolated_player(cue.player_name)}</span>
          <ChangeBadges change={change}/>
          <span class="takes">{time_taken(change, entry, breaks)}</span>
        </p>
      }
    </details>
  }
}

view Pause(entry: Entry) {
  <span class="pause">
    if entry.pause > 0 {
      <b>"{as_clock(entry.pause)} silence"</b>
      ", waiting for {names(entry.cues.filter(cue => cue.causes_pause))}"
    } else {
      "Straight in"
    }
  </span>
}
