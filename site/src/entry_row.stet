// One song of a set list, with the silence before it and the changes that are made for it.
import locale
import ../../share/clock { as_clock }
import ../../src/set_lists { Cue, Entry, ShownChange }
import ./badges { ChangeBadges }

// `children` are the leader's buttons.
pub view EntryRow(entry: Entry, number: Int, children: view()) {
  live sitting_out = names(entry.cues.filter(cue => cue.part is :sits_out))

  <div class="entry">
    if number > 1 { <Gap entry={entry}/> }
    <div class="song">
      <span class="position">"{number}"</span>
      <div class="titled">
        <strong>{entry.title}</strong>
        <small>{entry.note}</small>
        if not @sitting_out.is_empty() {
          <small class="sitting-out">"Without {@sitting_out}"</small>
        }
      </div>
      <span class="length">"{entry.length}"</span>
      children()
    </div>
  </div>
}

fn names(cues: [Cue]) -> Text { locale.list(cues.map(cue => cue.player_name)) }

// This is one line, which opens to show everyone's changes.
view Gap(entry: Entry) {
  live changing = entry.cues.filter(cue => cue.change is not none)
  live slowest_first = @changing.sorted_by(cue => -(cue.change?.unfinished else 0))

  if @changing.is_empty() {
    <div class="gap"><Pause entry={entry}/></div>
  } else {
    <details class="gap" class.silent={entry.pause > 0}>
      <summary>
        <Pause entry={entry}/>
        if @changing.count(cue => cue.causes_pause) == 1
            and @slowest_first.first()?.change is some(slowest) {
          <span class="wide-only"><ChangeBadges change={slowest}/></span>
        }
        <span class="count">{@changing.size.with_noun("change", "changes")}</span>
      </summary>
      for cue in @slowest_first {
        change = cue.change else continue
        <p class="change">
          <span class="who">{cue.player_name}</span>
          <ChangeBadges change={change}/>
          <span class="takes">{time_taken(change)}</span>
        </p>
      }
    </details>
  }
}

view Pause(entry: Entry) {
  <span class="pause">
    if entry.pause > 0 {
      <b>"{as_clock(entry.pause)} silence"</b>
      ", waiting for {names(entry.cues.filter(cue => cue.causes_pause))}"
    } else {
      "Straight in"
    }
  </span>
}

fn time_taken(change: ShownChange) -> Text {
  if change.time_off == 0 { return "{change.seconds} s" }
  if change.unfinished == 0 { return "{change.seconds} s, done while sitting out" }
  "{change.seconds} s, with {change.unfinished} s left after sitting out"
}
