// The whole show drawn to scale, with a lane for each player and the silences across them all.
import ../../share/clock { as_clock }
import ../../src/set_lists { Entry, SetList }
import ./badges { hue }

pub view Timeline(list: SetList) {
  if list.entries.is_empty() { return }
  <figure class="timeline dark">
    <div class="scroller" tabindex="0" role="img" aria-label="Timeline of the set list below">
      <div class="lanes" style.min-width="{list.entries.size * 4 + 6}rem">
        <span class="lane-name"></span>
        <div class="lane titles">
          <Silences list={list}/>
          for at, entry in list.entries {
            <SongSpan list={list} entry={entry} title={entry.title}>
              "{at + 1}. {entry.title}"
            </SongSpan>
          }
        </div>
        for who, player in list.players {
          <span class="lane-name">{player.name}</span>
          <Lane list={list} who={who}/>
        }
      </div>
    </div>
    <figcaption>
      <span><i class="hush"></i>"Silence"</span>
      <span><i class="changing"></i>"Changing"</span>
      <span><i class="out"></i>"Sitting out"</span>
    </figcaption>
  </figure>
}

// `who` is the player's place among the set list's players.
view Lane(list: SetList, who: Size) {
  <div class="lane">
    <Silences list={list}/>
    for entry in list.entries {
      cue = entry.cues.get(who) else continue
      match cue.part {
        :plays(setup) => <SongSpan
          list={list}
          entry={entry}
          class="playing hue-{hue(setup.number)}"
          title={setup.name}
        >
          {setup.name}
        </SongSpan>
        :sits_out => <SongSpan list={list} entry={entry} class="out"/>
        :not_entered => <SongSpan list={list} entry={entry} class="unknown">"Not entered"</SongSpan>
      }
      if cue.change is some(change) {
        begins = entry.start - entry.pause - change.time_off
        <Span list={list} start={begins} seconds={change.seconds} class="changing"/>
      }
    }
  </div>
}

view Silences(list: SetList) {
  for entry in list.entries if entry.pause > 0 {
    <Span
      list={list}
      start={entry.start - entry.pause}
      seconds={entry.pause}
      class="hush"
      title="{as_clock(entry.pause)} before {entry.title}"
    />
  }
}

view SongSpan(list: SetList, entry: Entry, children: view(), ...Span) {
  <Span list={list} start={entry.start} seconds={entry.length.seconds} ...>children()</Span>
}

view Span(list: SetList, start: Int, seconds: Int, children: view(), ...span) {
  <span style.left="{percent(start, list)}%" style.width="{percent(seconds, list)}%" ...>
    children()
  </span>
}

fn percent(seconds: Int, list: SetList) -> F64 {
  (F64(seconds) * 10_000.0 / F64(list.running_time)).round() / 100.0
}
