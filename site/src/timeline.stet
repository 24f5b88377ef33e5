// The whole show drawn to scale, with a lane for each player and the silences and breaks across
// them all.
import ../../share/clock { as_clock }
import ../../share/direction { isolated, isolated_player }
import ../../src/set_lists { Entry, SetList }
import ./badges { hue }
import ./changes { change_begins }
import ./scale { Scale }
import ./sets { Sets }

pub view Timeline(list: SetList) {
  live sets = Sets(list.entries)
  live scale = Scale(@sets, list.running_time)

  if list.entries.is_empty() { return }
  <figure class="timeline dark">
    <div class="scroller" tabindex="0" role="img" aria-label="Timeline of the set list below">
      <div class="lanes" style.min-width="{list.entries.size * 4 + 6}rem">
        <span class="lane-name"></span>
        <div class="lane titles">
          <Gaps list={list} scale={@scale} names_breaks={true}/>
          for entry in list.entries {
            number = @sets.number_of(entry.id) else continue
            <RowSpan scale={@scale} entry={entry} title={isolated(entry.title)}>
              "{number}. {isolated(entry.title)}"
            </RowSpan>
          }
        </div>
        for who, player in list.players {
          <span class="lane-name">{isolated_player(player.name)}</span>
          <Lane list={list} scale={@scale} who={who}/>
        }
      </div>
    </div>
    <figcaption>
      <span><i class="hush"></i>"Silence"</span>
      if @sets.has_breaks() {
        <span><i class="rest"></i>"Break (shortened if long)"</span>
      }
      <span><i class="changing"></i>"Changing"</span>
      <span><i class="out"></i>"Sitting out"</span>
    </figcaption>
  </figure>
}

// `who` is the player's place among the set list's players.
view Lane(list: SetList, scale: Scale, who: Size) {
  <div class="lane">
    <Gaps list={list} scale={scale}/>
    for entry in list.entries if not entry.is_break {
      cue = entry.cues.get(who) else continue
      match cue.part {
        :plays(setup) => <RowSpan
          scale={scale}
          entry={entry}
          class="playing hue-{hue(setup.number)}"
          title={isolated(setup.name)}
        >
          {isolated(setup.name)}
        </RowSpan>
        :sits_out => <RowSpan scale={scale} entry={entry} class="out"/>
        :not_entered => <RowSpan scale={scale} entry={entry} class="unknown">"Not entered"</RowSpan>
      }
      if cue.change is some(change) {
        begins = change_begins(change, entry)
        <Span scale={scale} start={begins} seconds={change.seconds} class="changing"/>
      }
    }
  </div>
}

view Gaps(list: SetList, scale: Scale, names_breaks: Bool = false) {
  for entry in list.entries if entry.is_break {
    <RowSpan
      scale={scale}
      entry={entry}
      class="rest"
      title="{isolated(entry.title)}, {entry.length}"
    >
      if names_breaks { {isolated(entry.title)} }
    </RowSpan>
  }
  for entry in list.entries if entry.pause > 0 {
    <Span
      scale={scale}
      start={entry.start - entry.pause}
      seconds={entry.pause}
      class="hush"
      title="{as_clock(entry.pause)} before {isolated(entry.title)}"
    />
  }
}

view RowSpan(scale: Scale, entry: Entry, children: view(), ...Span) {
  <Span scale={scale} start={entry.start} seconds={entry.length.seconds} ...>children()</Span>
}

view Span(scale: Scale, start: Int, seconds: Int, children: view(), ...span) {
  <span
    style.left="{scale.percent(0, start)}%"
    style.width="{scale.percent(start, start + seconds)}%"
    ...
  >
    children()
  </span>
}
