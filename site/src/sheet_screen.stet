// One player's sheet for a show, to print or to keep on a phone. Each change is marked where they
// can begin it, which may be some songs before they need it.
import icons { Icon }
import locale
import ../../share/adding { ChosenSet }
import ../../share/clock { as_clock }
import ../../share/direction { isolated, isolated_player }
import ../../src/set_lists { Cue, Entry, SetList, ShownChange }
import ../../src/shows
import ./badges { SetupBadge }
import ./band_layout { BandLayout }
import ./changes { time_to_spare }
import ./sets { Sets, ShownSet }
import ./sheet_marks { first_setup, start_of_set }
import ./show_summary { MissingParts }

view SheetScreen(
  band_id: Text,
  show_id: Text,
  player_id: Text,
) at "/bands/{band_id}/shows/{show_id}/sheets/{player_id}" in BandLayout {
  live details = await Server.shows.one(band_id, show_id)
  live list = await Server.set_lists.of_show(band_id, show_id)

  <nav class="row sheet-tools" aria-label="Sheets">
    <a class="button ghost" href="/bands/{band_id}/shows/{show_id}">
      <Icon name={icons.arrow_left}/>"Set list"
    </a>
    <div class="row others">
      for player in @list.players {
        <a
          class="button ghost small"
          href="/bands/{band_id}/shows/{show_id}/sheets/{player.id}"
          aria-current={if player.id == player_id { "page" }}
        >
          {isolated_player(player.name)}
        </a>
      }
    </div>
    <button class="end" on.click={Window.print()}><Icon name={icons.printer}/>"Print"</button>
  </nav>
  if @list.players.find_where(player => player.id == player_id) is some(who) {
    <MissingParts band_id={band_id} players={@list.players}/>
    <title>
      "{isolated_player(@list.players[who].name)}'s sheet for {isolated(@details.name)}"
    </title>
    <Sheet
      list={@list}
      who={who}
      occasion="{isolated(@details.name)} · {locale.date(@details.date, :long)}"
    />
  } else {
    <p class="empty">"That player is no longer in the band."</p>
  }
}

// `who` is the player's place among the set list's players.
view Sheet(list: SetList, who: Size, occasion: Str) {
  live player = list.players[who]
  live marks = sheet_marks.marks(list.entries, who)
  live sets = Sets(list.entries)

  <article class="stage-sheet">
    <header>
      <hgroup><h1>"{isolated_player(@player.name)}'s sheet"</h1><p>{occasion}</p></hgroup>
      <p class="summary">
        if first_setup(list.entries, who) is some(setup) {
          "Start with " <b>{isolated(setup.name)}</b> " · "
        }
        {@player.change_count.with_noun("change", "changes")}
      </p>
    </header>
    <SetStart sets={@sets} which={:first} who={who}/>
    <ol>
      for at, entry in list.entries {
        <li>
          if @sets.number_of(entry.id) is some(number) {
            <SongLine entry={entry} cue={entry.cues[who]} number={number}/>
          } else {
            <BreakLine entry={entry}/>
          }
          for mark in @marks[at] {
            later = list.entries[mark.needed_at]
            <ChangeMark entry={later} cue={later.cues[who]} change={mark.change}/>
          }
          if entry.is_break {
            <SetStart sets={@sets} which={:after(entry.id)} who={who}/>
          }
        </li>
      }
    </ol>
  </article>
}

view SetStart(sets: Sets, which: ChosenSet, who: Size) {
  ShownSet { number, songs, .. } = sets.headed(which) else return

  <div class="set-start">
    <h2>"Set {number}"</h2>
    if start_of_set(songs, who) is some(first) {
      <p class="summary">"Start set {number} with " <b>{isolated(first.name)}</b></p>
    }
  </div>
}

view BreakLine(entry: Entry) {
  <div class="line interval">
    <span class="position"><Icon name={icons.coffee}/></span>
    <div class="titled"><strong>{isolated(entry.title)}</strong></div>
    <span class="part">"Break for {entry.length}"</span>
  </div>
}

view SongLine(entry: Entry, cue: Cue, number: Int) {
  <div class="line" class.resting={cue.part is :sits_out}>
    <span class="position">"{number}"</span>
    <div class="titled">
      <strong>{isolated(entry.title)}</strong><small>{isolated(entry.note)}</small>
    </div>
    <span class="part">
      match cue.part {
        :plays(setup) => <SetupBadge name={setup.name} number={setup.number}/>
        :sits_out => "Sit out for {entry.length}"
        :not_entered => <span class="warning">"Not entered"</span>
      }
    </span>
  </div>
}

// `entry` is the song that the change is for.
view ChangeMark(entry: Entry, cue: Cue, change: ShownChange) {
  <div class="mark" class.holds-up={cue.causes_pause}>
    <Icon name={icons.repeat_2}/>
    <div>
      <b>"Change from {isolated(change.from.name)} to {isolated(change.to.name)}"</b>
      <p>
        if change.time_off > 0 { "Start now, for “{isolated(entry.title)}”. " }
        "Takes {change.seconds} s, "
        if cue.causes_pause {
          "and the band waits {as_clock(entry.pause)} for you."
        } else {
          "with {as_clock(time_to_spare(change, entry))} to spare."
        }
      </p>
    </div>
  </div>
}
