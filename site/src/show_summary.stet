// The figures for a whole show.
import icons { Icon }
import locale
import ../../share/clock { as_clock }
import ../../share/direction { isolated, isolated_player }
import ../../src/set_lists { PlayerTotals, SetList }
import ./badges { PlayerAvatar }
import ./sets { Sets, total_length }
import ./slot { against_slot }

pub view Totals(list: SetList, slot_minutes: Int?) {
  live sets = Sets(list.entries)
  live break_time = total_length(@sets.breaks)
  live pauses = list.entries.filter(entry => entry.pause > 0)
  live longest = @pauses.max_by(entry => entry.pause)

  <dl class="stats">
    <div>
      <dt>"Silence"</dt>
      <dd class.silence={list.silence > 0}>{as_clock(list.silence)}</dd>
      <dd>"in {@pauses.size.with_noun("pause", "pauses")}"</dd>
    </div>
    <div>
      <dt>"Longest pause"</dt>
      <dd>{as_clock(@longest?.pause else 0)}</dd>
      if @longest is some(entry) { <dd>"before {isolated(entry.title)}"</dd> }
    </div>
    <div>
      <dt>"Music"</dt>
      <dd>{as_clock(list.running_time - list.silence - @break_time)}</dd>
      <dd>"in {@sets.song_count().with_noun("song", "songs")}"</dd>
    </div>
    if @sets.has_breaks() {
      <div>
        <dt>"Breaks"</dt>
        <dd>{as_clock(@break_time)}</dd>
        <dd>"in {@sets.breaks.size.with_noun("break", "breaks")}"</dd>
      </div>
    }
    <div>
      <dt>"Running time"</dt>
      <dd>{as_clock(list.running_time)}</dd>
      if slot_minutes is some(minutes) {
        fit = against_slot(list.running_time, minutes)
        <dd class.danger={fit.is_over}>{fit.text}</dd>
      }
    </div>
  </dl>
}

pub view MissingParts(band_id: Str, players: List<PlayerTotals>) {
  live behind = players.filter(player => player.missing_count > 0)

  // A count in parentheses would read as a player's number.
  live who = locale.list(@behind.map(player => {
    "{isolated_player(player.name)} for {player.missing_count.with_noun("song", "songs")}"
  }))

  if @behind.is_empty() { return }
  <div class="alert warning">
    <p>
      <span>"Parts are missing from {@who}, so these figures may change."</span>
      if @behind.any(player => player.is_me) {
        " " <a href="/bands/{band_id}/parts">"Enter yours"</a>
      }
    </p>
  </div>
}

pub view WhoWeWaitFor(band_id: Str, show_id: Str, list: SetList) {
  <div class="card stack">
    <h2>"Who the band waits for"</h2>
    <ul class="list waits">
      for player in list.players.sorted_by(it => -it.silence_caused) {
        <li>
          <PlayerAvatar name={player.name}/>
          <div>
            <strong>{isolated_player(player.name)}</strong>
            <small>{player.change_count.with_noun("change", "changes")}</small>
          </div>
          <b class="number" class.silence={player.silence_caused > 0}>
            {as_clock(player.silence_caused)}
          </b>
          <a
            class="button ghost icon small"
            href="/bands/{band_id}/shows/{show_id}/sheets/{player.id}"
            aria-label="{player.name}'s sheet"
            data-tip="{isolated_player(player.name)}'s sheet"
          >
            <Icon name={icons.file_music}/>
          </a>
        </li>
      }
    </ul>
  </div>
}
