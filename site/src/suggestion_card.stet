// The single move that saves the most time.
import calls
import icons { Icon }
import locale
import ../../share/clock { as_clock }
import ../../share/direction { isolated }
import ../../src/set_lists { SetList }
import ../../src/suggestions { Advice, End, Suggestion }
import ./sets { Sets }

pub view SuggestionCard(
  band_id: Str,
  show_id: Str,
  advice: Advice,
  list: SetList,
  is_leader: Bool,
) {
  live sets = Sets(list.entries)

  <div class="suggestion">
    <Icon name={if advice.suggestion is none { icons.check } else { icons.lightbulb }}/>
    <div class="titled">
      if advice.suggestion is some(suggestion) {
        <strong>{instruction(suggestion)}</strong>
        <p>
          "The best single move saves {as_clock(suggestion.saving)}, and leaves {as_clock(max(0, list.silence - suggestion.saving))} of silence."
        </p>
      } else if list.silence == 0 {
        <strong>"No silences"</strong>
        <p>
          "Every song can start as soon as the last {if @sets.has_breaks() { "song or break" } else { "one" }} ends."
        </p>
      } else {
        <strong>"No single move saves any time"</strong>
        if @sets.has_breaks() {
          <p>"Only moves within a set are suggested."</p>
        } else {
          <p>"It would take several moves, a quicker change, or sitting a song out."</p>
        }
      }
      <div class="row ticks">
        <KeepTick
          band_id={band_id}
          show_id={show_id}
          end={:opener}
          titles={@sets.all.filter_map(set => set.songs.first()?.title)}
          is_kept={advice.kept.opener}
          disabled={not is_leader}
        />
        <KeepTick
          band_id={band_id}
          show_id={show_id}
          end={:closer}
          titles={@sets.all.filter_map(set => set.songs.last()?.title)}
          is_kept={advice.kept.closer}
          disabled={not is_leader}
        />
      </div>
    </div>
    if is_leader and advice.suggestion is some(suggestion) {
      <AcceptButton band_id={band_id} show_id={show_id} suggestion={suggestion}/>
    }
  </div>
}

fn instruction(suggestion: Suggestion) -> Text {
  title = isolated(suggestion.title)
  before = suggestion.follows else {
    set_number = suggestion.set_number else return "Open with “{title}”"
    return "Open set {set_number} with “{title}”"
  }

  direction = if suggestion.move.to < suggestion.move.from { "up" } else { "down" }
  "Move “{title}” {direction} to number {suggestion.number}, after “{isolated(before)}”"
}

view AcceptButton(band_id: Str, show_id: Str, suggestion: Suggestion) {
  live decision = calls.deciding_on(suggestion)

  <button
    class="primary"
    on.click={await Server.suggestions.accept(band_id, show_id, @decision.seen)}
  >
    "Make this move"
  </button>
}

// `titles` has the song at that end of each set that has any.
view KeepTick(
  band_id: Str,
  show_id: Str,
  end: End,
  titles: List<Text>,
  is_kept: Bool,
  disabled: Bool,
) {
  live sent = Server.suggestions.keep_end.pending.last_where(call => call.args.end == end)

  <label>
    <input
      type="checkbox"
      disabled={disabled}
      checked={@sent?.args.is_kept else is_kept}
      on.change={Server.suggestions.keep_end(band_id, show_id, end, checked)}
    />
    "Keep the {end.name}{if titles.size > 1 { "s" } else { "" }} ({locale.list(titles.map(title => isolated(title)))})"
  </label>
}
