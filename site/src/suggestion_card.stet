// The single move that saves the most time.
import calls
import icons { Icon }
import ../../share/clock { as_clock }
import ../../src/set_lists { SetList }
import ../../src/suggestions { Advice, End, Suggestion }

pub view SuggestionCard(
  band_id: Str,
  show_id: Str,
  advice: Advice,
  list: SetList,
  is_leader: Bool,
) {
  <div class="suggestion">
    <Icon name={if advice.suggestion is none { icons.check } else { icons.lightbulb }}/>
    <div class="titled">
      if advice.suggestion is some(suggestion) {
        <strong>{instruction(suggestion)}</strong>
        <p>
          "The best single move saves {as_clock(suggestion.saving)}, and leaves {as_clock(max(0, list.silence - suggestion.saving))} of silence."
        </p>
      } else if list.silence == 0 {
        <strong>"No silences"</strong>
        <p>"Every song can start as soon as the last one ends."</p>
      } else {
        <strong>"No single move saves any time"</strong>
        <p>"It would take several moves, a quicker change, or sitting a song out."</p>
      }
      <div class="row pins">
        if list.entries.first() is some(opener) {
          <Pin
            band_id={band_id}
            show_id={show_id}
            end={:opener}
            song_title={opener.title}
            is_pinned={advice.keeps_opener}
            disabled={not is_leader}
          />
        }
        if list.entries.last() is some(closer) {
          <Pin
            band_id={band_id}
            show_id={show_id}
            end={:closer}
            song_title={closer.title}
            is_pinned={advice.keeps_closer}
            disabled={not is_leader}
          />
        }
      </div>
    </div>
    if is_leader and advice.suggestion is some(suggestion) {
      <AcceptButton band_id={band_id} show_id={show_id} suggestion={suggestion}/>
    }
  </div>
}

fn instruction(suggestion: Suggestion) -> Text {
  before = suggestion.follows else return "Open with “{suggestion.title}”"
  direction = if suggestion.move.to < suggestion.move.from { "up" } else { "down" }
  "Move “{suggestion.title}” {direction} to number {suggestion.move.to + 1}, after “{before}”"
}

view AcceptButton(band_id: Str, show_id: Str, suggestion: Suggestion) {
  live decision = calls.deciding_on(suggestion)

  <button
    class="primary"
    on.click={await Server.suggestions.accept(band_id, show_id, @decision.seen)}
  >
    "Make this move"
  </button>
}

view Pin(band_id: Str, show_id: Str, end: End, song_title: Str, is_pinned: Bool, disabled: Bool) {
  live sent = Server.suggestions.pin.pending.last_where(call => call.args.end == end)

  <label>
    <input
      type="checkbox"
      disabled={disabled}
      checked={@sent?.args.is_pinned else is_pinned}
      on.change={Server.suggestions.pin(band_id, show_id, end, checked)}
    />
    "Keep the {end.name} ({song_title})"
  </label>
}
