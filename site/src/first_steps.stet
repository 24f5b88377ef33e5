// What the leader of a new band has to do before its first set list.
import icons { Icon }
import ../../src/bands { ListedBand }
import ../../src/parts

pub view FirstSteps(band: ListedBand) {
  live own_parts = Server.parts.mine(band.id)

  rows = @own_parts else return

  <ol class="tiles steps">
    <Step title="Invite your players" to="/bands/{band.id}/players" is_done={band.player_count > 1}>
      "Send them the band's link. Each enters their own parts."
    </Step>
    <Step title="Add your songs" to="/bands/{band.id}/songs" is_done={not rows.is_empty()}>
      "A title and a length for each are enough."
    </Step>
    <Step
      title="Enter your parts"
      to="/bands/{band.id}/parts"
      is_done={not rows.is_empty() and rows.all(row => row.part is not none)}
    >
      "Say what you play, and how long your changes take."
    </Step>
  </ol>
}

view Step(title: Str, to: Href, is_done: Bool, children: view()) {
  <li class="card tile" class.done={is_done}>
    <h3 class="row">
      <a href={to}>{title}</a>
      if is_done {
        <span class="badge success end"><Icon name={icons.check}/>"Done"</span>
      }
    </h3>
    <p class="muted">children()</p>
  </li>
}
