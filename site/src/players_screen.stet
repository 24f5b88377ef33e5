// A band's players, and the link that the leader invites more with.
import avatar { Avatar }
import browser
import icons { Icon }
import widgets/toasts
import ../../src/players { ListedPlayer }
import ./band_layout { BandLayout }

view PlayersScreen(band_id: Text) at "/bands/{band_id}/players" in BandLayout {
  live everyone = await Server.players.list(band_id)
  live code = await Server.players.invitation_code(band_id)

  <title>"Players"</title>
  <h1>"Players"</h1>
  <div class="with-side">
    <ul class="list players">
      for player in @everyone { <PlayerRow player={player}/> }
    </ul>
    <aside class="stack">
      if @code is some(code) { <InvitationCard band_id={band_id} code={code}/> }
    </aside>
  </div>
}

view PlayerRow(player: ListedPlayer) {
  <li>
    <Avatar name={player.name}/>
    <div>
      <strong>{player.name}</strong>
      if player.is_me { <span class="muted">" (you)"</span> }
    </div>
    if player.is_leader { <span class="badge primary">"Bandleader"</span> }
  </li>
}

view InvitationCard(band_id: Str, code: Str) {
  var origin = ""
  live link = "{@origin}/join/{band_id}/{code}"

  // The server draws this screen first, and doesn't know what address the browser has for it.
  task find_origin { @origin = window.origin }

  <div class="card stack">
    <h2>"Invite players"</h2>
    <p class="muted">"Send this link to your band. Anyone who has it can join."</p>
    <input aria-label="Invitation link" readonly value={@link}/>
    <div class="row">
      <button
        class="primary"
        on.click={
          if await Clipboard.write(@link) {
            toasts.show("The link has been copied.", kind: :success)
          } else {
            toasts.show("Select the link, and copy it from there.", kind: :warning)
          }
        }
      >
        <Icon name={icons.link}/>
        "Copy link"
      </button>
    </div>
  </div>
}
