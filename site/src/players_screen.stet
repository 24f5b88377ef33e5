// A band's players, and the link that the leader invites more with.
import browser
import icons { Icon }
import widgets/dialog
import widgets/menus
import widgets/toasts
import ../../share/direction { isolated_player }
import ../../src/bands
import ../../src/players { ListedPlayer }
import ./badges { PlayerAvatar }
import ./band_layout { BandLayout }
import ./band_settings { LeaderSettings, LeaveCard }
import ./layout { confirm_loss }

view PlayersScreen(band_id: Text) at "/bands/{band_id}/players" in BandLayout {
  live band = await Server.bands.one(band_id)
  live everyone = await Server.players.list(band_id)
  live code = await Server.players.invitation_code(band_id)

  <title>"Players"</title>
  <h1>"Players"</h1>
  <div class="with-side">
    <ul class="list players">
      for player in @everyone {
        <PlayerRow player={player}>
          if @band.is_leader and not player.is_me {
            <PlayerMenu band_id={band_id} player={player}/>
          }
        </PlayerRow>
      }
    </ul>
    <aside class="stack">
      if @code is some(code) { <InvitationCard band_id={band_id} code={code}/> }
      if @band.is_leader { <LeaderSettings band={@band}/> } else { <LeaveCard band={@band}/> }
    </aside>
  </div>
}

view PlayerRow(player: ListedPlayer, children: view()) {
  <li>
    <PlayerAvatar name={player.name}/>
    <div>
      <strong>{isolated_player(player.name)}</strong>
      if player.is_me { <span class="muted">" (you)"</span> }
    </div>
    if player.is_leader { <span class="badge primary">"Bandleader"</span> }
    children()
  </li>
}

view PlayerMenu(band_id: Str, player: ListedPlayer) {
  action hand_over() {
    skip if running

    detail = "You'll stay on as a player, and only they can give it back."
    if await dialog.confirm(
      "Make {isolated_player(player.name)} the bandleader?",
      detail,
      accept: "Hand over",
    ) {
      await Server.players.hand_over(band_id, player.id)
    }
  }

  action remove() {
    skip if running

    detail = "Their changes will stop counting, and the invitation link will be replaced."
    if await confirm_loss("Remove {isolated_player(player.name)}?", detail, "Remove") {
      await Server.players.remove(band_id, player.id)
    }
  }

  <menus.Menu class="ghost icon" aria-label="More for {player.name}">
    view label() { <Icon name={icons.ellipsis}/> }
    <menus.MenuItem on.click={hand_over()}>"Make bandleader"</menus.MenuItem>
    <menus.MenuItem on.click={remove()}>"Remove from the band"</menus.MenuItem>
  </menus.Menu>
}

view InvitationCard(band_id: Str, code: Str) {
  var origin = ""
  live link = "{@origin}/join/{band_id}/{code}"

  // The server draws this screen first, and doesn't know what address the browser has for it.
  task find_origin { @origin = window.origin }

  <div class="card stack">
    <h2>"Invite players"</h2>
    <p class="muted">"Send this link to your band. Anyone who has it can join."</p>
    <input aria-label="Invitation link" readonly value={@link}/>
    <div class="row">
      <button
        class="primary"
        on.click={
          if await Clipboard.write(@link) {
            toasts.show("The link has been copied.", kind: :success)
          } else {
            toasts.show("Select the link, and copy it from there.", kind: :warning)
          }
        }
      >
        <Icon name={icons.link}/>
        "Copy link"
      </button>
      <button
        class="ghost"
        on.click={
          await Server.players.replace_link(band_id)
          toasts.show("The old link no longer works.")
        }
      >
        "Replace link"
      </button>
    </div>
  </div>
}
