// What someone can do about the band as a whole.
import editing { Draft }
import router
import ../../src/bands { ListedBand }
import ../../src/players
import ./layout { confirm_loss, Field }

pub view LeaderSettings(band: ListedBand) {
  var draft = Draft.of(band.name)

  <form
    class="card"
    edits={edit @draft}
    key={band.id}
    on.submit={await Server.bands.rename(band.id, form)}
  >
    <Field label="Band name" value={edit @draft} required/>
    <div class="row">
      <button>"Rename"</button>
    </div>
  </form>
}

pub view LeaveCard(band: ListedBand) {
  <div class="card stack">
    <p class="muted">"The bandleader invites players, and looks after the songs and the shows."</p>
    <button
      on.click={
        detail = "You'll need an invitation link to come back."
        if await confirm_loss("Leave {band.name}?", detail, "Leave") {
          await Server.players.leave(band.id)
          router.push("/")
        }
      }
    >
      "Leave the band"
    </button>
  </div>
}
