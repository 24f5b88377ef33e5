// What someone can do about the band as a whole.
import calls
import editing { Draft }
import router
import ../../share/direction { isolated }
import ../../src/bands { ListedBand }
import ../../src/players
import ./layout { confirm_loss, Field }
import ./quoting_notices { QuotingNotices }

pub view LeaderSettings(band: ListedBand) {
  var draft = Draft.of(band.name)
  live decision = calls.deciding_on(band)

  action delete() {
    skip if running

    detail = "Its songs, its shows and everyone's parts will be deleted for good."
    if await confirm_loss("Delete {isolated(band.name)}?", detail, "Delete") {
      await Server.bands.delete(@decision.seen)
      router.push("/")
    }
  }

  <form
    class="card"
    edits={edit @draft}
    key={band.id}
    on.submit={await Server.bands.rename(band.id, form)}
  >
    <Field label="Band name" value={edit @draft} required/>
    <QuotingNotices/>
    <div class="row">
      <button>"Rename"</button>
      <button type="button" class="ghost end" on.click={delete()}>"Delete the band"</button>
    </div>
  </form>
}

pub view LeaveCard(band: ListedBand) {
  <div class="card stack">
    <p class="muted">"The bandleader invites players, and looks after the songs and the shows."</p>
    <button
      on.click={
        detail = "You'll need an invitation link to come back."
        if await confirm_loss("Leave {isolated(band.name)}?", detail, "Leave") {
          await Server.players.leave(band.id)
          router.push("/")
        }
      }
    >
      "Leave the band"
    </button>
  </div>
}
