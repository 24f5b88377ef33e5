// The dialogs that add a break and edit one.
import editing { Draft }
import widgets/dialog
import ../../share/direction { isolated }
import ../../src/breaks { BreakDetails }
import ../../src/set_lists { Entry }
import ./layout { Field }
import ./quoting_notices { QuotingNotices }

pub view NewBreakDialog(band_id: Str, show_id: Str, song: Entry, on.close) {
  var draft = Draft<BreakDetails>.blank().preset((edit new) => new.name.set("Interval"))

  <dialog.Dialog aria-label="Add a break" on.close={on.close()}>
    <form
      edits={edit @draft}
      key={song.id}
      on.submit={
        _ = await Server.breaks.add(show_id, band_id, song.id, form)
        on.close()
      }
    >
      <h2>"Add a break after “{isolated(song.title)}”"</h2>
      <BreakFields details={edit @draft}/>
      <footer>
        <button type="button" on.click={on.close()}>"Cancel"</button>
        <button class="primary">"Add break"</button>
      </footer>
    </form>
  </dialog.Dialog>
}

pub view BreakEditor(band_id: Str, show_id: Str, entry: Entry, on.close) {
  var draft = Draft.of(BreakDetails { name: entry.title, length: entry.length })

  <dialog.Dialog aria-label="Edit the break" on.close={on.close()}>
    <form
      edits={edit @draft}
      key={entry.id}
      on.submit={
        await Server.breaks.update(show_id, band_id, entry.id, form)
        on.close()
      }
    >
      <h2>"Edit the break"</h2>
      <BreakFields details={edit @draft}/>
      <QuotingNotices/>
      <footer>
        <button type="button" on.click={on.close()}>"Cancel"</button>
        <button class="primary">"Save"</button>
      </footer>
    </form>
  </dialog.Dialog>
}

view BreakFields(edit details: Draft<BreakDetails>) {
  <Field label="Name" value={edit @details.name} required autocomplete="off"/>
  <Field
    label="Length (0:01 to 59:59)"
    value={edit @details.length}
    placeholder="15:00"
    required
    autocomplete="off"
  />
}
