// The dialogs that add a show and edit one.
import editing { Draft }
import router
import widgets/dialog
import ../../src/shows { ShowDetails }
import ./layout { Field }
import ./quoting_notices { QuotingNotices }

pub view NewShowDialog(band_id: Str, copy_of: Text? = none, on.close) {
  var draft = Draft<ShowDetails>.blank()

  <dialog.Dialog aria-label="Add a show" on.close={on.close()}>
    <form
      edits={edit @draft}
      key={band_id}
      on.submit={
        id = await Server.shows.add(band_id, copy_of, form)
        router.push("/bands/{band_id}/shows/{id}")
      }
    >
      <h2>"Add a show"</h2>
      if copy_of is not none {
        <p class="muted">"It will start with a copy of this set list."</p>
      }
      <ShowFields show={edit @draft}/>
      <footer>
        <button type="button" on.click={on.close()}>"Cancel"</button>
        <button class="primary">"Add show"</button>
      </footer>
    </form>
  </dialog.Dialog>
}

pub view ShowEditor(band_id: Str, show_id: Str, details: ShowDetails, on.close) {
  var draft = Draft.of(details)

  <dialog.Dialog aria-label="Edit the show" on.close={on.close()}>
    <form
      edits={edit @draft}
      key={show_id}
      on.submit={
        await Server.shows.update(band_id, show_id, form)
        on.close()
      }
    >
      <h2>"Edit the show"</h2>
      <ShowFields show={edit @draft}/>
      <QuotingNotices/>
      <footer>
        <button type="button" on.click={on.close()}>"Cancel"</button>
        <button class="primary">"Save"</button>
      </footer>
    </form>
  </dialog.Dialog>
}

view ShowFields(edit show: Draft<ShowDetails>) {
  <Field label="Venue or occasion" value={edit @show.name} required autocomplete="off"/>
  <Field label="Date" type="date" value={edit @show.date} required/>
  <Field label="Minutes on stage (optional)" value={edit @show.slot_minutes} inputmode="numeric"/>
}
