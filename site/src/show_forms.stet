// The dialogs that add a show and edit one.
import editing { Draft }
import router
import ../../src/shows { ShowDetails }
import ./form_dialog { FormDialog }
import ./layout { Field }

pub view NewShowDialog(band_id: Str, copy_of: Text? = none, on.close) {
  var draft = Draft<ShowDetails>.blank()

  <FormDialog
    label="Add a show"
    submit="Add show"
    edits={edit @draft}
    key={band_id}
    on.submit={
      id = await Server.shows.add(band_id, copy_of, form)
      router.push("/bands/{band_id}/shows/{id}")
    }
    on.close={on.close()}
  >
    if copy_of is not none {
      <p class="muted">"It will start with a copy of this set list."</p>
    }
    <ShowFields show={edit @draft}/>
  </FormDialog>
}

pub view ShowEditor(band_id: Str, show_id: Str, details: ShowDetails, on.close) {
  var draft = Draft.of(details)

  <FormDialog
    label="Edit the show"
    edits={edit @draft}
    key={show_id}
    on.submit={
      await Server.shows.update(band_id, show_id, form)
      on.close()
    }
    on.close={on.close()}
  >
    <ShowFields show={edit @draft}/>
  </FormDialog>
}

view ShowFields(edit show: Draft<ShowDetails>) {
  <Field label="Venue or occasion" value={edit @show.name} required autocomplete="off"/>
  <Field label="Date" type="date" value={edit @show.date} required/>
  <Field label="Minutes on stage (optional)" value={edit @show.slot_minutes} inputmode="numeric"/>
}
