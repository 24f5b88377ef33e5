// The dialogs that add a break and edit one.
import editing { Draft }
import ../../share/direction { isolated }
import ../../src/breaks { BreakDetails }
import ../../src/set_lists { Entry }
import ./form_dialog { FormDialog }
import ./layout { Field }

pub view NewBreakDialog(band_id: Str, show_id: Str, song: Entry, on.close) {
  var draft = Draft<BreakDetails>.blank().preset((edit new) => new.name.set("Interval"))

  <FormDialog
    label="Add a break"
    heading="Add a break after “{isolated(song.title)}”"
    submit="Add break"
    edits={edit @draft}
    key={song.id}
    on.submit={
      _ = await Server.breaks.add(band_id, show_id, song.id, form)
      on.close()
    }
    on.close={on.close()}
  >
    <BreakFields details={edit @draft}/>
  </FormDialog>
}

pub view BreakEditor(band_id: Str, show_id: Str, entry: Entry, on.close) {
  var draft = Draft.of(BreakDetails { name: entry.title, length: entry.length })

  <FormDialog
    label="Edit the break"
    edits={edit @draft}
    key={entry.id}
    on.submit={
      await Server.breaks.update(band_id, show_id, entry.id, form)
      on.close()
    }
    on.close={on.close()}
  >
    <BreakFields details={edit @draft}/>
  </FormDialog>
}

view BreakFields(edit details: Draft<BreakDetails>) {
  <Field label="Name" value={edit @details.name} required autocomplete="off"/>
  <Field
    label="Length (0:01 to 59:59)"
    value={edit @details.length}
    placeholder="15:00"
    required
    autocomplete="off"
  />
}
