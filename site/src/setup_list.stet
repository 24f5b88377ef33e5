// A player's instruments and tunings, with the forms that add and edit them.
import calls
import editing { Draft }
import icons { Icon }
import ../../share/direction { isolated }
import ../../src/setups { ListedSetup }
import ./badges { SetupBadge }
import ./form_dialog { FormDialog }
import ./layout { Field }

pub view SetupList(band_id: Str, own: List<ListedSetup>) {
  <div class="card stack">
    <h2>"Instruments and tunings"</h2>
    <p class="muted">"List each one that you use, and how long it takes you to change to it."</p>
    <ul class="list setups">
      for setup in own {
        <SetupRow band_id={band_id} setup={setup} own={own}/>
      }
    </ul>
    <form
      on.submit={
        _ = await Server.setups.add(band_id, form)
        form.reset()
      }
    >
      <Field
        label="Instrument or tuning"
        name="name"
        placeholder="Telecaster, drop D"
        required
        autocomplete="off"
      />
      <Field
        label="Seconds to change to it"
        name="seconds"
        inputmode="numeric"
        placeholder="20"
        required
      />
      <button class="primary">"Add"</button>
    </form>
  </div>
}

fn name_of(own: [ListedSetup], id: Str) -> Text {
  isolated(own.first_where(setup => setup.id == id)?.details.name else "")
}

view SetupRow(band_id: Str, setup: ListedSetup, own: List<ListedSetup>) {
  live name = setup.details.name
  live decision = calls.deciding_on(setup.details.name)
  var is_editing = false

  <li>
    <div>
      <SetupBadge name={@name} number={own.find(setup) else 0}/>
      <small>"{setup.details.seconds} s to change to"</small>
      for origin in setup.details.origins {
        if origin.seconds is some(seconds) {
          <small>"{seconds} s from {name_of(own, origin.id)}"</small>
        }
      }
    </div>
    <button class="ghost icon small" aria-label="Edit {@name}" on.click={@is_editing = true}>
      <Icon name={icons.pencil}/>
    </button>
    <button
      class="ghost icon small"
      aria-label="Delete {@name}"
      on.click={await Server.setups.delete(band_id, setup.id, @decision.seen)}
    >
      <Icon name={icons.trash_2}/>
    </button>
    if @is_editing {
      <SetupEditor band_id={band_id} setup={setup} own={own} on.close={@is_editing = false}/>
    }
  </li>
}

view SetupEditor(band_id: Str, setup: ListedSetup, own: List<ListedSetup>, on.close) {
  var draft = Draft.of(setup.details)

  <FormDialog
    label="Edit instrument or tuning"
    heading={isolated(setup.details.name)}
    edits={edit @draft}
    key={setup.id}
    on.submit={
      await Server.setups.update(band_id, setup.id, form)
      on.close()
    }
    on.close={on.close()}
  >
    <Field label="Name" value={edit @draft.name} required autocomplete="off"/>
    <Field
      label="Usual seconds to change to it"
      value={edit @draft.seconds}
      inputmode="numeric"
      required
    />
    if own.size > 1 {
      <p class="muted">
        "Some changes are quicker or slower than that, such as retuning the guitar that you're holding. Leave the rest blank."
      </p>
    }
    for i, origin in @draft.origins {
      <Field
        label="Seconds from {name_of(own, origin.id.text())}"
        value={edit @draft.origins[i].seconds}
        inputmode="numeric"
        placeholder={@draft.seconds.text()}
      />
    }
  </FormDialog>
}
