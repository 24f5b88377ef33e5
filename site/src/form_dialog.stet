// The frame of every dialog that adds or edits something.
import widgets/dialog
import ./quoting_notices { QuotingNotices }

// `children` are its fields, and the other attributes go to its form. The heading is the `label`,
// unless it has one of its own.
pub view FormDialog(
  label: Str,
  heading: Str? = none,
  submit: Str = "Save",
  on.close,
  children: view(),
  ...form,
) {
  <dialog.Dialog aria-label={label} on.close={on.close()}>
    <form ...>
      <h2>{heading else label}</h2>
      children()
      <QuotingNotices/>
      <footer>
        <button type="button" on.click={on.close()}>"Cancel"</button>
        <button class="primary">{submit}</button>
      </footer>
    </form>
  </dialog.Dialog>
}
