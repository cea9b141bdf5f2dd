// What the forms share: a dialog that's submitted, and stays open to say what's wrong.
import widgets/dialog

// What's wrong, and the id of the field to mend, if mending one would help.
pub data Problem { field: Text? = none, message: Text }

// The problem that a form last met.
pub helper problems() {
  pub var shown: Text? = none

  // Does the work, or else shows why not.
  pub fn attempt(work: fn() fails Problem) {
    work() catch problem {
      @shown = problem.message
      if problem.field is some(id) { Window.focus(id) }
      return
    }

    @shown = none
  }
}

// `other_buttons` go before the two that close the form and submit it.
pub view FormDialog(
  title: Str,
  problem: Text?,
  submit_label: Str,
  close_label: Str = "Cancel",
  other_buttons: view(),
  children: view(),
  on.submit,
  on.close,
) {
  // A stray tap outside shouldn't lose a half-filled form, as it would with a plain Dialog.
  <dialog.AlertDialog aria-label={title} on.close={on.close()}>
    <form on.submit={on.submit()}>
      <h2>{title}</h2>
      children()
      if problem is some(message) { <p class="danger" role="alert">{message}</p> }
      <footer>
        other_buttons()
        <button type="button" on.click={on.close()}>{close_label}</button>
        <button class="primary">{submit_label}</button>
      </footer>
    </form>
  </dialog.AlertDialog>
}
