// The dialog around every form. It makes the form's change, or stays open and says why it can't.
import widgets/dialog
import ../register/changes { Change }
import ../store

// `change` is none while the form is incomplete. `is_stale` says that the record has changed since
// the form opened, so that saving would undo another tab's work. `submit` is none if there's
// nothing to confirm.
pub view FormDialog(
  title: Str,
  change: Change?,
  done: Str,
  on.save,
  on.close,
  children: view(),
  submit: Str? = "Save",
  is_stale: Bool = false,
) {
  var problem = ""

  fn save() {
    wanted = change else return
    store.try_change(wanted, done) catch refusal {
      @problem = refusal.message()
      return
    }

    on.save()
    on.close()
  }

  // A stray click outside an AlertDialog doesn't lose what has been typed.
  <dialog.AlertDialog aria-label={title} on.close={on.close()}>
    <h2>{title}</h2>
    <form on.submit={save()} on.input={@problem = ""}>
      children()
      if is_stale {
        <p class="alert warning" role="alert">
          "This has been changed in another tab. Cancel, and open it again."
        </p>
      } else if not @problem.is_empty() {
        <p class="alert danger" role="alert">{@problem}</p>
      }
      <footer>
        <button type="button" on.click={on.close()}>"Cancel"</button>
        if submit is some(label) {
          <button class="primary" disabled={change is none or is_stale}>{label}</button>
        }
      </footer>
    </form>
  </dialog.AlertDialog>
}

// What a change would do to the shortfall.
pub view Forecast(change: Change?) {
  live after = store.preview(try change)?.shortfall()

  if @after is some(after) {
    <ShortfallChange before={store.coverage.shortfall()} after={after}/>
  }
}

pub view ShortfallChange(before: Int, after: Int) {
  <p
    class="alert forecast"
    class.success={after < before}
    class.warning={after > before}
    role="status"
  >
    if after == before {
      "The shortfall stays at {after}."
    } else {
      "The shortfall goes from {before} to {after}."
    }
  </p>
}
