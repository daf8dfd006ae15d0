// The parts that the app's forms share.
import calls
import editing { Draft }
import messages { translate }
import unicode
import widgets/dialog
import ../../share/labels { Label }
import ./layout { Field }

// A click outside doesn't close this, since that would lose what has been entered.
pub view FormDialog(title: Str, on.close, children: view()) {
  <dialog.AlertDialog class="form-dialog" aria-label={title} on.close={on.close()}>
    <h2>{title}</h2>
    children()
  </dialog.AlertDialog>
}

// Stet's own message can't put ids into words, so a form uses this to say what someone else has
// saved. It stays if they change it back, since that stops a save too.
pub view ChangedMeanwhile<T: Copy + Equal + Owned>(saved: T, children: view()) {
  var first_seen = saved
  var has_changed = false

  task watch {
    restart on saved

    if saved != @first_seen { @has_changed = true }
  }

  if @has_changed { <p class="alert warning">children()</p> }
}

pub fn is_unpicked(search: Str) -> Bool { not unicode.trim(search).is_empty() }

// A form that has a search calls this before it sends anything. Otherwise it would show one thing
// and save another.
pub fn check_picked(search: Str) {
  if is_unpicked(search) {
    fail calls.invalid(translate("Pick one of the suggestions, or clear the search."))
  }
}

pub view SaveOrCancel(on.cancel) {
  <footer>
    <button type="button" on.click={on.cancel()}>{translate("Cancel")}</button>
    <button class="primary">{translate("Save")}</button>
  </footer>
}

pub view LabelFields(edit label: Draft<Label>) {
  <div class="label-fields">
    <Field label={translate("Code")} value={edit @label.code} required autofocus/>
    <Field label={translate("Name")} value={edit @label.name} required/>
  </div>
  <Field label={translate("English name (optional)")} value={edit @label.english}/>
}
