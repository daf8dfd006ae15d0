// Checks a label that's entered in the form for a subject, a store or a category.
import calls
import ../share/characters { is_newly_blank }
import ../share/labels { Label }
import ./state { State }

// The row that a label is for, which may be new.
pub type Owner = subject(id: Text) | store(id: Text) | category(store_id: Text, id: Text)

// Returns the label to save, or refuses it.
pub fn checked(db: State, owner: Owner, entered: Label) -> Label {
  claim if succeeds { result == entered.cleaned() }

  label = entered.cleaned()
    else fail calls.invalid("Enter a code of up to 40 characters.", field: owner.field("code"))
  if owner.is_taken(db, label.code) { fail owner.taken_refusal() }
  if is_newly_blank(label.name, owner.saved_label(db)?.name) {
    fail calls.invalid("Enter a name of up to 200 characters.", field: owner.field("name"))
  }

  label
}

// Whether another row has this code.
fn Owner.is_taken(self, db: State, code: Str) -> Bool {
  match self {
    :subject(id) => db.subject_with_code(code) is some(found) and found != id
    :store(id) => db.store_with_code(code) is some(found) and found != id
    :category(store_id, id) => db.category_with_code(store_id, code) is some(found) and found != id
  }
}

// `stet build` only lists a message for translation if it's written in the call that refuses.
fn Owner.taken_refusal(self) -> calls.CallError {
  field = @field("code")
  match self {
    :subject(_) => calls.invalid("Another subject has that code.", field)
    :store(_) => calls.invalid("Another store has that code.", field)
    :category(_, _) => calls.invalid("Another of this store's categories has that code.", field)
  }
}

fn Owner.saved_label(self, db: State) -> Label? {
  match self {
    :subject(id) => db.subjects.get(id)?.label
    :store(id) => db.stores.get(id)?.label
    :category(store_id, id) => db.categories.get((store_id, id))?.label
  }
}

// A category's form has only a label, while the others have theirs in a field named `label`.
fn Owner.field(self, part: Str) -> Text {
  if self is :category(_, _) { part } else { "label.{part}" }
}
