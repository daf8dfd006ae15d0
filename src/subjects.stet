// The house's tree of subjects, which the chief cataloger keeps.
import calls { Edit, Seen }
import server/backend { Staff, Tx, User }
import ../share/labels { Label }
import ./entry_details
import ./history
import ./label_checks
import ./limits
import ./resolving { Resolution, resolve }
import ./state { InStore, State, Subject }
import ./stores { Storefront, storefronts }
import ./tree { Node }

pub data Details { label: Label, parent_id: Text? = none }

fn Details.new(saved: Subject) -> Details {
  Details { label: saved.label, parent_id: saved.parent_id }
}

// A subject as the chief cataloger saw it when they chose to delete it. `mappings` has the id of
// each store that maps it, and of its categories there.
pub data Heading { key id: Text, details: Details, mappings: List<(Text, List<Text>)> }

fn Heading.new(db: State, id: Str, saved: Subject) -> Heading {
  keys = db.mappings.all_with_key(it => it.subject, id).keys()
  mappings = keys.map(key => (key.0, db.mapped_ids(key.0, id)))
  Heading { id, details: Details(saved), mappings }
}

pub data Listing { store: Storefront, resolution: Resolution }

// `broader` runs from the top of the tree down to the subject's parent. `book_count` leaves out the
// books that only have a narrower subject.
pub data SubjectPage {
  heading: Heading,
  broader: List<Label>,
  has_children: Bool,
  book_count: Int,
  stores: List<Listing>,
}

export query outline(_user: User, db: State) -> List<Node> { tree.outline(db) }

// Returns none if the subject has been deleted.
export query one(user: User, db: State, id: Text) -> SubjectPage? {
  saved = try db.subjects.get(id)
  SubjectPage {
    heading: Heading(db, id, saved),
    broader: tree.broader_labels(db, id),
    has_children: tree.has_children(db, id),
    book_count: db.books.count_by(it => it.subject, id),
    stores: storefronts(db, user)
      .map(store => Listing { store, resolution: resolve(db, store.id, id) }),
  }
}

export mutation add(_chief: Staff, edit db: State, edit tx: Tx, details: Details) -> Text {
  id = tx.new_id()
  db.subjects.insert(id, checked(db, id, details))
  id
}

// Renames a subject, or moves it with all that's beneath it.
export mutation update(
  _chief: Staff,
  edit db: State,
  edit tx: Tx,
  id: Text,
  change: Edit<Details>,
) -> Details {
  // `over` only returns if the screen showed the saved details.
  claim if succeeds {
    (old db).subjects.row(id) is some(was)
      and change.over(Details(was)) returns asked
      and asked.label.cleaned() is some(label)
      and db.subjects.row(id) == Subject { label, parent_id: asked.parent_id }
  }

  saved = tree.subject(db, id)
  subject = checked(db, id, change.over(Details(saved)))
  if subject.parent_id != saved.parent_id {
    parent = subject.parent_id.map(parent_id => tree.subject(db, parent_id).label)
    history.record(edit db, edit tx, :moved(subject.label, parent))
  }

  db.subjects.put(id, subject)
  Details(subject)
}

export mutation delete(_chief: Staff, edit db: State, edit tx: Tx, seen: Seen<Heading>) {
  claim if succeeds and (old db).subjects.row(seen.value.id) is some(was) {
    seen.value == Heading(old db, seen.value.id, was) and db.subjects.row(seen.value.id) is none
  }

  claim if (old db).subjects.row(seen.value.id) is none { identical(db, old db) }

  // No other subject goes, or loses a mapping.
  claim db.subjects.differs_only_at(old db.subjects, seen.value.id)
  claim every key: InStore {
    if key.1 != seen.value.id { db.mappings.row(key) == (old db).mappings.row(key) }
  }

  // No mapping is lost unless the chief's screen had it, just as it was saved.
  claim every key: InStore {
    if (old db).mappings.row(key) is some(lost) and db.mappings.row(key) is none {
      any (store_id, ids) in seen.value.mappings { store_id == key.0 and ids == lost.category_ids }
    }
  }

  id = seen.value.id
  saved = db.subjects.get(id) else return
  seen.check_unchanged(Heading(db, id, saved))
  book_count = db.books.count_by(it => it.subject, id)
  if book_count == 1 {
    fail calls.invalid("1 book has this subject, so it can't be deleted.")
  }

  if book_count > 1 {
    fail calls.invalid(`{count} books have this subject, so it can't be deleted.`)
      .with_value("count", "{book_count}")
  }

  if tree.has_children(db, id) {
    fail calls.invalid("Move or delete its narrower subjects first.")
  }

  event = entry_details.deletion_event(db, id, saved.label)
  history.record(edit db, edit tx, event)
  for key in db.mappings.all_with_key(it => it.subject, id).keys() { db.mappings.remove(key) }
  db.subjects.remove(id)
}

// Returns the row to save under `id`, or refuses the details.
pub fn checked(db: State, id: Str, details: Details) -> Subject {
  label = label_checks.checked(db, :subject(id), details.label)
  if details.parent_id is some(parent_id) {
    if not db.subjects.has(parent_id) {
      fail calls.invalid("That broader subject has been deleted.", field: "parent_id")
    }

    if tree.lineage(db, parent_id).has(id) {
      fail calls.invalid("A subject can't be moved beneath itself.", field: "parent_id")
    }

    if not limits.has_room(db, id, parent_id) {
      fail calls.invalid(`The tree can have at most {limit} levels.`, field: "parent_id")
        .with_value("limit", "{limits.max_levels}")
    }
  }

  Subject { label, parent_id: details.parent_id }
}
