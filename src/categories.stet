// Each store's own categories, which its specialists keep.
import calls { Edit, Seen }
import fields
import server/backend { Tx, User }
import ../share/label_search
import ../share/labels { Label }
import ./access
import ./history
import ./label_checks
import ./state { State }

pub data Category { key id: Text, label: Label, is_retired: Bool, mapping_count: Int }
pub Category is fields.Fields

pub fn category(db: State, store_id: Str, id: Str) -> Category {
  spec row = db.categories.row((store_id, id))
  claim succeeds == (row is not none)
  claim if succeeds {
    result.id == id and result.label == row?.label and result.is_retired == row?.is_retired
  }

  saved = db.categories.get((store_id, id))
    else fail calls.not_found("This store no longer has that category.")
  mapping_count = db.mappings.count_by(it => it.category, id)
  Category { id, label: saved.label, is_retired: saved.is_retired, mapping_count }
}

pub fn with_ids(db: State, store_id: Str, ids: [Text]) -> List<Category> {
  claim succeeds == every id in ids { db.categories.row((store_id, id)) is not none }
  claim if succeeds { result.map(it => it.id) == ids }

  ids.map(id => category(db, store_id, id))
}

// Returns a store's categories in order of their codes.
pub fn of_store(db: State, store_id: Str) -> List<Category> {
  db.categories
    .all_by(it => it.code)
    .under(store_id)
    .keys()
    .map(((_, id)) => category(db, store_id, id))
}

export query list(_user: User, db: State, store_id: Text) -> List<Category> {
  of_store(db, store_id)
}

export query suggest(_user: User, db: State, store_id: Text, typed: Text) -> List<Category> {
  label_search.suggest(
    of_store(db, store_id).filter(it => not it.is_retired),
    typed,
    it => it.label,
  )
}

export mutation add(edit db: State, edit tx: Tx, store_id: Text, label: Label) -> Text {
  access.store_to_map(db, tx, store_id)
  id = tx.new_id()
  clean = label_checks.checked(db, :category(store_id, id), label)
  db.categories.insert((store_id, id), state.Category { label: clean })
  id
}

export mutation update(
  edit db: State,
  edit tx: Tx,
  store_id: Text,
  id: Text,
  change: Edit<Label>,
) -> Label {
  // `over` only returns if the screen showed the saved label. A rename doesn't retire or restore.
  claim if succeeds {
    (old db).categories.row((store_id, id)) is some(was)
      and change.over(was.label) returns asked
      and asked.cleaned() is some(clean)
      and db.categories.row((store_id, id)) == state.Category { ..was, label: clean }
  }

  store = access.store_to_map(db, tx, store_id)
  saved = category(db, store_id, id)
  label = label_checks.checked(db, :category(store_id, id), change.over(saved.label))
  db.categories.put((store_id, id), state.Category { label, is_retired: saved.is_retired })
  if label != saved.label {
    history.record(edit db, edit tx, :relabeled(store.label, saved.label, label))
  }

  label
}

// Mappings keep a retired category, so that restoring it puts everything back as it was.
export mutation set_retired(
  edit db: State,
  edit tx: Tx,
  store_id: Text,
  seen: Seen<Category>,
  is_retired: Bool,
) {
  claim if succeeds {
    seen.value == category(old db, store_id, seen.value.id)
      and db.categories.row((store_id, seen.value.id))
        == state.Category { label: seen.value.label, is_retired }
  }

  store = access.store_to_map(db, tx, store_id)
  saved = category(db, store_id, seen.value.id)
  seen.check_unchanged(saved)
  if is_retired == saved.is_retired { return }
  db.categories.put((store_id, saved.id), state.Category { label: saved.label, is_retired })
  if is_retired {
    history.record(edit db, edit tx, :retired(store.label, saved.label))
  } else {
    history.record(edit db, edit tx, :restored(store.label, saved.label))
  }
}

export mutation delete(edit db: State, edit tx: Tx, store_id: Text, seen: Seen<Category>) {
  claim if succeeds {
    seen.value == category(old db, store_id, seen.value.id)
      and db.categories.row((store_id, seen.value.id)) is none
  }

  claim db.categories.differs_only_at(old db.categories, (store_id, seen.value.id))

  access.store_to_map(db, tx, store_id)
  saved = category(db, store_id, seen.value.id)
  seen.check_unchanged(saved)
  if saved.mapping_count > 0 {
    fail calls.invalid("Subjects are mapped to this category. Retire it instead.")
  }

  db.categories.remove((store_id, saved.id))
}
