// The map from subjects to each store's categories.
import calls { Seen }
import server/backend { Tx, User }
import ../share/labels { Label }
import ./access
import ./brief
import ./categories { Category, category }
import ./crosswalk { keeps_order }
import ./entry_details
import ./history
import ./limits
import ./resolving { Resolution, resolve }
import ./rules/history_rules
import ./state { Mapping, State }
import ./tree

// What a specialist needs to map one subject. `own` may have retired categories, and `fallback` is
// what the subject would borrow if it had no mapping.
pub data Worksheet {
  store: Label,
  subject: Label,
  broader: List<Label>,
  own: List<Category>,
  fallback: List<Category>,
}

export query worksheet(_user: User, db: State, store_id: Text, subject_id: Text) -> Worksheet {
  subject = tree.subject(db, subject_id)
  Worksheet {
    store: access.store(db, store_id).label,
    subject: subject.label,
    broader: tree.broader_labels(db, subject_id),
    own: db.mapped_ids(store_id, subject_id).map(id => category(db, store_id, id)),
    fallback: subject.parent_id.map(id => resolve(db, store_id, id).categories) else [],
  }
}

// Each category is one of the store's, and is only a retired one if the mapping already has it.
spec fn may_choose(db: State, store_id: Text, subject_id: Text, category_ids: [Text]) -> Bool {
  every id in category_ids {
    db.categories.row((store_id, id)) is some(row)
      and (not row.is_retired or brief.mapping(db, store_id, subject_id).has(id))
  }
}

// Replaces a subject's mapping in one store, or removes it if there are no categories. `seen` has
// the categories that it had when the specialist looked.
export mutation set(
  edit db: State,
  edit tx: Tx,
  store_id: Text,
  subject_id: Text,
  seen: Seen<List<Text>>,
  category_ids: List<Text>,
) {
  spec was = brief.mapping(old db, store_id, subject_id)
  spec is_valid = access.is_let_in(old db, old tx, store_id)
    and (old db).subjects.row(subject_id) is not none
    and may_choose(old db, store_id, subject_id, category_ids)
    and crosswalk.without_duplicates(category_ids).size <= max(50, was.size)
    and seen.value == was

  // A request is refused unless it's valid, and comes from a screen that's up to date.
  claim if succeeds { is_valid }

  // Any other is accepted.
  claim if is_valid and (old db).is_linked() { succeeds }

  // It saves the categories that were asked for, in that order and once each, and changes nothing
  // else but the history.
  claim if succeeds {
    saved = brief.mapping(db, store_id, subject_id)
    keeps_order(saved, category_ids) and every id: Text { saved.has(id) == category_ids.has(id) }
  }

  claim db.mappings.differs_only_at(old db.mappings, (store_id, subject_id))
  claim identical(db, State { ..old db, mappings: db.mappings, history: db.history })

  // It records any change that it makes.
  claim if succeeds and not identical(db, old db) {
    any id: Text {
      (old db).history.row(id) is none
        and db.history.row(id) is some(entry)
        and history_rules.mapping_event(old db, db, (store_id, subject_id)) == entry.event
    }
  }

  store = access.store_to_map(db, tx, store_id)
  subject = tree.subject(db, subject_id)
  saved_ids = db.mapped_ids(store_id, subject_id)
  seen.check_unchanged(saved_ids)
  for id in category_ids {
    chosen = category(db, store_id, id)
    if chosen.is_retired and not saved_ids.has(id) {
      fail calls.invalid(`“{name}” has been retired. Choose another category.`)
        .with_value("name", chosen.label.name)
    }
  }

  new_ids = crosswalk.without_duplicates(category_ids)
  if new_ids.size > max(limits.max_categories, saved_ids.size) {
    fail calls.invalid(`A mapping can have at most {limit} categories, counting retired ones.`)
      .with_value("limit", "{limits.max_categories}")
  }

  prove every id in new_ids { db.categories.row((store_id, id)) is not none }
  if new_ids == saved_ids { return }
  if new_ids.is_empty() {
    db.mappings.remove((store_id, subject_id))
  } else {
    db.mappings.put((store_id, subject_id), Mapping { category_ids: new_ids })
  }

  (before, after) = (labels_of(db, store_id, saved_ids), labels_of(db, store_id, new_ids))
  prove before == entry_details.mapped_labels(old db, (store_id, subject_id))
  prove after == entry_details.mapped_labels(db, (store_id, subject_id))
  history.record(edit db, edit tx, :mapped(store.label, subject.label, before, after))
}

// The history's rule checks this against `entry_details.mapped_labels`, so keep the two apart.
fn labels_of(db: State, store_id: Str, ids: [Text]) -> List<Label> {
  claim succeeds == every id in ids { db.categories.row((store_id, id)) is not none }
  claim if succeeds {
    result.size == ids.size
      and every i in 0..ids.size { db.categories.row((store_id, ids[i]))?.label == result[i] }
  }

  ids.map(id => category(db, store_id, id).label)
}
