// Builds the lists that go in the history's larger entries. The mutations call these to make an
// entry, and rules/history_rules.stet calls them again to learn which one to expect. So its rules
// can't notice a slip here, and it takes a claim or a test to do that.
import ../share/labels { Label }
import ./brief
import ./history { BookChange, Event, LostMapping }
import ./state { Book, InStore, State }
import ./tree { subject_labels }

// ## A deleted subject

pub fn deletion_event(before: State, subject_id: Str, subject: Label) -> Event {
  lost = lost_mappings(before, subject_id)
  if lost.is_empty() { :deleted_subject(subject) } else { :deleted_mapped_subject(subject, lost) }
}

spec fn describes(db: State, lost: LostMapping, key: InStore) -> Bool {
  db.mappings.row(key) is not none
    and db.stores.row(key.0)?.label == lost.store
    and mapped_labels(db, key) == lost.categories
}

fn lost_mappings(db: State, subject_id: Text) -> List<LostMapping> {
  // Every store that maps the subject is listed with those categories, and no other store is.
  claim every store_id: Text {
    if db.stores.row(store_id) is not none and db.mappings.row((store_id, subject_id)) is not none {
      any lost in result { describes(db, lost, (store_id, subject_id)) }
    }
  }

  claim every lost in result {
    any store_id: Text { describes(db, lost, (store_id, subject_id)) }
  }

  mapped = db.stores_by_code().filter(((id, _)) => db.mappings.has((id, subject_id)))
  mapped.map(((id, store)) => LostMapping {
    store: store.label,
    categories: mapped_labels(db, (id, subject_id)),
  })
}

// Returns the labels of a mapping's categories, in order.
pub fn mapped_labels(db: State, key: InStore) -> List<Label> {
  spec ids = brief.mapping(db, key.0, key.1)
  claim if every id in ids { db.categories.row((key.0, id)) is not none } {
    result.size == ids.size
      and every i in 0..ids.size { db.categories.row((key.0, ids[i]))?.label == result[i] }
  }

  db.mapped_ids(key.0, key.1).filter_map(id => db.categories.get((key.0, id))?.label)
}

// ## A move of a subject's books

pub fn book_change(db: State, isbn: Text, was: Book, now: Book) -> BookChange {
  BookChange {
    isbn,
    title: now.title,
    before: subject_labels(db, was.subject_ids).map(it => Text(it.code)),
    after: subject_labels(db, now.subject_ids).map(it => Text(it.code)),
  }
}

// Returns the label of each subject that these books had or have.
pub fn subjects_in(db: State, changes: [BookChange]) -> List<Label> {
  claim every id: Text {
    if db.subjects.row(id)?.label is some(label)
        and any it in changes { it.before.has(label.code) or it.after.has(label.code) } {
      result.has(label)
    }
  }

  codes = Set.of(changes.flat_map(it => it.before + it.after))
  db.subjects.all().values().map(it => it.label).filter(it => codes.has(it.code))
}
