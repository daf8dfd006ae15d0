// The brief's rules, in terms of the saved rows. The claims on the server's answers are written in
// these words. Nothing here runs, or calls the code that it judges.
import ./crosswalk { first_distinct }
import ./state { State }

pub spec fn parent_of(db: State, subject_id: Text) -> Text? {
  db.subjects.row(subject_id)?.parent_id
}

pub spec fn is_active(db: State, store_id: Text, category_id: Text) -> Bool {
  db.categories.row((store_id, category_id))?.is_retired == false
}

// A subject's mapping as it's saved, in the specialist's order.
pub spec fn mapping(db: State, store_id: Text, subject_id: Text) -> [Text] {
  db.mappings.row((store_id, subject_id))?.category_ids else []
}

// The same, skipping retired categories.
pub spec fn own_categories(db: State, store_id: Text, subject_id: Text) -> [Text] {
  mapping(db, store_id, subject_id).filter(id => is_active(db, store_id, id))
}

// The subject whose mapping this one uses: itself, or else its nearest mapped ancestor.
pub spec fn source(db: State, store_id: Text, subject_id: Text) -> Text? {
  claim if result is some(id) { id.size <= Size.max_items() }

  source_within(db, store_id, subject_id, max_steps)
}

// A definition has to end even on rows that form a loop. No tree that fits in memory is this deep.
pub const max_steps = 1 << 60

pub spec fn source_within(db: State, store_id: Text, subject_id: Text, steps: Int) -> Text? {
  decreases max(steps, 0)
  claim if result is some(id) { id.size <= Size.max_items() }

  if not own_categories(db, store_id, subject_id).is_empty() { return subject_id }
  if steps <= 0 { return none }
  source_within(db, store_id, try parent_of(db, subject_id), steps - 1)
}

// The categories that one subject leads to.
pub spec fn categories_of(db: State, store_id: Text, subject_id: Text) -> [Text] {
  claim every id in result { is_active(db, store_id, id) }

  if source(db, store_id, subject_id) is some(id) { own_categories(db, store_id, id) } else { [] }
}

// The categories that a book gets from a store.
pub spec fn book_categories(db: State, store_id: Text, subject_ids: [Text]) -> [Text] {
  offered = subject_ids.flat_map(id => categories_of(db, store_id, id))
  first_distinct(offered, db.stores.row(store_id)?.cap else 0)
}

pub spec fn code_of(db: State, store_id: Text, category_id: Text) -> Text {
  db.categories.row((store_id, category_id))?.label.code else ""
}

pub spec fn book_codes(db: State, store_id: Text, subject_ids: [Text]) -> [Text] {
  book_categories(db, store_id, subject_ids).map(id => code_of(db, store_id, id))
}

// Whether a subject is `top_id`, or is anywhere beneath it.
pub spec fn is_in_branch(db: State, subject_id: Text, top_id: Text) -> Bool {
  reaches_within(db, subject_id, top_id, max_steps)
}

pub spec fn reaches_within(db: State, subject_id: Text, top_id: Text, steps: Int) -> Bool {
  decreases max(steps, 0)

  if subject_id == top_id { return true }
  parent_id = parent_of(db, subject_id) else return false
  steps > 0 and reaches_within(db, parent_id, top_id, steps - 1)
}
