// Who may change what. The mutations refuse first, with the help of access.stet, and these rules
// stop one that forgets to.
import server/saved_state { Tx }
import ../roles { Role }
import ../state { State }

pub fn enforce(before: State, after: State, edit tx: Tx) {
  lost_stores = tx.members.new_roles().all(given => {
    given.role == Role.specialist.rank()
      or after.stores.all().values().all(row => not row.specialist_ids.has(given.id))
  })

  tx.guard_rule("a specialist who is given another role loses their stores", lost_stores)

  // A chief may change anything, so the rest are about everyone else.
  if tx.role >= Role.chief.rank() { return }

  only_own_name = after.names.all_changes(before.names, (id, _, _) => id == tx.user_id)
  tx.guard_rule("only the chief cataloger sets someone else's name", only_own_name)

  changes_no_subject = tx.keeps_rule(
    "only the chief cataloger changes subjects",
    after.subjects.all_changes(before.subjects, (_, _, _) => false),
  )
  proved require changes_no_subject

  changes_no_store = tx.keeps_rule(
    "only the chief cataloger changes or assigns a store",
    after.stores.all_changes(before.stores, (_, _, _) => false),
  )
  proved require changes_no_store

  deletes_no_book = tx.keeps_rule(
    "only the chief cataloger deletes a book",
    after.books.all_changes(before.books, (_, was, now) => was is none or now?.id == was?.id),
  )
  proved require deletes_no_book

  moves_no_books = tx.keeps_rule(
    "only the chief cataloger moves a subject's books",
    after.history.all_changes(before.history, (_, _, entry) => {
      entry?.event is not some(:moved_books(_, _, _))
    }),
  )
  proved require moves_no_books

  changes_own_categories = tx.keeps_rule(
    "specialists change categories only for the stores assigned to them",
    after.categories.all_changes(before.categories, (key, _, _) => is_assigned(before, tx, key.0)),
  )
  proved require changes_own_categories

  changes_own_mappings = tx.keeps_rule(
    "specialists change mappings only for the stores assigned to them",
    after.mappings.all_changes(before.mappings, (key, _, _) => is_assigned(before, tx, key.0)),
  )
  proved require changes_own_mappings

  changes_own_batches = tx.keeps_rule(
    "specialists make and close batches only for the stores assigned to them",
    after.batches.all_changes(before.batches, (id, _, _) => is_assigned(before, tx, id)),
  )
  proved require changes_own_batches
}

// Whether a change is made by one of this store's specialists.
fn is_assigned(db: State, tx: Tx, store_id: Str) -> Bool {
  tx.role >= Role.specialist.rank()
    and db.stores.get(store_id) is some(row)
    and row.specialist_ids.has(tx.user_id)
}
