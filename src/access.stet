// Who may do what. Everyone who is signed in may read the whole crosswalk, so this is all about
// changing it. The page asks these functions too, and so offers only what the server would allow.
import calls
import server/backend { Tx, User }
import ./roles { Role }
import ./state { State, Store }

pub fn is_chief(user: User) -> Bool { user.role >= Role.chief.rank() }

// Whether someone may change this store's mappings and categories.
pub fn may_map(user_id: Str, rank: Int, saved: Store) -> Bool {
  match roles.with_rank(rank) {
    :chief => true
    :specialist => saved.specialist_ids.has(user_id)
    :colleague => false
  }
}

pub fn store(db: State, id: Str) -> Store {
  db.stores.get(id) else fail calls.not_found("That store has been deleted.")
}

// Whether the store exists, and this change is made by a chief or by one of its specialists.
pub spec fn is_let_in(db: State, tx: Tx, store_id: Str) -> Bool {
  db.stores.row(store_id) is some(row)
    and (tx.role >= Role.chief.rank()
      or (tx.role >= Role.specialist.rank() and row.specialist_ids.has(tx.user_id)))
}

// Returns the store, if whoever is making this change may map it.
pub fn store_to_map(db: State, tx: Tx, store_id: Str) -> ignorable Store {
  // State's rules would hold if everyone were refused, so this says who is let through.
  claim succeeds == is_let_in(db, tx, store_id)

  saved = store(db, store_id)
  if not may_map(tx.user_id, tx.role, saved) {
    fail calls.forbidden("This store isn't assigned to you. Ask the chief cataloger.")
  }

  saved
}
