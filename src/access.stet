// Who may do what. Everyone who is signed in may read the whole crosswalk, so this is all about
// changing it. The page asks these functions too, and so offers only what the server would allow.
import calls
import server/backend { Tx, User }
import ./roles { Role }
import ./state { State, Store }

pub fn is_chief(user: User) -> Bool { user.role >= Role.chief.rank() }

// Whether someone may change this store's mappings and categories.
pub fn may_map(user_id: Str, rank: Int, saved: Store) -> Bool {
  match roles.with_rank(rank) {
    :chief => true
    :specialist => saved.specialist_ids.has(user_id)
    :colleague => false
  }
}

pub fn store(db: State, id: Str) -> Store {
  db.stores.get(id) else fail calls.not_found("That store has been deleted.")
}

pub fn check_may_map(db: State, tx: Tx, store_id: Str) {
  if not may_map(tx.user_id, tx.role, store(db, store_id)) {
    fail calls.forbidden("This store isn't assigned to you. Ask the chief cataloger.")
  }
}
