// Who may do what. Everyone who is signed in may read the whole crosswalk, so this is all about
// changing it. The page asks these functions too, and so offers only what the server would allow.
import calls
import server/backend { User }
import ./roles { Role }
import ./state { State, Store }

pub fn is_chief(user: User) -> Bool { user.role >= Role.chief.rank() }

// Whether `user` may change this store's mappings and categories.
pub fn may_map(user: User, saved: Store) -> Bool {
  match roles.with_rank(user.role) {
    :chief => true
    :specialist => saved.specialist_ids.has(user.id)
    :colleague => false
  }
}

pub fn store(db: State, id: Str) -> Store {
  db.stores.get(id) else fail calls.not_found("That store has been deleted.")
}
