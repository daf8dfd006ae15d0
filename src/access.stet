// Who may do what. Everyone who is signed in may read the whole crosswalk, so this is all about
// changing it. The page asks these functions too, and so offers only what the server would allow.
import server/backend { User }
import ./roles { Role }

pub fn is_chief(user: User) -> Bool { user.role >= Role.chief.rank() }
