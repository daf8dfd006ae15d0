// How long a mapping may be, and how deep the tree, which bound the size of the answers. Older rows
// may be beyond a limit, and can stay there as long as they go no further.
import ./state { State }
import ./tree

pub const max_categories = 50
pub const max_levels = 20

// Whether a subject, which may be new, can go beneath this one with its whole branch.
pub fn has_room(db: State, id: Str, parent_id: Str) -> Bool {
  level = tree.lineage(db, parent_id).size + 1
  level <= (db.level(id) else 0) or branch_fits(db, id, level)
}

// Whether a subject and all that's beneath it are within the limit, if it's at `level`.
pub fn branch_fits(db: State, id: Str, level: Int) -> Bool {
  decreases max(max_levels + 1 - level, 0)

  if level > max_levels { return false }
  children = db.subjects.all_with_key(it => it.parent, id).keys()

  // allow(deep-input): it stops at max_levels.
  children.all(child_id => branch_fits(db, child_id, level + 1))
}
