// What a mapping may gain, and how deep the tree may grow. limits.stet has the numbers.
import server/saved_state { Tx }
import ../limits { branch_fits, max_categories }
import ../state { State }

pub fn enforce(before: State, after: State, edit tx: Tx) {
  tx.guard_rule("nobody adds a retired category to a mapping", adds_no_retired(before, after))

  mappings_fit = tx.keeps_rule(
    "no mapping goes beyond its limit, or further beyond it",
    keeps_lengths(before, after),
  )
  proved require mappings_fit

  tx.guard_rule(
    "no subject goes beyond its limit, or further beyond it",
    keeps_levels(before, after),
  )
}

fn adds_no_retired(before: State, after: State) -> Bool {
  after.mappings.all_changes(before.mappings, ((store_id, subject_id), _, _) => {
    earlier = Set.of(before.mapped_ids(store_id, subject_id))
    after.mapped_ids(store_id, subject_id)
      .all(id => earlier.has(id) or before.categories.get((store_id, id))?.is_retired != true)
  })
}

fn keeps_lengths(before: State, after: State) -> Bool {
  after.mappings.all_changes(before.mappings, (_, was, now) => {
    (now?.category_ids.size else 0) <= max(max_categories, was?.category_ids.size else 0)
  })
}

// A subject only gets deeper if its own row has changed, or one above it has.
fn keeps_levels(before: State, after: State) -> Bool {
  after.subjects.all_changes(before.subjects, (id, _, _) => {
    level = after.level(id) else return true  // It's been deleted, or an invariant refuses it.
    level <= (before.level(id) else 0) or branch_fits(after, id, level)
  })
}
