// How much of the tree each store covers, and which branches it leaves unmapped.
import server/backend { User }
import ../share/labels { Label }
import ./resolving { Fit }
import ./state { State }
import ./stores { Storefront, storefronts }
import ./tree { Node }

// A whole branch has `size` subjects, and none of them gets a category. Otherwise the gap is just
// this one subject, and something beneath it is mapped.
pub data Gap {
  key subject_id: Text,
  label: Label,
  broader: List<Label>,
  is_whole_branch: Bool,
  size: Int,
}

// Each number counts subjects. `with_retired` are those whose own mapping has a retired category.
pub data Coverage { exact: Int, borrowed: Int, unmapped: Int, with_retired: Int, gaps: List<Gap> }

pub data StoreCoverage { store: Storefront, coverage: Coverage }

// The stores that this person may map come first.
export query by_store(user: User, db: State) -> List<StoreCoverage> {
  nodes = tree.outline(db)
  storefronts(db, user)
    .sorted_by(store => not store.may_map)
    .map(store => StoreCoverage { store, coverage: measure(db, store.id, nodes) })
}

fn measure(db: State, store_id: Text, nodes: [Node]) -> Coverage {
  proved require tree.is_outline(db, nodes)

  fits = resolving.fits(db, store_id, nodes)
  Coverage {
    exact: fits.count(fit => fit is :exact),
    borrowed: fits.count(fit => fit is :borrowed),
    unmapped: fits.count(fit => fit is :unmapped),
    with_retired: nodes.count(node => resolving.has_retired(db, store_id, node.id)),
    gaps: find_gaps(db, nodes, fits),
  }
}

// `nodes` is an outline, so a branch is a subject and the run of deeper ones that follows it.
fn find_gaps(db: State, nodes: [Node], fits: [Fit]) -> List<Gap> {
  var gaps = List<Gap>(), counted_until = 0
  for at, node in nodes {
    if at < counted_until or fits[at] is not :unmapped { continue }
    later = nodes[at + 1..]
    branch_size = 1 + (later.find_where(it => it.depth <= node.depth) else later.size)
    is_whole_branch = fits[at..at + branch_size].all(fit => fit is :unmapped)
    size = if is_whole_branch { branch_size } else { 1 }
    broader = tree.broader_labels(db, node.id)
    gaps.push(Gap { subject_id: node.id, label: node.label, broader, is_whole_branch, size })
    counted_until = at + size
  }

  gaps
}
