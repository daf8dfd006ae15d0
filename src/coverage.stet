// How much of the tree each store covers, and which branches it leaves unmapped.
import extra/data_table { Query, ServerPage }
import server/backend { User }
import ../share/labels { Label }
import ./access
import ./brief
import ./resolving { Fit, fit_by_brief }
import ./state { State }
import ./stores { Storefront, storefronts }
import ./tree { Node }

// A whole branch has `size` subjects, and none of them gets a category. Otherwise the gap is just
// this one subject, and something beneath it is mapped.
pub data Gap { subject_id: Text, label: Label, is_whole_branch: Bool, size: Int }

// `broader` runs from the top of the tree down to the gap's parent.
pub data Row { gap: Gap, broader: List<Label> }

// Each number counts subjects. `with_retired` are those whose own mapping has a retired category.
pub data Coverage { exact: Int, borrowed: Int, unmapped: Int, with_retired: Int }

pub data StoreCoverage { store: Storefront, coverage: Coverage }

spec fn covers(db: State, gap: Gap, subject_id: Text) -> Bool {
  if gap.is_whole_branch {
    brief.is_in_branch(db, subject_id, gap.subject_id)
  } else {
    subject_id == gap.subject_id
  }
}

// A subject that gets nothing is in exactly one gap, and no other is in any.
spec fn counts_each_once(db: State, store_id: Text, nodes: [Node], gaps: [Gap]) -> Bool {
  every node in nodes {
    gaps.count(gap => covers(db, gap, node.id))
      == if brief.source(db, store_id, node.id) is none { 1 } else { 0 }
  }
}

// A gap is a whole branch whenever nothing in that branch gets a category. Its size is true, and
// it has its own subject's label from the outline.
spec fn is_right_gap(db: State, store_id: Text, nodes: [Node], gap: Gap) -> Bool {
  gets_nothing = every node in nodes {
    if brief.is_in_branch(db, node.id, gap.subject_id) {
      brief.source(db, store_id, node.id) is none
    }
  }

  gap.is_whole_branch == gets_nothing
    and gap.size == nodes.count(node => covers(db, gap, node.id))
    and gap.size >= 1
    and any node in nodes { node.id == gap.subject_id and node.label == gap.label }
}

spec fn is_right_coverage(db: State, store_id: Text, nodes: [Node], given: Coverage) -> Bool {
  fits = nodes.map(node => fit_by_brief(db, store_id, node.id))
  given.exact == fits.count(fit => fit is :exact)
    and given.borrowed == fits.count(fit => fit is :borrowed)
    and given.unmapped == fits.count(fit => fit is :unmapped)
}

// The stores that this person may map come first.
export query by_store(user: User, db: State) -> List<StoreCoverage> {
  claim if db.is_linked() { succeeds }
  claim if succeeds {
    every id: Text {
      if db.stores.row(id) is not none {
        any given in result { given.store.id == id }
      }
    }
  }

  claim if succeeds {
    every given in result {
      is_right_coverage(db, given.store.id, tree.outline(db), given.coverage)
    }
  }

  nodes = tree.outline(db)
  own_first(db, user).map(store => StoreCoverage { store, coverage: measure(db, store.id, nodes) })
}

fn own_first(db: State, user: User) -> List<Storefront> {
  claim succeeds and every store in result { db.stores.row(store.id) is not none }
  claim succeeds and every id: Text {
    if db.stores.row(id) is not none {
      any store in result { store.id == id }
    }
  }

  storefronts(db, user).sorted_by(store => not store.may_map)
}

fn measure(db: State, store_id: Text, nodes: [Node]) -> Coverage {
  proved require tree.is_outline(db, nodes) and db.stores.row(store_id) is not none
  claim is_right_coverage(db, store_id, nodes, result)

  fits = resolving.fits(db, store_id, nodes)
  prove fits == nodes.map(node => fit_by_brief(db, store_id, node.id))
  Coverage {
    exact: fits.count(fit => fit is :exact),
    borrowed: fits.count(fit => fit is :borrowed),
    unmapped: fits.count(fit => fit is :unmapped),
    with_retired: nodes.count(node => resolving.has_retired(db, store_id, node.id)),
  }
}

// A store may have a gap for nearly every subject, so they're sent a page at a time, in the tree's
// order.
export query gap_page(_user: User, db: State, store_id: Text, query: Query) -> ServerPage<Row> {
  claim if db.is_linked() { succeeds == (db.stores.row(store_id) is not none) }
  claim if succeeds {
    page = query.page_of(all_gaps(db, store_id))
    result.total == page.total and result.rows.map(row => row.gap) == page.rows
  }

  _ = access.store(db, store_id)
  shown = query.page_of(all_gaps(db, store_id))
  rows = shown.rows.map(gap => Row { gap, broader: tree.broader_labels(db, gap.subject_id) })
  ServerPage { rows, total: shown.total, query: shown.query }
}

fn all_gaps(db: State, store_id: Text) -> List<Gap> {
  proved require db.stores.row(store_id) is not none
  claim counts_each_once(db, store_id, tree.outline(db), result)
  claim every gap in result { is_right_gap(db, store_id, tree.outline(db), gap) }

  nodes = tree.outline(db)
  find_gaps(db, store_id, nodes, resolving.fits(db, store_id, nodes))
}

spec fn are_fits_of(db: State, store_id: Text, nodes: [Node], fits: [Fit]) -> Bool {
  fits.size == nodes.size and every i in 0..nodes.size {
    (fits[i] is :unmapped) == (brief.source(db, store_id, nodes[i].id) is none)
  }
}

fn find_gaps(db: State, store_id: Text, nodes: [Node], fits: [Fit]) -> List<Gap> {
  proved require tree.is_outline(db, nodes) and are_fits_of(db, store_id, nodes, fits)
  claim counts_each_once(db, store_id, nodes, result)
  claim every gap in result { is_right_gap(db, store_id, nodes, gap) }

  var gaps = List<Gap>(), counted_until = 0
  for at in 0..nodes.size {
    invariant every gap in gaps { is_right_gap(db, store_id, nodes, gap) }
    invariant every i in 0..nodes.size {
      gaps.count(gap => covers(db, gap, nodes[i].id))
        == if i < max(at, counted_until) and fits[i] is :unmapped { 1 } else { 0 }
    }

    if at < counted_until or fits[at] is not :unmapped { continue }
    gap = gap_at(db, store_id, nodes, fits, at)
    counted_until = at + gap.size
    gaps.push(gap)
  }

  gaps
}

fn gap_at(db: State, store_id: Text, nodes: [Node], fits: [Fit], at: Size) -> Gap {
  proved require tree.is_outline(db, nodes) and are_fits_of(db, store_id, nodes, fits)
  proved require at < nodes.size and fits[at] is :unmapped
  claim is_right_gap(db, store_id, nodes, result)
  claim every i in 0..nodes.size {
    covers(db, result, nodes[i].id) == (at <= i < at + result.size)
      and if at <= i < at + result.size { fits[i] is :unmapped }
  }

  (node, branch_size) = (nodes[at], tree.branch_size(db, nodes, at))
  is_whole_branch = fits[at..at + branch_size].all(fit => fit is :unmapped)
  size = if is_whole_branch { branch_size } else { 1 }
  gap = Gap { subject_id: node.id, label: node.label, is_whole_branch, size }
  prove every i in 0..nodes.size { covers(db, gap, nodes[i].id) == (at <= i < at + size) }
  prove nodes[..at].count(it => covers(db, gap, it.id)) == 0
  prove nodes[at..at + size].count(it => covers(db, gap, it.id)) == size
  prove nodes[at + size..].count(it => covers(db, gap, it.id)) == 0
  gap
}
