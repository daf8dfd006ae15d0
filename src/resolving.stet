// Finds what one subject gets from one store, by feeding the saved rows to the crosswalk's rule.
import fields
import ../share/labels { Label }
import ./brief
import ./categories { Category }
import ./crosswalk { Ladder, Link, Rung }
import ./state { State }
import ./tree { Node }

fn rung(db: State, store_id: Text, subject_id: Text) -> Rung {
  claim result.subject_id == subject_id
  claim result.links.map(link => link.category_id)
    == (db.mappings.row((store_id, subject_id))?.category_ids else [])
  claim every link in result.links {
    link.is_retired == (db.categories.row((store_id, link.category_id))?.is_retired != false)
  }

  claim crosswalk.offer_of(result) == brief.own_categories(db, store_id, subject_id)

  links = db.mapped_ids(store_id, subject_id)
    .map(id => Link { category_id: id, is_retired: not db.is_active(store_id, id) })
  Rung { subject_id, links }
}

pub fn ladder(db: State, store_id: Text, subject_id: Text) -> Ladder {
  claim result.size > 0 and result[0].subject_id == subject_id
  claim every i in 0..result.size {
    db.subjects.row(result[i].subject_id)?.parent_id == result.get(i + 1)?.subject_id
  }

  claim every step in result { step == rung(db, store_id, step.subject_id) }

  // So the crosswalk's rule, when it's given this ladder, finds what the brief asks for.
  claim crosswalk.nearest_mapped(result).map(at => result[at].subject_id)
    == brief.source(db, store_id, subject_id)
  claim crosswalk.categories_of(result) == brief.categories_of(db, store_id, subject_id)

  rungs = tree.lineage(db, subject_id).map(id => rung(db, store_id, id))
  proof climbs_to_source(db, store_id, rungs, 0)
  rungs
}

proof fn climbs_to_source(db: State, store_id: Text, rungs: Ladder, from: Size) {
  require from < rungs.size and from <= (crosswalk.nearest_mapped(rungs) else rungs.size)
  require every i in 0..rungs.size {
    brief.parent_of(db, rungs[i].subject_id) == rungs.get(i + 1)?.subject_id
      and crosswalk.offer_of(rungs[i]) == brief.own_categories(db, store_id, rungs[i].subject_id)
  }

  decreases rungs.size - from
  claim brief.source_within(db, store_id, rungs[from].subject_id, brief.max_steps - from)
    == crosswalk.nearest_mapped(rungs).map(at => rungs[at].subject_id)

  if from + 1 < rungs.size and crosswalk.nearest_mapped(rungs) != from {
    climbs_to_source(db, store_id, rungs, from + 1)
  }
}

pub type Fit = exact | borrowed | unmapped
pub Fit is fields.Fields

pub spec fn fit_by_brief(db: State, store_id: Text, subject_id: Text) -> Fit {
  if not brief.own_categories(db, store_id, subject_id).is_empty() { return :exact }
  if brief.source(db, store_id, subject_id) is none { :unmapped } else { :borrowed }
}

fn fit_of(rungs: Ladder) -> Fit {
  match crosswalk.nearest_mapped(rungs) {
    some(0) => :exact
    some(_) => :borrowed
    none => :unmapped
  }
}

// Returns the fit of each subject in an outline. That has parents before their children, so one
// pass will do, which is several times faster than climbing every ladder.
pub fn fits(db: State, store_id: Text, outline: [Node]) -> List<Fit> {
  proved require tree.is_outline(db, outline) and db.stores.row(store_id) is not none

  // `resolve` claims the same of one subject, so the two always agree.
  claim result.size == outline.size
  claim every i in 0..result.size { result[i] == fit_by_brief(db, store_id, outline[i].id) }

  var found = List<Fit>(), ancestors = List<Fit>()
  for at, node in outline {
    invariant found.size == at
    invariant every i in 0..at { found[i] == fit_by_brief(db, store_id, outline[i].id) }
    invariant every i in 0..at {
      if tree.is_in_run(outline, i, at - 1) {
        outline[i].depth < ancestors.size
          and ancestors[..outline[i].depth + 1].has(:exact) == (found[i] is not :unmapped)
      }
    }

    proof borrows_as_its_parent(db, store_id, outline, at)
    ancestors.truncate(node.depth)
    is_mapped = db.mapped_ids(store_id, node.id).any(id => db.is_active(store_id, id))
    fit: Fit = if is_mapped {
      :exact
    } else if ancestors.has(:exact) {
      :borrowed
    } else {
      :unmapped
    }

    ancestors.push(fit)
    found.push(fit)
  }

  found
}

pub proof fn borrows_as_its_parent(db: State, store_id: Text, outline: [Node], at: Size) {
  require tree.is_outline(db, outline) and at < outline.size

  spec id = outline[at].id
  claim if brief.own_categories(db, store_id, id).is_empty() {
    brief.source(db, store_id, id)
      == if brief.parent_of(db, id) is some(parent_id) {
        brief.source(db, store_id, parent_id)
      } else {
        none
      }
  }

  spare_step(db, store_id, outline, at, brief.max_steps)
}

// A climb needs no more steps than its subject's depth.
proof fn spare_step(db: State, store_id: Text, outline: [Node], at: Size, steps: Int) {
  require tree.is_outline(db, outline) and at < outline.size and steps >= outline[at].depth
  decreases at
  claim brief.source_within(db, store_id, outline[at].id, steps + 1)
    == brief.source_within(db, store_id, outline[at].id, steps)

  if tree.parent_position(db, outline, at) is some(parent) {
    spare_step(db, store_id, outline, parent, steps - 1)
  }
}

// `lender` is the broader subject whose mapping is borrowed, and `skipped` has the retired
// categories that were passed over on the way.
pub data Resolution {
  fit: Fit,
  categories: List<Category>,
  lender: Label?,
  skipped: List<Category>,
}

pub Resolution is fields.Fields

pub fn resolve(db: State, store_id: Text, subject_id: Text) -> Resolution {
  // A store that has been deleted would seem to leave every subject unmapped.
  proved require db.stores.row(store_id) is not none
  claim if db.is_linked() { succeeds }
  claim if succeeds {
    every it in result.skipped { db.categories.row((store_id, it.id))?.is_retired == true }
  }

  claim if succeeds { result.fit == fit_by_brief(db, store_id, subject_id) }
  claim if succeeds {
    result.categories.map(it => it.id) == brief.categories_of(db, store_id, subject_id)
  }

  claim if succeeds {
    if result.fit is :borrowed {
      brief.source(db, store_id, subject_id) is some(id)
        and result.lender == db.subjects.row(id)?.label
    } else {
      result.lender is none
    }
  }

  rungs = ladder(db, store_id, subject_id)
  nearest = crosswalk.nearest_mapped(rungs)
  Resolution {
    fit: fit_of(rungs),
    categories: categories.with_ids(db, store_id, crosswalk.categories_of(rungs)),
    lender: if nearest is some(at) and at > 0 {
      tree.subject(db, rungs[at].subject_id).label
    } else {
      none
    },
    skipped: retired_on(db, store_id, rungs[..(nearest.map(at => at + 1) else rungs.size)]),
  }
}

fn retired_on(db: State, store_id: Text, rungs: [Rung]) -> List<Category> {
  proved require every step in rungs { step == rung(db, store_id, step.subject_id) }
  claim if db.is_linked() { succeeds }
  claim if succeeds {
    every it in result { db.categories.row((store_id, it.id))?.is_retired == true }
  }

  links = rungs.flat_map(it => it.links)
  prove every link in links {
    row = db.categories.row((store_id, link.category_id))
    link.is_retired == (row?.is_retired != false) and if db.is_linked() { row is not none }
  }

  ids = links.filter(link => link.is_retired).map(link => link.category_id)
  prove every id in ids {
    row = db.categories.row((store_id, id))
    row?.is_retired != false and if db.is_linked() { row is not none }
  }

  categories.with_ids(db, store_id, crosswalk.without_duplicates(ids))
}

// Whether a subject's own mapping has a retired category, and so needs another look.
pub fn has_retired(db: State, store_id: Str, subject_id: Str) -> Bool {
  db.mapped_ids(store_id, subject_id).any(id => not db.is_active(store_id, id))
}
