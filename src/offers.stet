// Gives many books their categories in one store. A lookup climbs the tree for each of its
// subjects, which is too slow for thousands of books, so this first works out what every subject
// gets.
import ../share/labels { Label }
import ./brief
import ./crosswalk { first_distinct }
import ./resolving
import ./state { State }
import ./tree { Node }

// `by_subject` has the ids of the categories that each subject leads to, and `labels` has each
// active category's label.
pub type Offers {
  pub readonly store_id: Text,
  cap: Int,
  by_subject: Map<Text, List<Text>>,
  labels: Map<Text, Label>,
}

// Whether these are the saved rows' offers. The methods take `db` just to say so.
pub spec fn Offers.are_true(self, db: State) -> Bool {
  db.stores.row(@store_id)?.cap == @cap
    and are_active_labels(db, @store_id, @labels)
    and every id, offer in @by_subject { offer == brief.categories_of(db, @store_id, id) }
}

spec fn are_active_labels(db: State, store_id: Text, labels: Map<Text, Label>) -> Bool {
  every id: Text { labels.has(id) == brief.is_active(db, store_id, id) }
    and every id, label in labels { db.categories.row((store_id, id))?.label == label }
}

pub fn Offers.new(db: State, store_id: Text, outline: [Node]) -> Offers {
  proved require tree.is_outline(db, outline) and tree.has_parents(db, outline)
  claim result.store_id == store_id and result.are_true(db)

  cap = db.stores.get(store_id)?.cap else panic("the caller found the store")
  labels = active_labels(db, store_id)
  var by_subject = Map<Text, List<Text>>()
  for at, node in outline {
    invariant every id, offer in by_subject { offer == brief.categories_of(db, store_id, id) }

    proof resolving.borrows_as_its_parent(db, store_id, outline, at)
    own = db.mapped_ids(store_id, node.id).filter(id => labels.has(id))
    prove own == brief.own_categories(db, store_id, node.id)
    by_subject[node.id] = if own.is_empty() and node.parent_id is some(parent_id) {
      by_subject.get(parent_id) else panic("an outline has a parent before its children")
    } else {
      own
    }
  }

  Offers { store_id, cap, by_subject, labels }
}

fn active_labels(db: State, store_id: Text) -> Map<Text, Label> {
  claim are_active_labels(db, store_id, result)

  rows = db.categories.all().under(store_id).to_list()
  var labels = Map<Text, Label>()
  for at, (key, row) in rows {
    invariant every id, label in labels {
      brief.is_active(db, store_id, id) and db.categories.row((store_id, id))?.label == label
    }

    invariant every i in 0..at { rows[i].1.is_retired or labels.has(rows[i].0.1) }

    if not row.is_retired { labels[key.1] = row.label }
  }

  labels
}

// Returns the categories that a lookup of these subjects gives.
pub fn Offers.categories(self, db: State, subject_ids: [Text]) -> List<Label> {
  proved require @are_true(db)
  claim result.map(it => it.code) == brief.book_codes(db, @store_id, subject_ids)

  @chosen(db, subject_ids).map(id => @label(id))
}

pub fn Offers.codes(self, db: State, subject_ids: [Text]) -> List<Text> {
  proved require @are_true(db)
  claim result == brief.book_codes(db, @store_id, subject_ids)

  @chosen(db, subject_ids).map(id => @label(id).code)
}

fn Offers.label(self, id: Str) -> read Label {
  @labels.get(id) else panic("it's an active category")
}

fn Offers.chosen(self, db: State, subject_ids: [Text]) -> List<Text> {
  proved require @are_true(db)
  claim result == brief.book_categories(db, @store_id, subject_ids)

  var chosen = List<Text>()
  for at, subject_id in subject_ids {
    invariant chosen == brief.book_categories(db, @store_id, subject_ids[..at])

    spec earlier = subject_ids[..at].flat_map(id => brief.categories_of(db, @store_id, id))
    if chosen.size >= @cap {
      proof crosswalk.stays_full(
        earlier,
        subject_ids[at..].flat_map(id => brief.categories_of(db, @store_id, id)),
        @cap,
      )
      break
    }

    offer = @by_subject.get(subject_id) else panic("the outline has every subject")
    for done, id in offer {
      invariant chosen == first_distinct(earlier + offer[..done], @cap)

      if chosen.size < @cap and not chosen.has(id) { chosen.push(id) }
    }
  }

  chosen
}
