// Looks up a book's categories in every store.
import calls
import server/backend { User }
import ../share/books { max_subjects }
import ../share/labels { Label }
import ./categories { Category, category }
import ./crosswalk
import ./resolving { Resolution, resolve }
import ./state { State }
import ./stores { Storefront }
import ./tree

pub data BookSubject { key id: Text, label: Label, broader: List<Label> }

fn BookSubject.new(db: State, id: Str) -> BookSubject {
  BookSubject { id, label: tree.subject(db, id).label, broader: tree.broader_labels(db, id) }
}

export query suggest(_user: User, db: State, typed: Text) -> List<BookSubject> {
  labels.search(tree.outline(db), typed, node => node.label).map(node => BookSubject(db, node.id))
}

// One of the book's subjects that leads to a category, and the ancestor that it borrows it from.
pub data Reason { subject: Label, lender: Label? }

pub data Filing { category: Category, is_borrowed: Bool, reasons: List<Reason> }

// The book gets the `filings`. The other lists explain what it doesn't get.
pub data StoreAnswer {
  store: Storefront,
  filings: List<Filing>,
  over_cap: List<Category>,
  retired: List<Category>,
  unmapped: List<BookSubject>,
}

// `subjects` leaves out any of those `asked` for that has been deleted, as can happen in an old
// link.
pub data Answer {
  asked: List<Text>,
  subjects: List<BookSubject>,
  stores: List<StoreAnswer>,
  is_tree_empty: Bool,
}

// The most important subject comes first.
export query answer(user: User, db: State, subject_ids: List<Text>) -> Answer {
  if subject_ids.size > max_subjects {
    fail calls.invalid("That's too many subjects for one book.")
  }

  known_ids = crosswalk.without_duplicates(subject_ids).filter(id => db.subjects.has(id))
  subjects = known_ids.map(id => BookSubject(db, id))
  Answer {
    asked: subject_ids,
    stores: stores.storefronts(db, user).map(store => answer_for(db, store, subjects)),
    subjects,
    is_tree_empty: db.subjects.size() == 0,
  }
}

fn answer_for(db: State, store: Storefront, subjects: [BookSubject]) -> StoreAnswer {
  // Whatever is saved, the answer has nothing for which the store would turn the book away.
  claim if succeeds { result.filings.size <= store.settings.cap }
  claim if succeeds {
    every filing in result.filings {
      db.categories.row((store.id, filing.category.id))?.is_retired == false
    }
  }

  claim if succeeds {
    every i in 0..result.filings.size {
      every j in 0..i {
        result.filings[j].category.id != result.filings[i].category.id
      }
    }
  }

  book = subjects.map(subject => resolving.ladder(db, store.id, subject.id))
  placement = crosswalk.place(book, store.settings.cap)
  prove every id in placement.chosen { db.is_active(store.id, id) }

  resolved = subjects.map(subject => (subject, resolve(db, store.id, subject.id)))
  filings = placement.chosen.map(id => Filing {
    category: category(db, store.id, id),
    is_borrowed: crosswalk.is_borrowed(book, id),
    reasons: reasons_for(id, resolved),
  })

  prove every i in 0..filings.size { filings[i].category.id == placement.chosen[i] }

  retired_ids = resolved.flat_map(((_, found)) => found.skipped.map(it => it.id))
  StoreAnswer {
    store,
    filings,
    over_cap: placement.over_cap.map(id => category(db, store.id, id)),
    retired: crosswalk.without_duplicates(retired_ids).map(id => category(db, store.id, id)),
    unmapped: resolved
      .filter(((_, found)) => found.fit is :unmapped)
      .map(((subject, _)) => subject),
  }
}

fn reasons_for(category_id: Str, resolved: [(BookSubject, Resolution)]) -> List<Reason> {
  resolved
    .filter(((_, found)) => found.categories.any(it => it.id == category_id))
    .map(((subject, found)) => Reason { subject: subject.label, lender: found.lender })
}
