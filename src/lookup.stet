// Looks up a book's categories in every store.
import calls
import server/backend { User }
import ../share/book_limits { max_subjects }
import ../share/label_search
import ../share/labels { Label }
import ./brief
import ./categories { Category, category }
import ./crosswalk { Ladder, keeps_order }
import ./resolving { Resolution, resolve }
import ./state { State }
import ./stores { Storefront }
import ./tree

pub data BookSubject { key id: Text, label: Label, broader: List<Label> }

fn BookSubject.new(db: State, id: Str) -> BookSubject {
  claim if db.is_linked() and db.subjects.row(id) is not none { succeeds }
  claim if succeeds { result.id == id }

  BookSubject { id, label: tree.subject(db, id).label, broader: tree.broader_labels(db, id) }
}

export query suggest(_user: User, db: State, typed: Text) -> List<BookSubject> {
  label_search
    .suggest(tree.outline(db), typed, node => node.label)
    .map(node => BookSubject(db, node.id))
}

// One of the book's subjects that leads to a category, and the ancestor that it borrows it from.
pub data Reason { subject: Label, lender: Label? }

pub data Filing { category: Category, is_borrowed: Bool, reasons: List<Reason> }

// The book gets the `filings`. The other lists explain what it doesn't get.
pub data StoreAnswer {
  store: Storefront,
  filings: List<Filing>,
  over_cap: List<Category>,
  retired: List<Category>,
  unmapped: List<BookSubject>,
}

// `subjects` leaves out any of those `asked` for that has been deleted, as can happen in an old
// link.
pub data Answer {
  asked: List<Text>,
  subjects: List<BookSubject>,
  stores: List<StoreAnswer>,
  is_tree_empty: Bool,
}

// The book has the subjects that were asked for and still exist, in that order.
pub spec fn has_right_subjects(db: State, asked: [Text], subjects: [BookSubject]) -> Bool {
  ids = subjects.map(it => it.id)
  keeps_order(ids, asked) and every id: Text {
    ids.has(id) == (asked.has(id) and db.subjects.row(id) is not none)
  }
}

// All that a book's subjects lead to in one store, with the most important subject's first.
spec fn offered_by(db: State, store_id: Text, subjects: [BookSubject]) -> [Text] {
  subjects.flat_map(subject => brief.categories_of(db, store_id, subject.id))
}

// The book gets what its subjects lead to, in order and without duplicates, until the store's
// saved cap is reached. The rest is listed as over the cap.
spec fn has_right_categories(db: State, subjects: [BookSubject], given: StoreAnswer) -> Bool {
  offered = offered_by(db, given.store.id, subjects)
  listed = given.filings.map(it => it.category.id) + given.over_cap.map(it => it.id)
  cap = db.stores.row(given.store.id)?.cap else return false
  given.filings.size == min(cap, listed.size)
    and keeps_order(listed, offered)
    and every id: Text { listed.has(id) == offered.has(id) }
}

spec fn is_exact(db: State, store_id: Text, subjects: [BookSubject], category_id: Text) -> Bool {
  any subject in subjects { brief.mapping(db, store_id, subject.id).has(category_id) }
}

// A category is marked as borrowed unless one of the book's own subjects is mapped to it.
spec fn has_right_marks(db: State, subjects: [BookSubject], given: StoreAnswer) -> Bool {
  every filing in given.filings {
    filing.is_borrowed != is_exact(db, given.store.id, subjects, filing.category.id)
  }
}

spec fn lists_unmapped(db: State, subjects: [BookSubject], given: StoreAnswer) -> Bool {
  given.unmapped == subjects.filter(it => brief.source(db, given.store.id, it.id) is none)
}

// The store would turn the book away for too many categories, a retired one, or one twice.
spec fn is_acceptable(db: State, given: StoreAnswer) -> Bool {
  filings = given.filings
  cap = db.stores.row(given.store.id)?.cap else return false
  filings.size <= cap and every i in 0..filings.size {
    saved = db.categories.row((given.store.id, filings[i].category.id))
    saved?.is_retired == false
      and saved?.label == filings[i].category.label
      and every j in 0..i { filings[j].category.id != filings[i].category.id }
  }
}

// A lookup gives just the codes that a saved book's status goes by.
pub proof fn gives_book_codes(db: State, subjects: [BookSubject], given: StoreAnswer) {
  require has_right_categories(db, subjects, given) and is_acceptable(db, given)
  claim given.filings.map(it => it.category.label.code)
    == brief.book_codes(db, given.store.id, subjects.map(it => it.id))

  (store_id, chosen) = (given.store.id, given.filings.map(it => it.category.id))
  offered = offered_by(db, store_id, subjects)
  cap = db.stores.row(store_id)?.cap else 0
  prove keeps_order(chosen, offered) and every id in chosen { offered.has(id) }
  prove every it in given.over_cap { crosswalk.is_crowded_out(chosen, offered, cap, it.id) }
  crosswalk.is_first_distinct(chosen, offered, cap)
  flat_map_same(
    subjects,
    it => brief.categories_of(db, store_id, it.id),
    subjects.map(it => it.id),
    id => brief.categories_of(db, store_id, id),
  )
  prove chosen == brief.book_categories(db, store_id, subjects.map(it => it.id))
}

// The most important subject comes first.
export query answer(user: User, db: State, subject_ids: List<Text>) -> Answer {
  // The limit is the one in NOTES.md, so that a slip in `max_subjects` would show.
  claim if db.is_linked() { succeeds == (subject_ids.size <= 20) }
  claim if succeeds { has_right_subjects(db, subject_ids, result.subjects) }

  // Every store gets an answer, and each answer is the brief's.
  claim if succeeds {
    every id: Text {
      if db.stores.row(id) is not none {
        any given in result.stores { given.store.id == id }
      }
    }
  }

  claim if succeeds {
    every given in result.stores {
      has_right_categories(db, result.subjects, given)
        and has_right_marks(db, result.subjects, given)
        and lists_unmapped(db, result.subjects, given)
        and is_acceptable(db, given)
    }
  }

  if subject_ids.size > max_subjects {
    fail calls.invalid("That's too many subjects for one book.")
  }

  subjects = known_subjects(db, subject_ids)
  Answer {
    asked: subject_ids,
    stores: stores.storefronts(db, user).map(store => answer_for(db, store, subjects)),
    subjects,
    is_tree_empty: db.subjects.size() == 0,
  }
}

fn known_subjects(db: State, asked: [Text]) -> List<BookSubject> {
  claim if db.is_linked() { succeeds }
  claim if succeeds { has_right_subjects(db, asked, result) }

  known_ids = crosswalk.without_duplicates(asked).filter(id => db.subjects.has(id))
  prove keeps_order(known_ids, asked)
  subjects = known_ids.map(id => BookSubject(db, id))
  prove subjects.map(it => it.id) == known_ids
  subjects
}

fn ladders(db: State, store_id: Text, subjects: [BookSubject]) -> List<Ladder> {
  claim result.flat_map(crosswalk.categories_of) == offered_by(db, store_id, subjects)
  claim every id: Text {
    if brief.is_active(db, store_id, id) {
      crosswalk.is_borrowed(result, id) != is_exact(db, store_id, subjects, id)
    }
  }

  subjects.map(subject => resolving.ladder(db, store_id, subject.id))
}

fn answer_for(db: State, store: Storefront, subjects: [BookSubject]) -> StoreAnswer {
  proved require db.stores.row(store.id)?.cap == store.settings.cap
  claim if db.is_linked() { succeeds }
  claim if succeeds { result.store.id == store.id }
  claim if succeeds { has_right_categories(db, subjects, result) }
  claim if succeeds { has_right_marks(db, subjects, result) }
  claim if succeeds { lists_unmapped(db, subjects, result) }
  claim if succeeds { is_acceptable(db, result) }

  book = ladders(db, store.id, subjects)
  placement = crosswalk.place(book, store.settings.cap)
  prove every id in placement.chosen { db.is_active(store.id, id) }
  prove every id in placement.over_cap { db.is_active(store.id, id) }

  resolved = resolve_each(db, store.id, subjects)
  filings = placement.chosen.map(id => Filing {
    category: category(db, store.id, id),
    is_borrowed: crosswalk.is_borrowed(book, id),
    reasons: reasons_for(id, resolved),
  })

  prove every i in 0..filings.size { filings[i].category.id == placement.chosen[i] }
  over_cap = categories.with_ids(db, store.id, placement.over_cap)
  prove filings.map(it => it.category.id) == placement.chosen
  prove over_cap.map(it => it.id) == placement.over_cap

  retired_ids = resolved.flat_map(((_, found)) => found.skipped.map(it => it.id))
  prove every id in retired_ids { db.categories.row((store.id, id)) is not none }
  StoreAnswer {
    store,
    filings,
    over_cap,
    retired: categories.with_ids(db, store.id, crosswalk.without_duplicates(retired_ids)),
    unmapped: unmapped_among(resolved),
  }
}

fn resolve_each(
  db: State,
  store_id: Text,
  subjects: [BookSubject],
) -> List<(BookSubject, Resolution)> {
  proved require db.stores.row(store_id) is not none
  claim if db.is_linked() { succeeds }
  claim if succeeds {
    every (_, found) in result {
      every it in found.skipped { db.categories.row((store_id, it.id)) is not none }
    }
  }

  claim if succeeds {
    unmapped_among(result) == subjects.filter(it => brief.source(db, store_id, it.id) is none)
  }

  resolved = subjects.map(subject => (subject, resolve(db, store_id, subject.id)))
  prove every i in 0..subjects.size {
    resolved[i].0 == subjects[i]
      and (resolved[i].1.fit is :unmapped) == (brief.source(db, store_id, subjects[i].id) is none)
  }

  resolved
}

fn unmapped_among(resolved: [(BookSubject, Resolution)]) -> List<BookSubject> {
  resolved.filter(((_, found)) => found.fit is :unmapped).map(((subject, _)) => subject)
}

fn reasons_for(category_id: Str, resolved: [(BookSubject, Resolution)]) -> List<Reason> {
  resolved
    .filter(((_, found)) => found.categories.any(it => it.id == category_id))
    .map(((subject, found)) => Reason { subject: subject.label, lender: found.lender })
}
