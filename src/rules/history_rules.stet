// Which entry in the history each kind of change calls for, and that entries stay as they were
// made. Nothing here makes an entry. An event names things by their labels, whose codes are unique.
import server/saved_state { Tx }
import ../../share/labels { Label }
import ../account { name_of }
import ../entry_details { book_change, deletion_event, mapped_labels, subjects_in }
import ../history { BookChange, Event, author_of }
import ../state { HistoryEntry, InStore, State }
import ../tree { subject_labels }

pub fn enforce(before: State, after: State, edit tx: Tx) {
  mappings_are_recorded = tx.keeps_rule(
    "no mapping changes without an entry that says how",
    records_mappings(before, after),
  )
  proved require mappings_are_recorded

  retirements_are_recorded = tx.keeps_rule(
    "no category is retired or restored without an entry that says so",
    records_retirements(before, after),
  )
  proved require retirements_are_recorded

  relabelings_are_recorded = tx.keeps_rule(
    "no category gets a new code or name without an entry that says so",
    records_relabelings(before, after),
  )
  proved require relabelings_are_recorded

  stores_are_recorded = tx.keeps_rule(
    "no store gets a new cap or is deleted without an entry that says so",
    records_caps_and_deleted_stores(before, after),
  )
  proved require stores_are_recorded

  assignments_are_recorded = tx.keeps_rule(
    "nobody gains or loses a store without an entry that says so",
    records_assignments(before, after),
  )
  proved require assignments_are_recorded

  subjects_are_recorded = tx.keeps_rule(
    "no subject is moved or deleted without an entry that says so",
    records_moved_and_deleted_subjects(before, after),
  )
  proved require subjects_are_recorded

  books_are_recorded = tx.keeps_rule(
    "no book gets other subjects or is deleted without an entry that says so",
    records_each_book(before, after) or records_move_of_books(before, after),
  )
  proved require books_are_recorded

  history_only_grows = tx.keeps_rule(
    "history is never rewritten, or put in someone else's name",
    only_adds_own(before, after, tx),
  )
  proved require history_only_grows

  tx.guard_rule("no change alters who an entry says made it", keeps_authors(before, after))
  tx.guard_rule("a new entry has the name that its author had", are_signed(before, after, tx))
  tx.guard_rule(
    "nobody who has joined is renamed without an entry that says so",
    records_renamings(before, after, tx),
  )
}

fn has_new_entry(before: State, after: State, event: Event) -> Bool {
  not after.history.all_changes(before.history, (_, _, entry) => entry?.event != event)
}

// ## Mappings and categories

// A mapping has an entry of its own, unless it goes with its store or its subject, or comes with
// the sample.
fn records_mappings(before: State, after: State) -> Bool {
  is_sample(before, after) or after.mappings.all_changes(before.mappings, (key, _, _) => {
    goes_with_store_or_subject(before, after, key)
      or (mapping_event(before, after, key) is some(wanted)
        and has_new_entry(before, after, wanted))
  })
}

fn is_sample(before: State, after: State) -> Bool {
  before.subjects.size() == 0
    and before.stores.size() == 0
    and has_new_entry(before, after, :loaded_sample)
}

// The rule about stores or the one about subjects asks for an entry about that.
fn goes_with_store_or_subject(before: State, after: State, key: InStore) -> Bool {
  (before.stores.has(key.0) and not after.stores.has(key.0))
    or (before.subjects.has(key.1) and not after.subjects.has(key.1))
}

pub fn mapping_event(before: State, after: State, key: InStore) -> Event? {
  (store, subject) = (try after.stores.get(key.0), try after.subjects.get(key.1))
  Event.mapped(store.label, subject.label, mapped_labels(before, key), mapped_labels(after, key))
}

fn records_retirements(before: State, after: State) -> Bool {
  is_sample(before, after)
    or after.categories.all_changes(before.categories, (key, old_row, new_row) => {
      (some(was), some(now)) = (old_row, new_row) else return true
      if now.is_retired == was.is_retired { return true }
      store = after.stores.get(key.0)?.label else return false
      wanted: Event = if now.is_retired {
        :retired(store, now.label)
      } else {
        :restored(store, now.label)
      }

      has_new_entry(before, after, wanted)
    })
}

// A book is given a category's code and names, so a change to those alters its answer.
fn records_relabelings(before: State, after: State) -> Bool {
  if is_sample(before, after) { return true }
  after.categories.all_changes(before.categories, (key, old_row, new_row) => {
    (some(was), some(now)) = (old_row, new_row) else return true
    if now.label == was.label { return true }
    store = after.stores.get(key.0)?.label else return false
    has_new_entry(before, after, :relabeled(store, was.label, now.label))
  })
}

// ## Stores

fn records_caps_and_deleted_stores(before: State, after: State) -> Bool {
  after.stores.all_changes(before.stores, (_, old_row, new_row) => {
    wanted: Event = match (old_row, new_row) {
      (some(was), some(now)) if now.cap != was.cap => :changed_cap(now.label, was.cap, now.cap)
      (some(was), none) => :deleted_store(was.label)
      else => return true
    }

    has_new_entry(before, after, wanted)
  })
}

// A deleted store's one entry covers its specialists too.
fn records_assignments(before: State, after: State) -> Bool {
  after.stores.all_changes(before.stores, (_, old_row, new_row) => {
    store = new_row else return true
    (was, now) = (old_row?.specialist_ids else [], store.specialist_ids)
    has_gains = now.all(id => {
      was.has(id) or has_new_entry(before, after, :assigned(store.label, id, name_of(before, id)))
    })

    has_gains and was.all(id => {
      now.has(id) or has_new_entry(before, after, :unassigned(store.label, id, name_of(before, id)))
    })
  })
}

// ## The tree of subjects

fn records_moved_and_deleted_subjects(before: State, after: State) -> Bool {
  after.subjects.all_changes(before.subjects, (id, old_row, new_row) => {
    wanted: Event = match (old_row, new_row) {
      (some(was), some(now)) if now.parent_id != was.parent_id =>
        :moved(now.label, subject_label(after, now.parent_id))
      (some(was), none) => deletion_event(before, id, was.label)
      else => return true
    }

    has_new_entry(before, after, wanted)
  })
}

fn subject_label(db: State, id: Text?) -> Label? { db.subjects.get(try id)?.label }

// ## Books

// A new book needs no entry, and nor does a new title.
fn records_each_book(before: State, after: State) -> Bool {
  after.books.all_changes(before.books, (isbn, old_row, new_row) => {
    was = old_row else return true
    earlier = subject_labels(before, was.subject_ids)
    wanted: Event = match new_row {
      some(now) if now.id == was.id => {
        if now.subject_ids == was.subject_ids { return true }
        :changed_book(isbn, now.title, earlier, subject_labels(after, now.subject_ids))
      }
      else => :deleted_book(isbn, was.title, earlier)
    }

    has_new_entry(before, after, wanted)
  })
}

// A move of a subject's books has one entry, which lists every book that has changed.
fn records_move_of_books(before: State, after: State) -> Bool {
  has_entry = not after.history.all_changes(before.history, (_, _, _) => false)
  has_entry and after.history.all_changes(before.history, (_, _, row) => {
    row is some(entry) and tells_move(before, after, entry)
  })
}

fn tells_move(before: State, after: State, entry: HistoryEntry) -> Bool {
  claim if is_true_move(before, after, entry) { result }

  entry.event is :moved_books(_, _, count)
    and count == entry.moved.books.size
    and entry.moved.subjects == subjects_in(before, entry.moved.books)
    and lists_each_change(before, after, entry.moved.books)
}

pub spec fn is_true_move(before: State, after: State, entry: HistoryEntry) -> Bool {
  entry.event is :moved_books(_, _, count)
    and count == entry.moved.books.size
    and entry.moved.subjects == subjects_in(before, entry.moved.books)
    and are_listed(before, after, entry.moved.books)
}

pub spec fn describes_book(before: State, after: State, change: BookChange) -> Bool {
  before.books.row(change.isbn) is some(was)
    and after.books.row(change.isbn) is some(now)
    and now.id == was.id
    and change.title == now.title
    and change.before == subject_labels(before, was.subject_ids).map(it => Text(it.code))
    and change.after == subject_labels(before, now.subject_ids).map(it => Text(it.code))
}

pub spec fn are_listed(before: State, after: State, changes: [BookChange]) -> Bool {
  are_right = every it in changes { describes_book(before, after, it) }
  are_right and after.books.has_same_origin(before.books) and every isbn: Text {
    after.books.row(isbn) == before.books.row(isbn) or any it in changes { it.isbn == isbn }
  }
}

fn lists_each_change(before: State, after: State, changes: [BookChange]) -> Bool {
  claim if are_listed(before, after, changes) { result }

  by_isbn = Map.of(changes, it => (it.isbn, it))
  after.books.all_changes(before.books, (isbn, old_row, new_row) => {
    (some(was), some(now)) = (old_row, new_row) else return false
    now.id == was.id and by_isbn.get(isbn) == book_change(before, isbn, was, now)
  })
}

// ## Authors

fn only_adds_own(before: State, after: State, tx: Tx) -> Bool {
  after.history.all_changes(before.history, (_, earlier, entry) => {
    earlier is none and entry?.author_id == tx.user_id
  })
}

fn keeps_authors(before: State, after: State) -> Bool {
  after.names.all_changes(before.names, (id, _, _) => keeps_author(before, after, id))
    and after.first_names.all_changes(before.first_names, (id, _, _) => {
      keeps_author(before, after, id)
    })
}

// Whether each of someone's earlier entries still says what it did of its author.
fn keeps_author(before: State, after: State, user_id: Str) -> Bool {
  for row in before.history.all_with_key(it => it.author, user_id) {
    if author_of(after, row.value()) != author_of(before, row.value()) { return false }
  }

  true
}

fn are_signed(before: State, after: State, tx: Tx) -> Bool {
  after.history.all_changes(before.history, (_, _, entry) => {
    entry?.author == name_of(before, tx.user_id)
  })
}

// A second invitation may give someone another name, and the history leaves invitations out.
fn records_renamings(before: State, after: State, tx: Tx) -> Bool {
  after.names.all_changes(before.names, (id, old_row, new_row) => {
    (some(was), some(now)) = (old_row, new_row) else return true
    now == was
      or tx.members.get(id)?.invited == true
      or has_new_entry(before, after, :renamed(id, was, now))
  })
}
