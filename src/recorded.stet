// Which entry in the history each kind of change calls for. `State.rules` asks these of every
// change. An event names things by their labels, whose codes are unique.
import server/saved_state
import ../share/labels { Label }
import ./account { name_of }
import ./entry_details { book_change, deletion_event, mapped_labels, subjects_in }
import ./history { BookChange, Event }
import ./state { HistoryEntry, InStore, State }
import ./tree { subject_labels }

// A mapping has an entry of its own, unless it goes with its store or its subject, or comes with
// the sample.
pub fn mappings(before: State, after: State) -> Bool {
  is_sample(before, after) or after.mappings.all_changes(before.mappings, (key, _, _) => {
    is_deleted(before, after, key)
      or (mapping_event(before, after, key) is some(wanted)
        and has_new_entry(before, after, wanted))
  })
}

fn is_sample(before: State, after: State) -> Bool {
  before.subjects.size() == 0
    and before.stores.size() == 0
    and has_new_entry(before, after, :loaded_sample)
}

// `caps` and `moves` ask for an entry about that.
fn is_deleted(before: State, after: State, key: InStore) -> Bool {
  (before.stores.has(key.0) and not after.stores.has(key.0))
    or (before.subjects.has(key.1) and not after.subjects.has(key.1))
}

pub fn mapping_event(before: State, after: State, key: InStore) -> Event? {
  (store, subject) = (try after.stores.get(key.0), try after.subjects.get(key.1))
  Event.mapped(store.label, subject.label, mapped_labels(before, key), mapped_labels(after, key))
}

pub fn retirements(before: State, after: State) -> Bool {
  is_sample(before, after)
    or after.categories.all_changes(before.categories, (key, old_row, new_row) => {
      (some(was), some(now)) = (old_row, new_row) else return true
      if now.is_retired == was.is_retired { return true }
      store = after.stores.get(key.0)?.label else return false
      wanted: Event = if now.is_retired {
        :retired(store, now.label)
      } else {
        :restored(store, now.label)
      }

      has_new_entry(before, after, wanted)
    })
}

// A book is given a category's code and names, so a change to those alters its answer.
pub fn relabelings(before: State, after: State) -> Bool {
  if is_sample(before, after) { return true }
  after.categories.all_changes(before.categories, (key, old_row, new_row) => {
    (some(was), some(now)) = (old_row, new_row) else return true
    if now.label == was.label { return true }
    store = after.stores.get(key.0)?.label else return false
    has_new_entry(before, after, :relabeled(store, was.label, now.label))
  })
}

// This covers a store that's deleted too.
pub fn caps(before: State, after: State) -> Bool {
  after.stores.all_changes(before.stores, (_, old_row, new_row) => {
    wanted: Event = match (old_row, new_row) {
      (some(was), some(now)) if now.cap != was.cap => :changed_cap(now.label, was.cap, now.cap)
      (some(was), none) => :deleted_store(was.label)
      else => return true
    }

    has_new_entry(before, after, wanted)
  })
}

// A deleted store's one entry covers its specialists too.
pub fn assignments(before: State, after: State) -> Bool {
  after.stores.all_changes(before.stores, (_, old_row, new_row) => {
    store = new_row else return true
    (was, now) = (old_row?.specialist_ids else [], store.specialist_ids)
    has_gains = now.all(id => {
      was.has(id) or has_new_entry(before, after, :assigned(store.label, id, name_of(before, id)))
    })

    has_gains and was.all(id => {
      now.has(id) or has_new_entry(before, after, :unassigned(store.label, id, name_of(before, id)))
    })
  })
}

// A second invitation may give someone another name, and the history leaves invitations out.
pub fn renamings(before: State, after: State, tx: saved_state.Tx) -> Bool {
  after.names.all_changes(before.names, (id, old_row, new_row) => {
    (some(was), some(now)) = (old_row, new_row) else return true
    now == was
      or tx.members.get(id)?.invited == true
      or has_new_entry(before, after, :renamed(id, was, now))
  })
}

// This covers a subject that's deleted too.
pub fn moves(before: State, after: State) -> Bool {
  after.subjects.all_changes(before.subjects, (id, old_row, new_row) => {
    wanted: Event = match (old_row, new_row) {
      (some(was), some(now)) if now.parent_id != was.parent_id =>
        :moved(now.label, subject_label(after, now.parent_id))
      (some(was), none) => deletion_event(before, id, was.label)
      else => return true
    }

    has_new_entry(before, after, wanted)
  })
}

// A new book needs no entry, and nor does a new title.
pub fn books(before: State, after: State) -> Bool {
  after.books.all_changes(before.books, (isbn, old_row, new_row) => {
    was = old_row else return true
    earlier = subject_labels(before, was.subject_ids)
    wanted: Event = match new_row {
      some(now) if now.id == was.id => {
        if now.subject_ids == was.subject_ids { return true }
        :changed_book(isbn, now.title, earlier, subject_labels(after, now.subject_ids))
      }
      else => :deleted_book(isbn, was.title, earlier)
    }

    has_new_entry(before, after, wanted)
  })
}

// A move has one entry, which lists every book that has changed.
pub fn moved_books(before: State, after: State) -> Bool {
  has_entry = not after.history.all_changes(before.history, (_, _, _) => false)
  has_entry and after.history.all_changes(before.history, (_, _, row) => {
    row is some(entry) and tells_move(before, after, entry)
  })
}

fn tells_move(before: State, after: State, entry: HistoryEntry) -> Bool {
  claim if is_true_move(before, after, entry) { result }

  entry.event is :moved_books(_, _, count)
    and count == entry.moved.books.size
    and entry.moved.subjects == subjects_in(before, entry.moved.books)
    and lists_each_change(before, after, entry.moved.books)
}

pub spec fn is_true_move(before: State, after: State, entry: HistoryEntry) -> Bool {
  entry.event is :moved_books(_, _, count)
    and count == entry.moved.books.size
    and entry.moved.subjects == subjects_in(before, entry.moved.books)
    and are_listed(before, after, entry.moved.books)
}

pub spec fn describes_book(before: State, after: State, change: BookChange) -> Bool {
  before.books.row(change.isbn) is some(was)
    and after.books.row(change.isbn) is some(now)
    and now.id == was.id
    and change.title == now.title
    and change.before == subject_labels(before, was.subject_ids).map(it => Text(it.code))
    and change.after == subject_labels(before, now.subject_ids).map(it => Text(it.code))
}

pub spec fn are_listed(before: State, after: State, changes: [BookChange]) -> Bool {
  are_right = every it in changes { describes_book(before, after, it) }
  are_right and after.books.has_same_origin(before.books) and every isbn: Text {
    after.books.row(isbn) == before.books.row(isbn) or any it in changes { it.isbn == isbn }
  }
}

fn lists_each_change(before: State, after: State, changes: [BookChange]) -> Bool {
  claim if are_listed(before, after, changes) { result }

  by_isbn = Map.of(changes, it => (it.isbn, it))
  after.books.all_changes(before.books, (isbn, old_row, new_row) => {
    (some(was), some(now)) = (old_row, new_row) else return false
    now.id == was.id and by_isbn.get(isbn) == book_change(before, isbn, was, now)
  })
}

fn subject_label(db: State, id: Text?) -> Label? { db.subjects.get(try id)?.label }

fn has_new_entry(before: State, after: State, event: Event) -> Bool {
  not after.history.all_changes(before.history, (_, _, entry) => entry?.event != event)
}
