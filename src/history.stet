// The changes that can alter a book's categories, so that anyone can find out why an answer differs
// from last week's, who was given each store, who sent each batch, and who was renamed.
import calls
import fields
import extra/data_table { Query, ServerPage }
import server/backend { Tx, User }
import ../share/labels { Label }
import ./account
import ./books { Search }
import ./state { HistoryEntry, State }

// An event keeps labels and names as they were, and so still makes sense after a rename or a
// deletion.
pub type Event =
  | mapped(store: Label, subject: Label, before: List<Label>, after: List<Label>)
  | retired(store: Label, category: Label)
  | restored(store: Label, category: Label)
  | changed_cap(store: Label, before: Int, after: Int)
  | moved(subject: Label, parent: Label?)
  | deleted_subject(subject: Label)
  | deleted_store(store: Label)
  | loaded_sample
  | relabeled(store: Label, before: Label, after: Label)
  | assigned(store: Label, user_id: Text, name: Text)
  | unassigned(store: Label, user_id: Text, name: Text)
  | deleted_mapped_subject(subject: Label, mappings: List<LostMapping>)
  | changed_book(isbn: Text, title: Text, before: List<Label>, after: List<Label>)
  | deleted_book(isbn: Text, title: Text, subjects: List<Label>)
  | sent_batch(store: Label, count: Int)
  | moved_books(from: Label, to: Label, count: Int)
  | renamed(user_id: Text, before: Text, after: Text)

pub data LostMapping { store: Label, categories: List<Label> }

// One of the books in a move, with the codes of its subjects before and after.
pub data BookChange { isbn: Text, title: Text, before: List<Text>, after: List<Text> }

// `subjects` has the label for each of the books' codes. With a copy of it in every book, a large
// move would need more memory than a request is allowed.
pub data Moved { books: List<BookChange> = [], subjects: List<Label> = [] }

pub fn record(edit db: State, edit tx: Tx, event: Event, take moved: Moved = Moved {}) {
  (author_id, author) = (tx.user_id, account.name_of(db, tx.user_id))
  db.history.insert(tx.new_id(), HistoryEntry { at: tx.now, author_id, author, event, moved })
}

pub fn record_each(edit db: State, edit tx: Tx, events: [Event]) {
  claim only_grew(old db, db, tx.user_id)
  claim every event in events { gained(old db, db, event) }

  for event in events { record(edit db, edit tx, event) }
}

// Every earlier entry is as it was, and every new one is this author's. A rule can only compare
// two tables that have the same origin.
pub spec fn only_grew(before: State, after: State, author_id: Text) -> Bool {
  after.history.has_same_origin(before.history) and every id: Text {
    after.history.row(id) == before.history.row(id)
      or (before.history.row(id) is none and after.history.row(id)?.author_id == author_id)
  }
}

pub spec fn gained(before: State, after: State, event: Event) -> Bool {
  any id: Text {
    before.history.row(id) is none and after.history.row(id)?.event == event
  }
}

pub data Entry { key id: Text, at: Moment, author: Text, event: Event }

fn Entry.new(db: State, id: Str, saved: HistoryEntry) -> Entry {
  Entry { id, at: saved.at, author: author_of(db, saved), event: saved.event }
}

// Who an entry says made it.
pub fn author_of(db: State, saved: HistoryEntry) -> Text {
  saved.author else db.first_names.get(saved.author_id) else account.name_of(db, saved.author_id)
}

// `next` is what to pass as `before` for the following page, if there is one.
pub data HistoryPage { entries: List<Entry>, next: Text? }

const page_size = 50

export query newest(_user: User, db: State, before: Text?) -> HistoryPage {
  newest_first = db.history.all().reversed()
  page = newest_first.page(before else "", page_size, (id, saved) => Entry(db, id, saved))
  HistoryPage { entries: page.items, next: page.next }
}

pub data BookRow { isbn: Text, title: Text, before: List<Label>, after: List<Label> }
pub BookRow is fields.Fields

pub data EntryBooks { entry: Entry, books: ServerPage<BookRow> }

// The books are in order of their ISBNs.
export query books_in(_user: User, db: State, id: Text, query: Query) -> EntryBooks {
  saved = db.history.get(id) else fail calls.not_found()
  search = Search(query.search)
  shown = query.page_of(saved.moved.books.filter(it => search.finds(it.isbn, it.title)))
  by_code = Map.of(saved.moved.subjects, it => (Text(it.code), it))
  rows = shown.rows.map(it => BookRow {
    isbn: it.isbn,
    title: it.title,
    before: labels_for(it.before, by_code),
    after: labels_for(it.after, by_code),
  })

  books = ServerPage { rows, total: shown.total, query: shown.query }
  EntryBooks { entry: Entry(db, id, saved), books }
}

fn labels_for(codes: [Text], by_code: Map<Text, Label>) -> List<Label> {
  codes.map(code => by_code.get(code) else panic("a move keeps each of its subjects"))
}
