// A batch is a store's due books as they were when it was made. It's kept until it's discarded, or
// confirmed as sent.
import calls { Seen }
import csv
import server/backend { Tx, User }
import ./access
import ./account
import ./brief
import ./history
import ./offers { Offers }
import ./state { Batch, BatchBook, Book, InStore, Listed, Sending, State }
import ./statuses { is_due, needs_sending }
import ./tree

const max_books = 2000

// Of its `size` books, some have been `deleted`, and some of the rest are `outdated`, which means
// that they have other codes now.
pub data Summary { id: Text, made_at: Moment, author: Text, size: Int, outdated: Int, deleted: Int }

export query open(_user: User, db: State, store_id: Text) -> Summary? {
  batch = try db.batches.get(store_id)
  offers = Offers(db, store_id, tree.outline(db))
  rows = db.batch_books.all().under(store_id).to_list()
  Summary {
    id: batch.id,
    made_at: batch.made_at,
    author: account.name_of(db, batch.author_id),
    size: rows.size,
    outdated: rows.count(((key, row)) => {
      db.book_behind(key.1, row) is some(book) and offers.codes(db, book.subject_ids) != row.codes()
    }),
    deleted: rows.count(((key, row)) => db.book_behind(key.1, row) is none),
  }
}

// These are in order of their ISBNs.
spec fn due_books(db: State, store_id: Text) -> [(Text, Book)] {
  db.books.entries().filter(((isbn, book)) => is_due(db, (store_id, isbn), book.subject_ids))
}

// The row is of a book that's due, and has its title and today's codes.
spec fn is_due_copy(db: State, key: InStore, row: BatchBook) -> Bool {
  db.books.row(key.1) is some(book)
    and is_due(db, key, book.subject_ids)
    and row.book_id == book.id
    and row.title == book.title
    and row.categories.map(it => it.code) == brief.book_codes(db, key.0, book.subject_ids)
}

// Returns the new batch's id.
export mutation make(edit db: State, edit tx: Tx, store_id: Text) -> Text {
  spec all_due = due_books(old db, store_id)
  claim succeeds
    == (access.is_let_in(old db, old tx, store_id)
      and (old db).batches.row(store_id) is none
      and all_due.size > 0)

  // It gets the first 2,000 books that are due, as they are now, and no others.
  claim if succeeds {
    every at in 0..min(2000, all_due.size) {
      db.batch_books.row((store_id, all_due[at].0)) is not none
    }
  }

  claim every key: InStore {
    if db.batch_books.row(key) is some(row) and (old db).batch_books.row(key) is none {
      key.0 == store_id
        and is_due_copy(old db, key, row)
        and any at in 0..min(2000, all_due.size) { all_due[at].0 == key.1 }
    }
  }

  access.store_to_map(db, tx, store_id)
  if db.batches.has(store_id) { fail calls.invalid("This store already has an open batch.") }
  due = first_due(db, store_id)
  if due.is_empty() { fail calls.invalid("No book is due for this store.") }

  id = tx.new_id()
  db.batches.insert(store_id, Batch { id, made_at: tx.now, author_id: tx.user_id })
  for (isbn, row) in due { db.batch_books.insert((store_id, isbn), row) }
  id
}

fn first_due(db: State, store_id: Text) -> List<(Text, BatchBook)> {
  spec all_due = due_books(db, store_id)
  claim result.size == min(2000, all_due.size)
  claim every at in 0..result.size { result[at].0 == all_due[at].0 }
  claim every (isbn, row) in result { is_due_copy(db, (store_id, isbn), row) }

  offers = Offers(db, store_id, tree.outline(db))
  due = db.books.all()
    .to_list()
    .filter(((isbn, book)) => needs_sending(db, offers, isbn, book.subject_ids))
  prove due == all_due
  prove every (isbn, book) in due {
    db.books.row(isbn) == book and is_due(db, (store_id, isbn), book.subject_ids)
  }

  due.first_items(max_books).map(((isbn, book)) => (isbn, copy_of(db, offers, book)))
}

fn copy_of(db: State, offers: Offers, book: Book) -> BatchBook {
  proved require offers.are_true(db)
  claim result.book_id == book.id and result.title == book.title
  claim result.categories.map(it => it.code)
    == brief.book_codes(db, offers.store_id, book.subject_ids)

  labels = offers.categories(db, book.subject_ids)
  categories = labels.map(it => Listed { code: it.code, name: it.name })
  prove categories.map(it => it.code) == labels.map(it => it.code)
  BatchBook { book_id: book.id, title: book.title, categories }
}

// A store loads this, so it can't have the apostrophes that would keep a spreadsheet from altering
// an ISBN or a code.
export query file(_user: User, db: State, store_id: Text, batch_id: Text) -> Text {
  check_open(db, store_id, batch_id)
  var sheet = csv.Writer.for_programs(',')
  sheet.write_row(["ISBN", "Title", "Rank", "Category code", "Category"])
  for (key, book) in db.batch_books.all().under(store_id).to_list() {
    for at, category in book.categories {
      cells: List<Text> = [key.1, book.title, "{at + 1}", category.code, category.name]
      sheet.write_row(cells.map(defused))
    }
  }

  "\u{feff}{sheet.take_text()}"  // Without the byte-order mark, Excel garbles Chinese.
}

// A spreadsheet would run a cell that starts like a formula.
fn defused(cell: Text) -> Text {
  if cell.bytes.first() is some('=' | '+' | '-' | '@') { "'{cell}" } else { cell }
}

spec fn may_close(db: State, tx: Tx, store_id: Text, batch_id: Text) -> Bool {
  access.is_let_in(db, tx, store_id) and db.batches.row(store_id)?.id == batch_id
}

// `seen` has the id of the batch that was on the screen.
export mutation discard(edit db: State, edit tx: Tx, store_id: Text, seen: Seen<Text>) {
  claim succeeds == may_close(old db, old tx, store_id, seen.value)
  claim if succeeds { db.batches.row(store_id) is none }
  claim identical(db, State { ..old db, batches: db.batches, batch_books: db.batch_books })

  access.store_to_map(db, tx, store_id)
  check_open(db, store_id, seen.value)
  remove(edit db, store_id)
}

export mutation confirm(edit db: State, edit tx: Tx, store_id: Text, seen: Seen<Text>) {
  claim succeeds == may_close(old db, old tx, store_id, seen.value)
  claim if succeeds { db.batches.row(store_id) is none }

  // Each of its books that hasn't been deleted gets the batch's codes, and no other record changes.
  claim if succeeds {
    every key: InStore {
      if is_kept(old db, store_id, key) {
        db.sendings.row(key)?.codes == (old db).batch_books.row(key)?.categories.map(it => it.code)
      } else {
        db.sendings.row(key) == (old db).sendings.row(key)
      }
    }
  }

  store = access.store_to_map(db, tx, store_id)
  check_open(db, store_id, seen.value)
  kept = kept_books(db, store_id)
  for at, (key, row) in kept {
    invariant every i in 0..at { db.sendings.row(kept[i].0)?.codes == kept[i].1.codes() }
    invariant every other: InStore {
      db.sendings.row(other) == (old db).sendings.row(other)
        or any i in 0..at { kept[i].0 == other }
    }

    db.sendings.put(key, Sending { codes: row.codes() })
  }

  remove(edit db, store_id)
  history.record(edit db, edit tx, :sent_batch(store.label, kept.size))
}

// Returns those of a batch's books that haven't been deleted.
fn kept_books(db: State, store_id: Text) -> List<(InStore, BatchBook)> {
  claim every (key, row) in result {
    is_kept(db, store_id, key) and db.batch_books.row(key) == row
  }

  claim every key: InStore {
    if is_kept(db, store_id, key) {
      any it in result { it.0 == key }
    }
  }

  rows = db.batch_books.all().under(store_id).to_list()
  rows.filter(((key, row)) => db.book_behind(key.1, row) is not none)
}

spec fn is_kept(db: State, store_id: Text, key: InStore) -> Bool {
  key.0 == store_id
    and db.batch_books.row(key) is some(row)
    and db.books.row(key.1)?.id == row.book_id
}

fn check_open(db: State, store_id: Str, batch_id: Str) {
  if db.batches.get(store_id)?.id != batch_id { fail calls.invalid("That batch has been closed.") }
}

pub fn remove(edit db: State, store_id: Str) {
  _ = db.batch_books.remove_range(:under(store_id))
  db.batches.remove(store_id)
}
