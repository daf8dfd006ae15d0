// A batch is a store's due books as they were when it was made. It's kept until it's discarded, or
// confirmed as sent.
import calls { Seen }
import csv
import server/backend { Tx, User }
import ./access
import ./account
import ./history
import ./offers { Offers }
import ./state { Batch, BatchBook, Listed, Sending, State }
import ./statuses { Standing }
import ./tree

const max_books = 2000

// Of its `size` books, some have been `deleted`, and some of the rest are `outdated`, which means
// that they have other codes now.
pub data Summary { id: Text, made_at: Moment, author: Text, size: Int, outdated: Int, deleted: Int }

export query open(_user: User, db: State, store_id: Text) -> Summary? {
  batch = try db.batches.get(store_id)
  offers = Offers(db, store_id, tree.outline(db))
  rows = db.batch_books.all().under(store_id).to_list()
  Summary {
    id: batch.id,
    made_at: batch.made_at,
    author: account.name_of(db, batch.author_id),
    size: rows.size,
    outdated: rows.count(((key, row)) => {
      db.book_behind(key.1, row) is some(book) and offers.codes(book.subject_ids) != row.codes()
    }),
    deleted: rows.count(((key, row)) => db.book_behind(key.1, row) is none),
  }
}

// Returns the new batch's id.
export mutation make(edit db: State, edit tx: Tx, store_id: Text) -> Text {
  access.store_to_map(db, tx, store_id)
  if db.batches.has(store_id) { fail calls.invalid("This store already has an open batch.") }
  due = first_due(db, store_id)
  if due.is_empty() { fail calls.invalid("No book is due for this store.") }

  id = tx.new_id()
  db.batches.insert(store_id, Batch { id, made_at: tx.now, author_id: tx.user_id })
  for (isbn, row) in due { db.batch_books.insert((store_id, isbn), row) }
  id
}

fn first_due(db: State, store_id: Text) -> List<(Text, BatchBook)> {
  offers = Offers(db, store_id, tree.outline(db))
  due = db.books.all().to_list().filter(((isbn, book)) => {
    Standing(db, store_id, isbn, offers.codes(book.subject_ids)).status.is_due()
  })

  due.first_items(max_books).map(((isbn, book)) => {
    categories =
      offers.categories(book.subject_ids).map(it => Listed { code: it.code, name: it.name })
    (isbn, BatchBook { book_id: book.id, title: book.title, categories })
  })
}

// A store loads this, so it can't have the apostrophes that would keep a spreadsheet from altering
// an ISBN or a code.
export query file(_user: User, db: State, store_id: Text, batch_id: Text) -> Text {
  check_open(db, store_id, batch_id)
  var sheet = csv.Writer.for_programs(',')
  sheet.write_row(["ISBN", "Title", "Rank", "Category code", "Category"])
  for (key, book) in db.batch_books.all().under(store_id).to_list() {
    for at, category in book.categories {
      cells: List<Text> = [key.1, book.title, "{at + 1}", category.code, category.name]
      sheet.write_row(cells.map(defused))
    }
  }

  "\u{feff}{sheet.take_text()}"  // Without the byte-order mark, Excel garbles Chinese.
}

// A spreadsheet would run a cell that starts like a formula.
fn defused(cell: Text) -> Text {
  if cell.bytes.first() is some('=' | '+' | '-' | '@') { "'{cell}" } else { cell }
}

// `seen` has the id of the batch that was on the screen.
export mutation discard(edit db: State, edit tx: Tx, store_id: Text, seen: Seen<Text>) {
  access.store_to_map(db, tx, store_id)
  check_open(db, store_id, seen.value)
  remove(edit db, store_id)
}

export mutation confirm(edit db: State, edit tx: Tx, store_id: Text, seen: Seen<Text>) {
  store = access.store_to_map(db, tx, store_id)
  check_open(db, store_id, seen.value)
  rows = db.batch_books.all().under(store_id).to_list()
  kept = rows.filter(((key, row)) => db.book_behind(key.1, row) is not none)
  for (key, row) in kept { db.sendings.put(key, Sending { codes: row.codes() }) }
  remove(edit db, store_id)
  history.record(edit db, edit tx, :sent_batch(store.label, kept.size))
}

fn check_open(db: State, store_id: Str, batch_id: Str) {
  if db.batches.get(store_id)?.id != batch_id { fail calls.invalid("That batch has been closed.") }
}

pub fn remove(edit db: State, store_id: Str) {
  _ = db.batch_books.remove_range(:under(store_id))
  db.batches.remove(store_id)
}
