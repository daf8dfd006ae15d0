// The house's books, which anyone who is signed in may add and edit.
import calls { Edit, Seen }
import fields
import unicode
import extra/data_table { Query, ServerPage }
import server/backend { Staff, Tx, User }
import ../share/book_limits { Title, max_subjects }
import ../share/characters
import ../share/labels { Label, visible_key }
import ./crosswalk { keeps_order }
import ./history
import ./isbn { cleaned, has_right_form, is_valid }
import ./state { State }
import ./tree

// The most important subject comes first.
pub data Details { title: Title, subject_ids: List<Text> = [] }

fn Details.new(saved: state.Book) -> Details {
  Details { title: saved.title, subject_ids: saved.subject_ids }
}

pub data Book { key isbn: Text, id: Text, details: Details }

pub fn book(db: State, isbn: Str) -> Book {
  saved = db.books.get(isbn) else fail calls.not_found("That book has been deleted.")
  Book { isbn, id: saved.id, details: Details(saved) }
}

pub data Row { isbn: Text, title: Text, subjects: List<Label> }
pub Row is fields.Fields

// The rows are in order of their ISBNs.
export query page(_user: User, db: State, query: Query) -> ServerPage<Row> {
  search = Search(query.search)
  shown =
    query.page_of(db.books.all().to_list().filter(((isbn, it)) => search.finds(isbn, it.title)))
  rows = shown.rows.map(((isbn, it)) => Row {
    isbn,
    title: it.title,
    subjects: tree.subject_labels(db, it.subject_ids),
  })

  ServerPage { rows, total: shown.total, query: shown.query }
}

// Finds a book by any part of its ISBN, or by words that are all in its title.
pub type Search { digits: Text, words: Text }

pub fn Search.new(typed: Str) -> Search {
  Search { digits: cleaned(typed), words: visible_key(typed) }
}

pub fn Search.finds(self, isbn: Str, title: Str) -> Bool {
  if @words.is_empty() or (not @digits.is_empty() and isbn.contains(@digits)) { return true }
  text = visible_key(title)
  @words.words().all(word => text.contains(word))
}

// A book has the title that was entered, and those subjects in that order, once each.
spec fn is_saved_as(saved: state.Book, asked: Details) -> Bool {
  saved.title == unicode.trim(asked.title)
    and keeps_order(saved.subject_ids, asked.subject_ids)
    and every id: Text { saved.subject_ids.has(id) == asked.subject_ids.has(id) }
}

// Returns the ISBN as it's saved.
export mutation add(edit db: State, edit tx: Tx, typed_isbn: Text, details: Details) -> Text {
  // It never takes another book's place.
  claim if succeeds {
    (old db).books.row(result) is none
      and db.books.differs_only_at(old db.books, result)
      and db.books.row(result) is some(saved)
      and is_saved_as(saved, details)
  }

  isbn = cleaned(typed_isbn)
  if not has_right_form(isbn) {
    fail calls.invalid("Enter 13 digits that start with 978 or 979.", field: "typed_isbn")
  }

  if not is_valid(isbn) {
    fail calls.invalid("That ISBN's check digit is wrong. Look for a slip.", field: "typed_isbn")
  }

  if db.books.has(isbn) {
    fail calls.invalid("Another book has that ISBN.", field: "typed_isbn")
  }

  db.books.insert(isbn, checked(db, isbn, tx.new_id(), details))
  isbn
}

export mutation update(edit db: State, edit tx: Tx, isbn: Text, change: Edit<Details>) -> Details {
  // `over` only returns if the screen showed the saved details.
  claim if succeeds {
    (old db).books.row(isbn) is some(was)
      and change.over(Details(was)) returns asked
      and db.books.row(isbn) is some(saved)
      and is_saved_as(saved, asked)
  }

  claim db.books.differs_only_at(old db.books, isbn)

  was = book(db, isbn)
  now = checked(db, isbn, was.id, change.over(was.details))
  if now.subject_ids != was.details.subject_ids {
    before = tree.subject_labels(db, was.details.subject_ids)
    after = tree.subject_labels(db, now.subject_ids)
    history.record(edit db, edit tx, :changed_book(isbn, now.title, before, after))
  }

  db.books.put(isbn, now)
  Details(now)
}

export mutation delete(_chief: Staff, edit db: State, edit tx: Tx, seen: Seen<Book>) {
  claim if succeeds and (old db).books.row(seen.value.isbn) is not none {
    seen.value == book(old db, seen.value.isbn) and db.books.row(seen.value.isbn) is none
  }

  claim db.books.differs_only_at(old db.books, seen.value.isbn)

  isbn = seen.value.isbn
  saved = db.books.get(isbn) else return
  seen.check_unchanged(book(db, isbn))
  subjects = tree.subject_labels(db, saved.subject_ids)
  history.record(edit db, edit tx, :deleted_book(isbn, saved.title, subjects))
  for store_id in db.stores.all().keys() { db.sendings.remove((store_id, isbn)) }
  db.books.remove(isbn)
}

// Returns the row to save, or refuses the details.
fn checked(db: State, isbn: Str, id: Str, details: Details) -> state.Book {
  title = unicode.trim(details.title)
  if characters.is_newly_blank(title, db.books.get(isbn)?.title) {
    fail calls.invalid("Enter a one-line title of up to 200 characters.", field: "title")
  }

  subject_ids = crosswalk.without_duplicates(details.subject_ids)
  if subject_ids.is_empty() { fail calls.invalid("Choose at least one subject.") }
  if subject_ids.size > max_subjects {
    fail calls.invalid("That's too many subjects for one book.")
  }

  if not subject_ids.all(it => db.subjects.has(it)) {
    fail calls.invalid("That subject has been deleted.")
  }

  state.Book { id, title, subject_ids }
}
