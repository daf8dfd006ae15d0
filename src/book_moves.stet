// Gives all of one subject's books another in its place, so that the first can be deleted.
import calls { Seen }
import server/backend { Staff, Tx }
import ./crosswalk { keeps_order }
import ./entry_details
import ./history { Moved }
import ./rules/history_rules
import ./state { Book, State }
import ./tree

spec fn has_subject(db: State, isbn: Text, id: Text) -> Bool {
  db.books.row(isbn) is some(book) and book.subject_ids.has(id)
}

// It's the same book, and the chosen subject has taken the old one's place. The others are in the
// order that they were, and a repeat has the earlier of its places.
spec fn is_moved(was: Book, now: Book, from_id: Text, to_id: Text) -> Bool {
  swapped = was.subject_ids.map(id => if id == from_id { to_id } else { id })
  now.id == was.id
    and now.title == was.title
    and keeps_order(now.subject_ids, swapped)
    and every id: Text {
      now.subject_ids.has(id) == (id == to_id or (id != from_id and was.subject_ids.has(id)))
    }
}

// `seen` has the number of books that the chief was told would move.
export mutation move(
  _chief: Staff,
  edit db: State,
  edit tx: Tx,
  from_id: Text,
  to_id: Text,
  seen: Seen<Int>,
) {
  spec count = (old db).books.rows_with(it => it.subject, from_id).size()
  claim succeeds
    == (from_id != to_id
      and (old db).subjects.row(from_id) is not none
      and (old db).subjects.row(to_id) is not none
      and count > 0
      and seen.value == count)
  claim if fails { identical(db, old db) }

  // Each book that had the old subject is moved, and nothing else changes but the history.
  claim identical(db, State { ..old db, books: db.books, history: db.history })
  claim if succeeds {
    every isbn: Text {
      if has_subject(old db, isbn, from_id) {
        (old db).books.row(isbn) is some(was)
          and db.books.row(isbn) is some(now)
          and is_moved(was, now, from_id, to_id)
      } else {
        db.books.row(isbn) == (old db).books.row(isbn)
      }
    }
  }

  // No book is left with the old subject, or loses any other.
  claim if succeeds {
    every isbn: Text { not has_subject(db, isbn, from_id) }
  }

  claim every isbn: Text {
    every id: Text {
      if id != from_id and has_subject(old db, isbn, id) { has_subject(db, isbn, id) }
    }
  }

  claim if succeeds {
    (old db).subjects.row(from_id) is some(source)
      and (old db).subjects.row(to_id) is some(target)
      and history.gained(old db, db, :moved_books(source.label, target.label, seen.value))
  }

  // The proof of `State.rules` sees only this mutation's claims, and needs these too.
  claim db.books.has_same_origin((old db).books)
  claim every isbn: Text {
    db.books.row(isbn) == (old db).books.row(isbn)
      or (db.books.row(isbn) is some(now)
        and every id in now.subject_ids { db.subjects.row(id) is not none })
  }

  claim history.only_grew(old db, db, (old tx).user_id)
  claim every id: Text {
    if (old db).history.row(id) is none and db.history.row(id) is some(entry) {
      history_rules.is_true_move(old db, db, entry)
    }
  }

  if from_id == to_id { fail calls.invalid("Choose a different subject.") }
  (from, to) = (tree.subject(db, from_id), tree.subject(db, to_id))
  books = books_with(db, from_id)
  if books.is_empty() { fail calls.invalid("No book has this subject.") }
  seen.check_unchanged(books.size)

  changes = books.map(((isbn, was)) => {
    entry_details.book_change(db, isbn, was, moved(was, from_id, to_id))
  })

  spec listed_books = changes
  listed = Moved { subjects: entry_details.subjects_in(db, changes), books: changes }
  history.record(edit db, edit tx, :moved_books(from.label, to.label, books.size), moved: listed)
  put_moved(edit db, books, from_id, to_id)

  prove every it in listed_books { history_rules.describes_book(old db, db, it) }
  prove every isbn: Text {
    db.books.row(isbn) == (old db).books.row(isbn) or any it in listed_books { it.isbn == isbn }
  }

  prove history_rules.are_listed(old db, db, listed_books)
}

fn books_with(db: State, subject_id: Text) -> List<(Text, Book)> {
  claim result.size == db.books.rows_with(it => it.subject, subject_id).size()
  claim every (isbn, book) in result {
    db.books.row(isbn) == book
      and book.subject_ids.has(subject_id)
      and every id in book.subject_ids { db.subjects.row(id) is not none }
  }

  claim every isbn: Text {
    if has_subject(db, isbn, subject_id) {
      any it in result { it.0 == isbn }
    }
  }

  books = db.books.all_with_key(it => it.subject, subject_id).to_list()
  if not books.all(((_, book)) => book.subject_ids.all(id => db.subjects.has(id))) {
    panic("a book's subjects exist")
  }

  books
}

fn put_moved(edit db: State, books: [(Text, Book)], from_id: Text, to_id: Text) {
  proved require every (isbn, was) in books { db.books.row(isbn) == was }
  claim identical(db, State { ..old db, books: db.books })
  claim db.books.has_same_origin((old db).books)
  claim every (isbn, was) in books { db.books.row(isbn) == moved(was, from_id, to_id) }
  claim every isbn: Text {
    db.books.row(isbn) == (old db).books.row(isbn) or any it in books { it.0 == isbn }
  }

  for at, (isbn, was) in books {
    invariant every i in 0..at {
      db.books.row(books[i].0) == moved(books[i].1, from_id, to_id)
    }

    invariant every other: Text {
      db.books.row(other) == (old db).books.row(other) or any i in 0..at { books[i].0 == other }
    }

    db.books.put(isbn, moved(was, from_id, to_id))
  }
}

// A book that has both subjects keeps the earlier of their places.
fn moved(book: Book, from_id: Text, to_id: Text) -> Book {
  claim if from_id != to_id and book.subject_ids.has(from_id) {
    is_moved(book, result, from_id, to_id)
  }

  swapped = book.subject_ids.map(id => if id == from_id { to_id } else { id })
  Book { ..book, subject_ids: crosswalk.without_duplicates(swapped) }
}
