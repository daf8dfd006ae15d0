// Gives all of one subject's books another in its place, so that the first can be deleted.
import calls { Seen }
import server/backend { Staff, Tx }
import ./crosswalk
import ./history { Moved }
import ./recorded
import ./state { Book, State }
import ./tree

// `seen` has the number of books that the chief was told would move.
export mutation move(
  _chief: Staff,
  edit db: State,
  edit tx: Tx,
  from_id: Text,
  to_id: Text,
  seen: Seen<Int>,
) {
  if from_id == to_id { fail calls.invalid("Choose a different subject.") }
  (from, to) = (tree.subject(db, from_id), tree.subject(db, to_id))
  books = db.books.all_with_key(it => it.subject, from_id).to_list()
  if books.is_empty() { fail calls.invalid("No book has this subject.") }
  seen.check_unchanged(books.size)

  changes = books.map(((isbn, was)) => {
    recorded.book_change(db, isbn, was, moved(was, from_id, to_id))
  })

  listed = Moved { subjects: recorded.subjects_in(db, changes), books: changes }
  history.record(edit db, edit tx, :moved_books(from.label, to.label, books.size), moved: listed)
  for (isbn, was) in books { db.books.put(isbn, moved(was, from_id, to_id)) }
}

// A book that has both subjects keeps the earlier of their places.
fn moved(book: Book, from_id: Text, to_id: Text) -> Book {
  swapped = book.subject_ids.map(id => if id == from_id { to_id } else { id })
  Book { ..book, subject_ids: crosswalk.without_duplicates(swapped) }
}
