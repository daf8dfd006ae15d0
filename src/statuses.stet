// Compares what each store was last sent with what a lookup gives today.
import fields
import extra/data_table { Query, ServerPage }
import server/backend { User }
import ./access
import ./books { Book }
import ./brief
import ./lookup { Answer }
import ./offers { Offers }
import ./state { InStore, State }
import ./tree

pub type Status = no_category | not_sent | up_to_date | changed
pub Status is fields.Fields

// One book in one store. Both lists have categories' codes.
pub data Standing { status: Status, sent: List<Text>, today: List<Text> }
pub Standing is fields.Fields

// The status of a book that has these subjects. Each line stands by itself, in any order.
pub spec fn has_status(db: State, key: InStore, subject_ids: [Text], status: Status) -> Bool {
  (today, sent) = (brief.book_codes(db, key.0, subject_ids), db.sendings.row(key))
  match status {
    :no_category => today.is_empty()
    :not_sent => not today.is_empty() and sent is none
    :up_to_date => not today.is_empty() and sent is some(it) and it.codes == today
    :changed => not today.is_empty() and sent is some(it) and it.codes != today
  }
}

pub spec fn is_due(db: State, key: InStore, subject_ids: [Text]) -> Bool {
  has_status(db, key, subject_ids, :not_sent) or has_status(db, key, subject_ids, :changed)
}

spec fn is_right(db: State, key: InStore, subject_ids: [Text], given: Standing) -> Bool {
  has_status(db, key, subject_ids, given.status)
    and given.today == brief.book_codes(db, key.0, subject_ids)
    and given.sent == (db.sendings.row(key)?.codes else [])
}

fn Standing.new(db: State, store_id: Str, isbn: Str, take today: List<Text>) -> Standing {
  sent = db.sendings.get((store_id, isbn))?.codes
  status: Status = if today.is_empty() {
    :no_category
  } else if sent is none {
    :not_sent
  } else if sent == today {
    :up_to_date
  } else {
    :changed
  }

  Standing { status, sent: sent else [], today }
}

fn standing_of(db: State, offers: Offers, isbn: Text, subject_ids: [Text]) -> Standing {
  proved require offers.are_true(db)
  claim is_right(db, (offers.store_id, isbn), subject_ids, result)

  Standing(db, offers.store_id, isbn, offers.codes(db, subject_ids))
}

pub fn needs_sending(db: State, offers: Offers, isbn: Text, subject_ids: [Text]) -> Bool {
  proved require offers.are_true(db)
  claim result == is_due(db, (offers.store_id, isbn), subject_ids)

  standing_of(db, offers, isbn, subject_ids).status is :not_sent | :changed
}

// `standings` has one for each of the answer's stores, in the same order.
pub data BookStandings { book: Book, answer: Answer, standings: List<Standing> }

export query of_book(user: User, db: State, isbn: Text) -> BookStandings {
  claim if succeeds {
    db.books.row(isbn) is some(saved)
      and lookup.has_right_subjects(db, saved.subject_ids, result.answer.subjects)
  }

  claim if succeeds {
    result.standings.size == result.answer.stores.size and every at in 0..result.standings.size {
      key = (result.answer.stores[at].store.id, isbn)
      is_right(db, key, result.answer.subjects.map(it => it.id), result.standings[at])
    }
  }

  book = books.book(db, isbn)
  answer = lookup.answer(user, db, book.details.subject_ids)
  prove every given in answer.stores {
    given.filings.map(it => it.category.label.code)
      == brief.book_codes(db, given.store.id, answer.subjects.map(it => it.id))
  } by {
    lookup.gives_book_codes(db, answer.subjects, given)
  }

  standings = answer.stores.map(given => {
    Standing(db, given.store.id, isbn, given.filings.map(it => it.category.label.code))
  })

  BookStandings { book, answer, standings }
}

pub data Row { isbn: Text, title: Text, standing: Standing }
pub Row is fields.Fields

// `counts` has every status, and is of all the books, whichever are on the page.
pub data StoreBooks { counts: List<(Status, Int)>, page: ServerPage<Row> }

// The rows are in order of their ISBNs. The filter "status" takes the names of statuses.
export query of_store(_user: User, db: State, store_id: Text, query: Query) -> StoreBooks {
  claim succeeds == (db.stores.row(store_id) is not none)
  claim if succeeds {
    every row in result.page.rows {
      db.books.row(row.isbn) is some(book)
        and is_right(db, (store_id, row.isbn), book.subject_ids, row.standing)
    }
  }

  claim if succeeds {
    every (status, count) in result.counts {
      count == db.books.entries()
        .count(((isbn, book)) => has_status(db, (store_id, isbn), book.subject_ids, status))
    }
  }

  _ = access.store(db, store_id)
  rows = all_rows(db, store_id)
  (search, wanted) = (books.Search(query.search), query.filter_values("status"))
  matching = rows.filter(row => {
    (wanted.is_empty() or wanted.has(row.standing.status.name))
      and search.finds(row.isbn, row.title)
  })

  StoreBooks {
    counts: Status.all.map(status => (status, rows.count(row => row.standing.status == status))),
    page: query.page_of(matching),
  }
}

fn all_rows(db: State, store_id: Text) -> List<Row> {
  spec saved = db.books.entries()
  claim result.size == saved.size and every at in 0..saved.size {
    (isbn, book) = saved[at]
    result[at].isbn == isbn
      and is_right(db, (store_id, isbn), book.subject_ids, result[at].standing)
  }

  offers = Offers(db, store_id, tree.outline(db))
  db.books.all().to_list().map(((isbn, book)) => Row {
    isbn,
    title: book.title,
    standing: standing_of(db, offers, isbn, book.subject_ids),
  })
}

pub data DueCount { store_id: Text, count: Int }

export query due_counts(_user: User, db: State) -> List<DueCount> {
  claim succeeds and every it in result {
    it.count == db.books.entries()
      .count(((isbn, book)) => is_due(db, (it.store_id, isbn), book.subject_ids))
  }

  (outline, saved) = (tree.outline(db), db.books.all().to_list())
  db.stores.all().keys().map(store_id => {
    offers = Offers(db, store_id, outline)
    count = saved.count(((isbn, book)) => needs_sending(db, offers, isbn, book.subject_ids))
    DueCount { store_id, count }
  })
}
