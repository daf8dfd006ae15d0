// Compares what each store was last sent with what a lookup gives today.
import fields
import extra/data_table { Query, ServerPage }
import server/backend { User }
import ./access
import ./books { Book }
import ./lookup { Answer }
import ./offers { Offers }
import ./state { State }
import ./tree

pub type Status = no_category | not_sent | up_to_date | changed
pub Status is fields.Fields

pub fn Status.is_due(self) -> Bool { self is :not_sent | :changed }

// One book in one store. Both lists have categories' codes.
pub data Standing { status: Status, sent: List<Text>, today: List<Text> }
pub Standing is fields.Fields

pub fn Standing.new(db: State, store_id: Str, isbn: Str, take today: List<Text>) -> Standing {
  sent = db.sendings.get((store_id, isbn))?.codes
  status: Status = if today.is_empty() {
    :no_category
  } else if sent is none {
    :not_sent
  } else if sent == today {
    :up_to_date
  } else {
    :changed
  }

  Standing { status, sent: sent else [], today }
}

// `standings` has one for each of the answer's stores, in the same order.
pub data BookStandings { book: Book, answer: Answer, standings: List<Standing> }

export query of_book(user: User, db: State, isbn: Text) -> BookStandings {
  book = books.book(db, isbn)
  answer = lookup.answer(user, db, book.details.subject_ids)
  standings = answer.stores.map(given => {
    Standing(db, given.store.id, isbn, given.filings.map(it => it.category.label.code))
  })

  BookStandings { book, answer, standings }
}

pub data Row { isbn: Text, title: Text, standing: Standing }
pub Row is fields.Fields

// `counts` has every status, and is of all the books, whichever are on the page.
pub data StoreBooks { counts: List<(Status, Int)>, page: ServerPage<Row> }

// The rows are in order of their ISBNs. The filter "status" takes the names of statuses.
export query of_store(_user: User, db: State, store_id: Text, query: Query) -> StoreBooks {
  _ = access.store(db, store_id)
  offers = Offers(db, store_id, tree.outline(db))
  rows = db.books.all().to_list().map(((isbn, book)) => Row {
    isbn,
    title: book.title,
    standing: Standing(db, store_id, isbn, offers.codes(book.subject_ids)),
  })

  (search, wanted) = (books.Search(query.search), query.filter_values("status"))
  matching = rows.filter(row => {
    (wanted.is_empty() or wanted.has(row.standing.status.name))
      and search.finds(row.isbn, row.title)
  })

  StoreBooks {
    counts: Status.all.map(status => (status, rows.count(row => row.standing.status == status))),
    page: query.page_of(matching),
  }
}

pub data DueCount { store_id: Text, count: Int }

export query due_counts(_user: User, db: State) -> List<DueCount> {
  (outline, saved) = (tree.outline(db), db.books.all().to_list())
  db.stores.all().keys().map(store_id => {
    offers = Offers(db, store_id, outline)
    count = saved.count(((isbn, book)) => {
      Standing(db, store_id, isbn, offers.codes(book.subject_ids)).status.is_due()
    })

    DueCount { store_id, count }
  })
}
