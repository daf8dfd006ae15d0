// Adds many subjects, categories or books at once, from rows that were copied out of a spreadsheet.
// A row whose code or ISBN is already saved is skipped, and is listed if it differs. One bad row
// stops the whole paste. pasted_rows.stet says what each column holds.
import calls
import server/backend { Staff, Tx }
import ../share/book_limits { Title, max_subjects }
import ../share/characters { is_newly_blank }
import ../share/labels { Code, EnglishName, Label, Name, text_key, visible_key }
import ./access
import ./categories
import ./crosswalk
import ./isbn { is_valid }
import ./limits
import ./pasted_rows { Place, Row }
import ./state { Book, Category, InStore, State, Subject }
import ./tree

pub type Column = name | english | broader | title | subjects

// A cell of a skipped row that isn't what's saved. A subject is given by its code, and a book's
// `code` is its ISBN. `saved` is empty if there's no English name or broader subject.
pub data Difference { row: Int, code: Text, column: Column, saved: Text, pasted: Text }

fn difference(place: Place, column: Column, saved: Str, pasted: Str) -> Difference {
  Difference { row: place.number, code: place.code, column, saved, pasted }
}

pub data Tally { added: Int, skipped: Int, differences: List<Difference> }

export mutation add_subjects(_chief: Staff, edit db: State, edit tx: Tx, rows: Text) -> Tally {
  insert_subjects(edit db, edit tx, rows)
}

export mutation add_categories(edit db: State, edit tx: Tx, store_id: Text, rows: Text) -> Tally {
  access.store_to_map(db, tx, store_id)
  insert_categories(edit db, edit tx, store_id, rows)
}

export mutation add_books(edit db: State, edit tx: Tx, rows: Text) -> Tally {
  claim every isbn: Text {
    if (old db).books.row(isbn) is some(row) { db.books.row(isbn) == row }
  }

  lines = pasted_rows.read(rows, :books, row => read_book(db, row))
  differences = lines.flat_map(line => book_differences(db, line))
  new_lines = lines.filter(line => not db.books.has(line.place.code))
  for line in new_lines {
    db.books.insert(line.place.code, Book {
      id: tx.new_id(),
      title: line.title,
      subject_ids: line.subject_ids,
    })
  }

  Tally { added: new_lines.size, skipped: lines.size - new_lines.size, differences }
}

// ## Subjects and categories

pub fn insert_subjects(edit db: State, edit tx: Tx, rows: Str) -> Tally {
  claim if (old db).is_linked() { db.is_linked() }
  claim every id: Text {
    if (old db).subjects.row(id) is some(row) { db.subjects.row(id) == row }
  }

  lines = read_labels(rows, code => db.subjects.get(try db.subject_with_code(code))?.label.name)
  differences = lines.flat_map(line => subject_differences(db, line))
  new_lines = lines.filter(line => db.subject_with_code(line.label.code) is none)
  for line in new_lines {
    parent_id = db.subject_with_code(line.parent_code)
    if parent_id is none and not line.parent_code.is_empty() {
      fail line.place.numbered(
        calls.invalid(`Row {row}'s broader subject isn't in the tree or in a row above it.`)
      )
    }

    id = tx.new_id()
    if parent_id is some(broader_id) and not limits.has_room(db, id, broader_id) {
      fail line.place.numbered(
        calls.invalid(`Row {row} is too deep. The tree can have at most {limit} levels.`)
      ).with_value("limit", "{limits.max_levels}")
    }

    db.subjects.insert(id, Subject { label: line.label, parent_id })
  }

  Tally { added: new_lines.size, skipped: lines.size - new_lines.size, differences }
}

pub fn insert_categories(edit db: State, edit tx: Tx, store_id: Str, rows: Str) -> Tally {
  claim if (old db).is_linked() { db.is_linked() }
  claim every key: InStore {
    if (old db).categories.row(key) is some(row) { db.categories.row(key) == row }
  }

  lines = read_labels(rows, code => {
    db.categories.get((store_id, try db.category_with_code(store_id, code)))?.label.name
  })

  differences = lines.flat_map(line => category_differences(db, store_id, line))
  new_lines = lines.filter(line => db.category_with_code(store_id, line.label.code) is none)
  for line in new_lines {
    db.categories.insert((store_id, tx.new_id()), Category { label: line.label })
  }

  Tally { added: new_lines.size, skipped: lines.size - new_lines.size, differences }
}

data LabelLine { place: Place, label: Label, parent_code: Text }

// `saved_name` gives the name of the saved row that has a code, if there is one.
fn read_labels(rows: Str, saved_name: fn(Str) -> Text?) -> List<LabelLine> {
  lines = pasted_rows.read(rows, :labels, read_label)

  // A blank name is only refused if it isn't the saved one, which `read_label` doesn't look at. So
  // it takes this second pass, while `read_book`, which does look, refuses a blank title at once.
  // The order shows: a later row's fault is told before a blank name, but after a blank title.
  for line in lines {
    if is_newly_blank(line.label.name, saved_name(line.label.code)) { fail needs_label(line.place) }
  }

  lines
}

fn read_label(row: Row) -> LabelLine {
  label = label_in(row) else fail needs_label(row.place)
  LabelLine { place: row.place, label, parent_code: row.cell(:broader) }
}

fn label_in(row: Row) -> Label? {
  Label {
    code: try Code.of(row.cell(:code)),
    name: try Name.of(row.cell(:name)),
    english: try EnglishName.of(labels.clean_english(row.cell(:english))),
  }
}

fn needs_label(place: Place) -> calls.CallError {
  place.numbered(
    calls.invalid(`Row {row} needs a code of up to 40 characters, a tab, and a name of up to 200.`)
  )
}

fn subject_differences(db: State, line: LabelLine) -> List<Difference> {
  id = db.subject_with_code(line.label.code) else return []
  saved = tree.subject(db, id)
  parent_code = saved.parent_id.map(it => Text(tree.subject(db, it).label.code)) else ""
  var found = line.name_differences(saved.label)
  if not line.parent_code.is_empty() and text_key(line.parent_code) != visible_key(parent_code) {
    found.push(difference(line.place, :broader, parent_code, line.parent_code))
  }

  found
}

fn category_differences(db: State, store_id: Str, line: LabelLine) -> List<Difference> {
  id = db.category_with_code(store_id, line.label.code) else return []
  line.name_differences(categories.category(db, store_id, id).label)
}

fn LabelLine.name_differences(self, saved: Label) -> List<Difference> {
  names = [
    difference(@place, :name, saved.name, @label.name),
    difference(@place, :english, saved.english, @label.english),
  ]

  names.filter(it => not it.pasted.is_empty() and it.pasted != it.saved)
}

// ## Books

data BookLine { place: Place, title: Title, subject_ids: List<Text> }

fn read_book(db: State, row: Row) -> BookLine {
  claim if succeeds {
    every id in result.subject_ids { db.subjects.row(id) is not none }
  }

  (place, isbn) = (row.place, row.cell(:isbn))
  if not is_valid(isbn) {
    fail place.numbered(
      calls.invalid(
        `Row {row} needs an ISBN of 13 digits that starts with 978 or 979 and has the right check digit.`
      )
    )
  }

  title = read_title(db, isbn, row.cell(:title))
    else fail place.numbered(calls.invalid(`Row {row} needs a title of up to 200 characters.`))

  pasted_ids = row.filled_cells(:subject).map(code => pasted_subject(db, code, place))
  subject_ids = crosswalk.without_duplicates(pasted_ids)
  if subject_ids.size > max_subjects or (subject_ids.is_empty() and not db.books.has(isbn)) {
    fail place.numbered(calls.invalid(`Row {row} needs 1 to {limit} subjects.`))
      .with_value("limit", "{max_subjects}")
  }

  BookLine { place, title, subject_ids }
}

fn read_title(db: State, isbn: Str, text: Str) -> Title? {
  if is_newly_blank(text, db.books.get(isbn)?.title) { none } else { Title.of(text) }
}

fn pasted_subject(db: State, code: Str, place: Place) -> Text {
  claim if succeeds { db.subjects.row(result) is not none }

  db.subject_with_code(code)
    else fail place.numbered(calls.invalid(`Row {row}'s subject {code} isn't in the tree.`))
      .with_value("code", code)
}

fn book_differences(db: State, line: BookLine) -> List<Difference> {
  book = db.books.get(line.place.code) else return []
  var found = List<Difference>()
  if line.title != book.title {
    found.push(difference(line.place, :title, book.title, line.title))
  }

  if not line.subject_ids.is_empty() and line.subject_ids != book.subject_ids {
    found.push(
      difference(
        line.place,
        :subjects,
        codes_of(db, book.subject_ids),
        codes_of(db, line.subject_ids),
      )
    )
  }

  found
}

fn codes_of(db: State, subject_ids: [Text]) -> Text {
  subject_ids.map(id => tree.subject(db, id).label.code).join(", ")
}
