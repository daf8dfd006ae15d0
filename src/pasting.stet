// Adds many subjects, categories or books at once, from rows that were copied out of a spreadsheet.
// A row whose code or ISBN is already saved is skipped, and is listed if it differs. One bad row
// stops the whole paste.
import calls
import unicode
import extra/data_table/clipboard_text
import server/backend { Staff, Tx }
import ../share/book_limits { Title, max_subjects }
import ../share/characters
import ../share/labels { Code, EnglishName, Label, Name, text_key, visible_key }
import ./access
import ./categories
import ./crosswalk
import ./isbn { cleaned, is_valid }
import ./limits
import ./state { Book, Category, InStore, State, Subject }
import ./tree

pub type Column = name | english | broader | title | subjects

// A cell of a skipped row that isn't what's saved. A subject is given by its code, and a book's
// `code` is its ISBN. `saved` is empty if there's no English name or broader subject.
pub data Difference { row: Int, code: Text, column: Column, saved: Text, pasted: Text }

pub data Tally { added: Int, skipped: Int, differences: List<Difference> }

// The columns are a code, a name, an English name and the code of a broader subject.
export mutation add_subjects(_chief: Staff, edit db: State, edit tx: Tx, rows: Text) -> Tally {
  insert_subjects(edit db, edit tx, rows)
}

// The columns are a code, a name and an English name.
export mutation add_categories(edit db: State, edit tx: Tx, store_id: Text, rows: Text) -> Tally {
  access.store_to_map(db, tx, store_id)
  insert_categories(edit db, edit tx, store_id, rows)
}

// The columns are an ISBN, a title, and then any number with a subject's code or nothing.
export mutation add_books(edit db: State, edit tx: Tx, rows: Text) -> Tally {
  claim every isbn: Text {
    if (old db).books.row(isbn) is some(row) { db.books.row(isbn) == row }
  }

  lines = read_books(db, rows)
  differences = lines.flat_map(line => book_differences(db, line))
  new_lines = lines.filter(line => not db.books.has(line.isbn))
  for line in new_lines {
    db.books.insert(line.isbn, Book {
      id: tx.new_id(),
      title: line.title,
      subject_ids: line.subject_ids,
    })
  }

  Tally { added: new_lines.size, skipped: lines.size - new_lines.size, differences }
}

pub fn insert_subjects(edit db: State, edit tx: Tx, rows: Str) -> Tally {
  claim if (old db).is_linked() { db.is_linked() }
  claim every id: Text {
    if (old db).subjects.row(id) is some(row) { db.subjects.row(id) == row }
  }

  lines = read_lines(rows)
  check_names(lines, code => db.subjects.get(try db.subject_with_code(code))?.label.name)
  differences = lines.flat_map(line => subject_differences(db, line))
  new_lines = lines.filter(line => db.subject_with_code(line.label.code) is none)
  for line in new_lines {
    parent_id = db.subject_with_code(line.parent_code)
    if parent_id is none and not line.parent_code.is_empty() {
      refusal = calls.invalid(`Row {row}'s broader subject isn't in the tree or in a row above it.`)
      fail refusal.with_value("row", "{line.number}")
    }

    id = tx.new_id()
    if parent_id is some(broader_id) and not limits.has_room(db, id, broader_id) {
      refusal = calls.invalid(`Row {row} is too deep. The tree can have at most {limit} levels.`)
      fail refusal.with_value("row", "{line.number}").with_value("limit", "{limits.max_levels}")
    }

    db.subjects.insert(id, Subject { label: line.label, parent_id })
  }

  Tally { added: new_lines.size, skipped: lines.size - new_lines.size, differences }
}

pub fn insert_categories(edit db: State, edit tx: Tx, store_id: Str, rows: Str) -> Tally {
  claim if (old db).is_linked() { db.is_linked() }
  claim every key: InStore {
    if (old db).categories.row(key) is some(row) { db.categories.row(key) == row }
  }

  lines = read_lines(rows)
  check_names(lines, code => {
    db.categories.get((store_id, try db.category_with_code(store_id, code)))?.label.name
  })

  differences = lines.flat_map(line => category_differences(db, store_id, line))
  new_lines = lines.filter(line => db.category_with_code(store_id, line.label.code) is none)
  for line in new_lines {
    db.categories.insert((store_id, tx.new_id()), Category { label: line.label })
  }

  Tally { added: new_lines.size, skipped: lines.size - new_lines.size, differences }
}

fn check_names(lines: [Line], saved_name: fn(Str) -> Text?) {
  for line in lines {
    if characters.is_newly_blank(line.label.name, saved_name(line.label.code)) {
      fail needs_label(line.number)
    }
  }
}

fn subject_differences(db: State, line: Line) -> List<Difference> {
  id = db.subject_with_code(line.label.code) else return []
  saved = tree.subject(db, id)
  parent_code = saved.parent_id.map(it => Text(tree.subject(db, it).label.code)) else ""
  var found = line.name_differences(saved.label)
  if not line.parent_code.is_empty() and text_key(line.parent_code) != visible_key(parent_code) {
    found.push(line.difference(:broader, parent_code, line.parent_code))
  }

  found
}

fn category_differences(db: State, store_id: Str, line: Line) -> List<Difference> {
  id = db.category_with_code(store_id, line.label.code) else return []
  line.name_differences(categories.category(db, store_id, id).label)
}

data Line { number: Int, label: Label, parent_code: Text }

fn Line.name_differences(self, saved: Label) -> List<Difference> {
  names = [
    @difference(:name, saved.name, @label.name),
    @difference(:english, saved.english, @label.english),
  ]

  names.filter(it => not it.pasted.is_empty() and it.pasted != it.saved)
}

fn Line.difference(self, column: Column, saved: Str, pasted: Str) -> Difference {
  Difference { row: @number, code: @label.code, column, saved, pasted }
}

fn read_lines(rows: Str) -> List<Line> {
  var lines = List<Line>(), codes = Set<Text>()
  for index, pasted in read_cells(rows, name_columns: [1, 2]) {
    number = index + 1
    cells = List.filled_by(pasted.size, column => clean_cell(pasted[column], column))
    if cells.all(text => text.is_empty()) { continue }

    check_one_line(cells, number)
    label = read_label(cells) else fail needs_label(number)
    if not codes.add(text_key(label.code)) {
      fail calls.invalid(`Row {row} repeats the code of a row above it.`)
        .with_value("row", "{number}")
    }

    lines.push(Line { number, label, parent_code: cell(cells, 3) })
  }

  lines
}

// `clipboard_text.read` takes off any apostrophe that may have been added for a spreadsheet, as in
// '01.03. That suits a code, but a name's apostrophes are its own, as in '97香港回归. So names come
// from a second reading, in which those are disguised.
fn read_cells(rows: Str, name_columns: [Size]) -> List<List<Text>> {
  var cells = clipboard_text.read(rows)
  for at, disguised in clipboard_text.read(rows.replace("%", "%25").replace("'", "%27")) {
    for column in name_columns {
      name = disguised.get(column) else continue
      cells[at][column] = name.replace("%27", "'").replace("%25", "%")
    }
  }

  cells
}

// A stray quotation mark makes one cell of several rows, even in a column that isn't read.
fn check_one_line(cells: [Text], number: Int) {
  if not cells.all(text => characters.is_one_line(text)) {
    refusal = calls.invalid(
      `Row {row} has a cell with a line break or a control character, or a stray quotation mark.`
    )
    fail refusal.with_value("row", "{number}")
  }
}

fn needs_label(number: Int) -> calls.CallError {
  calls.invalid(`Row {row} needs a code of up to 40 characters, a tab, and a name of up to 200.`)
    .with_value("row", "{number}")
}

fn read_label(cells: [Text]) -> Label? {
  Label {
    code: try Code.of(cell(cells, 0)),
    name: try Name.of(cell(cells, 1)),
    english: try EnglishName.of(labels.clean_english(cell(cells, 2))),
  }
}

fn cell(cells: [Text], column: Size) -> Text { cells.get(column) else "" }

// The first and fourth columns have codes.
fn clean_cell(text: Str, column: Int) -> Text {
  if column is 0 | 3 { labels.clean_code(text) } else { unicode.trim(text) }
}

data BookLine { number: Int, isbn: Text, title: Title, subject_ids: List<Text> }

spec fn has_subjects(db: State, line: BookLine) -> Bool {
  every id in line.subject_ids { db.subjects.row(id) is not none }
}

fn read_books(db: State, rows: Str) -> List<BookLine> {
  claim if succeeds {
    every line in result { has_subjects(db, line) }
  }

  var lines = List<BookLine>(), isbns = Set<Text>()
  for index, pasted in read_cells(rows, name_columns: [1]) {
    number = index + 1
    cells = List.filled_by(pasted.size, column => clean_book_cell(pasted[column], column))
    if cells.all(text => text.is_empty()) { continue }

    check_one_line(cells, number)
    line = read_book(db, cells, number)
    if not isbns.add(line.isbn) {
      fail calls.invalid(`Row {row} repeats the ISBN of a row above it.`)
        .with_value("row", "{number}")
    }

    lines.push(line)
  }

  lines
}

fn clean_book_cell(text: Str, column: Int) -> Text {
  match column {
    0 => cleaned(text)
    1 => unicode.trim(text)
    else => labels.clean_code(text)
  }
}

fn read_book(db: State, cells: [Text], number: Int) -> BookLine {
  claim if succeeds { has_subjects(db, result) }

  isbn = cell(cells, 0)
  if not is_valid(isbn) {
    refusal = calls.invalid(
      `Row {row} needs an ISBN of 13 digits that starts with 978 or 979 and has the right check digit.`
    )
    fail refusal.with_value("row", "{number}")
  }

  title = read_title(db, isbn, cell(cells, 1))
    else fail calls.invalid(`Row {row} needs a title of up to 200 characters.`)
      .with_value("row", "{number}")

  codes = cells[2..].filter(code => not code.is_empty())
  subject_ids = crosswalk.without_duplicates(codes.map(code => pasted_subject(db, code, number)))
  if subject_ids.size > max_subjects or (subject_ids.is_empty() and not db.books.has(isbn)) {
    refusal = calls.invalid(`Row {row} needs 1 to {limit} subjects.`)
    fail refusal.with_value("row", "{number}").with_value("limit", "{max_subjects}")
  }

  BookLine { number, isbn, title, subject_ids }
}

fn read_title(db: State, isbn: Str, text: Str) -> Title? {
  if characters.is_newly_blank(text, db.books.get(isbn)?.title) { none } else { Title.of(text) }
}

fn pasted_subject(db: State, code: Str, number: Int) -> Text {
  claim if succeeds { db.subjects.row(result) is not none }

  db.subject_with_code(code) else {
    refusal = calls.invalid(`Row {row}'s subject {code} isn't in the tree.`)
    fail refusal.with_value("row", "{number}").with_value("code", code)
  }
}

fn book_differences(db: State, line: BookLine) -> List<Difference> {
  book = db.books.get(line.isbn) else return []
  var found = List<Difference>()
  if line.title != book.title { found.push(line.difference(:title, book.title, line.title)) }
  if not line.subject_ids.is_empty() and line.subject_ids != book.subject_ids {
    found.push(
      line.difference(:subjects, codes_of(db, book.subject_ids), codes_of(db, line.subject_ids))
    )
  }

  found
}

fn BookLine.difference(self, column: Column, saved: Str, pasted: Str) -> Difference {
  Difference { row: @number, code: @isbn, column, saved, pasted }
}

fn codes_of(db: State, subject_ids: [Text]) -> Text {
  subject_ids.map(id => tree.subject(db, id).label.code).join(", ")
}
