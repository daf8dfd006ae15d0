// Adds many subjects or categories at once, from rows that were copied out of a spreadsheet. A row
// whose code is already saved is skipped, and is listed if it differs. One bad row stops the whole
// paste.
import calls
import unicode
import extra/data_table/clipboard_text
import server/backend { Staff, Tx }
import ../share/labels { Code, EnglishName, Label, Name, text_key, visible_key }
import ./access
import ./categories
import ./limits
import ./state { Category, InStore, State, Subject }
import ./tree

pub type Column = name | english | broader

// A cell of a skipped row that isn't what's saved. A broader subject is given by its code, and
// `saved` is empty if there's no English name or broader subject.
pub data Difference { row: Int, code: Text, column: Column, saved: Text, pasted: Text }

pub data Tally { added: Int, skipped: Int, differences: List<Difference> }

// The columns are a code, a name, an English name and the code of a broader subject.
export mutation add_subjects(_chief: Staff, edit db: State, edit tx: Tx, rows: Text) -> Tally {
  insert_subjects(edit db, edit tx, rows)
}

// The columns are a code, a name and an English name.
export mutation add_categories(edit db: State, edit tx: Tx, store_id: Text, rows: Text) -> Tally {
  access.store_to_map(db, tx, store_id)
  insert_categories(edit db, edit tx, store_id, rows)
}

pub fn insert_subjects(edit db: State, edit tx: Tx, rows: Str) -> Tally {
  claim if (old db).is_linked() { db.is_linked() }
  claim every id: Text {
    if (old db).subjects.row(id) is some(row) { db.subjects.row(id) == row }
  }

  lines = read_lines(rows)
  differences = lines.flat_map(line => subject_differences(db, line))
  new_lines = lines.filter(line => db.subject_with_code(line.label.code) is none)
  for line in new_lines {
    parent_id = db.subject_with_code(line.parent_code)
    if parent_id is none and not line.parent_code.is_empty() {
      refusal = calls.invalid(`Row {row}'s broader subject isn't in the tree or in a row above it.`)
      fail refusal.with_value("row", "{line.number}")
    }

    id = tx.new_id()
    if parent_id is some(broader_id) and not limits.has_room(db, id, broader_id) {
      refusal = calls.invalid(`Row {row} is too deep. The tree can have at most {limit} levels.`)
      fail refusal.with_value("row", "{line.number}").with_value("limit", "{limits.max_levels}")
    }

    db.subjects.insert(id, Subject { label: line.label, parent_id })
  }

  Tally { added: new_lines.size, skipped: lines.size - new_lines.size, differences }
}

pub fn insert_categories(edit db: State, edit tx: Tx, store_id: Str, rows: Str) -> Tally {
  claim if (old db).is_linked() { db.is_linked() }
  claim every key: InStore {
    if (old db).categories.row(key) is some(row) { db.categories.row(key) == row }
  }

  lines = read_lines(rows)
  differences = lines.flat_map(line => category_differences(db, store_id, line))
  new_lines = lines.filter(line => db.category_with_code(store_id, line.label.code) is none)
  for line in new_lines {
    db.categories.insert((store_id, tx.new_id()), Category { label: line.label })
  }

  Tally { added: new_lines.size, skipped: lines.size - new_lines.size, differences }
}

fn subject_differences(db: State, line: Line) -> List<Difference> {
  id = db.subject_with_code(line.label.code) else return []
  saved = tree.subject(db, id)
  parent_code = saved.parent_id.map(it => Text(tree.subject(db, it).label.code)) else ""
  var found = line.name_differences(saved.label)
  if not line.parent_code.is_empty() and text_key(line.parent_code) != visible_key(parent_code) {
    found.push(line.difference(:broader, parent_code, line.parent_code))
  }

  found
}

fn category_differences(db: State, store_id: Str, line: Line) -> List<Difference> {
  id = db.category_with_code(store_id, line.label.code) else return []
  line.name_differences(categories.category(db, store_id, id).label)
}

data Line { number: Int, label: Label, parent_code: Text }

fn Line.name_differences(self, saved: Label) -> List<Difference> {
  names = [
    @difference(:name, saved.name, @label.name),
    @difference(:english, saved.english, @label.english),
  ]

  names.filter(it => not it.pasted.is_empty() and it.pasted != it.saved)
}

fn Line.difference(self, column: Column, saved: Str, pasted: Str) -> Difference {
  Difference { row: @number, code: @label.code, column, saved, pasted }
}

fn read_lines(rows: Str) -> List<Line> {
  var lines = List<Line>(), codes = Set<Text>()
  for index, pasted in clipboard_text.read(rows) {
    number = index + 1
    cells = List.filled_by(pasted.size, column => clean_cell(pasted[column], column))
    if cells.all(text => text.is_empty()) { continue }

    // A stray quotation mark makes one cell of several rows, even in a column that isn't read.
    if not cells.all(text => labels.is_one_line(text)) {
      refusal = calls.invalid(
        `Row {row} has a cell with a line break or a control character, or a stray quotation mark.`
      )
      fail refusal.with_value("row", "{number}")
    }

    label = read_label(cells) else {
      refusal = calls.invalid(
        `Row {row} needs a code of up to 40 characters, a tab, and a name of up to 200.`
      )
      fail refusal.with_value("row", "{number}")
    }

    if not codes.add(text_key(label.code)) {
      fail calls.invalid(`Row {row} repeats the code of a row above it.`)
        .with_value("row", "{number}")
    }

    lines.push(Line { number, label, parent_code: cell(cells, 3) })
  }

  lines
}

fn read_label(cells: [Text]) -> Label? {
  Label {
    code: try Code.of(cell(cells, 0)),
    name: try Name.of(cell(cells, 1)),
    english: try EnglishName.of(cell(cells, 2)),
  }
}

fn cell(cells: [Text], column: Size) -> Text { cells.get(column) else "" }

// The first and fourth columns have codes.
fn clean_cell(text: Str, column: Int) -> Text {
  if column is 0 | 3 { labels.clean_code(text) } else { unicode.trim(text) }
}
