// Reads the rows that someone has copied out of a spreadsheet, and says what each column holds.
import calls { CallError }
import unicode
import extra/data_table/clipboard_text
import ../share/characters { is_one_line }
import ../share/labels { clean_code, text_key }
import ./isbn

// Subjects and categories are both pasted as labels, though only a subject uses its broader one.
pub type Sheet = labels | books
pub type Content = code | name | english | broader | spare | isbn | title | subject

table Sheet.content(self, column: Int) -> Content {
  :labels | 0 => :code
  :labels | 1 => :name
  :labels | 2 => :english
  :labels | 3 => :broader
  :labels | _ => :spare
  :books  | 0 => :isbn
  :books  | 1 => :title
  :books  | _ => :subject
}

// Where a row is in its paste, and its code or its ISBN. Blank rows are counted too.
pub data Place { number: Int, code: Text }

// Fills in a refusal's {row}. This can't take just the message, since `stet build` only lists one
// for translation if it's written in the call of `calls.invalid`.
pub fn Place.numbered(self, refusal: CallError) -> CallError {
  refusal.with_value("row", "{@number}")
}

// A row that isn't blank, with its cells cleaned.
pub type Row { pub readonly place: Place, sheet: Sheet, cells: List<Text> }

// This is empty if the row stops short of that column.
pub fn Row.cell(self, content: Content) -> Text {
  for column, text in @cells {
    if @sheet.content(column) == content { return text }
  }

  ""
}

// Returns those of the row's cells that hold this, and aren't empty.
pub fn Row.filled_cells(self, content: Content) -> List<Text> {
  var filled = List<Text>()
  for column, text in @cells {
    if @sheet.content(column) == content and not text.is_empty() { filled.push(text) }
  }

  filled
}

// Returns what `read_row` makes of each row. Each is checked in full before the next is begun, so
// the first bad row is the one that's refused.
pub fn read<T: Owned>(
  pasted: Str,
  sheet: Sheet,
  read_row: fn(Row) -> T fails CallError,
) -> List<T> {
  claim if succeeds {
    every line in result {
      any row: Row { read_row(row) returns made and identical(made, line) }
    }
  }

  var lines = List<T>(), seen = Set<Text>()
  for index, raw in read_cells(pasted, sheet) {
    cells = List.filled_by(raw.size, column => cleaned(raw[column], sheet.content(column)))
    if cells.all(text => text.is_empty()) { continue }

    row = Row { place: Place { number: index + 1, code: cells[0] }, sheet, cells }
    row.check_one_line()
    lines.push(read_row(row))
    row.check_no_repeat(edit seen)
  }

  lines
}

// `clipboard_text.read` takes off any apostrophe that may have been added for a spreadsheet, as in
// '01.03. That suits a code, but a name's apostrophes are its own, as in '97香港回归. So names come
// from a second reading, in which those are disguised.
fn read_cells(pasted: Str, sheet: Sheet) -> List<List<Text>> {
  var cells = clipboard_text.read(pasted)
  for at, disguised in clipboard_text.read(pasted.replace("%", "%25").replace("'", "%27")) {
    for column, text in disguised {
      if sheet.content(column) is :name | :english | :title {
        cells[at][column] = text.replace("%27", "'").replace("%25", "%")
      }
    }
  }

  cells
}

fn cleaned(text: Str, content: Content) -> Text {
  match content {
    :code | :broader | :subject => clean_code(text)
    :isbn => isbn.cleaned(text)
    :name | :english | :title | :spare => unicode.trim(text)
  }
}

// A stray quotation mark makes one cell of several rows, even in a column that isn't read.
fn Row.check_one_line(self) {
  if not @cells.all(text => is_one_line(text)) {
    fail @place.numbered(
      calls.invalid(
        `Row {row} has a cell with a line break or a control character, or a stray quotation mark.`
      )
    )
  }
}

// `seen` has the codes or the ISBNs of the rows above.
fn Row.check_no_repeat(self, edit seen: Set<Text>) {
  match @sheet {
    :labels => if not seen.add(text_key(@place.code)) {
      fail @place.numbered(calls.invalid(`Row {row} repeats the code of a row above it.`))
    }
    :books => if not seen.add(@place.code) {
      fail @place.numbered(calls.invalid(`Row {row} repeats the ISBN of a row above it.`))
    }
  }
}
