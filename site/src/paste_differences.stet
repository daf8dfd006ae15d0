// The dialog that lists what a paste skipped, though it isn't what's saved.
import fields
import messages { translate }
import extra/data_table
import ../../src/pasting { Column, Difference }
import ./forms { FormDialog }

data Row { number: Text, code: Text, column: Text, saved: Text, pasted: Text }
Row is fields.Fields

fn row_for(found: Difference) -> Row {
  saved = match (found.saved.is_empty(), found.column) {
    (false, _) => found.saved
    (true, :broader) => translate("None: it's at the top")
    (true, _) => translate("(none)")
  }

  column = column_name(found.column)
  Row { number: "{found.row}", code: found.code, column, saved, pasted: found.pasted }
}

fn column_name(column: Column) -> Text {
  match column {
    :name => translate("Name")
    :english => translate("English name")
    :broader => translate("Broader subject")
    :title => translate("Title")
    :subjects => translate("Subjects")
  }
}

fn columns(code_title: Str) -> List<data_table.Column> {
  [
    data_table.column("number", translate("Row"), sortable: false),
    data_table.column("code", code_title, sortable: false),
    data_table.column("column", translate("What differs"), sortable: false),
    data_table.column("saved", translate("Saved"), sortable: false, cell_class: "wrap"),
    data_table.column("pasted", translate("Pasted"), sortable: false, cell_class: "wrap"),
  ]
}

pub view PasteDifferences(differences: List<Difference>, code_title: Str, on.close) {
  live title = translate("Skipped rows that differ")
  live table = data_table.table(
    differences.map(row_for),
    row => "{row.number} {row.column}",
    columns(code_title),
  )

  <FormDialog title={@title} on.close={on.close()}>
    <div class="stack differences">
      <p>{translate("A paste never changes a saved row. To use a pasted value, edit that row.")}</p>
      <data_table.Table table={@table} label={@title} style.max-height="45vh"/>
      <data_table.Footer table={@table}/>
    </div>
    <footer>
      <button type="button" class="primary" on.click={on.close()}>{translate("Close")}</button>
    </footer>
  </FormDialog>
}
