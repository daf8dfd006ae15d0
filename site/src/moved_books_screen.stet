// The books in one move, as the history recorded them.
import messages { translate }
import extra/data_table { DataTable, Query }
import ../../src/history
import ./history_screen { EntryRow }
import ./layout { Shell }
import ./names { names_of }

fn columns() -> List<data_table.Column> {
  [
    data_table.column("title", translate("Title"), sortable: false, cell_class: "wrap"),
    data_table.column("isbn", "ISBN", sortable: false),
    data_table.column("before", translate("Before"), sortable: false, cell_class: "wrap"),
    data_table.column("after", translate("After"), sortable: false, cell_class: "wrap"),
  ]
}

view MovedBooksScreen(
  id: Text,
  edit search: Text = "",
  edit page: Int = 1,
  edit page_size: Int = 50,
) at "/history/{id}" in Shell {
  live query = Query { search: @search, page: @page, page_size: @page_size }
  live found =
    await Server.history.books_in(id, Query { search: @search, page: @page, page_size: @page_size })
  live table = data_table.table(
    @found.books.rows,
    row => row.isbn,
    columns(),
    @query,
    server_total: @found.books.total,
    is_loading: @found.books.query != @query,
    on.query: (@search, @page, @page_size) = (value.search, value.page, value.page_size),
  )

  <title>{translate("Moved books")}</title>
  <header><h1>{translate("Moved books")}</h1></header>
  <div class="card">
    <ul class="list history"><EntryRow entry={@found.entry} has_link={false}/></ul>
  </div>
  <DataTable table={@table} label={translate("Moved books")}>
    view cell(row, field) {
      match field {
        "title" => <span class="book-title">{row.title}</span>
        "isbn" => <span class="number moved-isbn">{row.isbn}</span>
        "before" => "{names_of(row.before)}"
        else => "{names_of(row.after)}"
      }
    }
  </DataTable>
}
