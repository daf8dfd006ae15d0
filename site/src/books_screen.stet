// Every book, to search by ISBN or title.
import icons { Icon }
import messages { translate }
import extra/data_table { DataTable, Query }
import ../../src/books
import ./book_form { NewBook }
import ./layout { Shell }
import ./names { names_of }
import ./paste_button { PasteButton }

fn columns() -> List<data_table.Column> {
  [
    data_table.column("title", translate("Title"), sortable: false, cell_class: "wrap"),
    data_table.column("isbn", "ISBN", sortable: false),
    data_table.column("subjects", translate("Subjects"), sortable: false, cell_class: "wrap"),
  ]
}

view BooksScreen(
  edit search: Text = "",
  edit page: Int = 1,
  edit page_size: Int = 50,
) at "/books" in Shell {
  live query = Query { search: @search, page: @page, page_size: @page_size }
  live found =
    await Server.books.page(Query { search: @search, page: @page, page_size: @page_size })
  live table = data_table.table(
    @found.rows,
    row => row.isbn,
    columns(),
    @query,
    server_total: @found.total,
    is_loading: @found.query != @query,
    on.query: (@search, @page, @page_size) = (value.search, value.page, value.page_size),
  )
  var is_adding = false

  <title>{translate("Books")}</title>
  <header>
    <hgroup>
      <h1>{translate("Books")}</h1>
      <p>{translate("The house's books. Search by ISBN or title.")}</p>
    </hgroup>
    <PasteButton into={:books}/>
    <button class="primary" on.click={@is_adding = true}>
      <Icon name={icons.plus}/>{translate("Add book")}
    </button>
  </header>
  <DataTable table={@table} label={translate("Books")} empty={translate("There are no books yet.")}>
    view cell(row, field) {
      match field {
        "title" => <a class="book-title" href="/books/{row.isbn}">{row.title}</a>
        "isbn" => <span class="number">{row.isbn}</span>
        else => "{names_of(row.subjects)}"
      }
    }
  </DataTable>
  if @is_adding { <NewBook on.close={@is_adding = false}/> }
}
