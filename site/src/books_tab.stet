// Each book's status in one store, and the store's batch.
import calls
import locale
import messages { translate }
import extra/data_table { DataTable, FilterOption, Query }
import ../../src/statuses { Status }
import ../../src/stores { Storefront }
import ./batch_panel { BatchPanel }
import ./standing { StatusLabel, code_list, status_name }

fn columns() -> List<data_table.Column> {
  options =
    Status.all.map(status => FilterOption { value: status.name, label: status_name(status) })
  [
    data_table.column("title", translate("Title"), sortable: false, cell_class: "wrap"),
    data_table.column("isbn", "ISBN", sortable: false),
    data_table.column(
      "status",
      translate("Status"),
      sortable: false,
      options: options,
      cell_class: "card-top",
    ),
    data_table.column("sent", translate("Last sent"), sortable: false, cell_class: "wrap"),
    data_table.column("today", translate("Today"), sortable: false, cell_class: "wrap"),
  ]
}

pub view BooksTab(store: Storefront) {
  var query = Query { page_size: 50 }
  live latest = Server.statuses.of_store(store.id, @query)
  live found = calls.keep_previous(@latest)
  live table = data_table.table(
    @found.value?.page.rows,
    row => row.isbn,
    columns(),
    @query,
    server_total: @found.value?.page.total else 0,
    is_loading: @found.is_stale,
    on.query: @query = value,
  )

  <div class="stack">
    if @latest.failure is some(error) { <p class="alert danger">{error.message}</p> }
    if @found.value?.counts is some(counts) {
      <dl class="stats">
        for (status, count) in counts key status {
          <div><dt><StatusLabel status={status}/></dt><dd>{locale.number(count)}</dd></div>
        }
      </dl>
      <BatchPanel
        store={store}
        due={counts.sum(((status, count)) => if status is :not_sent | :changed {
          count
        } else {
          0
        })}
      />
    }
    <DataTable
      table={@table}
      label={translate("Books")}
      empty={translate("There are no books yet.")}
    >
      view cell(row, field) {
        match field {
          "title" => <a class="book-title" href="/books/{row.isbn}">{row.title}</a>
          "isbn" => <span class="number">{row.isbn}</span>
          "status" => <StatusLabel status={row.standing.status}/>
          "sent" => "{code_list(row.standing.sent)}"
          else => "{code_list(row.standing.today)}"
        }
      }
    </DataTable>
  </div>
}
