// The table of what every subject gets from one store.
import browser
import calls
import icons { Icon }
import messages { translate }
import extra/data_table { DataTable, FilterOption, Query }
import ../../src/resolving { Fit }
import ../../src/spreadsheet
import ../../src/store_map
import ../../src/stores { Storefront }
import ../../src/tree { Node }
import ./layout { IconButton }
import ./mapping_dialog { MappingDialog, Target }
import ./names { Aside, FitBadge, fit_name, name_of }
import ./resolution { ResolvedCategories }
import ./words { say }

fn columns(may_map: Bool) -> List<data_table.Column> {
  var fits = Fit.all.map(fit => FilterOption { value: fit.name, label: fit_name(fit) })
  fits.push(FilterOption { value: "retired", label: translate("Has a retired category") })
  var shown: List<data_table.Column> = [
    data_table.column("subject", translate("Subject"), sortable: false, cell_class: "wrap"),
    data_table.column(
      "fit",
      translate("Match"),
      sortable: false,
      options: fits,
      cell_class: "card-top",
    ),
    data_table.column("categories", translate("Categories"), sortable: false, cell_class: "wrap"),
  ]

  if may_map { shown.push(data_table.actions_column(translate("Actions"))) }
  shown
}

pub view MappingsTab(store: Storefront, first_filter: Text) {
  var query = Query { filter: first_filter, page_size: 50 }
  var target: Target? = none
  live latest = Server.store_map.page(store.id, @query)
  live found = calls.keep_previous(@latest)
  live table = data_table.table(
    @found.value?.rows,
    row => row.subject.id,
    columns(store.may_map),
    @query,
    server_total: @found.value?.total else 0,
    is_loading: @found.is_stale,
    on.query: @query = value,
  )

  if @latest.failure is some(error) { <p class="alert danger">{error.message}</p> }
  <DataTable
    table={@table}
    label={translate("Mappings")}
    empty={translate("There are no subjects yet.")}
  >
    view buttons() { <DownloadButton store={store}/> }
    view cell(row, field) {
      match field {
        "subject" => <SubjectCell subject={row.subject}/>
        "fit" => <FitBadge fit={row.resolution.fit}/>
        "categories" => <ResolvedCategories resolution={row.resolution}/>
        else => <IconButton
          label={say(:map_in_store(name_of(row.subject.label), name_of(store.settings.label)))}
          on.click={@target = Target { store_id: store.id, subject_id: row.subject.id }}
        >
          <Icon name={icons.pencil}/>
        </IconButton>
      }
    }
  </DataTable>
  <MappingDialog target={edit @target}/>
}

view SubjectCell(subject: Node) {
  <div
    class="subject-cell"
    class.top={subject.depth == 0}
    style.padding-inline-start="{subject.depth * 20}px"
  >
    <a href="/subjects?open={subject.id}">{name_of(subject.label)}</a> " "
    <Aside label={subject.label}/>
  </div>
}

view DownloadButton(store: Storefront) {
  fn download() {
    text = await Server.spreadsheet.of_store(store.id)
    Files.download(File([text], "{store.settings.label.code}.csv"))
  }

  <button on.click={await download()}><Icon name={icons.download}/>{translate("Download")}</button>
}
