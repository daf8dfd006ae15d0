// The table of one store's categories.
import calls
import fields
import icons { Icon }
import messages { translate }
import extra/data_table { DataTable }
import widgets/dialog
import ../../src/categories { Category }
import ../../src/stores { Storefront }
import ./category_form { CategoryEditor, NewCategory }
import ./layout { IconButton }
import ./names { OfficialName, name_of }
import ./paste_button { PasteButton }
import ./words { say }

data Row { category: Category, name: Text, status: Text }
Row is fields.Fields

fn row_for(category: Category) -> Row {
  status = if category.is_retired { translate("Retired") } else { translate("Active") }
  Row { category, name: name_of(category.label), status }
}

fn columns(may_map: Bool) -> List<data_table.Column> {
  var shown: List<data_table.Column> = [
    data_table.column("name", translate("Category"), cell_class: "wrap", also_shows: [
      "category.label.name", "category.label.english",
    ]),
    data_table.column("category.label.code", translate("Code")),
    data_table.column("status", translate("Status"), filter: true),
    data_table.column("category.mapping_count", translate("Subjects mapped")),
  ]

  if may_map {
    shown.push(data_table.actions_column(translate("Actions"), width: 128))
  }

  shown
}

pub view CategoriesTab(store: Storefront) {
  live listed = Server.categories.list(store.id)
  live table = data_table.table(
    @listed.map(all => all.map(row_for)),
    row => row.category.id,
    columns(store.may_map),
  )
  var is_adding = false

  if @listed.failure is some(error) { <p class="alert danger">{error.message}</p> }
  <DataTable
    table={@table}
    label={translate("Categories")}
    empty={translate("This store has no categories yet.")}
  >
    view buttons() {
      if store.may_map {
        <PasteButton into={:categories(store.id)}/>
        <button class="primary" on.click={@is_adding = true}>
          <Icon name={icons.plus}/>{translate("Add category")}
        </button>
      }
    }
    view cell(row, field) {
      match field {
        "name" => <span>
          {row.name} " " <small class="aside"><OfficialName label={row.category.label}/></small>
        </span>
        "status" => <span class="status" class.success={not row.category.is_retired}>
          {row.status}
        </span>
        "actions" => <CategoryButtons store_id={store.id} category={row.category}/>
        else => "{@table.cell_text(row, field)}"
      }
    }
  </DataTable>
  if @is_adding {
    <NewCategory store_id={store.id} on.close={@is_adding = false}/>
  }
}

view CategoryButtons(store_id: Text, category: Category) {
  live name = name_of(category.label)
  live decision = calls.deciding_on(category)
  var is_editing = false

  fn retire() {
    detail = say(:retire_detail(category.mapping_count))
    if await dialog.confirm(say(:retire_question(@name)), detail, accept: translate("Retire")) {
      await Server.categories.set_retired(store_id, @decision.seen, true)
    }
  }

  fn delete() {
    if await dialog.confirm(
      say(:delete_question(@name)),
      accept: translate("Delete"),
      is_destructive: true,
    ) {
      await Server.categories.delete(store_id, @decision.seen)
    }
  }

  <div>
    <IconButton label={say(:edit_named(@name))} on.click={@is_editing = true}>
      <Icon name={icons.pencil}/>
    </IconButton>
    if category.is_retired {
      <IconButton
        label={say(:restore_named(@name))}
        on.click={await Server.categories.set_retired(store_id, @decision.seen, false)}
      >
        <Icon name={icons.archive_restore}/>
      </IconButton>
    } else {
      <IconButton label={say(:retire_named(@name))} on.click={await retire()}>
        <Icon name={icons.archive}/>
      </IconButton>
    }
    if category.mapping_count == 0 {
      <IconButton label={say(:delete_named(@name))} on.click={await delete()}>
        <Icon name={icons.trash_2}/>
      </IconButton>
    }
  </div>
  if @is_editing {
    <CategoryEditor store_id={store_id} category={category} on.close={@is_editing = false}/>
  }
}
