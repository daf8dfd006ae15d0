// One store, with tabs for its mappings, its categories and its books.
import calls
import icons { Icon }
import messages { translate }
import router
import widgets/dialog
import widgets/tabs
import ../../src/account
import ../../src/stores { Contents, Storefront }
import ./books_tab { BooksTab }
import ./categories_tab { CategoriesTab }
import ./layout { IconButton, Shell }
import ./mappings_tab { MappingsTab }
import ./names { StoreMark, name_of }
import ./store_form { StoreEditor }
import ./store_summary { StoreFacts }
import ./words { say }

type Tab = mappings | categories | books

fn Tab.title(self) -> Text {
  match self {
    :mappings => translate("Mappings")
    :categories => translate("Categories")
    :books => translate("Books")
  }
}

view StoreScreen(
  id: Text,
  edit tab: Tab = :mappings,
  filter: Text = "",
) at "/stores/{id}" in Shell {
  live me = await Server.account.me()
  live store = await Server.stores.one(id)

  <title>{name_of(@store.settings.label)}</title>
  <header class="store-title">
    <StoreMark label={@store.settings.label}/>
    <hgroup>
      <h1>{name_of(@store.settings.label)}</h1>
      <StoreFacts store={@store}/>
    </hgroup>
    if @me.is_chief {
      <StoreButtons store={@store}/>
    } else if not @store.may_map {
      <span class="badge"><Icon name={icons.lock}/>{translate("Read only")}</span>
    }
  </header>
  <tabs.Tabs
    id="store"
    aria-label={translate("Store")}
    items={Tab.all}
    selected={@tab}
    on.select={@tab = value}
  >
    view label(it) { {it.title()} }
  </tabs.Tabs>
  <tabs.Panel id="store">
    match @tab {
      :mappings => <MappingsTab store={@store} first_filter={filter}/>
      :categories => <CategoriesTab store={@store}/>
      :books => <BooksTab store={@store}/>
    }
  </tabs.Panel>
}

view StoreButtons(store: Storefront) {
  live contents = Server.stores.contents(store.id)
  var is_editing = false

  <button on.click={@is_editing = true}>
    <Icon name={icons.settings}/>{translate("Settings")}
  </button>
  if @contents is some(contents) { <DeleteButton store_id={store.id} contents={contents}/> }
  if @is_editing {
    <StoreEditor store={store} on.close={@is_editing = false}/>
  }
}

view DeleteButton(store_id: Text, contents: Contents) {
  live decision = calls.deciding_on(contents)

  fn delete() {
    question = say(:delete_question(name_of(contents.settings.label)))
    detail = translate(
      "Its categories, mappings, batch and records of what was sent all go with it. This can't be undone."
    )
    if await dialog.confirm(question, detail, accept: translate("Delete"), is_destructive: true) {
      await Server.stores.delete(store_id, @decision.seen)
      router.push("/stores")
    }
  }

  <IconButton label={translate("Delete store")} on.click={await delete()}>
    <Icon name={icons.trash_2}/>
  </IconButton>
}
