// One store.
import calls
import icons { Icon }
import messages { translate }
import router
import widgets/dialog
import ../../src/account
import ../../src/stores { Storefront }
import ./categories_tab { CategoriesTab }
import ./layout { IconButton, Shell }
import ./names { StoreMark, name_of }
import ./store_form { StoreEditor }
import ./stores_screen { StoreFacts }
import ./words { say }

view StoreScreen(id: Text) at "/stores/{id}" in Shell {
  live me = await Server.account.me()
  live store = await Server.stores.one(id)

  <title>{name_of(@store.settings.label)}</title>
  <header class="store-title">
    <StoreMark label={@store.settings.label}/>
    <hgroup>
      <h1>{name_of(@store.settings.label)}</h1>
      <StoreFacts store={@store}/>
    </hgroup>
    if @me.is_chief {
      <StoreButtons store={@store}/>
    } else if not @store.may_map {
      <span class="badge"><Icon name={icons.lock}/>{translate("Read only")}</span>
    }
  </header>
  <CategoriesTab store={@store}/>
}

view StoreButtons(store: Storefront) {
  live decision = calls.deciding_on(store.settings)
  var is_editing = false

  fn delete() {
    question = say(:delete_question(name_of(store.settings.label)))
    detail = translate("All its categories and mappings go with it. This can't be undone.")
    if await dialog.confirm(question, detail, accept: translate("Delete"), is_destructive: true) {
      await Server.stores.delete(store.id, @decision.seen)
      router.push("/stores")
    }
  }

  <button on.click={@is_editing = true}>
    <Icon name={icons.settings}/>{translate("Settings")}
  </button>
  <IconButton label={translate("Delete store")} on.click={await delete()}>
    <Icon name={icons.trash_2}/>
  </IconButton>
  if @is_editing {
    <StoreEditor store={store} on.close={@is_editing = false}/>
  }
}
