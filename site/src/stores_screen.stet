// Every store, with the ones that this person looks after first.
import icons { Icon }
import locale
import messages { translate }
import ../../src/account
import ../../src/stores { Storefront }
import ./layout { Shell }
import ./names { StoreMark, name_of }
import ./store_form { NewStore }
import ./words { say }

view StoresScreen() at "/stores" in Shell {
  live me = await Server.account.me()
  live all_stores = await Server.stores.list()
  var is_adding = false

  <title>{translate("Stores")}</title>
  <header>
    <hgroup>
      <h1>{translate("Stores")}</h1>
      <p>{translate("Where the house sells, and how much of its tree each store covers.")}</p>
    </hgroup>
    if @me.is_chief {
      <button class="primary" on.click={@is_adding = true}>
        <Icon name={icons.plus}/>{translate("Add store")}
      </button>
    }
  </header>
  if @all_stores.is_empty() {
    <p class="empty">{translate("There are no stores yet.")}</p>
  }
  <div class="cards">
    for store in @all_stores.sorted_by(it => not it.may_map) {
      <StoreCard store={store} is_mine={store.may_map and not @me.is_chief}/>
    }
  </div>
  if @is_adding { <NewStore on.close={@is_adding = false}/> }
}

view StoreCard(store: Storefront, is_mine: Bool) {
  <article class="card stack store-card">
    <header class="store-title">
      <StoreMark label={store.settings.label}/>
      <h2><a href="/stores/{store.id}">{name_of(store.settings.label)}</a></h2>
      if is_mine { <span class="badge primary">{translate("Yours")}</span> }
    </header>
    <StoreFacts store={store}/>
  </article>
}

pub view StoreFacts(store: Storefront) {
  <p class="facts">
    <span><Icon name={icons.layers}/>{say(:cap(store.settings.cap))}</span>
    <span>
      <Icon name={icons.user}/>
      if store.specialists.is_empty() {
        {translate("No specialist assigned")}
      } else {
        {locale.list(store.specialists)}
      }
    </span>
  </p>
}
