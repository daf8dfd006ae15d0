// Every store, with the ones that this person looks after first.
import icons { Icon }
import messages { translate }
import ../../src/account
import ../../src/coverage
import ../../src/statuses
import ./layout { Shell }
import ./names { name_of }
import ./store_form { NewStore }
import ./store_summary { StoreSummary }
import ./words { say }

view StoresScreen() at "/stores" in Shell {
  live me = await Server.account.me()
  live measured = await Server.coverage.by_store()

  // The cards don't wait for this, the slowest query.
  live due_counts = Server.statuses.due_counts()
  var is_adding = false

  <title>{translate("Stores")}</title>
  <header>
    <hgroup>
      <h1>{translate("Stores")}</h1>
      <p>{translate("Where the house sells, and how much of its tree each store covers.")}</p>
    </hgroup>
    if @me.is_chief {
      <button class="primary" on.click={@is_adding = true}>
        <Icon name={icons.plus}/>{translate("Add store")}
      </button>
    }
  </header>
  if @measured.is_empty() {
    <p class="empty">{translate("There are no stores yet.")}</p>
  }
  if @due_counts.failure is some(error) { <p class="alert danger">{error.message}</p> }
  <div class="cards">
    for it in @measured key it.store.id {
      <article class="card store-card" aria-label={name_of(it.store.settings.label)}>
        <StoreSummary
          store={it.store}
          coverage={it.coverage}
          is_mine={it.store.may_map and not @me.is_chief}
        />
        if @due_counts?.first_where(due => due.store_id == it.store.id)?.count is some(count) {
          <a class="due" class.muted={count == 0} href="/stores/{it.store.id}?tab=books">
            <Icon name={icons.send}/>{say(:due(count))}
          </a>
        }
      </article>
    }
  </div>
  if @is_adding { <NewStore on.close={@is_adding = false}/> }
}
