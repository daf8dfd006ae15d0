// The branches of the tree that get no category, store by store.
import calls
import icons { Icon }
import messages { translate }
import extra/data_table { Query }
import extra/data_table/pagination { Pagination }
import ../../share/labels { Label }
import ../../src/coverage { Gap }
import ../../src/stores { Storefront }
import ./layout { Shell }
import ./mapping_dialog { MappingDialog, Target }
import ./names { FullName, name_of, trail }
import ./store_summary { StoreSummary }
import ./words { say }

view GapsScreen() at "/gaps" in Shell {
  live measured = await Server.coverage.by_store()
  var target: Target? = none

  <title>{translate("Unmapped branches")}</title>
  <header>
    <hgroup>
      <h1>{translate("Unmapped branches")}</h1>
      <p>
        {translate(
          "These subjects get no category. Mapping one also covers everything beneath it."
        )}
      </p>
    </hgroup>
  </header>
  if @measured.is_empty() {
    <p class="empty">{translate("There are no stores yet.")}</p>
  }
  for it in @measured key it.store.id {
    <article class="card two-panes gaps" aria-label={name_of(it.store.settings.label)}>
      <StoreSummary store={it.store} coverage={it.coverage}/>
      if it.coverage.unmapped > 0 {
        <GapList
          store={it.store}
          on.map={@target = Target { store_id: it.store.id, subject_id: value }}
        />
      } else if it.coverage.exact > 0 {
        <p class="alert success">
          <Icon name={icons.circle_check}/>{translate("Every subject gets a category here.")}
        </p>
      } else {
        <p class="alert">{translate("There are no subjects yet.")}</p>
      }
    </article>
  }
  <MappingDialog target={edit @target}/>
}

// Every store has a page on the screen at once, and longer ones are slow to lay out.
const page_size = 10

view GapList(store: Storefront, on.map: Text) {
  var page = 1
  live latest = Server.coverage.gap_page(store.id, Query { page: @page, page_size })
  live found = calls.keep_previous(@latest)

  <div class="stack">
    if @latest.failure is some(error) { <p class="alert danger">{error.message}</p> }
    if @found.value is some(shown) {
      page_count = shown.total.ceil_div(page_size)
      current = min(@page, page_count)

      <ul class="list">
        for row in shown.rows key row.gap.subject_id {
          <GapRow
            store={store}
            gap={row.gap}
            broader={row.broader}
            on.map={on.map(row.gap.subject_id)}
          />
        }
      </ul>
      if page_count > 1 {
        <footer class="row">
          <small class="muted">{say(:gap_count(shown.total))}</small>
          <Pagination
            class="end"
            page={current}
            page_count={page_count}
            label={say(:gap_pages(name_of(store.settings.label)))}
            on.change={@page = value}
          />
          <input
            type="number"
            min="1"
            max="{page_count}"
            aria-label={translate("Go to page")}
            value={current}
            on.change={if value >= 1 { @page = value }}
          />
        </footer>
      }
    }
  </div>
}

view GapRow(store: Storefront, gap: Gap, broader: List<Label>, on.map) {
  <li class="gap">
    <div class="named">
      <a href="/subjects?open={gap.subject_id}"><FullName label={gap.label}/></a>
      if not broader.is_empty() { <small class="trail">{trail(broader)}</small> }
    </div>
    if gap.is_whole_branch {
      <span class="badge danger">{say(:whole_branch(gap.size))}</span>
    } else {
      <span class="badge" data-tip={translate("Some narrower subjects have their own mappings.")}>
        {translate("This heading only")}
      </span>
    }
    if store.may_map {
      <button
        class="small"
        aria-label={say(:map_in_store(name_of(gap.label), name_of(store.settings.label)))}
        on.click={on.map()}
      >
        {translate("Map")}
      </button>
    }
  </li>
}
