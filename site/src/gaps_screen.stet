// The branches of the tree that get no category, store by store.
import icons { Icon }
import messages { translate }
import ../../src/coverage { Coverage, Gap }
import ../../src/stores { Storefront }
import ./layout { Shell }
import ./mapping_dialog { MappingDialog, Target }
import ./names { FullName, name_of, trail }
import ./store_summary { StoreSummary }
import ./words { say }

view GapsScreen() at "/gaps" in Shell {
  live measured = await Server.coverage.by_store()
  var target: Target? = none

  <title>{translate("Unmapped branches")}</title>
  <header>
    <hgroup>
      <h1>{translate("Unmapped branches")}</h1>
      <p>
        {translate(
          "These subjects get no category. Mapping one also covers everything beneath it."
        )}
      </p>
    </hgroup>
  </header>
  if @measured.is_empty() {
    <p class="empty">{translate("There are no stores yet.")}</p>
  }
  for it in @measured key it.store.id {
    <article class="card two-panes gaps" aria-label={name_of(it.store.settings.label)}>
      <StoreSummary store={it.store} coverage={it.coverage}/>
      <GapList
        store={it.store}
        coverage={it.coverage}
        on.map={@target = Target { store_id: it.store.id, subject_id: value }}
      />
    </article>
  }
  <MappingDialog target={edit @target}/>
}

view GapList(store: Storefront, coverage: Coverage, on.map: Text) {
  if not coverage.gaps.is_empty() {
    <ul class="list">
      for gap in coverage.gaps row_height 52 {
        <GapRow store={store} gap={gap} on.map={on.map(gap.subject_id)}/>
      }
    </ul>
  } else if coverage.exact > 0 {
    <p class="alert success">
      <Icon name={icons.circle_check}/>{translate("Every subject gets a category here.")}
    </p>
  } else {
    <p class="alert">{translate("There are no subjects yet.")}</p>
  }
}

view GapRow(store: Storefront, gap: Gap, on.map) {
  <li class="gap">
    <div class="named">
      <a href="/subjects?open={gap.subject_id}"><FullName label={gap.label}/></a>
      if not gap.broader.is_empty() { <small class="trail">{trail(gap.broader)}</small> }
    </div>
    if gap.is_whole_branch {
      <span class="badge danger">{say(:whole_branch(gap.size))}</span>
    } else {
      <span class="badge" data-tip={translate("Some narrower subjects have their own mappings.")}>
        {translate("This heading only")}
      </span>
    }
    if store.may_map {
      <button
        class="small"
        aria-label={say(:map_in_store(name_of(gap.label), name_of(store.settings.label)))}
        on.click={on.map()}
      >
        {translate("Map")}
      </button>
    }
  </li>
}
