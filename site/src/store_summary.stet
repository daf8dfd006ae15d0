// A store's name, cap and specialists, and how much of the tree it covers.
import icons { Icon }
import locale
import messages { translate }
import ../../src/coverage { Coverage }
import ../../src/resolving { Fit }
import ../../src/stores { Storefront }
import ./names { StoreMark, fit_tone, name_of }
import ./words { say }

pub view StoreSummary(store: Storefront, coverage: Coverage, is_mine: Bool = false) {
  <div class="store-summary">
    <div class="store-title">
      <StoreMark label={store.settings.label}/>
      <h2><a href="/stores/{store.id}">{name_of(store.settings.label)}</a></h2>
      if is_mine { <span class="badge primary">{translate("Yours")}</span> }
    </div>
    <StoreFacts store={store}/>
    <CoverageBar store_id={store.id} coverage={coverage}/>
    if coverage.with_retired > 0 {
      <a class="needs-review" href="/stores/{store.id}?filter=fit:retired">
        <Icon name={icons.archive}/>{say(:with_retired(coverage.with_retired))}
      </a>
    }
  </div>
}

pub view StoreFacts(store: Storefront) {
  <p class="facts">
    <span><Icon name={icons.layers}/>{say(:cap(store.settings.cap))}</span>
    <span>
      <Icon name={icons.user}/>
      if store.specialists.is_empty() {
        {translate("No specialist assigned")}
      } else {
        {locale.list(store.specialists)}
      }
    </span>
  </p>
}

view CoverageBar(store_id: Text, coverage: Coverage) {
  live counts = [
    (Fit.exact, coverage.exact),
    (Fit.borrowed, coverage.borrowed),
    (Fit.unmapped, coverage.unmapped),
  ]

  <div>
    <div class="bar" aria-hidden="true">
      for (fit, count) in @counts key fit {
        <span class={fit_tone(fit)} style.flex-grow="{count}"></span>
      }
    </div>
    <div class="legend">
      for (fit, count) in @counts key fit {
        <a class={fit_tone(fit)} href="/stores/{store_id}?filter=fit:{fit.name}">
          {say(:fit_count(fit, count))}
        </a>
      }
    </div>
  </div>
}
