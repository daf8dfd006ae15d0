// What one subject gets from one store.
import messages { translate }
import ../../src/resolving { Resolution }
import ./names { name_of }
import ./words { say }

pub view ResolvedCategories(resolution: Resolution) {
  <div class="resolved">
    for category in resolution.categories {
      <span
        class="tag"
        class.borrowed={resolution.fit is :borrowed}
        data-tip="{category.label.code} {category.label.name}"
      >
        {name_of(category.label)}
      </span>
    }
    if resolution.lender is some(lender) {
      <small class="trail">{say(:lent_by(name_of(lender)))}</small>
    }
    for category in resolution.skipped {
      <del class="tag" data-tip={translate("Retired")}>{name_of(category.label)}</del>
    }
  </div>
}
