// One store's categories for a book, with where each came from and what was left out.
import icons { Icon }
import messages { translate }
import widgets/toasts
import ../../src/categories { Category }
import ../../src/lookup { Filing, Reason, StoreAnswer }
import ./layout { IconButton }
import ./names { FitBadge, FullName, StoreMark, category_names, name_of }
import ./words { say }

pub view StoreAnswerCard(answer: StoreAnswer, children: view()) {
  live settings = answer.store.settings

  // A store's forms want its own codes and wording, whatever language the page is in.
  fn copy_categories() {
    lines = answer.filings.map(it => "{it.category.label.code}\t{it.category.label.name}")
    if await Clipboard.write(lines.join("\n")) {
      toasts.show(translate("Copied."), kind: :success)
    } else {
      toasts.show(translate("The browser didn't allow copying."), kind: :error)
    }
  }

  <article class="card stack answer" aria-label={name_of(@settings.label)}>
    <header class="store-title">
      <StoreMark label={@settings.label}/>
      <hgroup>
        <h2><a href="/stores/{answer.store.id}">{name_of(@settings.label)}</a></h2>
        <p class="places">{say(:places_used(answer.filings.size, @settings.cap))}</p>
      </hgroup>
      if not answer.filings.is_empty() {
        <IconButton
          label={say(:copy_for(name_of(@settings.label)))}
          on.click={await copy_categories()}
        >
          <Icon name={icons.files}/>
        </IconButton>
      }
    </header>
    children()
    if answer.filings.is_empty() {
      <p class="alert danger">{translate("This book has no category here.")}</p>
    } else {
      <ol class="ranked filings">
        for filing in answer.filings key filing.category.id { <FilingRow filing={filing}/> }
      </ol>
    }
    <LeftOut answer={answer}/>
  </article>
}

view FilingRow(filing: Filing) {
  <li>
    <div class="named">
      <FullName label={filing.category.label}/>
      for i, reason in filing.reasons key i { <small class="trail">{explain(reason)}</small> }
    </div>
    <FitBadge fit={if filing.is_borrowed { :borrowed } else { :exact }}/>
  </li>
}

fn explain(reason: Reason) -> Text {
  match reason.lender {
    some(lender) => say(:borrowed_for(name_of(reason.subject), name_of(lender)))
    none => say(:mapped_for(name_of(reason.subject)))
  }
}

view LeftOut(answer: StoreAnswer) {
  <dl class="left-out">
    <LeftOutCategories title={translate("Over the cap")} dropped={answer.over_cap}/>
    <LeftOutCategories title={translate("Retired")} dropped={answer.retired}/>
    if not answer.unmapped.is_empty() {
      <dt class="danger">{translate("Unmapped")}</dt>
      <dd>
        for i, subject in answer.unmapped {
          if i > 0 { " · " }
          <a href="/subjects?open={subject.id}">{name_of(subject.label)}</a>
        }
      </dd>
    }
  </dl>
}

view LeftOutCategories(title: Str, dropped: List<Category>) {
  if not dropped.is_empty() {
    <dt>{title}</dt>
    <dd>{category_names(dropped)}</dd>
  }
}
