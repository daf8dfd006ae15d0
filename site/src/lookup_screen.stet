// The first screen, where anyone picks a book's subjects and gets its categories. The subjects are
// kept in the address, so a lookup can be sent to someone as a link.
import icons { Icon }
import messages { translate }
import ../../src/account
import ../../src/lookup
import ../../src/sample
import ./book_form { NewBook }
import ./book_subjects { BookSubjects }
import ./layout { Shell }
import ./names { FitBadge }
import ./store_answer { StoreAnswerCard }

fn ids_in(list: Str) -> List<Text> {
  var ids = List<Text>()
  for id in list.split(',') {
    if not id.is_empty() and not ids.has(id) { ids.push(id) }
  }

  ids
}

view LookupScreen(edit subjects: Text = "") at "/" in Shell {
  live me = await Server.account.me()
  live answer = await Server.lookup.answer(ids_in(@subjects))
  var is_saving = false

  <title>{translate("Look up a book")}</title>
  <header>
    <hgroup>
      <h1>{translate("Look up a book")}</h1>
      <p>
        {translate(
          "Pick its subjects in order of importance, and get its categories for every store."
        )}
      </p>
    </hgroup>
    if not @answer.subjects.is_empty() {
      <button disabled={@answer.asked != ids_in(@subjects)} on.click={@is_saving = true}>
        <Icon name={icons.book_plus}/>{translate("Save as a book")}
      </button>
    }
  </header>
  if @is_saving {
    <NewBook subject_ids={@answer.subjects.map(it => it.id)} on.close={@is_saving = false}/>
  }
  if @answer.is_tree_empty {
    <FirstSteps is_chief={@me.is_chief} offers_sample={@answer.stores.is_empty()}/>
  } else {
    if @answer.asked.any(id => not @answer.subjects.any(it => it.id == id)) {
      <p class="alert warning">
        {translate("One of this book's subjects has been deleted, and is left out.")}
      </p>
    }
    <div class="two-panes">
      <BookSubjects
        ids={ids_in(@subjects)}
        answer={@answer}
        on.change={@subjects = value.join(",")}
      />
      if @answer.subjects.is_empty() {
        <HowItWorks/>
      } else if @answer.stores.is_empty() {
        <p class="empty">{translate("There are no stores yet.")}</p>
      } else {
        // An answer for an earlier list of subjects is dimmed, and can't be copied.
        <div class="cards answers" inert={@answer.asked != ids_in(@subjects)}>
          for found in @answer.stores key found.store.id { <StoreAnswerCard answer={found}/> }
        </div>
      }
    </div>
  }
}

view HowItWorks() {
  <div class="stack how-it-works">
    <h2>{translate("Start with the book's main subject")}</h2>
    <dl>
      <dt><FitBadge fit={:exact}/></dt>
      <dd>{translate("A specialist has mapped this very subject to the category.")}</dd>
      <dt><FitBadge fit={:borrowed}/></dt>
      <dd>
        {translate(
          "The subject has no mapping in that store, so its nearest broader subject stands in."
        )}
      </dd>
      <dt><FitBadge fit={:unmapped}/></dt>
      <dd>{translate("Nothing above it is mapped either, so that store gives it no category.")}</dd>
    </dl>
    <p class="muted">
      {translate(
        "Retired categories and duplicates are dropped first. Each store's cap is then filled in the order of your subjects."
      )}
    </p>
  </div>
}

view FirstSteps(is_chief: Bool, offers_sample: Bool) {
  <div class="empty">
    <Icon name={icons.library_big}/>
    <h2>{translate("There are no subjects yet.")}</h2>
    <p>
      {translate(
        "The chief cataloger enters the house's subjects and stores, and the specialists then map them."
      )}
    </p>
    if is_chief {
      <div class="row">
        <a class="button primary" href="/subjects">{translate("Enter the subjects")}</a>
        if offers_sample {
          <button on.click={await Server.sample.load()}>{translate("Load a sample")}</button>
        }
      </div>
    }
  </div>
}
