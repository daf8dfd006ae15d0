// One book, with today's lookup and its status in each store.
import calls
import icons { Icon }
import messages { translate }
import router
import widgets/dialog
import ../../src/account
import ../../src/books { Book }
import ../../src/statuses { Standing }
import ./book_form { BookEditor }
import ./book_subjects { SubjectText }
import ./layout { IconButton, Shell }
import ./standing { StatusLabel, code_list }
import ./store_answer { StoreAnswerCard }
import ./words { say }

view BookScreen(isbn: Text) at "/books/{isbn}" in Shell {
  live me = await Server.account.me()
  live shown = await Server.statuses.of_book(isbn)
  live title = @shown.book.details.title
  var is_editing = false

  <title>{@title}</title>
  <header class="book-heading">
    <hgroup>
      <h1>{@title}</h1>
      <p>"ISBN {isbn}"</p>
    </hgroup>
    <button on.click={@is_editing = true}>
      <Icon name={icons.pencil}/>{translate("Edit book")}
    </button>
    if @me.is_chief { <DeleteButton book={@shown.book}/> }
  </header>
  <div class="two-panes">
    <div class="card stack side-pane">
      <h2>{translate("The book's subjects")}</h2>
      <ol class="ranked filings">
        for subject in @shown.answer.subjects { <li><SubjectText subject={subject}/></li> }
      </ol>
    </div>
    if @shown.answer.stores.is_empty() {
      <p class="empty">{translate("There are no stores yet.")}</p>
    } else {
      <div class="cards answers">
        for at, found in @shown.answer.stores key found.store.id {
          <StoreAnswerCard answer={found}>
            <StandingLine standing={@shown.standings[at]}/>
          </StoreAnswerCard>
        }
      </div>
    }
  </div>
  if @is_editing {
    <BookEditor
      key={@shown.book.id}
      book={@shown.book}
      subjects={@shown.answer.subjects}
      on.close={@is_editing = false}
    />
  }
}

view StandingLine(standing: Standing) {
  <p class="row standing">
    <StatusLabel status={standing.status}/>
    if not standing.sent.is_empty() {
      <small class="trail">{say(:last_sent(code_list(standing.sent)))}</small>
    }
  </p>
}

view DeleteButton(book: Book) {
  live decision = calls.deciding_on(book)

  fn delete() {
    question = say(:delete_question(book.details.title))
    detail = translate("Its records of what each store was sent go with it. This can't be undone.")
    if await dialog.confirm(question, detail, accept: translate("Delete"), is_destructive: true) {
      await Server.books.delete(@decision.seen)
      router.push("/books")
    }
  }

  <IconButton label={translate("Delete book")} on.click={await delete()}>
    <Icon name={icons.trash_2}/>
  </IconButton>
}
