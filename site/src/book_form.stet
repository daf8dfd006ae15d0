// The dialogs that add a book, and that edit one.
import calls
import editing { Draft }
import messages { translate }
import router
import ../../src/books { Book, Details }
import ../../src/lookup { BookSubject }
import ./book_subjects { SubjectPicker }
import ./forms { ChangedMeanwhile, FormDialog, SaveOrCancel, check_picked }
import ./layout { Field }
import ./names { names_of }
import ./words { say }

pub view NewBook(subject_ids: List<Text> = [], on.close) {
  var draft = Draft<Details>.blank().preset((edit new) => new.subject_ids.set(subject_ids))
  var search = ""

  <FormDialog title={translate("New book")} on.close={on.close()}>
    <form
      edits={edit @draft}
      key={1}
      on.submit={
        check_picked(@search)
        isbn = await Server.books.add(form)
        router.push("/books/{isbn}")
      }
    >
      <Field label="ISBN" name="typed_isbn" required autofocus/>
      <BookFields details={edit @draft} search={edit @search}/>
      <SaveOrCancel on.cancel={on.close()}/>
    </form>
  </FormDialog>
}

// `subjects` are the ones that are saved.
pub view BookEditor(book: Book, subjects: List<BookSubject>, on.close) {
  var draft = Draft.of(book.details)
  var search = ""

  <FormDialog title={translate("Edit book")} on.close={on.close()}>
    <form
      edits={edit @draft}
      key={book.id}
      on.submit={
        check_picked(@search)
        await Server.books.update(book.isbn, form)
        on.close()
      }
    >
      <p class="muted">"ISBN {book.isbn}"</p>
      <ChangedMeanwhile saved={book.details.subject_ids}>
        {say(:subjects_changed_meanwhile(names_of(subjects.map(it => it.label))))}
      </ChangedMeanwhile>
      <BookFields details={edit @draft} search={edit @search}/>
      <SaveOrCancel on.cancel={on.close()}/>
    </form>
  </FormDialog>
}

view BookFields(edit details: Draft<Details>, edit search: Text) {
  live ids = @details.subject_ids.value() else []
  live latest = Server.lookup.answer(@ids)
  live found = calls.keep_previous(@latest)

  <Field label={translate("Title")} value={edit @details.title} required/>
  <div
    class="stack subject-field"
    role="group"
    aria-label={translate("Subjects")}
    form-part={edit @details.subject_ids}
  >
    <strong>{translate("Subjects")}</strong>
    if @found.value is some(answer) {
      <SubjectPicker
        ids={@ids}
        answer={answer}
        search={edit @search}
        on.change={@details.subject_ids.set(value)}
      />
      if not @found.is_stale and answer.subjects.size < @ids.size {
        <p class="alert warning">
          {translate("One of these subjects has been deleted.")} " "
          <button
            type="button"
            class="link"
            on.click={@details.subject_ids.set(answer.subjects.map(it => it.id))}
          >
            {translate("Leave it out")}
          </button>
        </p>
      }
    }
  </div>
}
