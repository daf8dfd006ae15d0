// The dialog in which a chief moves one subject's books to another.
import calls
import messages { translate }
import widgets/toasts
import ../../src/book_moves
import ../../src/lookup { BookSubject }
import ../../src/subjects { SubjectPage }
import ./book_subjects { SubjectSearch }
import ./forms { FormDialog, check_picked, is_unpicked }
import ./names { name_and_code }
import ./words { say }

pub view MoveBooksDialog(subject: SubjectPage, on.close) {
  live from = name_and_code(subject.heading.details.label)
  live decision = calls.deciding_on(subject.book_count)
  var chosen: BookSubject? = none
  var search = ""

  fn move() {
    check_picked(@search)
    to_id = @chosen?.id else return
    await Server.book_moves.move(subject.heading.id, to_id, @decision.seen)
    toasts.show(translate("The books were moved."), kind: :success)
    on.close()
  }

  <FormDialog title={translate("Move its books")} on.close={on.close()}>
    <form class="move-books" on.submit={await move()}>
      <p>{say(:choose_replacement(@from))}</p>
      <SubjectSearch
        picked_ids={[subject.heading.id]}
        typed={edit @search}
        on.pick={@chosen = value}
      />
      if @chosen is some(to) {
        <p class="alert" role="status">
          {say(:will_move(subject.book_count, @from, name_and_code(to.label)))}
        </p>
      }
      <small class="muted">
        {translate(
          "Their other subjects stay. A book that only has a narrower subject isn't moved."
        )}
      </small>
      <footer>
        <button type="button" on.click={on.close()}>{translate("Cancel")}</button>
        <button class="primary" disabled={@chosen is none and not is_unpicked(@search)}>
          {translate("Move")}
        </button>
      </footer>
    </form>
  </FormDialog>
}
