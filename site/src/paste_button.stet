// A button that opens a dialog for rows copied out of a spreadsheet.
import icons { Icon }
import messages { translate }
import widgets/toasts
import ../../src/pasting { Difference }
import ./forms { FormDialog, SaveOrCancel }
import ./paste_differences { PasteDifferences }
import ./words { say }

pub type Destination = subjects | categories(store_id: Text) | books

pub view PasteButton(into: Destination) {
  var is_open = false
  var differences: List<Difference> = []

  fn add(rows: Text) {
    tally = match into {
      :subjects => await Server.pasting.add_subjects(rows)
      :categories(store_id) => await Server.pasting.add_categories(store_id, rows)
      :books => await Server.pasting.add_books(rows)
    }

    toasts.show(say(:pasted(tally.added, tally.skipped)), kind: :success)
    @is_open = false
    @differences = tally.differences
  }

  <button on.click={@is_open = true}>
    <Icon name={icons.clipboard_paste}/>{translate("Paste a list")}
  </button>
  if @is_open {
    <FormDialog title={translate("Paste from a spreadsheet")} on.close={@is_open = false}>
      <form on.submit={await add(form)}>
        <p>{instructions(into)}</p>
        <textarea
          name="rows"
          class="pasted"
          aria-label={translate("Rows")}
          placeholder={example(into)}
          required
          autofocus
        ></textarea>
        <p class="muted">
          if into is :books {
            {translate("Leave out the header row. A row whose ISBN is already here is skipped.")}
          } else {
            {translate("Leave out the header row. A row whose code is already here is skipped.")}
          }
        </p>
        <SaveOrCancel on.cancel={@is_open = false}/>
      </form>
    </FormDialog>
  }
  if not @differences.is_empty() {
    <PasteDifferences
      differences={@differences}
      code_title={if into is :books { "ISBN" } else { translate("Code") }}
      on.close={@differences = []}
    />
  }
}

fn instructions(into: Destination) -> Text {
  match into {
    :subjects => translate(
      "Copy four columns: code, name, English name, and the broader subject's code. The last two may be empty."
    )
    :categories(_) =>
      translate("Copy three columns: code, name and English name. The last may be empty.")
    :books => translate(
      "Copy the ISBN, the title, and then a column for each subject's code, with the most important first."
    )
  }
}

table example(into: Destination) -> Str {
  :subjects      => "A\t艺术\tArt\nA1\t书法\tCalligraphy\tA"
  :categories(_) => "1010\t科幻小说\tScience fiction"
  :books         => "9787000000018\t星海\tA111\tD1"
}
