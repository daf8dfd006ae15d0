// Every dialog that has a search, with each sort of text left in it.
import test_tabs { BrowserTab, css }
import extra/data_table { Query }
import server/scenarios { TestClient, wait }
import ./books
import ./helpers/houses { new_press }
import ./helpers/isbns { chahua, jianghu }
import ./helpers/pages { pick }
import ./helpers/requests { edit_book, subject_coded }
import ./history
import ./main { play }
import ./subjects

with scenarios, test_tabs

// `first` and `second` each find one thing to pick.
table Dialog | opening: Str               | first: Str | second: Str {
  move_books | "Move its books"           | "A13"      | "A14"
  mapping    | "Map Wuxia in Cloud Books" | "2100"     | "5100"
  new_book   | "Add book"                 | "A13"      | "A14"
  lookup     | "Save as a book"           | "A13"      | "A14"
  edit_book  | "Edit book"                | "A13"      | "A14"
}

const search = css("dialog [role=combobox]")

// Returns the dialog with one thing picked, so that only its search could stop it.
fn ready_to_save(chief: TestClient, dialog: Dialog) -> BrowserTab {
  wuxia = subject_coded(chief, "A12")
  tab = chief.open_tab(match dialog {
    :move_books | :mapping => "/subjects?open={wuxia}"
    :new_book => "/books"
    :lookup => "/?subjects={wuxia}"
    :edit_book => "/books/{jianghu}"
  })

  tab.click(dialog.opening)
  if dialog is :new_book | :lookup {
    tab.type("ISBN", chahua)
    tab.type("Title", "茶话")
  }

  pick(tab, search, dialog.first)
  tab
}

// A changed mapping is in the history.
fn all_saved(client: TestClient) -> (Text, Text) {
  (
    client.post_call(Server.books.page(Query {})).body,
    client.post_call(Server.history.newest(none)).body,
  )
}

// The suggestions may cover the button, so this uses the keyboard.
fn submit(tab: BrowserTab) { tab.press_in(css("dialog footer .primary"), "enter") }

test "a dialog saves exactly when its search shows nothing but spaces" {
  set_time_limit(5m)
  play(() => {
    (ann, dialog) = (new_press().ann, each(Dialog.all))
    (tab, before) = (ready_to_save(ann, dialog), all_saved(ann))
    picked = tab.texts(css("dialog :is(.ranked, .alert[role=status])"))
    for typed in [dialog.second, dialog.first, " 历史 ", "zzz"] {
      tab.type(search, typed)
      submit(tab)
      expect all_saved(ann) == before
      expect tab.is_visible("Pick one of the suggestions, or clear the search.")
      expect tab.value(search) == typed
      expect tab.texts(css("dialog :is(.ranked, .alert[role=status])")) == picked
    }

    tab.type(search, each("", " \u{3000}"))
    submit(tab)
    expect all_saved(ann) != before and tab.count(css("dialog")) == 0
  })
}

test "a dialog doesn't save if Enter was pressed before the suggestions came" {
  set_time_limit(2m)
  play(() => {
    (ann, dialog) = (new_press().ann, each(Dialog.all))
    (tab, before) = (ready_to_save(ann, dialog), all_saved(ann))
    tab.set_network(:offline)
    tab.type(search, dialog.second)
    tab.press("enter")
    tab.set_network(:ok)
    submit(tab)
    wait(30s)
    expect all_saved(ann) == before and tab.value(search) == dialog.second
  })
}

test "a chief who has typed a subject and picked none is told why nothing moves" {
  play(() => {
    ann = new_press().ann
    tab = ann.open_tab("/subjects?open={subject_coded(ann, "A12")}")
    tab.click("Move its books")
    tab.type(search, "A14")
    expect tab.is_enabled("Move")
    submit(tab)
    expect tab.is_visible("Pick one of the suggestions, or clear the search.")
  })
}

test "a subject's form doesn't save while it shows a search for a broader one" {
  set_time_limit(2m)
  play(() => {
    ann = new_press().ann
    before = ann.send(Server.subjects.outline())
    tab = ann.open_tab("/subjects?open={subject_coded(ann, "A12")}")
    tab.click(each("Add narrower", "Edit subject"))
    tab.type("Code", "Z")
    tab.type("Name", "别的")
    tab.type(search, each("B2", "zzz"))
    submit(tab)
    expect ann.send(Server.subjects.outline()) == before
    expect tab.is_visible("Choose one of the options.")
  })
}

test "a search can still be cleared if someone else gives the book all the subjects it can have" {
  play(() => {
    ann = new_press().ann
    tab = ann.open_tab("/books/{jianghu}")
    tab.click("Edit book")
    tab.type(search, "F2")
    codes = ann.send(Server.subjects.outline())[..20].map(it => it.label.code).join(" ")
    edit_book(ann, jianghu, "江湖", codes)
    wait(15s)
    expect tab.count(css("dialog .ranked .named")) == 20 and tab.value(search) == "F2"
    tab.type(search, "")
    expect tab.is_visible("That's as many subjects as one book can have.")
  })
}
