import calls { Edit }
import test_tabs { BrowserTab, css }
import extra/data_table { Query }
import server/scenarios { TestClient, anonymous, becomes_true, kill, start, wait }
import ../share/labels { Label }
import ./books
import ./helpers/houses { Press, chief_with_sample, new_press }
import ./helpers/isbns { chahua, jianghu, weilai }
import ./helpers/pages { history_lines, pick }
import ./helpers/requests {
  add_book, category_coded, delete_book, editing, heading_of, own_ids, race, send_due, standings,
  store_coded, subject_coded,
}
import ./history
import ./main { play }
import ./statuses
import ./subjects

with scenarios, test_tabs

// The books that each test starts with.
const first_shelf: List<Text> = ["星海 A111 D1", "江湖 A12", "远行 F2", "茶话 B1 A12 E1"]

const moved_two: Text = "Chief cataloger moved 2 books from Wuxia (A12) to Historical fiction (A13)"

fn press_with_four_books() -> Press {
  press = new_press()
  add_book(press.bo, chahua, "茶话", "B1 A12 E1")
  press
}

// Returns each book's title and its subjects' codes.
fn shelf(client: TestClient) -> List<Text> {
  client.send(Server.books.page(Query {})).rows
    .map(row => "{row.title} {row.subjects.map(it => it.code).join(" ")}")
}

fn book_count(client: TestClient, code: Str) -> Int {
  client.send(Server.subjects.one(subject_coded(client, code)))?.book_count
    else panic("there's no such subject")
}

// The call that the dialog would send, if it were opened now.
fn moving_books(client: TestClient, from: Str, to: Str) -> calls.ExportCall<()> {
  seen = Seen.of(book_count(client, from))
  Server.book_moves.move(subject_coded(client, from), subject_coded(client, to), seen)
}

fn move_books(client: TestClient, from: Str, to: Str) {
  client.send(moving_books(client, from, to))
}

fn deleting(client: TestClient, code: Str) -> calls.ExportCall<()> {
  Server.subjects.delete(Seen.of(heading_of(client, subject_coded(client, code))))
}

fn due_in(client: TestClient, store_id: Str) -> Int? {
  client.send(Server.statuses.due_counts()).first_where(it => it.store_id == store_id)?.count
}

test "a move outlasts a restart, and leaves the old subject to be deleted" {
  play(() => {
    ann = press_with_four_books().ann
    earlier = history_lines(ann)
    move_books(ann, "A12", "A13")
    if each(false, true) {
      kill()
      start([])
    }

    expect shelf(ann) == ["星海 A111 D1", "江湖 A13", "远行 F2", "茶话 B1 A13 E1"]
    expect history_lines(ann) == [moved_two, "Show the books"] + earlier

    ink = store_coded(ann, "INK")
    expect own_ids(ann, ink, subject_coded(ann, "A12")) == [category_coded(ann, ink, "WUXIA")]
    ann.send(deleting(ann, "A12"))
  })
}

test "a moved book has only changed for a store if its codes have" {
  play(() => {
    Press { ann, cb, .. } = press_with_four_books()
    tcb = store_coded(ann, "TCB")
    for store_id in [copy cb, copy tcb] { send_due(ann, store_id) }
    move_books(ann, "A12", "A14")
    expect standings(ann, cb) == [
      "星海 up_to_date: 1110 1100 4100 > 1110 1100 4100",
      "江湖 changed: 1120 > 1130",
      "远行 no_category:  > ",
      "茶话 changed: 2100 1120 5100 > 2100 1130 5100",
    ]
    expect standings(ann, tcb).count(line => line.contains("up_to_date")) == 4
    move_books(ann, "A14", "A12")
    expect due_in(ann, cb) == 0
  })
}

test "books move to a broader or a narrower subject, without those of the narrower ones" {
  play(() => {
    Press { ann, bo, .. } = press_with_four_books()
    add_book(bo, weilai, "未来", "A11")
    expect book_count(ann, "A11") == 1
    move_books(ann, "A11", "A1")
    expect shelf(ann) == first_shelf + ["未来 A1"]
    move_books(ann, "A1", "A112")
    expect shelf(ann) == first_shelf + ["未来 A112"]
  })
}

test "a book that had no category is due once a move gives it one" {
  play(() => {
    Press { ann, gb, .. } = press_with_four_books()
    expect due_in(ann, gb) == 3 and standings(ann, gb)[2] == "远行 no_category:  > "
    move_books(ann, "F2", "F11")
    expect due_in(ann, gb) == 4 and standings(ann, gb)[2] == "远行 not_sent:  > 01.10"
  })
}

test "a book that has both subjects keeps the earlier of their places" {
  play(() => {
    Press { ann, bo, .. } = press_with_four_books()
    add_book(bo, weilai, "未来", "A12 D2 A13 C1")
    add_book(bo, "9787000000063", "长安", "A13 D2 A12 C1")
    move_books(ann, "A12", "A13")
    expect shelf(ann)[4..] == ["未来 A13 D2 C1", "长安 A13 D2 C1"]
    expect history_lines(ann)[0].contains("moved 4 books") and book_count(ann, "A13") == 4
  })
}

test "a move that's refused changes no book, and isn't in the history" {
  play(() => {
    Press { ann, wei, bo, .. } = press_with_four_books()
    (from_deleted, to_deleted) = (moving_books(ann, "E2", "A13"), moving_books(ann, "A12", "E2"))
    ann.send(deleting(ann, "E2"))
    earlier = history_lines(ann)
    for client in [wei, bo] {
      expect move_books(client, "A12", "A13") fails e and e.kind is :forbidden
    }

    expect anonymous().send(moving_books(ann, "A12", "A13")) fails e and e.kind is :signed_out
    expect move_books(ann, "A12", "A12") fails e and e.message == "Choose a different subject."
    expect move_books(ann, "A14", "A13") fails e and e.message == "No book has this subject."
    for call in [from_deleted, to_deleted] {
      expect ann.send(call) fails e and e.message == "That subject has been deleted."
    }

    expect shelf(ann) == first_shelf and history_lines(ann) == earlier
  })
}

test "a move is refused if it would take more books than the chief was told" {
  play(() => {
    Press { ann, bo, .. } = press_with_four_books()
    call = moving_books(ann, "A12", "A13")
    add_book(bo, weilai, "未来", "A12")
    expect ann.send(call) fails e and e.code == "changed_elsewhere"
    expect shelf(ann) == first_shelf + ["未来 A12"]
  })
}

test "of a move and an edit of one of its books at once, only one is saved" {
  play(() => {
    Press { ann, bo, .. } = press_with_four_books()
    winner = race((ann, moving_books(ann, "A12", "A13")), (bo, editing(bo, jianghu, "武林", "D2")))
    expect shelf(bo)
      == if winner == 0 {
        ["星海 A111 D1", "江湖 A13", "远行 F2", "茶话 B1 A13 E1"]
      } else {
        ["星海 A111 D1", "武林 D2", "远行 F2", "茶话 B1 A12 E1"]
      }
  })
}

test "a subject isn't deleted just as books are moved to it" {
  play(() => {
    ann = press_with_four_books().ann
    winner = race((ann, moving_books(ann, "A12", "A13")), (ann, deleting(ann, "A13")))
    expect book_count(ann, "A12") == if winner == 0 { 0 } else { 2 }
  })
}

// ## Through the page

// This finds the dialog's search in either language.
const search = css(".move-books [role=combobox]")

fn open_subject(client: TestClient, code: Str) -> BrowserTab {
  client.open_tab("/subjects?open={subject_coded(client, code)}")
}

// Opens the dialog for A12, and chooses A13.
fn about_to_move(chief: TestClient) -> BrowserTab {
  tab = open_subject(chief, "A12")
  tab.click("Move its books")
  expect tab.is_disabled("Move")
  pick(tab, search, "A13")
  expect tab.is_visible("2 books will move from Wuxia (A12) to Historical fiction (A13).")
  tab
}

test "a chief is told how many books will move, and they move once if the reply is lost" {
  play(() => {
    ann = press_with_four_books().ann
    tab = about_to_move(ann)
    expect shelf(ann) == first_shelf
    tab.set_network(each(:ok, :lost_reply(1)))
    tab.click("Move")
    expect becomes_true(1m, () => tab.is_visible("The books were moved."))
    expect shelf(ann) == ["星海 A111 D1", "江湖 A13", "远行 F2", "茶话 B1 A13 E1"]
    expect history_lines(ann).count(line => line == moved_two) == 1
    expect tab.is_visible("No book has this subject.") and not tab.is_visible("Move its books")
  })
}

test "only a chief is offered the move, and only if a book has the subject" {
  play(() => {
    Press { ann, wei, bo, .. } = press_with_four_books()
    for client in [wei, bo] {
      tab = open_subject(client, "A12")
      expect tab.is_visible("2 books have this subject.") and not tab.is_visible("Move its books")
    }

    tab = open_subject(ann, "A14")
    expect tab.is_visible("No book has this subject.") and not tab.is_visible("Move its books")
  })
}

test "if the chosen subject is deleted before the chief confirms, they can choose another" {
  play(() => {
    ann = press_with_four_books().ann
    tab = about_to_move(ann)
    ann.send(deleting(ann, "A13"))
    wait(each(0s, 15s))
    tab.click("Move")
    expect tab.is_visible("That subject has been deleted.") and shelf(ann) == first_shelf
    pick(tab, search, "A14")
    tab.click("Move")
    expect book_count(ann, "A14") == 2
  })
}

test "if the number of books changes before the chief confirms, they have to press again" {
  play(() => {
    Press { ann, bo, .. } = press_with_four_books()
    tab = about_to_move(ann)
    add_book(bo, weilai, "未来", "A12")
    expect becomes_true(15s, () => {
      tab.is_visible("3 books will move from Wuxia (A12) to Historical fiction (A13).")
    })

    tab.click("Move")
    expect book_count(ann, "A13") == 0
    tab.click("Move")
    expect book_count(ann, "A13") == 3
  })
}

test "books don't move to an earlier pick while the search shows another subject" {
  play(() => {
    ann = press_with_four_books().ann
    (language, opening, moving, complaint, promise) = each(
      (
        "en",
        "Move its books",
        "Move",
        "Pick one of the suggestions, or clear the search.",
        "2 books will move from Wuxia (A12) to Mystery (A14).",
      ),
      (
        "zh",
        "转移其图书",
        "转移",
        "请从建议中选择一项，或清空搜索框。",
        "2 本图书将从“武侠小说 (A12)”转移到“悬疑推理 (A14)”。",
      ),
    )

    add_book(ann, weilai, "未来", "A13")
    earlier = ann.send(Server.history.newest(none))
    tab = ann.open_tab("/subjects?lang={language}&open={subject_coded(ann, "A12")}")
    tab.click(opening)
    pick(tab, search, "A13")
    tab.type(search, "A14")
    tab.click(moving)
    expect shelf(ann) == first_shelf + ["未来 A13"] and tab.is_visible(complaint)
    expect ann.send(Server.history.newest(none)) == earlier

    pick(tab, search, "A14")
    expect tab.is_visible(promise)
    tab.click(moving)
    expect shelf(ann) == ["星海 A111 D1", "江湖 A14", "远行 F2", "茶话 B1 A14 E1", "未来 A13"]
  })
}

test "a move is all in Chinese too" {
  play(() => {
    ann = press_with_four_books().ann
    tab = ann.open_tab("/subjects?lang=zh&open={subject_coded(ann, "A12")}")
    expect tab.is_visible("有 2 本图书使用此主题。")
    tab.click("转移其图书")
    pick(tab, search, "历史小说")
    expect tab.is_visible("2 本图书将从“武侠小说 (A12)”转移到“历史小说 (A13)”。")
    tab.click("转移")
    expect tab.is_visible("图书已转移。") and tab.is_visible("没有图书使用此主题。")
    tab.visit("/history?lang=zh")
    tab.click("查看这些图书")
    expect tab.texts(css(".history .named > *"))
      == ["Chief cataloger 将 2 本图书从“武侠小说 (A12)”转移到“历史小说 (A13)”"]
    expect tab.texts(css("th")) == ["书名", "ISBN", "转移前", "转移后"]
  })
}

test "the history keeps each moved book as it was, whatever is deleted later" {
  play(() => {
    Press { ann, bo, .. } = press_with_four_books()
    move_books(ann, "A12", "A13")
    delete_book(ann, jianghu)
    ann.send(deleting(ann, "A12"))
    kill()
    start([])

    tab = bo.open_tab("/history")
    tab.click("Show the books")
    expect tab.texts(css(".history .named > *")) == [moved_two]
    expect tab.texts(css("tbody td")) == [
      "江湖",
      jianghu,
      "Wuxia (A12)",
      "Historical fiction (A13)",
      "茶话",
      chahua,
      "Chinese history (B1) · Wuxia (A12) · Calligraphy (E1)",
      "Chinese history (B1) · Historical fiction (A13) · Calligraphy (E1)",
    ]
    tab.type("Search", "00004-9")
    wait(2s)
    expect tab.texts(css(".book-title")) == ["茶话"]
  })
}

test "a move's entry keeps its subjects' labels, though the book shows a new one" {
  play(() => {
    ann = chief_with_sample()
    add_book(ann, jianghu, "江湖", "A12")
    move_books(ann, "A12", "A13")
    id = subject_coded(ann, "A13")
    label = Label { code: "Z9", name: "别的", english: "Other" }
    wanted = subjects.Details { label, parent_id: subject_coded(ann, "B") }
    _ = ann.send(Server.subjects.update(id, Edit.of(heading_of(ann, id).details, wanted)))

    tab = ann.open_tab("/books")
    expect tab.texts(css("tbody td")) == ["江湖", jianghu, "Other (Z9)"]
    expect history_lines(ann)[..2] == [
      "Chief cataloger moved Other (Z9) beneath History (B)",
      "Chief cataloger moved 1 book from Wuxia (A12) to Historical fiction (A13)",
    ]
    tab.click("History")
    tab.click("Show the books")
    expect tab.texts(css("tbody td"))
      == ["江湖", jianghu, "Wuxia (A12)", "Historical fiction (A13)"]
  })
}
