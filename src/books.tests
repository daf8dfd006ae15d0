import test_tabs { BrowserTab, css }
import server/scenarios { becomes_true, wait }
import ./helpers/houses { Press, chief_with_sample, new_press }
import ./helpers/isbns { chahua, jianghu, xinghai, yuanxing }
import ./helpers/pages { card, history_lines, pick, subject_search }
import ./helpers/requests {
  add_book, delete_book, details_of, edit_book, editing, heading_of, race, saved_book,
  subject_coded,
}
import ./main { play }
import ./pasting
import ./subjects

with scenarios, test_tabs

test "a new book needs a right ISBN of its own, and a subject" {
  play(() => {
    bo = new_press().bo
    for (isbn, codes, complaint) in [
      ("978-7-000-00001-8", "F11", "Another book has that ISBN."),
      ("９７８－７－０００－００００１－８", "F11", "Another book has that ISBN."),
      ("9787000000019", "F11", "That ISBN's check digit is wrong. Look for a slip."),
      ("9777000000019", "F11", "Enter 13 digits that start with 978 or 979."),
      ("978-7-000-00004-9", "", "Choose at least one subject."),
    ] {
      expect add_book(bo, isbn, "茶话", codes) fails e and e.message == complaint
    }

    expect add_book(bo, "978-7-000-00004-9", "　茶话 ", "F11") == chahua
    expect saved_book(bo, chahua).details == details_of(bo, "茶话", "F11")
  })
}

test "a title is one line of up to 200 characters" {
  expect Title.of("书".repeat(200)) is not none
  expect Title.of(each("", "\u{3000}", "书".repeat(201), "星\n海", "星\t海")) is none
}

test "a book has at most 20 subjects that exist, in order, not counting repeats" {
  play(() => {
    bo = new_press().bo
    ids = bo.send(Server.subjects.outline()).map(it => it.id).reversed()
    expect bo.send(Server.books.add(chahua, Details {
      title: "茶话",
      subject_ids: ids[..21],
    })) fails e and e.message == "That's too many subjects for one book."

    expect bo.send(Server.books.add(chahua, Details {
      title: "茶话",
      subject_ids: ["gone"],
    })) fails e and e.message == "That subject has been deleted."

    _ = bo.send(Server.books.add(chahua, Details {
      title: "茶话",
      subject_ids: ids[..20] + ids[..3],
    }))

    expect saved_book(bo, chahua).details.subject_ids == ids[..20]
  })
}

test "a subject can't be deleted until no book has it" {
  play(() => {
    Press { ann, bo, .. } = new_press()
    deleting = Server.subjects.delete(Seen.of(heading_of(ann, subject_coded(ann, "A12"))))
    expect ann.send(deleting) fails e
      and e.message == "1 book has this subject, so it can't be deleted."
    add_book(bo, chahua, "茶话", "F11 A12")
    expect ann.send(deleting) fails e
      and e.message == "2 books have this subject, so it can't be deleted."

    delete_book(ann, chahua)
    edit_book(bo, jianghu, "江湖", "A13")
    expect history_lines(ann)[..4] == [
      "bo changed the subjects of 江湖 (9787000000025) to Historical fiction (A13)",
      "Before: Wuxia (A12)",
      "Chief cataloger deleted the book 茶话 (9787000000049)",
      "Before: Tea culture (F11) · Wuxia (A12)",
    ]
    ann.send(deleting)
  })
}

test "the history has a new order of subjects, and not a new title" {
  play(() => {
    bo = new_press().bo
    earlier = history_lines(bo)
    edit_book(bo, xinghai, "星河", "A111 D1 A111")
    expect history_lines(bo) == earlier and saved_book(bo, xinghai).details.title == "星河"
    edit_book(bo, xinghai, "星空", "D1 A111")
    expect history_lines(bo)[0]
      == "bo changed the subjects of 星空 (9787000000018) to Astronomy (D1) · Hard science fiction (A111)"
  })
}

test "only a chief deletes a book, and only as they saw it" {
  play(() => {
    Press { ann, wei, bo, .. } = new_press()
    for client in [wei, copy bo] {
      expect delete_book(client, xinghai) fails e and e.kind is :forbidden
    }

    deleting = Server.books.delete(Seen.of(saved_book(ann, xinghai)))
    edit_book(bo, xinghai, "星海", "D1")
    expect ann.send(deleting) fails e and e.code == "changed_elsewhere"
    delete_book(ann, xinghai)
    expect saved_book(bo, xinghai) fails e and e.kind is :not_found

    add_book(bo, xinghai, "星海", "A111 D1")
    expect ann.send(deleting) fails e and e.code == "changed_elsewhere"
  })
}

test "of two edits of a book at once, only one is saved" {
  play(() => {
    Press { wei, bo, .. } = new_press()
    winner =
      race((wei, editing(wei, jianghu, "江湖", "A13")), (bo, editing(bo, jianghu, "武林", "A12")))
    expect saved_book(bo, jianghu).details
      == if winner == 0 { details_of(bo, "江湖", "A13") } else { details_of(bo, "武林", "A12") }
  })
}

test "a subject isn't deleted just as a book is given it" {
  play(() => {
    Press { ann, bo, .. } = new_press()
    deleting = Server.subjects.delete(Seen.of(heading_of(ann, subject_coded(ann, "A13"))))
    _ = race((ann, deleting), (bo, editing(bo, jianghu, "江湖", "A13")))
  })
}

test "a search finds part of an ISBN, however it's typed, or all of some words in a title" {
  finds =
    each("", " ", "978-7-000-00004-9", "０００４ ９", "茶", "TEA 茶话", "ｔｅａ\u{200b}", "1984")
  expect Search(finds).finds(chahua, "茶话 Tea in 1984")
  expect not Search(each("-", "9787000000018", "茶 coffee")).finds(chahua, "茶话 Tea in 1984")
}

// ## Through the page

// Escape closes the suggestions, which would cover the form's buttons.
fn clear_search(tab: BrowserTab) {
  tab.type(subject_search, "")
  tab.press("escape")
}

test "a colleague adds a book, and finds it by its ISBN or its title" {
  play(() => {
    tab = new_press().bo.open_tab("/books")
    expect tab.texts(css("tbody td"))[..3]
      == ["星海", xinghai, "Hard science fiction (A111) · Astronomy (D1)"]
    tab.click("Add book")
    tab.type("ISBN", "978-7-000-00001-8")
    tab.type("Title", "茶话")
    tab.click("Save")
    expect tab.is_visible("Another book has that ISBN.")
    tab.type("ISBN", "978-7-000-00004-9")
    tab.click("Save")
    expect tab.is_visible("Choose at least one subject.")
    for typed in ["F11", "no such subject"] { pick(tab, subject_search, typed) }
    clear_search(tab)
    tab.click("Save")
    expect tab.address() == "/books/{chahua}" and tab.texts(css("h1")) == ["茶话"]
    expect card(tab, "Cloud Books", ".status, strong, .fit") == ["Not sent", "Cooking", "Borrowed"]
    expect card(tab, "Inkwell Reader", ".status") == ["No category"]
    expect not tab.is_visible("Delete book")

    tab.click("Books")
    expect tab.texts(css(".book-title")) == ["星海", "江湖", "远行", "茶话"]
    for (typed, title) in [("978-7-000-00004-9", "茶话"), ("湖", "江湖")] {
      tab.type("Search", typed)
      wait(2s)
      expect tab.texts(css(".book-title")) == [title]
    }
  })
}

test "a book isn't added without a subject that's typed but not picked" {
  play(() => {
    ann = chief_with_sample()
    tab = ann.open_tab("/books")
    tab.click("Add book")
    tab.type("ISBN", xinghai)
    tab.type("Title", "星海")
    pick(tab, subject_search, "A12")
    for typed in ["D1", "zzz"] {
      tab.type(subject_search, typed)
      tab.click("Save")
      expect saved_book(ann, xinghai) fails e and e.kind is :not_found
      expect tab.is_visible("Pick one of the suggestions, or clear the search.")
    }

    clear_search(tab)
    tab.click("Save")
    expect saved_book(ann, xinghai).details == details_of(ann, "星海", "A12")
  })
}

test "a title that can't be seen is refused, in a form or a paste" {
  play(() => {
    ann = chief_with_sample()
    tab = ann.open_tab("/books")
    tab.click("Add book")
    tab.type("ISBN", xinghai)
    tab.type("Title", "\u{200b}")
    pick(tab, subject_search, "A12")
    tab.click("Save")
    expect saved_book(ann, xinghai) fails e and e.kind is :not_found
    expect tab.is_visible("Enter a one-line title of up to 200 characters.")
    expect tab.is_focused("Title")

    tab.type("Title", "星\u{200b}海")
    tab.click("Save")
    expect saved_book(ann, xinghai).details.title == "星\u{200b}海"

    rows: Text = "{jianghu}\t江湖\tA12\n{yuanxing}\t\u{3164} \tA13"
    expect ann.send(Server.pasting.add_books(rows)) fails e
      and e.message == "Row 2 needs a title of up to 200 characters."
    expect saved_book(ann, jianghu) fails e and e.kind is :not_found
  })
}

test "a lookup is saved as a book, without a subject that's deleted meanwhile" {
  play(() => {
    Press { ann, bo, .. } = new_press()
    tab = bo.open_tab("/")
    for typed in ["F11", "B21", "E1"] { pick(tab, subject_search, typed) }
    tab.click("Save as a book")
    tab.type("ISBN", chahua)
    tab.type("Title", "茶话")
    tab.click("Save")
    expect saved_book(bo, chahua).details == details_of(bo, "茶话", "F11 B21 E1")

    tab.click("Edit book")
    pick(tab, subject_search, "E2")
    ann.send(Server.subjects.delete(Seen.of(heading_of(ann, subject_coded(ann, "E2")))))
    expect becomes_true(15s, () => tab.is_visible("Leave it out"))
    tab.click("Leave it out")
    tab.click("Remove The Silk Road")
    tab.click("Save")
    expect tab.texts(css(".side-pane strong")) == ["Tea culture", "Calligraphy"]
  })
}

test "an editor shows someone else's change before it can be overwritten" {
  play(() => {
    Press { wei, bo, .. } = new_press()
    tab = bo.open_tab("/books/{jianghu}")
    tab.click("Edit book")
    pick(tab, subject_search, "B1")
    edit_book(wei, jianghu, "武林", "A13")
    expect becomes_true(15s, () => {
      tab.is_visible("Someone has just changed this book's subjects to Historical fiction (A13).")
    })

    tab.click("Save")
    expect saved_book(bo, jianghu).details == details_of(bo, "武林", "A13")
    tab.click("Keep mine")
    tab.click("Save")
    expect saved_book(bo, jianghu).details == details_of(bo, "武林", "A12 B1")
  })
}

test "a chief deletes a book from its page" {
  play(() => {
    tab = new_press().ann.open_tab("/books/{xinghai}")
    tab.click("Delete book")
    tab.click("Delete")
    expect tab.address() == "/books" and tab.texts(css(".book-title")) == ["江湖", "远行"]
  })
}

test "a subject says how many books have it, leaving out those with a narrower one" {
  play(() => {
    bo = new_press().bo
    add_book(bo, chahua, "茶话", "F11 A12")
    for (code, count) in [
      ("A12", "2 books have this subject."),
      ("A111", "1 book has this subject."),
      ("A11", "No book has this subject."),
    ] {
      tab = bo.open_tab("/subjects?open={subject_coded(bo, code)}")
      expect tab.texts(css(".book-count")) == [count]
    }
  })
}
