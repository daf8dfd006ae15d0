import test_tabs { BrowserTab, css }
import unicode
import extra/data_table/clipboard_text
import server/saved_state
import server/scenarios { wait }
import ./batches
import ./books
import ./helpers/accounts { signed_in }
import ./helpers/houses { chief_with_sample, new_house, new_press }
import ./helpers/isbns { chahua, jianghu, xinghai }
import ./helpers/requests {
  add_store, details_of, heading_of, make_batch, saved_book, store_coded, subject_coded,
}
import ./helpers/rows { chief_tx, store_row, subject_row }
import ./main { play }
import ./subjects

fn read_lines(rows: Str) -> List<LabelLine> { pasted_rows.read(rows, :labels, read_label) }

test "cells are trimmed, and a blank row is left out but still counted" {
  expect read_lines(" A \t艺术　\tArt\r\n\t\r\nA1\t书法\t\tA\r\n") == [
    LabelLine {
      place: Place { number: 1, code: "A" },
      label: Label { code: "A", name: "艺术", english: "Art" },
      parent_code: "",
    },
    LabelLine {
      place: Place { number: 3, code: "A1" },
      label: Label { code: "A1", name: "书法" },
      parent_code: "A",
    },
  ]
}

test "invisible characters are removed from both codes, and kept in the names" {
  label = Label { code: "A1", name: "书\u{200b}", english: "Ink\u{ad}work" }
  expect read_lines("\u{200b}\nA\u{ad}1\t书\u{200b}\tInk\u{ad}work\t\u{2060} A")
    == [LabelLine { place: Place { number: 2, code: "A1" }, label, parent_code: "A" }]
  expect read_lines("A\t艺术\t\t\u{200b}")[0].parent_code == ""
  expect read_lines("A\t艺术\nA\u{200b}\t艺术") fails e and e.message.starts_with("Row 2 repeats")
}

test "a cell that runs over several lines is refused, and not saved as one name" {
  rows = each(
    "1\tArt\n2\t\"Vinyl\n3\tPoetry\n4\tRecords, 12\"",
    "1\tArt\n2\t\"科幻\n小说\"",
    "1\tArt\n2\tPoetry\r3\tPlays",
  )
  expect read_lines(rows) fails e and e.message.starts_with("Row 2 has a cell with a line break")
}

type Piece = Int where 0 <= it <= 4
const pieces: [Str] = ["\"", "书", "\t", " ", "\r"]

test "a paste that's accepted has every row, whatever is in its cells" (ends: [List<Piece>; 4]) {
  rows = List.filled_by(4, at => "{at}\t书\t{ends[at].map(piece => pieces[piece]).join("")}")
  lines = read_lines(rows.join("\n")) catch _ { return }
  expect lines.map(line => line.label.code).join(" ") == "0 1 2 3"
  expect lines.all(line => line.label.is_one_line())
}

test "any text is read or refused, and never panics" (rows: Text) {
  _ = read_lines(rows) catch e { expect e.kind is :invalid }
}

test "a bad row is named and stops the paste, and saved codes are skipped"
    with scenarios, test_tabs {
  play(() => {
    chief = new_house().chief
    tab = chief.open_tab("/subjects")
    tab.click("Paste a list")
    for (rows, complaint) in [
      ("P\tPoetry\nP1", "Row 2 needs a code"),
      ("P\tPoetry\np\tPlays", "Row 2 repeats the code"),
      ("P\tPoetry\nP1\tOdes\t\tP1", "Row 2's broader subject isn't in the tree"),
    ] {
      tab.type("Rows", rows)
      tab.click("Save")
      expect tab.has_text(css("dialog"), complaint)
      expect chief.send(Server.subjects.outline()).size == 2
    }

    tab.type("Rows", "F\tRenamed\nF2\tMystery\t\tF\nF21\tSpies\t\tf2")
    tab.click("Save")
    expect tab.is_visible("Added 2. Skipped 1 that was already there.")
    outline = chief.send(Server.subjects.outline()).map(node => "{node.label.name}:{node.depth}")
    expect outline.join(" ") == "Fiction:0 Wuxia:1 Mystery:1 Spies:2"
  })
}

test "a specialist pastes categories into their own store, and no other" with scenarios, test_tabs {
  play(() => {
    house = new_house()
    tab = house.wei.open_tab("/stores/{house.jd}?tab=categories")
    tab.click("Paste a list")
    tab.type("Rows", "1\tRenamed\n3\t诗歌")
    tab.click("Save")
    tab.click("Close")
    expect tab.texts(css("tbody td:first-child")) == ["Novels", "Legends", "诗歌"]

    trespass = each(
      Server.pasting.add_categories(house.dangdang, "3\t诗歌"),
      Server.pasting.add_subjects("3\t诗歌"),
    )
    expect house.wei.send(trespass) fails e and e.kind is :forbidden
  })
}

// ## Skipped rows that differ

fn paste(tab: BrowserTab, rows: Str) {
  tab.click("Paste a list")
  tab.type("Rows", rows)
  tab.click("Save")
}

fn listed(tab: BrowserTab) -> List<Text> { tab.texts(css("dialog tbody td")) }

test "a store's rename is listed until it's dismissed, and isn't saved" with scenarios, test_tabs {
  play(() => {
    chief = signed_in("chief")
    store = add_store(chief, "T")
    _ = chief.send(
      Server.pasting.add_categories(store, "1010\t科幻\tScience fiction\n1020\t武侠\tWuxia")
    )
    tab = chief.open_tab("/stores/{store}?tab=categories")
    paste(tab, "1010\t科幻小说\n1020\t武侠\n1030\t推理")
    expect tab.is_visible("Added 1. Skipped 2 that were already there.")
    expect listed(tab) == ["1", "1010", "Name", "科幻", "科幻小说"]
    expect chief.send(Server.categories.list(store))[0].label.name == "科幻"

    _ = chief.send(Server.pasting.add_categories(store, "1040\t历史"))
    wait(5m)
    expect listed(tab) == ["1", "1010", "Name", "科幻", "科幻小说"]
    tab.click("Close")
    expect tab.count(css("dialog")) == 0
  })
}

test "a subject that's pasted beneath another is listed, and isn't moved"
    with scenarios, test_tabs {
  play(() => {
    chief = signed_in("chief")
    tab = chief.open_tab("/subjects")
    paste(tab, "A\t艺术\nB\t文学\nA1\t书法\t\tA\nA2\t绘画\t\tA")
    expect tab.count(css("dialog")) == 0
    saved = chief.send(Server.subjects.outline())
    paste(tab, "A1\t书法\t\ta\nA2\t绘画\t\tB")
    expect tab.is_visible("Added 0. Skipped 2 that were already there.")
    expect listed(tab) == ["2", "A2", "Broader subject", "A", "B"]
    expect chief.send(Server.subjects.outline()) == saved
  })
}

// How a cell is pasted, compared with what's saved.
type Typing = empty | same | padded | upper_case | other
data Repeat { is_saved: Bool, is_bare: Bool, name: Typing, english: Typing, broader: Typing }

fn typed(typing: Typing, text: Str) -> Text {
  match typing {
    :empty => " "
    :same => text
    :padded => " {text}\u{3000}"
    :upper_case => text.upper_ascii()
    :other => "other"
  }
}

test "a paste lists just the cells that differ, in order, and changes no saved row" (
  repeats: [Repeat; 4],
  is_subjects: Bool,
) {
  var db = State {}, tx = saved_state.fake_tx("ann", Moment.epoch())
  var rows = "\n", expected = List<Difference>()
  for code in ["top", "other"] { db.subjects.put(code, subject_row(code)) }
  for at, repeat in repeats {
    // A bare row is saved with no English name, and at the top.
    (saved_english, saved_broader) = if repeat.is_bare { ("", "") } else { ("art", "top") }
    label = Label { code: "{9 - at}", name: "yi", english: saved_english }
    if repeat.is_saved {
      db.subjects.put(label.code, Subject { label, parent_id: db.subject_with_code(saved_broader) })
      db.categories.put(("jd", label.code), Category { label, is_retired: at == 0 })
    }

    name = typed(if repeat.name is :empty { :same } else { repeat.name }, "yi")
    (english, broader) = (typed(repeat.english, "art"), typed(repeat.broader, "top"))
    rows.add("{label.code}\t{name}\t{english}\t{broader}\n")
    cells: List<(Column, Typing, Text, Text)> = [
      (:name, repeat.name, "yi", name),
      (:english, repeat.english, saved_english, english),
      (:broader, if is_subjects { repeat.broader } else { :empty }, saved_broader, broader),
    ]

    for (column, typing, saved, pasted) in cells {
      differs = match typing {
        :empty => false
        :same | :padded => saved == ""
        :upper_case => saved == "" or column is not :broader
        :other => true
      }

      if repeat.is_saved and differs {
        expected.push(Difference {
          row: at + 2,
          code: label.code,
          column,
          saved,
          pasted: unicode.trim(pasted),
        })
      }
    }
  }

  before = copy db
  tally = if is_subjects {
    insert_subjects(edit db, edit tx, rows)
  } else {
    insert_categories(edit db, edit tx, "jd", rows)
  }

  skipped = repeats.count(it => it.is_saved)
  expect tally == Tally { added: 4 - skipped, skipped, differences: expected }
  expect db.subjects.all_old_rows(before.subjects, _ => false)
  expect db.categories.all_old_rows(before.categories, _ => false)
}

test "the list is in the page's language, and says where nothing is saved"
    with scenarios, test_tabs {
  play(() => {
    tab = new_house().chief.open_tab("/subjects?lang=zh")
    tab.click("批量粘贴")
    tab.type("表格内容", "F\tFiction\tNovels\tZ")
    tab.click("保存")
    expect listed(tab).join(" ") == "1 F 英文名称 （无） Novels 1 F 上级主题 无（顶级主题） Z"
  })
}

// ## Books

test "a bad row is named, and stops a paste of books" with scenarios {
  play(() => {
    bo = new_press().bo
    too_many = bo.send(Server.subjects.outline())[..21].map(it => it.label.code).join("\t")
    for (row, complaint) in [
      ("9787000000057\t无题\tA", "Row 3 needs an ISBN"),
      ("9.787E+12\t无题\tA", "Row 3 needs an ISBN"),
      ("9787000000056", "Row 3 needs a title"),
      ("9787000000056\t{"书".repeat(201)}\tA", "Row 3 needs a title"),
      ("9787000000056\t\"无\n题\"\tA", "Row 3 has a cell with a line break"),
      ("9787000000056\t无题\t\t", "Row 3 needs 1 to 20 subjects."),
      ("9787000000056\t无题\t{too_many}", "Row 3 needs 1 to 20 subjects."),
      ("9787000000056\t无题\tA\tZ9", "Row 3's subject Z9 isn't in the tree."),
      ("9787000000018\t星海\tZ9", "Row 3's subject Z9 isn't in the tree."),
      ("978-7-000-00004-9\t茶话\tF11", "Row 3 repeats the ISBN"),
    ] {
      expect bo.send(Server.pasting.add_books("{chahua}\t茶话\tF11\n\t\n{row}")) fails e
        and e.message.starts_with(complaint)
    }

    expect saved_book(bo, chahua) fails e and e.kind is :not_found
  })
}

test "a pasted book is cleaned, and a saved one is listed only where it differs" with scenarios {
  play(() => {
    bo = new_press().bo
    rows = [
      "9787000000018\t 星海\ta111\t\tD1\tA111",
      "9787000000025\t武林\ta13\tA12",
      "9787000000032\t远行",
      "\u{200e}９７８-7 000-00004-9\t茶话\u{3000}\t\tＦ\u{200b}11{"\tE1".repeat(25)}",
    ]

    expect bo.send(Server.pasting.add_books(rows.join("\r\n"))) == Tally {
      added: 1,
      skipped: 3,
      differences: [
        Difference { row: 2, code: "9787000000025", column: :title, saved: "江湖", pasted: "武林" },
        Difference {
          row: 2,
          code: "9787000000025",
          column: :subjects,
          saved: "A12",
          pasted: "A13, A12",
        },
      ],
    }

    expect saved_book(bo, chahua).details == details_of(bo, "茶话", "F11 E1")
    expect saved_book(bo, xinghai).details == details_of(bo, "星海", "A111 D1")
  })
}

test "any text is read as books or refused, and never panics" (rows: Text) {
  pasted: Text = "{each("", xinghai, "{xinghai}\t")}{rows}"
  _ = pasted_rows.read(pasted, :books, row => read_book(State {}, row)) catch e {
    expect e.kind is :invalid
  }
}

test "a colleague pastes books, and is shown the saved one that differs" with scenarios, test_tabs {
  play(() => {
    bo = new_press().bo
    tab = bo.open_tab("/books")
    rows = "9787000000018\t星海\tD1\tA111\n9787000000049\t茶话\tf11\t\tF11\tE1"
    paste(tab, "{rows}\n9787000000056\t无题\tZ9")
    expect tab.has_text(css("dialog"), "Row 3's subject Z9 isn't in the tree.")
    expect saved_book(bo, chahua) fails e and e.kind is :not_found

    tab.type("Rows", rows)
    tab.click("Save")
    expect tab.is_visible("Added 1. Skipped 1 that was already there.")
    expect listed(tab) == ["1", "9787000000018", "Subjects", "A111, D1", "D1, A111"]
    expect saved_book(bo, chahua).details == details_of(bo, "茶话", "F11 E1")
    expect saved_book(bo, xinghai).details == details_of(bo, "星海", "A111 D1")
  })
}

// ## Apostrophes

test "a pasted title keeps its apostrophe, and an ISBN and a code lose theirs" with scenarios {
  play(() => {
    ann = chief_with_sample()
    (cb, rows) =
      (store_coded(ann, "CB"), "9787000000056\t'97香港回归\tB1\n'9787000000063\t'007\t'B1")
    expect ann.send(Server.pasting.add_books(rows)).added == 2
    expect ann.send(Server.batches.file(cb, make_batch(ann, cb))).lines()[1..] == [
      "9787000000056,'97香港回归,1,2100,中国古代史",
      "9787000000063,'007,1,2100,中国古代史",
    ]
    expect ann.send(Server.pasting.add_books(rows))
      == Tally { added: 0, skipped: 2, differences: [] }
  })
}

test "pasted names keep their apostrophes, and a code loses its own" with scenarios {
  play(() => {
    ann = chief_with_sample()
    (cb, gb) = (store_coded(ann, "CB"), store_coded(ann, "GB"))
    _ = ann.send(Server.pasting.add_categories(cb, "9001\t'90后文学\t'90s fiction"))
    expect ann.send(Server.categories.list(cb)).last()?.label
      == Label { code: "9001", name: "'90后文学", english: "'90s fiction" }

    _ = ann.send(Server.pasting.add_subjects("A4\t'80后散文\t'80s essays\tA"))
    expect heading_of(ann, subject_coded(ann, "A4")).details == subjects.Details {
      label: Label { code: "A4", name: "'80后散文", english: "'80s essays" },
      parent_id: subject_coded(ann, "A"),
    }

    expect ann.send(Server.pasting.add_categories(gb, "'01.03\t小说"))
      == Tally { added: 0, skipped: 1, differences: [] }
  })
}

// These are what a spreadsheet might take for a formula, a number or a date.
const scraps: [Str] = [
  "'",
  "007",
  "=",
  "香港",
  ",",
  " ",
  "\"",
  "B1",
  ";",
  "-",
  "%",
  "27",
  "25",
  "TRUE",
  "\u{200b}",
]

type Scrap = Int where 0 <= it <= 14
type Scraps = List<Scrap> where it.size <= 6

fn text_of(chosen: Scraps) -> Text { chosen.map(at => scraps[at]).join("") }

fn as_cell(text: Str, is_quoted: Bool) -> Text {
  if is_quoted or text.has('"') { "\"{text.replace("\"", "\"\"")}\"" } else { text }
}

test "a paste saves a title or a name as its form would" (
  first: Scraps,
  second: Scraps,
  is_quoted: Bool,
) {
  (name, english) = (text_of(first), text_of(second))
  (name_cell, english_cell) = (as_cell(name, is_quoted), as_cell(english, is_quoted))
  var pasted = State {}, tx = chief_tx()
  pasted.subjects.put("fiction", subject_row("F"))
  pasted.stores.put("jd", store_row("JD"))
  var entered = copy pasted

  row: Text = "A\t{name_cell}\t{english_cell}"
  _ = insert_subjects(edit pasted, edit tx, row) catch _ {}
  _ = insert_categories(edit pasted, edit tx, "jd", row) catch _ {}
  _ = add_books(edit pasted, edit tx, "{xinghai}\t{name_cell}\tF") catch _ {}

  if Name.of(name) is some(valid) {
    label = Label { code: "A", name: valid, english }
    _ = entered.subjects.put("new", subjects.checked(entered, "new", subjects.Details {
      label,
    })) catch _ {}

    _ = categories.add(edit entered, edit tx, "jd", label) catch _ {}
  }

  if Title.of(name) is some(title) {
    details = books.Details { title, subject_ids: ["fiction"] }
    _ = books.add(edit entered, edit tx, xinghai, details) catch _ {}
  }

  expect tree.outline(pasted).map(it => it.label) == tree.outline(entered).map(it => it.label)
  expect pasted.categories.all().values() == entered.categories.all().values()
  expect pasted.books.get(xinghai)?.title == entered.books.get(xinghai)?.title
}

test "a code is read as a spreadsheet would show it" (code: Scraps, name: Scraps, broader: Scraps) {
  row: Text = "{text_of(code)}\t书{text_of(name)}\t\t{text_of(broader)}"
  lines = read_lines(row) catch _ { return }
  shown = copy clipboard_text.read(row)[0]
  expect lines.map(it => (Text(it.label.code), it.parent_code))
    == [(labels.clean_code(shown[0]), labels.clean_code(shown.get(3) else ""))]
}

// ## Which refusal comes first

test "a blank name is told after a later row's fault, and a blank title before" with scenarios {
  play(() => {
    ann = chief_with_sample()
    cb = store_coded(ann, "CB")
    (saved, rows) = (ann.send(Server.categories.list(cb)), "9001\t\u{200b}\n9002\t诗")
    expect ann.send(Server.pasting.add_categories(cb, "{rows}\n9002\t词")) fails e
      and e.message == "Row 3 repeats the code of a row above it."
    expect ann.send(Server.pasting.add_categories(cb, rows)) fails e
      and e.message == "Row 1 needs a code of up to 40 characters, a tab, and a name of up to 200."
    expect ann.send(Server.categories.list(cb)) == saved

    twice = "\n{jianghu}\t江湖\tA12".repeat(2)
    expect ann.send(Server.pasting.add_books("{xinghai}\t\u{200b}\tA12{twice}")) fails e
      and e.message == "Row 1 needs a title of up to 200 characters."
    expect saved_book(ann, each(xinghai, jianghu)) fails e and e.kind is :not_found
  })
}

test "a row's own fault is told before a later row's line break" {
  var db = State {}, tx = chief_tx()
  rows = "A\nB\t\"科幻\n小说\""
  expect insert_subjects(edit db, edit tx, rows) fails e and e.message.starts_with("Row 1 needs")
  expect add_books(edit db, edit tx, rows) fails calls.CallError(e)
    and e.message.starts_with("Row 1 needs")
}

// ## Quotation marks and spare columns

test "a cell loses its quotation marks, unless the paste has a stray one" with scenarios {
  play(() => {
    ann = chief_with_sample()
    cb = store_coded(ann, "CB")
    for rows in ["9001\t\"诗歌\"\t\"Poems\"", "9004\t\"散文\"\n9005\t唱片\t12\" records"] {
      _ = ann.send(Server.pasting.add_categories(cb, rows))
    }

    expect ann.send(Server.categories.list(cb)).map(it => it.label)[16..] == [
      Label { code: "9001", name: "诗歌", english: "Poems" },
      Label { code: "9004", name: "\"散文\"" },
      Label { code: "9005", name: "唱片", english: "12\" records" },
    ]
  })
}

test "a spare column is ignored, unless it has a line break" with scenarios {
  play(() => {
    ann = chief_with_sample()
    (cb, row) = (store_coded(ann, "CB"), "9009\t哲学\tPhilosophy")
    expect ann.send(Server.pasting.add_categories(cb, "{row}\t\"two\nlines\"")) fails e
      and e.message.starts_with("Row 1 has a cell with a line break")
    expect ann.send(Server.pasting.add_categories(cb, "{row}\ta note")).added == 1
    expect ann.send(Server.categories.list(cb)).last()?.label
      == Label { code: "9009", name: "哲学", english: "Philosophy" }
  })
}

test "a pasted title keeps what looks like an escape" with scenarios {
  play(() => {
    ann = chief_with_sample()
    _ = ann.send(Server.pasting.add_books("{xinghai}\t50%27 & 5%25\tA12"))
    expect saved_book(ann, xinghai).details.title == "50%27 & 5%25"
  })
}
