// These break each rule on purpose, as state.tests does.
import ../helpers/breaking { refusal, unless }
import ../helpers/isbns { xinghai }
import ../helpers/rows { book_row, label, store_row, subject_row }
import ../state { Book, Category, Store, Subject }

test "a code or a name is one line" {
  gap = each(" ", "\u{3000}", "\t", "\n", "\r", "\u{2028}")
  (text, plain) = ("科幻{gap}小说", label("9"))
  new = each(
    Label { ..plain, code: text },
    Label { ..plain, name: text },
    Label { ..plain, english: text },
  )
  outcome = unless(
    gap == " " or gap == "\u{3000}",
    "A code or a name can't have a tab, a line break or another control character.",
  )
  expect refusal(:chief, [], db => db.subjects.put("new", Subject { label: new, parent_id: none }))
    == outcome
  expect refusal(:chief, [], db => db.stores.put("new", Store { ..store_row("9"), label: new }))
    == outcome
  expect refusal(:chief, [], db => db.categories.put(("jd", "new"), Category { label: new }))
    == outcome
}

test "a new code has no invisible character" {
  (new, rule) = (label("9\u{200b}"), "a new code has no invisible character")
  expect refusal(:chief, [], db => db.subjects.put("new", subject_row(new.code))) == rule
  expect refusal(:chief, [], db => db.stores.put("new", store_row(new.code))) == rule
  expect refusal(:chief, [], db => db.categories.put(("jd", "new"), Category { label: new }))
    == rule
}

test "no new title or name is blank" {
  (name, rule) = ("\u{3164} \u{200b}", "no new title or name is blank")
  (new, book) = (Label { code: "9", name }, Book { ..book_row(["wuxia"]), title: name })
  expect refusal(:chief, [], db => db.subjects.put("new", Subject { label: new, parent_id: none }))
    == rule
  expect refusal(:chief, [], db => db.stores.put("new", Store { ..store_row("9"), label: new }))
    == rule
  expect refusal(:chief, [], db => db.categories.put(("jd", "new"), Category { label: new }))
    == rule
  expect refusal(:chief, [], db => db.books.put(xinghai, book)) == rule
  expect refusal(:chief, [], db => db.names.put("lan", name)) == rule
}
