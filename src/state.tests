// These tests break each invariant on purpose, as those in src/rules/ do each rule. The mutations
// never do, so nothing else would notice if one were weakened or removed. Each test expects its own
// rule by name, since another might refuse the same edit.
import ./helpers/breaking {
  house_with_book, refusal, refusal_in, small_house, unless, wuxia_refusal,
}
import ./helpers/isbns { xinghai }
import ./helpers/rows { book_row, label, map, store_row, subject_row }

// The entry for deleting Fiction, which Dangdang maps.
fn deleted_fiction() -> Event {
  lost = history.LostMapping { store: label("DD"), categories: [label("1")] }
  :deleted_mapped_subject(label("F"), [lost])
}

test "the subjects are a tree" {
  rule = "the subjects are a tree"
  (parent_id, parent) =
    each(("fiction", some(label("F"))), ("wuxia", some(label("F1"))), ("gone", none))
  moved = Event.moved(label("F"), parent)
  expect refusal(:chief, [moved], db => db.subjects.put("fiction", subject_row("F", parent_id)))
    == rule
  expect refusal(:chief, [deleted_fiction()], db => {
    db.mappings.remove(("dangdang", "fiction"))
    db.subjects.remove("fiction")
  }) == rule
}

test "the tables themselves refuse a code that's taken, whatever its case or width" {
  db = small_house()
  expect db.subjects.has_conflict("new", subject_row("ｆ１"))
  expect db.stores.has_conflict("new", store_row("jd"))
  expect db.categories.has_conflict(("jd", "new"), Category { label: label("２") })
  expect not db.categories.has_conflict(("dangdang", "new"), Category { label: label("2") })
}

test "a category's store exists" {
  rule = "a category's store exists"
  poems = Category { label: label("9") }
  expect refusal(:chief, [], db => db.categories.put(("gone", "poems"), poems)) == rule
  expect refusal(:chief, [:deleted_store(label("JD"))], db => db.stores.remove("jd")) == rule
}

test "a mapping joins a subject to its store's categories, each once" {
  rule = "a mapping joins a subject to its store's categories, each once"
  expect wuxia_refusal(["stories"], []) == rule
  expect wuxia_refusal(["novels", "novels"], ["1", "1"]) == rule
  expect wuxia_refusal([], []) == rule
  expect refusal(:chief, [:deleted_subject(label("F1"))], db => {
    db.subjects.remove("wuxia")
    map(edit db, "jd", "wuxia", ["novels"])
  }) == rule

  // No entry can name a subject that never existed, so an earlier rule refuses this one.
  expect refusal(:chief, [], db => map(edit db, "jd", "gone", ["novels"]))
    == "no mapping changes without an entry that says how"
}

test "no mapping outlives its subject or its categories" {
  rule = "no mapping outlives its subject or its categories"
  expect refusal(:chief, [], db => db.categories.remove(("dangdang", "stories"))) == rule
  expect refusal(:chief, [:deleted_subject(label("F1")), deleted_fiction()], db => {
    db.subjects.remove("wuxia")
    db.subjects.remove("fiction")
  }) == rule
}

// ## Books

test "a book has a valid ISBN and 1 to 20 subjects, each once" {
  rule = "a book has a valid ISBN and 1 to 20 subjects, each once"
  expect refusal(:chief, [], db => db.books.put("9787000000019", book_row(["wuxia"]))) == rule
  expect refusal(:chief, [], db => db.books.put(xinghai, book_row(["wuxia", "wuxia"]))) == rule
  ids = List.filled_by(each(0, 1, 20, 21), at => "{at}")
  expect refusal(:chief, [], db => {
    for id in ids { db.subjects.put(id, subject_row(id)) }
    db.books.put(xinghai, book_row(ids))
  }) == unless(ids.size is 1 | 20, rule)
}

test "a book's subjects exist" {
  rule = "a book's subjects exist"
  expect refusal(:chief, [], db => db.books.put(xinghai, book_row(["wuxia", "gone"]))) == rule
  events: List<Event> = [:deleted_subject(label("F1"))]
  expect refusal_in(house_with_book(), :chief, events, db => db.subjects.remove("wuxia")) == rule
}
