// Each edit is allowed with the right entry, and refused with any number of nearly right ones.
import ../helpers/breaking { entry_by, house_with_book, mapped, refusal, refusal_in }
import ../helpers/isbns { jianghu, xinghai }
import ../helpers/rows { book_row, label, map, store_row, subject_row }
import ../history { LostMapping, Moved }
import ../roles { Role }
import ../state { Category, HistoryEntry, Store }

fn expect_entry(rule: Str, right: Event, wrong: [Event], make_edit: fn(edit State)) {
  expect refusal(:chief, [right], make_edit) is none
  expect refusal(:chief, [], make_edit) == rule
  expect refusal(:chief, wrong + [:loaded_sample], make_edit) == rule
}

test "a mapping's entry names its store, its subject and its categories before and after" {
  rule = "no mapping changes without an entry that says how"
  wrong = [
    mapped("DD", "F1", [], ["1"]),
    mapped("JD", "F", [], ["1"]),
    mapped("JD", "F1", ["2"], ["1"]),
    mapped("JD", "F1", [], ["2"]),
    mapped("DD", "F", [], []),
    :deleted_store(label("DD")),
    :deleted_subject(label("F")),
  ]

  expect_entry(rule, mapped("JD", "F1", [], ["1"]), wrong, db => map(edit db, "jd", "wuxia", [
    "novels",
  ]))
  expect_entry(
    rule,
    mapped("DD", "F", ["1"], []),
    wrong,
    db => db.mappings.remove(("dangdang", "fiction")),
  )
}

test "a retirement or a restoration has an entry about that store and category" {
  rule = "no category is retired or restored without an entry that says so"
  (jd, dangdang, novels, legends) = (label("JD"), label("DD"), label("1"), label("2"))
  wrong: List<Event> = [
    :retired(dangdang, novels),
    :retired(jd, legends),
    :restored(dangdang, legends),
    :restored(jd, novels),
  ]

  expect_entry(rule, :retired(jd, novels), wrong, db => {
    db.categories.put(("jd", "novels"), Category { label: novels, is_retired: true })
  })

  expect_entry(rule, :restored(jd, legends), wrong, db => {
    db.categories.put(("jd", "legends"), Category { label: legends })
  })
}

test "a category's new code or name has an entry with its label before and after" {
  rule = "no category gets a new code or name without an entry that says so"
  (jd, was) = (label("JD"), label("1"))
  now = each(
    Label { ..was, code: "9" },
    Label { ..was, name: "诗" },
    Label { ..was, english: "Verse" },
  )
  wrong: List<Event> = [
    :relabeled(label("DD"), was, now),
    :relabeled(jd, now, was),
    :relabeled(jd, was, label("8")),
    :relabeled(jd, label("2"), now),
  ]

  expect_entry(rule, :relabeled(jd, was, now), wrong, db => {
    db.categories.put(("jd", "novels"), Category { label: now })
  })
}

test "a new cap or a deleted store has an entry about that store" {
  rule = "no store gets a new cap or is deleted without an entry that says so"
  (jd, dangdang) = (label("JD"), label("DD"))
  wrong: List<Event> = [
    :changed_cap(dangdang, 2, 5),
    :changed_cap(jd, 3, 5),
    :changed_cap(jd, 2, 4),
    :deleted_store(dangdang),
  ]

  expect_entry(rule, :changed_cap(jd, 2, 5), wrong, db => {
    db.stores.put("jd", Store { ..store_row("JD", ["wei"]), cap: 5 })
  })

  expect_entry(rule, :deleted_store(jd), wrong, db => {
    _ = db.categories.remove_range(:under("jd"))
    db.stores.remove("jd")
  })
}

test "gaining or losing a store has an entry about that store and person" {
  rule = "nobody gains or loses a store without an entry that says so"
  (jd, dangdang) = (label("JD"), label("DD"))
  wrong: List<Event> = [
    :assigned(dangdang, "min", "Min"),
    :assigned(jd, "another min", "Min"),
    :assigned(jd, "min", "min@example.com"),
    :assigned(jd, "wei", "Wei"),
    :unassigned(dangdang, "wei", "Wei"),
    :unassigned(jd, "wei", ""),
    :unassigned(jd, "min", "Min"),
  ]

  expect_entry(rule, :assigned(jd, "min", "Min"), wrong, db => {
    db.stores.put("jd", store_row("JD", ["wei", "min"]))
  })

  expect_entry(rule, :assigned(label("T"), "min", "Min"), wrong, db => {
    db.stores.put("new", store_row("T", ["min"]))
  })

  expect_entry(rule, :unassigned(jd, "wei", "Wei"), wrong, db => {
    db.names.remove("wei")
    db.stores.put("jd", store_row("JD"))
  })
}

test "a renaming has an entry about that person, with both names" {
  rule = "nobody who has joined is renamed without an entry that says so"
  wrong: List<Event> = [
    :renamed("min", "Wei", "Lin"),
    :renamed("wei", "Lin", "Wei"),
    :renamed("wei", "Wei", "Bo"),
    :renamed("wei", "Bo", "Lin"),
  ]

  expect_entry(rule, :renamed("wei", "Wei", "Lin"), wrong, db => db.names.put("wei", "Lin"))
}

test "a moved or deleted subject has an entry about that subject" {
  rule = "no subject is moved or deleted without an entry that says so"
  (fiction, wuxia) = (label("F"), label("F1"))
  wrong: List<Event> = [:moved(fiction, none), :moved(wuxia, fiction), :deleted_subject(fiction)]
  expect_entry(rule, :moved(wuxia, none), wrong, db => db.subjects.put("wuxia", subject_row("F1")))
  expect_entry(rule, :deleted_subject(wuxia), wrong, db => db.subjects.remove("wuxia"))
  expect_entry(rule, :moved(wuxia, label("P")), wrong, db => {
    db.subjects.put("poetry", subject_row("P"))
    db.subjects.put("wuxia", subject_row("F1", "poetry"))
  })
}

fn lost(store: Str, codes: [Str]) -> LostMapping {
  LostMapping { store: label(store), categories: codes.map(label) }
}

test "a deleted subject's entry has just the stores that mapped it, and their categories in order" {
  (rule, fiction) = ("no subject is moved or deleted without an entry that says so", label("F"))
  right = Event.deleted_mapped_subject(fiction, [lost("DD", ["1"])])
  event = each(
    right,
    Event.deleted_subject(fiction),
    Event.deleted_mapped_subject(fiction, [lost("DD", ["2"])]),
    Event.deleted_mapped_subject(fiction, [lost("JD", ["1"])]),
    Event.deleted_mapped_subject(fiction, [lost("DD", ["1"]), lost("JD", [])]),
  )

  outcome = refusal(:chief, [:deleted_subject(label("F1")), event], db => {
    db.mappings.remove(("dangdang", "fiction"))
    for id in ["wuxia", "fiction"] { db.subjects.remove(id) }
  })

  expect if event == right { outcome is none } else { outcome == rule }
}

test "a book's entry has its ISBN, its title, and its subjects before and after" {
  rule = "no book gets other subjects or is deleted without an entry that says so"
  (before, fiction, wuxia) = (house_with_book(), label("F"), label("F1"))
  wrong: List<Event> = [
    :changed_book(jianghu, "星海", [wuxia], [fiction, wuxia]),
    :changed_book(xinghai, "江湖", [wuxia], [fiction, wuxia]),
    :changed_book(xinghai, "星海", [fiction], [fiction, wuxia]),
    :changed_book(xinghai, "星海", [wuxia], [wuxia, fiction]),
    :deleted_book(jianghu, "星海", [wuxia]),
    :deleted_book(xinghai, "江湖", [wuxia]),
    :deleted_book(xinghai, "星海", []),
  ]

  changed = Event.changed_book(xinghai, "星海", [wuxia], [fiction, wuxia])
  edited = book_row(["fiction", "wuxia"])
  expect refusal_in(before, :chief, [changed], db => db.books.put(xinghai, edited)) is none
  expect refusal_in(before, :chief, wrong, db => db.books.put(xinghai, edited)) == rule

  deleted = Event.deleted_book(xinghai, "星海", [wuxia])
  expect refusal_in(before, :chief, [deleted], db => db.books.remove(xinghai)) is none
  expect refusal_in(before, :chief, wrong + [changed], db => db.books.remove(xinghai)) == rule
}

// Wei moves two books from Wuxia to Fiction, with this entry. Returns the rule that refuses it.
fn move_refusal(
  role: Role,
  event: Event,
  listed: List<BookChange>,
  subjects: List<Label> = [label("F"), label("F1")],
) -> Text? {
  var before = house_with_book()
  before.books.put(jianghu, book_row(["wuxia"]))
  refusal_in(before, role, [], db => {
    for isbn in [xinghai, jianghu] { db.books.put(isbn, book_row(["fiction"])) }
    moved = Moved { books: listed, subjects }
    db.history.put("move", HistoryEntry {
      at: Moment.epoch(),
      author_id: "wei",
      author: "Wei",
      event,
      moved,
    })
  })
}

test "a chief's move has one entry, with each book's ISBN, title and subjects before and after" {
  rule = "no book gets other subjects or is deleted without an entry that says so"
  (fiction, wuxia) = (label("F"), label("F1"))
  event = Event.moved_books(wuxia, fiction, 2)
  first = BookChange { isbn: xinghai, title: "星海", before: ["F1"], after: ["F"] }
  second = BookChange { ..first, isbn: jianghu }
  expect move_refusal(:chief, event, [first, second]) is none
  expect move_refusal(each(Role.colleague, Role.specialist), event, [first, second])
    == "only the chief cataloger moves a subject's books"
  expect move_refusal(:chief, :loaded_sample, [first, second]) == rule
  expect move_refusal(:chief, :moved_books(wuxia, fiction, 3), [first, second]) == rule
  expect move_refusal(:chief, :moved_books(wuxia, fiction, 1), [first]) == rule
  expect move_refusal(:chief, event, [first, second], subjects: [fiction]) == rule
  for wrong in [
    copy first,
    BookChange { ..second, title: "江湖" },
    BookChange { ..second, before: ["F"] },
    BookChange { ..second, after: ["F", "F1"] },
  ] {
    expect move_refusal(:chief, event, [first, wrong]) == rule
  }
}

// ## Authors

test "history is never rewritten, or put in someone else's name" {
  rule = "history is never rewritten, or put in someone else's name"
  expect refusal(:chief, [], db => db.history.remove("old")) == rule
  expect refusal(:chief, [], db => db.history.put("old", entry_by("wei"))) == rule
  expect refusal(:chief, [], db => db.history.put("new", entry_by("min"))) == rule
}

test "no change alters who an entry says made it" {
  rule = "no change alters who an entry says made it"
  expect refusal(:chief, [], db => db.names.put("min", "Bo")) == rule
  expect refusal(:chief, [], db => db.names.remove("min")) == rule
  expect refusal(:chief, [], db => db.first_names.put("min", "Bo")) == rule
}

test "a new entry has the name that its author had" {
  entry = HistoryEntry { ..entry_by("wei"), author: each(none, some("Min")) }
  expect refusal(:chief, [], db => db.history.put("new", entry))
    == "a new entry has the name that its author had"
}
