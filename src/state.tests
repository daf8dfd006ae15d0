// These tests break each rule on purpose. The mutations never do, so nothing else would notice if a
// rule were weakened or removed.

pub fn label(code: Str) -> Label { Label { code, name: "Name of {code}" } }

pub fn subject_row(code: Str, parent_id: Text? = none) -> Subject {
  Subject { label: label(code), parent_id }
}

pub fn store_row(code: Str, specialist_ids: List<Text> = []) -> Store {
  Store { label: label(code), cap: 2, specialist_ids }
}

pub fn map(edit db: State, store_id: Str, subject_id: Str, category_ids: List<Text>) {
  db.mappings.put((store_id, subject_id), Mapping { category_ids })
}

fn entry_by(author_id: Str) -> HistoryEntry {
  HistoryEntry { at: Moment.epoch(), author_id, event: :loaded_sample }
}

// Wei is assigned to JD, and Min to Dangdang.
fn small_house() -> State {
  var db = State {}
  db.subjects.put("fiction", subject_row("F"))
  db.subjects.put("wuxia", subject_row("F1", "fiction"))
  db.stores.put("jd", store_row("JD", ["wei"]))
  db.stores.put("dangdang", store_row("DD", ["min"]))
  db.categories.put(("jd", "novels"), Category { label: label("1") })
  db.categories.put(("jd", "legends"), Category { label: label("2"), is_retired: true })
  db.categories.put(("dangdang", "stories"), Category { label: label("1") })
  map(edit db, "dangdang", "fiction", ["stories"])
  db.history.put("old", entry_by("min"))
  db
}

// Returns whether the rules let Wei make this edit to the small house, and record it.
fn is_allowed(role: Role, make_edit: fn(edit State)) -> Bool {
  before = small_house()
  var after = copy before, tx = saved_state.fake_tx("wei", Moment.epoch(), role.rank())
  after.history.put("new", entry_by("wei"))
  make_edit(edit after)
  saved_state.run_rules(before, after, edit tx)
  tx.broken_rule is none
}

test "only the chief cataloger sets someone else's name" (role: Role) {
  expect is_allowed(role, db => db.names.put("wei", "Wei"))
  expect is_allowed(role, db => db.names.put("lan", "Lan")) == (role is :chief)
}

test "only the chief cataloger changes subjects" (role: Role) {
  expect is_allowed(role, db => db.subjects.put("poetry", subject_row("P"))) == (role is :chief)
  expect is_allowed(role, db => db.subjects.put("wuxia", subject_row("F1"))) == (role is :chief)
  expect is_allowed(role, db => db.subjects.remove("wuxia")) == (role is :chief)
}

test "the subjects are a tree" {
  parent_id = each("fiction", "wuxia", "gone")
  expect not is_allowed(:chief, db => db.subjects.put("fiction", subject_row("F", parent_id)))
  expect not is_allowed(:chief, db => db.subjects.remove("fiction"))
}

test "only the chief cataloger changes or assigns a store" (role: Role) {
  expect is_allowed(role, db => db.stores.put("dangdang", store_row("DD", ["wei"])))
    == (role is :chief)
}

test "specialists change categories only for the stores assigned to them" (role: Role) {
  poems = Category { label: label("9") }
  expect is_allowed(role, db => db.categories.put(("jd", "poems"), poems))
    == (role is not :colleague)
  expect is_allowed(role, db => db.categories.put(("dangdang", "poems"), poems)) == (role is :chief)
}

test "a category's store exists" {
  expect not is_allowed(:chief, db => db.categories.put(("gone", "poems"), Category {
    label: label("9"),
  }))

  expect not is_allowed(:chief, db => db.stores.remove("jd"))
}

test "specialists change mappings only for the stores assigned to them" (role: Role) {
  expect is_allowed(role, db => map(edit db, "jd", "wuxia", ["novels"])) == (role is not :colleague)
  expect is_allowed(role, db => map(edit db, "dangdang", "wuxia", ["stories"])) == (role is :chief)
  expect is_allowed(role, db => db.mappings.remove(("dangdang", "fiction"))) == (role is :chief)
}

test "nobody adds a retired category to a mapping" {
  expect not is_allowed(:chief, db => map(edit db, "jd", "wuxia", ["novels", "legends"]))
}

test "a mapping joins a subject to its store's categories, each once" {
  expect not is_allowed(:chief, db => map(edit db, "jd", "gone", ["novels"]))
  expect not is_allowed(:chief, db => map(edit db, "jd", "wuxia", ["stories"]))
  expect not is_allowed(:chief, db => map(edit db, "jd", "wuxia", ["novels", "novels"]))
  expect not is_allowed(:chief, db => map(edit db, "jd", "wuxia", []))
}

test "no mapping outlives its subject or its categories" {
  expect not is_allowed(:chief, db => db.categories.remove(("dangdang", "stories")))
  expect not is_allowed(:chief, db => {
    db.subjects.remove("wuxia")
    db.subjects.remove("fiction")
  })
}

test "no mapping changes without an entry in the history" {
  expect not is_allowed(:chief, db => {
    map(edit db, "jd", "wuxia", ["novels"])
    db.history.remove("new")
  })
}

test "history is never rewritten, or put in someone else's name" {
  expect not is_allowed(:chief, db => db.history.remove("old"))
  expect not is_allowed(:chief, db => db.history.put("old", entry_by("wei")))
  expect not is_allowed(:chief, db => db.history.put("new", entry_by("min")))
}
