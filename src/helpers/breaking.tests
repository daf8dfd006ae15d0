// A small State, and ways to edit it directly and learn which rule refuses that.
import server/saved_state
import ../history { Event }
import ../roles { Role }
import ../state { Category, HistoryEntry, State }
import ./isbns { xinghai }
import ./rows { book_row, label, map, store_row, subject_row }

// Wei is assigned to JD, and Min to Dangdang.
pub fn small_house() -> State {
  var db = State {}
  for (id, name) in [("wei", "Wei"), ("min", "Min")] { db.names.put(id, name) }
  db.subjects.put("fiction", subject_row("F"))
  db.subjects.put("wuxia", subject_row("F1", "fiction"))
  db.stores.put("jd", store_row("JD", ["wei"]))
  db.stores.put("dangdang", store_row("DD", ["min"]))
  db.categories.put(("jd", "novels"), Category { label: label("1") })
  db.categories.put(("jd", "legends"), Category { label: label("2"), is_retired: true })
  db.categories.put(("dangdang", "stories"), Category { label: label("1") })
  map(edit db, "dangdang", "fiction", ["stories"])
  db.history.put("old", entry_by("min"))
  db
}

// The small house has one book, about Wuxia.
pub fn house_with_book() -> State {
  var db = small_house()
  db.books.put(xinghai, book_row(["wuxia"]))
  db
}

// Min's is an older entry, which has no name.
pub fn entry_by(author_id: Str, event: Event = :loaded_sample) -> HistoryEntry {
  HistoryEntry {
    at: Moment.epoch(),
    author_id,
    author: if author_id == "wei" { "Wei" } else { none },
    event,
  }
}

pub fn mapped(store: Str, subject: Str, before: [Str], after: [Str]) -> Event {
  :mapped(label(store), label(subject), before.map(label), after.map(label))
}

// Wei makes an edit to the small house, and records these events. Returns the rule that refuses it.
pub fn refusal(role: Role, events: [Event], make_edit: fn(edit State)) -> Text? {
  refusal_in(small_house(), role, events, make_edit)
}

pub fn refusal_in(before: State, role: Role, events: [Event], make_edit: fn(edit State)) -> Text? {
  var after = copy before, tx = saved_state.fake_tx("wei", Moment.epoch(), role.rank())
  for at, event in events { after.history.put("new {at}", entry_by("wei", event)) }
  make_edit(edit after)
  broken_rule(before, after, edit tx)
}

pub fn broken_rule(before: State, after: State, edit tx: saved_state.Tx) -> Text? {
  saved_state.run_rules(before, after, edit tx)
  tx.broken_rule.map(rule => "{rule}")
}

pub fn unless(is_allowed: Bool, rule: Text) -> Text? {
  if is_allowed { none } else { rule }
}

// Maps Wuxia in JD, and records the categories' codes.
pub fn wuxia_refusal(ids: List<Text>, codes: [Str]) -> Text? {
  refusal(:chief, [mapped("JD", "F1", [], codes)], db => map(edit db, "jd", "wuxia", ids))
}
