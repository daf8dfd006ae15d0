// Generated crosswalks, and a plain model of the brief that shares no code with the server.
import ./helpers/rows { label, map, subject_row }
import ./state { Category, State, Store }

pub type Digit = Int where 0 <= it <= 7

// Each link joins a subject to a category.
pub data StorePlan { links: List<(Digit, Digit)>, retired: [Bool; 8], extra_places: Digit }

// Eight subjects and two stores. Subject i is beneath the one that's `steps_back[i] + 1` before it,
// if there is one, so the small numbers that are usually drawn make deep branches. `sort_keys`
// keeps the order of the codes from following that of the ids.
pub data Plan { steps_back: [Digit; 8], sort_keys: [Digit; 8], stores: [StorePlan; 2] }

pub const all_subjects: [Int] = [0, 1, 2, 3, 4, 5, 6, 7]

// These are in the order of their stores' codes.
pub const store_ids: List<Text> = ["jd", "dangdang"]

pub fn Plan.parent(self, subject: Int) -> Int? {
  if @steps_back[subject] < subject { subject - 1 - @steps_back[subject] } else { none }
}

pub fn Plan.code(self, subject: Int) -> Text { "{@sort_keys[subject]}-{subject}" }

pub fn Plan.saved(self) -> State {
  var db = State {}
  for subject in all_subjects {
    parent_id = @parent(subject).map(parent => "{parent}")
    db.subjects.put("{subject}", subject_row(@code(subject), parent_id))
  }

  for at, store in @stores {
    store_id = store_ids[at]
    cap = store.extra_places + 1
    db.stores.put(store_id, Store { label: label("S{at}"), cap, specialist_ids: [] })
    for id, is_retired in store.retired {
      db.categories.put((store_id, "{id}"), Category { label: label("S{at}-{id}"), is_retired })
    }

    for (subject, id) in store.links {
      ids = db.mapped_ids(store_id, "{subject}")
      if not ids.has("{id}") { map(edit db, store_id, "{subject}", ids + ["{id}"]) }
    }
  }

  db
}

// What one subject gets from one store. `source` is the subject whose mapping it uses, and the
// lists have categories' codes, perhaps with repeats.
pub data Found { source: Int?, codes: List<Text>, skipped: List<Text> }

pub fn Plan.expected(self, at: Int, subject: Int) -> Found {
  var codes = List<Text>(), skipped = List<Text>()
  for (mapped, id) in @stores[at].links {
    if mapped != subject { continue }
    if @stores[at].retired[id] { skipped.push("S{at}-{id}") } else { codes.push("S{at}-{id}") }
  }

  if not codes.is_empty() { return Found { source: subject, codes, skipped } }
  parent = @parent(subject) else return Found { source: none, codes, skipped }
  above = @expected(at, parent)
  Found { ..above, skipped: skipped + above.skipped }
}

pub fn each_once<T: Copy + Owned + Equal>(items: [T]) -> List<T> {
  var kept = List<T>()
  for at, item in items {
    if not items[..at].has(item) { kept.push(item) }
  }

  kept
}
