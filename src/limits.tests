// These start from rows that may already be beyond a limit, as an earlier release's can be.
import calls
import server/backend { fake_user }
import ./helpers/breaking { broken_rule }
import ./helpers/rows { chief_tx, label, map, store_row, subject_row }
import ./lookup
import ./mappings
import ./pasting
import ./state { Category }
import ./subjects { Details }
import ./tree

test "a mapping is refused exactly if it would be over 50, and longer than it was" {
  (was, now) = (each(1, 50, 51, 53), each(0, 49, 50, 51, 52, 53, 54))
  var db = State {}, tx = chief_tx()
  db.subjects.put("art", subject_row("A"))
  db.stores.put("jd", store_row("JD"))
  ids = List.filled_by(54, at => Text("{at}"))
  for id in ids { db.categories.put(("jd", id), Category { label: label(id) }) }
  map(edit db, "jd", "art", ids[..was])
  (before, wanted, is_allowed) = (copy db, ids[54 - now..], now <= 50 or now <= was)

  var forced = copy db
  map(edit forced, "jd", "art", wanted)
  rule = "no mapping goes beyond its limit, or further beyond it"
  expect (broken_rule(before, forced, edit tx) != rule) == is_allowed

  tx = chief_tx()
  seen = calls.Seen.of(db.mapped_ids("jd", "art"))
  if is_allowed {
    mappings.set(edit db, edit tx, "jd", "art", seen, wanted)
    expect broken_rule(before, db, edit tx) is none
  } else {
    expect mappings.set(edit db, edit tx, "jd", "art", seen, wanted) fails calls.CallError(e)
      and e.message.contains("50")
  }
}

fn plain_level(db: State, id: Text?) -> Int {
  row = db.subjects.get(id else "") else return 0
  1 + plain_level(db, row.parent_id)
}

// D1 to D23 are a chain. E1 has a short branch beneath it, and then a longer one.
fn deep_tree() -> State {
  var db = State {}
  for id in ["D1", "E1"] { db.subjects.put(id, subject_row(id)) }
  for level in 2..=23 {
    db.subjects.put("D{level}", subject_row("D{level}", "D{level - 1}"))
  }

  for (id, parent_id) in [("E2", "E1"), ("E3", "E1"), ("E4", "E3"), ("F21", "D20")] {
    db.subjects.put(id, subject_row(id, parent_id))
  }

  db
}

test "a place is refused exactly if a subject would be past level 20, and deeper than it was" {
  before = deep_tree()
  ids = before.subjects.all().keys()
  for id in ids + ["new"] {
    for parent_id in ids {
      if tree.lineage(before, parent_id).has(id) { continue }
      var after = copy before, tx = chief_tx()
      after.subjects.put(id, subject_row(id, parent_id))
      is_allowed = after.subjects.all()
        .keys()
        .all(it => plain_level(after, it) <= max(20, plain_level(before, it)))

      rule = "no subject goes beyond its limit, or further beyond it"
      expect (broken_rule(before, after, edit tx) != rule) == is_allowed
      details = Details { label: label(id), parent_id }
      expect (subjects.checked(before, id, details) succeeds) == is_allowed

      // A saved subject's row is skipped, so it can't be too deep.
      var pasted = copy before
      row = "{id}\tName\t\t{parent_id}"
      expect (pasting.insert_subjects(edit pasted, edit tx, row) succeeds)
        == (is_allowed or id != "new")
    }
  }
}

test "older rows that are beyond both limits answer in full" {
  var db = deep_tree()
  db.stores.put("jd", store_row("JD"))
  ids = List.filled_by(2000, at => Text("{at}"))
  for id in ids { db.categories.put(("jd", id), Category { label: label(id) }) }
  map(edit db, "jd", "D1", ids)
  reply = lookup.answer(fake_user("lan"), db, ["D23"])
  given = reply.stores[0]
  expect given.filings.map(it => it.category.id) + given.over_cap.map(it => it.id) == ids
}
