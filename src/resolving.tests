import ./state { label, map, subject_row }

test "a retired category is only reported as skipped if the search reached it" {
  var db = State {}
  db.subjects.put("fiction", subject_row("F"))
  db.subjects.put("wuxia", subject_row("F1", "fiction"))
  for (id, is_retired) in [("old", true), ("older", true), ("new", false)] {
    db.categories.put(("jd", id), state.Category { label: label(id), is_retired })
  }

  map(edit db, "jd", "fiction", ["older", "old"])
  map(edit db, "jd", "wuxia", ["old", "new"])
  expect resolve(db, "jd", "wuxia").skipped.map(it => it.id).join(" ") == "old"
  map(edit db, "jd", "wuxia", ["old"])
  expect resolve(db, "jd", "wuxia").skipped.map(it => it.id).join(" ") == "old older"
}
