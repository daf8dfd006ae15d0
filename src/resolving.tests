import ./helpers/rows { label, map, subject_row }
import ./model { Plan, each_once, store_ids }
import ./state

test "a retired category is only reported as skipped if the search reached it" {
  var db = State {}
  db.subjects.put("fiction", subject_row("F"))
  db.subjects.put("wuxia", subject_row("F1", "fiction"))
  for (id, is_retired) in [("old", true), ("older", true), ("new", false)] {
    db.categories.put(("jd", id), state.Category { label: label(id), is_retired })
  }

  map(edit db, "jd", "fiction", ["older", "old"])
  map(edit db, "jd", "wuxia", ["old", "new"])
  expect resolve(db, "jd", "wuxia").skipped.map(it => it.id).join(" ") == "old"
  map(edit db, "jd", "wuxia", ["old"])
  expect resolve(db, "jd", "wuxia").skipped.map(it => it.id).join(" ") == "old older"
}

test "one subject's resolution, and the whole tree's fits, match the plain model" (plan: Plan) {
  db = plan.saved()
  nodes = tree.outline(db)
  expect nodes.size == 8
  for at, store_id in store_ids {
    all_fits = fits(db, store_id, nodes)
    for position, node in nodes {
      subject = node.id.to_int() else panic("a plan's ids are numbers")
      (given, found) = (resolve(db, store_id, node.id), plan.expected(at, subject))
      fit: Fit = match found.source {
        none => :unmapped
        some(source) if source == subject => :exact
        some(_) => :borrowed
      }

      expect given.fit == fit and all_fits[position] == fit
      expect given.categories.map(it => it.label.code) == each_once(found.codes)
      expect given.skipped.map(it => it.label.code) == each_once(found.skipped)
      expect given.lender?.code
        == if fit is :borrowed { found.source.map(it => plan.code(it)) } else { none }
    }
  }
}
