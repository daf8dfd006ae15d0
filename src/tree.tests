import ./helpers/rows { subject_row }

test "the outline has each subject before its children, and siblings in order of their codes" {
  var db = State {}
  expect outline(db).is_empty()
  db.subjects.put("1", subject_row("B"))
  db.subjects.put("2", subject_row("a"))
  db.subjects.put("3", subject_row("A2", "2"))
  db.subjects.put("4", subject_row("A1", "2"))
  db.subjects.put("5", subject_row("Z", "4"))
  expect outline(db).map(node => "{node.label.code}:{node.depth}").join(" ")
    == "a:0 A1:1 Z:2 A2:1 B:0"
}
