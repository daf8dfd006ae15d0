// These break each rule on purpose, as state.tests does.
import server/members
import ../helpers/breaking {
  broken_rule, house_with_book, mapped, refusal, refusal_in, small_house, unless,
}
import ../helpers/isbns { jianghu, xinghai }
import ../helpers/rows { book_row, chief_tx, label, map, store_row, subject_row }
import ../history { Event }
import ../state { Category, database }

test "only the chief cataloger sets someone else's name" (role: Role) {
  renamed = Event.renamed("wei", "Wei", "Wang Wei")
  expect refusal(role, [renamed], db => db.names.put("wei", "Wang Wei")) is none
  expect refusal(role, [], db => db.names.put("lan", "Lan"))
    == unless(role is :chief, "only the chief cataloger sets someone else's name")
}

test "only the chief cataloger changes subjects" (role: Role) {
  outcome = unless(role is :chief, "only the chief cataloger changes subjects")
  expect refusal(role, [], db => db.subjects.put("poetry", subject_row("P"))) == outcome
  (moved, deleted) = (Event.moved(label("F1"), none), Event.deleted_subject(label("F1")))
  expect refusal(role, [moved], db => db.subjects.put("wuxia", subject_row("F1"))) == outcome
  expect refusal(role, [deleted], db => db.subjects.remove("wuxia")) == outcome
}

test "only the chief cataloger changes or assigns a store" (role: Role) {
  gain = Event.assigned(label("DD"), "wei", "Wei")
  expect refusal(role, [gain], db => db.stores.put("dangdang", store_row("DD", ["min", "wei"])))
    == unless(role is :chief, "only the chief cataloger changes or assigns a store")
}

fn deleted_book() -> Event { :deleted_book(xinghai, "星海", [label("F1")]) }

test "only the chief cataloger deletes a book" (role: Role) {
  outcome = unless(role is :chief, "only the chief cataloger deletes a book")
  before = house_with_book()
  expect refusal_in(before, role, [deleted_book()], db => db.books.remove(xinghai)) == outcome
  twin = book_row(["wuxia"], id: "twin")
  expect refusal_in(before, role, [deleted_book()], db => db.books.put(xinghai, twin)) == outcome
  expect refusal_in(before, role, [], db => db.books.put(jianghu, twin)) is none
}

test "specialists change categories only for the stores assigned to them" (role: Role) {
  rule = "specialists change categories only for the stores assigned to them"
  poems = Category { label: label("9") }
  expect refusal(role, [], db => db.categories.put(("jd", "poems"), poems))
    == unless(role is not :colleague, rule)
  expect refusal(role, [], db => db.categories.put(("dangdang", "poems"), poems))
    == unless(role is :chief, rule)
}

test "specialists change mappings only for the stores assigned to them" (role: Role) {
  rule = "specialists change mappings only for the stores assigned to them"
  events = [
    mapped("JD", "F1", [], ["1"]),
    mapped("DD", "F1", [], ["1"]),
    mapped("DD", "F", ["1"], []),
  ]
  expect refusal(role, events, db => map(edit db, "jd", "wuxia", ["novels"]))
    == unless(role is not :colleague, rule)
  expect refusal(role, events, db => map(edit db, "dangdang", "wuxia", ["stories"]))
    == unless(role is :chief, rule)
  expect refusal(role, events, db => db.mappings.remove(("dangdang", "fiction")))
    == unless(role is :chief, rule)
}

test "a specialist who is given another role loses their stores" (role: Role) {
  var db = small_house(), tx = chief_tx()
  lan = members.add_account(edit tx, "lan", members.no_password(), database)
  db.stores.put("jd", store_row("JD", [lan.id]))
  members.set_role(edit tx, lan.id, role.rank(), members.allowed_by_app(), database)
  expect broken_rule(db, db, edit tx)
    == unless(role is :specialist, "a specialist who is given another role loses their stores")
}
