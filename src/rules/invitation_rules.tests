// These break each rule on purpose, as state.tests does.
import server/members
import ../helpers/breaking { broken_rule, unless }
import ../helpers/rows { chief_tx }
import ../state { database }

test "a chief who is disabled or demoted has no invitation out" (role: Role, is_disabled: Bool) {
  var db = State {}, tx = chief_tx()
  bo = members.add_account(edit tx, "bo", members.no_password(), database)
  db.inviters.put("cai", bo.id)
  members.set_role(edit tx, bo.id, role.rank(), members.allowed_by_app(), database)
  if is_disabled {
    members.disable(edit tx, bo.id, members.allowed_by_app(), database)
  }

  expect broken_rule(db, db, edit tx) == unless(
    role is :chief and not is_disabled,
    "a chief who is disabled or demoted has no invitation out",
  )
}

test "an invitation stays in the name of its last sender" {
  var tx = chief_tx()
  bo = members.add_account(edit tx, "bo", members.no_password(), database)
  cai = members.add_account(edit tx, "cai", members.no_password(), database)
  members.set_role(edit tx, bo.id, Role.chief.rank(), members.allowed_by_app(), database)
  var from_bo = State {}
  from_bo.inviters.put(cai.id, bo.id)
  (before, after) = if each(true, false) { (State {}, from_bo) } else { (from_bo, State {}) }
  expect broken_rule(before, after, edit tx) == "an invitation stays in the name of its last sender"
}
