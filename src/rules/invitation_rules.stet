// Each invitation has a sender who answers for it, so a chief who leaves can't come back by one.
import server/saved_state { Tx }
import ../roles { Role }
import ../state { State }

pub fn enforce(before: State, after: State, edit tx: Tx) {
  are_from_chiefs = after.inviters.all().values().all(id => {
    tx.members.get(id) is some(sender) and sender.role >= Role.chief.rank() and not sender.disabled
  })

  tx.guard_rule("a chief who is disabled or demoted has no invitation out", are_from_chiefs)

  keeps_senders = after.inviters.all_changes(before.inviters, (id, _, sender_id) => {
    sender_id == if tx.members.get(id)?.invited == true { some(tx.user_id) } else { none }
  })

  tx.guard_rule("an invitation stays in the name of its last sender", keeps_senders)
}
