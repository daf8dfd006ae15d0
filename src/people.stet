// What a chief cataloger does to other people's accounts, including another chief's. Nobody can
// change their own, so a chief is always left.
//
// Nothing here sets a password or an address, since whoever can do that can sign in as anyone, and
// read what's private to them. People choose their own passwords, by a link that's mailed to them.
import calls { Edit }
import fields
import server/backend { After, Staff, Tx }
import server/members
import server/password_reset
import ./account { UserName }
import ./account_mail
import ./history
import ./roles { Role }
import ./state { database, State }
import ./stores

// If the role went to whoever joined first, a stranger could take over a new server. If no chief
// can sign in, a new ADMIN_EMAIL adds another, who can then disable the old ones.
pub fn add_first_chief() {
  members.add_admin_from_env_with(
    "ADMIN_EMAIL",
    "ADMIN_PASSWORD",
    database,
    Role.chief.rank(),
    (draft, admin) => { draft.state.names.insert(admin.id, "Chief cataloger") },
  )
}

pub data Details { name: UserName, role: Role }
pub Details is fields.Fields

fn Details.new(db: State, member: members.Member) -> Details {
  name = db.names.get(member.id) else fail calls.not_found("That account has been deleted.")
  Details { name, role: roles.with_rank(member.role) }
}

pub data Person {
  key id: Text,
  details: Details,
  email: Text,
  is_invited: Bool,
  is_disabled: Bool,
  is_self: Bool,
}

pub Person is fields.Fields

export query list(staff: Staff) -> List<Person> {
  database.members().list().items.map(member => Person {
    id: member.id,
    details: Details(database.state(), member),
    email: member.name,
    is_invited: member.invited,
    is_disabled: member.disabled,
    is_self: member.id == staff.id,
  })
}

// Adds a member, and mails them a link. Until they've used it, inviting them again sends a new one.
// Checking the mail settings needs a port, which a transaction can't use. So this returns `After`,
// and Invitation's `save` is the transaction.
export mutation invite(_: Staff, name: UserName, email: Text, role: Role) -> After<Invitation, ()> {
  account.check_new_name(name)
  account_mail.check_can_send()
  After(Invitation { name, email, role })
}

data Invitation { name: UserName, email: Text, role: Role }

Invitation is backend.Change {
  fn save(self, staff: Staff, edit db: State, edit tx: Tx) {
    member = password_reset.invite(edit tx, @email, members.as_staff(staff), database)
    members.set_role(edit tx, member.id, @role.rank(), members.as_staff(staff), database)
    if @role is not :specialist { stores.unassign(edit db, edit tx, member.id) }
    db.names.put(member.id, @name)
    db.inviters.put(member.id, tx.user_id)
  }
}

// Removes someone who hasn't accepted, which ends their link and frees their address.
export mutation withdraw(staff: Staff, edit db: State, edit tx: Tx, id: Text) {
  remove_invitee(edit db, edit tx, id, members.as_staff(staff))
}

fn remove_invitee(edit db: State, edit tx: Tx, id: Str, permission: members.Permission) {
  members.withdraw_invitation(edit tx, id, permission, database)
  stores.unassign(edit db, edit tx, id)
  db.names.remove(id)
  db.first_names.remove(id)
  db.inviters.remove(id)
}

spec fn renames_nobody(before: State, after: State) -> Bool {
  every id: Text {
    if after.names.row(id) is not none {
      after.names.row(id) == before.names.row(id)
        and after.first_names.row(id) == before.first_names.row(id)
    }
  }
}

// A chief who leaves could come back by a link that they sent. An invitation with no known sender
// may be theirs too.
fn withdraw_sent_by(edit db: State, edit tx: Tx, chief_id: Str, permission: members.Permission) {
  claim if succeeds { history.only_grew(old db, db, tx.user_id) }
  claim if succeeds { stores.has_only_recorded_losses(old db, db) }
  claim if succeeds { renames_nobody(old db, db) }

  for member in tx.members.list().items {
    invariant history.only_grew(old db, db, tx.user_id)
    invariant stores.has_only_recorded_losses(old db, db)
    invariant renames_nobody(old db, db)
    invariant every store_id: Text {
      every id: Text {
        if stores.is_assigned(db, store_id, id) { db.names.row(id) == (old db).names.row(id) }
      }
    }

    if member.invited and (db.inviters.get(member.id) else chief_id) == chief_id {
      remove_invitee(edit db, edit tx, member.id, permission)
    }
  }
}

export mutation update(
  staff: Staff,
  edit db: State,
  edit tx: Tx,
  id: Text,
  change: Edit<Details>,
) -> Details {
  // Only a withdrawn invitee loses their name, and they've made no entries.
  claim if succeeds {
    every entry_id: Text {
      if (old db).history.row(entry_id) is some(entry)
          and db.names.row(entry.author_id) is not none {
        history.author_of(db, entry) == history.author_of(old db, entry)
      }
    }
  }

  claim if succeeds and (old db).names.row(id) is some(was) and result.name != was {
    history.gained(old db, db, :renamed(id, was, result.name))
  }

  // The proof of `State.rules` needs these.
  claim if succeeds { history.only_grew(old db, db, (old tx).user_id) }
  claim if succeeds { stores.has_only_recorded_losses(old db, db) }

  member = tx.members.get(id) else fail calls.not_found("That account has been deleted.")
  saved = Details(db, member)
  details = change.over(saved)
  if details.role != saved.role {
    members.set_role(edit tx, id, details.role.rank(), members.as_staff(staff), database)
    stores.unassign(edit db, edit tx, id)
  }

  if details.name != saved.name { change_name(edit db, edit tx, id, saved.name, details.name) }
  if saved.role is :chief and details.role is not :chief {
    withdraw_sent_by(edit db, edit tx, id, members.as_staff(staff))
  }

  details
}

// The entry comes first, so that a chief who renames themselves does so under their old name.
fn change_name(edit db: State, edit tx: Tx, id: Str, was: UserName, now: UserName) {
  account.check_new_name(now)
  history.record(edit db, edit tx, :renamed(id, was, now))
  if not db.first_names.has(id) { db.first_names.insert(id, was) }
  db.names.put(id, now)
}

// For someone who has left. They're signed out and can't sign in, and their work stays.
export mutation set_disabled(
  staff: Staff,
  edit db: State,
  edit tx: Tx,
  id: Text,
  is_disabled: Bool,
) {
  if is_disabled {
    members.disable(edit tx, id, members.as_staff(staff), database)
    stores.unassign(edit db, edit tx, id)
    if tx.members.get(id) is some(member) and roles.with_rank(member.role) is :chief {
      withdraw_sent_by(edit db, edit tx, id, members.as_staff(staff))
    }
  } else {
    members.enable(edit tx, id, members.as_staff(staff), database)
  }
}
