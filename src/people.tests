import tasks
import test_tabs { css }
import server/scenarios { TestClient, anonymous, checkpoint, kill, start }
import ./account
import ./helpers/accounts {
  accept, give_role, id_of, invited, mailed_code, send_invitation, signed_in,
}
import ./helpers/breaking { broken_rule }
import ./helpers/rows { chief_tx }
import ./main { play }
import ./people
import ./reset
import ./roles { Role }
import ./state { HistoryEntry }

test "the chief invites a specialist, demotes them, and disables them" with scenarios, test_tabs {
  play(() => {
    (office, since) = (signed_in("chief").open_tab("/account"), checkpoint())
    office.click("People")
    office.click("Invite someone")
    office.type("Their name", "ann")
    office.type("Their email", "ann@example.com")
    office.type("Their role", "specialist")
    office.click("Save")
    anonymous().send(Server.reset.set_password(mailed_code("ann", since), "a-password"))

    ann = signed_in("ann")
    expect ann.send(Server.account.me()).role is :specialist
    office.click("Edit ann@example.com")
    office.type("Their name", "安")
    office.type("Their role", "colleague")
    office.click("Save")
    expect ann.send(Server.account.me()).name == "安"
    expect ann.send(Server.account.me()).role is :colleague
    office.click("Disable ann@example.com")
    expect ann.send(Server.account.me()) fails e and e.kind is :signed_out
  })
}

test "a specialist can't list, invite, promote or disable anyone" with scenarios {
  play(() => {
    ((ann, ann_id), (_, bo_id)) = (invited("ann", :specialist), invited("bo"))
    expect ann.send(Server.people.list()) fails e and e.kind is :forbidden
    inviting = Server.people.invite("cy", "cy@example.com", :colleague)
    expect ann.send(inviting) fails e and e.kind is :forbidden
    expect give_role(ann, ann_id, :chief) fails e and e.kind is :forbidden
    expect ann.send(Server.people.set_disabled(bo_id, true)) fails e and e.kind is :forbidden
  })
}

test "a chief can disable another, even the first, but not themselves" with scenarios {
  play(() => {
    ((ann, ann_id), first) = (invited("ann", :chief), signed_in("chief"))
    expect give_role(ann, ann_id, :colleague) fails e and e.kind is :forbidden
    ann.send(Server.people.set_disabled(id_of(ann, "chief"), true))
    expect first.send(Server.people.list()) fails e and e.kind is :signed_out
    expect ann.send(Server.people.set_disabled(ann_id, true)) fails e and e.kind is :forbidden
  })
}

test "a colleague isn't offered the list of people, and is told why if they ask"
    with scenarios, test_tabs {
  play(() => {
    tab = invited("lan").0.open_tab("/")
    expect not tab.is_visible("People") and not tab.is_visible("Load a sample")
    tab.visit("/people")
    expect tab.texts(css("h1")) == ["You don't have permission to do that."]
  })
}

// ## A chief who leaves

fn names_listed(chief: TestClient) -> List<Text> {
  chief.send(Server.people.list()).map(it => Text(it.details.name))
}

test "a disabled chief's unaccepted invitations go, and don't come back" with scenarios {
  play(() => {
    (ann, (bo, bo_id)) = (signed_in("chief"), invited("bo", :chief))
    for_cai = send_invitation(bo, "cai", :chief)
    accept(send_invitation(bo, "dan", :colleague))
    _ = send_invitation(bo, "eve", :specialist)
    for_eve = send_invitation(ann, "eve", :specialist)

    ann.send(Server.people.set_disabled(bo_id, true))
    expect accept(for_cai) fails e and e.code == "bad-link"
    expect names_listed(ann) == ["Chief cataloger", "bo", "dan", "eve"]
    expect signed_in("dan").send(Server.account.me()).role is :colleague
    accept(for_eve)

    ann.send(Server.people.set_disabled(bo_id, false))
    expect accept(for_cai) fails e and e.code == "bad-link"
    accept(send_invitation(ann, "cai", :colleague))
    expect signed_in("cai").send(Server.account.me()).role is :colleague
  })
}

type Deputy = Int where 0 <= it <= 1
type Guest = Int where 0 <= it <= 2

type Step =
  | invite(Deputy, Guest, Role)
  | accept(Guest)
  | set_disabled(Deputy, Bool)
  | give_role(Deputy, Role)
  | restart

type Steps = List<Step> where it.size <= 10
data Link { sender: Deputy, code: Text }

test "a link works exactly if its last sender has been a chief ever since" (steps: Steps)
    with scenarios {
  set_time_limit(3m)
  play(() => {
    (ann, ids) = (signed_in("chief"), List.filled_by(2, at => invited("deputy{at}", :chief).1))
    var is_chief = [true, true], is_disabled = [false, false]
    var waiting = Map<Int, Link>(), joined = Set<Int>(), codes = List<Text>()
    opening: List<Step> = [:invite(0, 0, :chief), :invite(1, 1, :colleague)]
    for step in opening + steps {
      match step {
        :invite(sender, guest, role) => {
          if not is_chief[sender] or is_disabled[sender] or joined.has(guest) { continue }
          code = send_invitation(signed_in("deputy{sender}"), "guest{guest}", role)
          waiting[guest] = Link { sender, code }
          codes.push(code)
        }
        :accept(guest) => if waiting.swap_remove(guest) is some(link) {
          accept(link.code)
          codes.retain(code => code != link.code)
          _ = joined.add(guest)
        }
        :set_disabled(deputy, is_out) => {
          ann.send(Server.people.set_disabled(ids[deputy], is_out))
          is_disabled[deputy] = is_out
        }
        :give_role(deputy, role) => {
          give_role(ann, ids[deputy], role)
          is_chief[deputy] = role is :chief
        }
        :restart => {
          kill()
          start([])
        }
      }

      waiting.retain((_, link) => is_chief[link.sender] and not is_disabled[link.sender])
      listed = names_listed(ann)
      for guest in 0..3 {
        expect listed.has("guest{guest}") == (waiting.has(guest) or joined.has(guest))
      }
    }

    for code in codes {
      if waiting.any((_, link) => link.code == code) {
        accept(code)
      } else {
        expect accept(code) fails e and e.code == "bad-link"
      }
    }
  })
}

test "an invitation that's sent as its chief is being disabled doesn't last" with scenarios {
  play(() => {
    (ann, (bo, bo_id)) = (signed_in("chief"), invited("bo", :chief))
    both = [
      ann.new_call(Server.people.set_disabled(bo_id, true)),
      bo.new_call(Server.people.invite("cai", "cai@example.com", :chief)),
    ]

    replies = simulate(only: [], () => tasks.map_index(2, i => both[i].send()))
    expect replies[0].status() == 200 and replies[1].status() is 200 | 401
    expect names_listed(ann) == ["Chief cataloger", "bo"]
  })
}

test "an invitation goes with its chief even while its own account is disabled" with scenarios {
  play(() => {
    (ann, (bo, bo_id)) = (signed_in("chief"), invited("bo", :chief))
    _ = send_invitation(bo, "cai", :chief)
    bo.send(Server.people.set_disabled(id_of(bo, "cai"), true))
    give_role(ann, bo_id, :specialist)
    expect names_listed(ann) == ["Chief cataloger", "bo"]
  })
}

test "an invitation with no known sender goes with any chief, and another chief's stays" {
  var db = State {}, tx = chief_tx()
  permission = members.allowed_by_app()
  _ = password_reset.invite(edit tx, "older", permission, database)
  db.inviters.put(password_reset.invite(edit tx, "newer", permission, database).id, "ann")
  withdraw_sent_by(edit db, edit tx, "bo", permission)
  expect tx.members.list().items.map(it => it.name) == ["newer"]
}

// ## Renaming someone

test "an older entry keeps the name that it showed, however often its author is renamed" {
  var db = State {}, tx = chief_tx()
  older = HistoryEntry { at: Moment.epoch(), author_id: "wei", event: :loaded_sample }
  db.history.put("older", older)
  db.names.put("ann", "Ann")
  db.names.put("wei", "Wei")
  expect history.author_of(db, older) == "Wei"
  for (was, now) in [("Wei", "Lin"), ("Lin", "Bo")] {
    before = copy db
    change_name(edit db, edit tx, "wei", was, now)
    expect history.author_of(db, older) == "Wei" and db.names.get("wei") == now
    expect broken_rule(before, db, edit tx) is none
  }
}
