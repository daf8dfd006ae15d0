import test_tabs { css }
import server/scenarios
import ./helpers/accounts { give_role, id_of, invited, signed_in }
import ./helpers/houses { chief_with_sample }
import ./helpers/requests { add_store, assign, deleting_store, store_coded }
import ./main { play }
import ./people

with scenarios

test "a specialist can't add, take over or delete a store" {
  play(() => {
    (wei, wei_id) = invited("wei", :specialist)
    jd = wei.send(Server.stores.one(add_store(signed_in("chief"), "JD")))
    expect not jd.may_map
    expect add_store(wei, "Mine") fails e and e.kind is :forbidden
    expect assign(wei, jd.id, [wei_id]) fails e and e.kind is :forbidden
    expect wei.send(deleting_store(signed_in("chief"), jd.id)) fails e and e.kind is :forbidden
  })
}

test "a store needs a code of its own, and is only assigned to specialists" {
  play(() => {
    (chief, (_, lan_id)) = (signed_in("chief"), invited("lan"))
    jd = add_store(chief, "JD")
    expect add_store(chief, "jd") fails e and e.message == "Another store has that code."
    for user_id in [lan_id, "nobody"] {
      expect assign(chief, jd, [user_id]) fails e
        and e.message.starts_with("Only a store specialist")
    }
  })
}

test "a specialist who is demoted or disabled loses their stores" {
  play(() => {
    (chief, (_, wei_id), (_, min_id)) =
      (signed_in("chief"), invited("wei", :specialist), invited("min", :specialist))
    jd = add_store(chief, "JD", specialist_ids: [wei_id, min_id])
    expect chief.send(Server.stores.one(jd)).specialists == ["wei", "min"]
    if each(true, false) {
      give_role(chief, wei_id, :colleague)
    } else {
      chief.send(Server.people.set_disabled(wei_id, true))
    }

    expect assign(chief, jd, [wei_id]) fails e and e.kind is :invalid
    expect chief.send(Server.stores.one(jd)).specialists == ["min"]
  })
}

test "a specialist who is invited again keeps their stores only if they keep their role" {
  play(() => {
    chief = signed_in("chief")
    chief.send(Server.people.invite("wei", "wei@example.com", :specialist))
    jd = add_store(chief, "JD", specialist_ids: [id_of(chief, "wei")])
    role = each(roles.Role.specialist, roles.Role.colleague, roles.Role.chief)
    chief.send(Server.people.invite("wei", "wei@example.com", role))

    // The form has no box for someone who isn't a specialist, so it sends them back as they are.
    seen = chief.send(Server.stores.one(jd)).settings
    expect chief.send(Server.stores.update(jd, Edit.of(seen, Settings { ..seen, cap: 9 }))).cap == 9
    expect seen.specialist_ids.size == if role is :specialist { 1 } else { 0 }
  })
}

test "withdrawing an invitation frees its stores, and a screen that's behind is then refused" {
  play(() => {
    chief = signed_in("chief")
    chief.send(Server.people.invite("wei", "wei@example.com", :specialist))
    wei_id = id_of(chief, "wei")
    jd = add_store(chief, "JD", specialist_ids: [wei_id])
    seen = chief.send(Server.stores.one(jd)).settings
    deleting = deleting_store(chief, jd)
    chief.send(Server.people.withdraw(wei_id))
    expect chief.send(Server.stores.one(jd)).specialists.is_empty()

    raising_cap = Server.stores.update(jd, Edit.of(seen, Settings { ..seen, cap: 9 }))
    expect chief.send(raising_cap) fails e and e.code == "changed_elsewhere"
    expect chief.send(deleting) fails e and e.code == "changed_elsewhere"
  })
}

// ## Through the page

test "the chief adds a store for a specialist, changes its cap and deletes it" with test_tabs {
  play(() => {
    (chief, (wei, _)) = (signed_in("chief"), invited("wei", :specialist))
    _ = add_store(chief, "Dangdang")
    tab = chief.open_tab("/stores")
    tab.click("Add store")
    tab.type("Code", "JD")
    tab.type("Name", "京东")
    tab.type("Most categories for one book", "0")
    tab.click("wei (wei@example.com)")
    tab.click("Save")
    expect tab.is_visible("Enter a whole number, 1 or more.")
    tab.type("Most categories for one book", "2")
    tab.click("Save")
    expect tab.texts(css(".facts span")) == ["Up to 2 categories a book", "wei"]

    desk = wei.open_tab("/stores")
    expect desk.texts(css(".store-card h2, .store-card .primary")) == ["京东", "Yours", "Dangdang"]
    expect not desk.is_visible("Add store")
    desk.click("Dangdang")
    expect desk.is_visible("Read only") and not desk.is_visible("Settings")

    tab.click("Settings")
    tab.type("Most categories for one book", "1")
    tab.click("Save")
    expect tab.is_visible("Up to 1 category a book")
    tab.click("Delete store")
    tab.click("Delete")
    expect tab.texts(css(".store-card h2")) == ["Dangdang"]
  })
}

test "the chief can tell two specialists with one name apart" with test_tabs {
  play(() => {
    chief = signed_in("chief")
    for name in ["wei", "wang"] {
      chief.send(Server.people.invite("王伟", "{name}@example.com", :specialist))
    }

    jd = add_store(chief, "JD")
    tab = chief.open_tab("/stores/{jd}")
    for target in ["Settings", "王伟 (wang@example.com)", "Save"] { tab.click(target) }
    expect chief.send(Server.stores.one(jd)).settings.specialist_ids == [id_of(chief, "wang")]
  })
}

test "a chief is told who has just been given the store that they're assigning" with test_tabs {
  play(() => {
    (ann, (bo, _)) = (chief_with_sample(), invited("bo", :chief))
    ((_, wei_id), (_, xu_id)) = (invited("wei", :specialist), invited("xu", :specialist))
    cb = store_coded(ann, "CB")
    tab = ann.open_tab("/stores/{cb}")
    for target in ["Settings", "wei (wei@example.com)"] { tab.click(target) }
    assign(bo, cb, [xu_id])
    tab.click("Save")
    expect ann.send(Server.stores.one(cb)).specialists == ["xu"]
    expect tab.is_visible("This store's specialist is now xu.")

    for button in ["Keep mine", "Save"] { tab.click(button) }
    expect ann.send(Server.stores.one(cb)).settings.specialist_ids == [wei_id]
  })
}
