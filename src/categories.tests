import test_tabs { css }
import server/scenarios
import ./helpers/accounts { invited, signed_in }
import ./helpers/requests { add_category, add_store, retire, seen_category }
import ./main { play }

with scenarios

test "a code is unique within a store, but two stores may share one" {
  play(() => {
    chief = signed_in("chief")
    (jd, dangdang) = (add_store(chief, "JD"), add_store(chief, "Dangdang"))
    _ = (add_category(chief, jd, "b", "History"), add_category(chief, jd, "a", "Novels"))
    _ = add_category(chief, dangdang, "a", "Fiction")
    expect add_category(chief, jd, "A", "Again") fails e and e.message.contains("has that code")
    expect chief.send(Server.categories.list(jd)).map(it => it.label.name).join(" ")
      == "Novels History"
  })
}

test "nobody changes the categories of a store that isn't theirs" {
  play(() => {
    (chief, (wei, wei_id), (lan, _)) =
      (signed_in("chief"), invited("wei", :specialist), invited("lan"))
    (jd, dangdang) =
      (add_store(chief, "JD", specialist_ids: [wei_id]), add_store(chief, "Dangdang"))
    retire(wei, jd, add_category(wei, jd, "1", "Novels"))

    seen = seen_category(wei, dangdang, add_category(chief, dangdang, "1", "Fiction"))
    renaming = Edit.of(seen.value.label, Label { code: "1", name: "Mine" })
    for client in [copy wei, lan] {
      expect add_category(client, dangdang, "2", "Mine") fails e and e.kind is :forbidden
      expect retire(client, dangdang, seen.value.id) fails e and e.kind is :forbidden
      expect client.send(Server.categories.update(dangdang, seen.value.id, renaming)) fails e
        and e.kind is :forbidden
      expect client.send(Server.categories.delete(dangdang, seen)) fails e and e.kind is :forbidden
    }

    // Naming their own store doesn't let a specialist reach another's category.
    expect wei.send(Server.categories.set_retired(jd, seen, true)) fails e and e.kind is :not_found
  })
}

test "renaming a category doesn't restore it, or undo someone else's rename" {
  play(() => {
    chief = signed_in("chief")
    jd = add_store(chief, "JD")
    id = add_category(chief, jd, "1", "Novel")
    seen = seen_category(chief, jd, id).value.label
    retire(chief, jd, id)
    _ = chief.send(Server.categories.update(jd, id, Edit.of(seen, Label {
      ..seen,
      name: "Novels",
    })))

    expect seen_category(chief, jd, id).value.is_retired
    late = Server.categories.update(jd, id, Edit.of(seen, Label { ..seen, name: "Tales" }))
    expect chief.send(late) fails e and e.code == "changed_elsewhere"
  })
}

test "a category isn't retired from a screen that hasn't shown its new name" {
  play(() => {
    chief = signed_in("chief")
    jd = add_store(chief, "JD")
    id = add_category(chief, jd, "1", "Novels")
    seen = seen_category(chief, jd, id)
    renaming = Edit.of(seen.value.label, Label { code: "1", name: "Poetry" })
    _ = chief.send(Server.categories.update(jd, id, renaming))
    expect chief.send(Server.categories.set_retired(jd, seen, true)) fails e
      and e.code == "changed_elsewhere"
  })
}

// ## Through the page

test "a specialist adds, renames, retires, restores and deletes a category" with test_tabs {
  play(() => {
    (wei, wei_id) = invited("wei", :specialist)
    address =
      "/stores/{add_store(signed_in("chief"), "JD", specialist_ids: [wei_id])}?tab=categories"
    tab = wei.open_tab(address)
    expect tab.is_visible("This store has no categories yet.")
    tab.click("Add category")
    tab.type("Code", "3258")
    tab.type("Name", "Novel")
    tab.click("Save")
    tab.click("Edit Novel")
    tab.type("Name", "Novels")
    tab.click("Save")
    tab.click("Retire Novels")
    tab.click("Retire")

    reader = invited("lan").0.open_tab(address)
    expect reader.texts(css("tbody td")) == ["Novels", "3258", "Retired", "0"]
    expect not reader.is_visible("Add category") and not reader.is_visible("Restore Novels")

    tab.click("Restore Novels")
    expect tab.texts(css("td .status")) == ["Active"]
    tab.click("Delete Novels")
    tab.click("Delete")
    expect tab.is_visible("This store has no categories yet.")
  })
}

test "two cells that are pasted into one field are refused, in the page's language" with test_tabs {
  play(() => {
    chief = signed_in("chief")
    tab = chief.open_tab("/stores/{add_store(chief, "JD")}?tab=categories&lang=zh")
    tab.click("添加分类")
    tab.type("代码", "1\t小说")
    tab.type("名称", "小说")
    tab.click("保存")
    expect tab.is_visible("代码和名称不能含有制表符、换行符或其他控制字符。")
  })
}

test "an invisible character doesn't make a new code, in the form or in a paste" with test_tabs {
  play(() => {
    chief = signed_in("chief")
    store = add_store(chief, "T")
    _ = add_category(chief, store, "1010", "科幻")
    tab = chief.open_tab("/stores/{store}?tab=categories")
    tab.click("Add category")
    tab.type("Name", "科幻")
    for (code, complaint) in [
      ("10\u{200b}10", "Another of this store's categories has that code."),
      ("\u{2060}", "Enter a code of up to 40 characters."),
    ] {
      tab.type("Code", code)
      tab.click("Save")
      expect tab.is_visible(complaint) and tab.is_focused("Code")
    }

    for button in ["Cancel", "Paste a list"] { tab.click(button) }
    tab.type("Rows", "1010\u{200b}\t科幻\n20\u{ad}20\t历史")
    tab.click("Save")
    expect tab.is_visible("Added 1. Skipped 1 that was already there.")
    expect tab.count(css("dialog")) == 0
    expect chief.send(Server.categories.list(store)).map(it => it.label.code).join(" ")
      == "1010 2020"
  })
}
