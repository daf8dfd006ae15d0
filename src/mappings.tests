import tasks
import test_tabs { BrowserTab, css }
import server/scenarios { anonymous, becomes_true, kill, start, wait }
import ./categories
import ./helpers/accounts { invited, signed_in }
import ./helpers/houses { House, chief_with_sample, new_house }
import ./helpers/pages { category_search, pick }
import ./helpers/requests {
  add_category, add_store, add_subject, assign, category_coded, deleting_store, heading_of, map_to,
  own_ids, relabel, retire, seen_category, store_coded, subject_coded,
}
import ./main { play }
import ./subjects

with scenarios

fn first_mapping(house: House, category_id: Text) -> calls.ExportCall<()> {
  Server.mappings.set(house.jd, house.wuxia, Seen.of(List<Text>()), [category_id])
}

test "a specialist maps only the stores that are assigned to them at the time" {
  play(() => {
    house = new_house()
    House { chief, wei, jd, dangdang, fiction, novels, stories, .. } = house
    map_to(wei, jd, fiction, [novels])
    expect map_to(wei, dangdang, fiction, [stories]) fails e
      and e.message == "This store isn't assigned to you. Ask the chief cataloger."
    expect map_to(invited("lan").0, jd, fiction, []) fails e and e.kind is :forbidden
    expect anonymous().send(first_mapping(house, novels)) fails e and e.kind is :signed_out

    assign(chief, jd, [])
    expect map_to(wei, jd, fiction, []) fails e and e.kind is :forbidden
    expect own_ids(wei, jd, fiction) == [novels]
  })
}

test "a mapping takes only its store's active categories, once each, but may keep a retired one" {
  play(() => {
    House { wei, jd, fiction, wuxia, novels, legends, stories, .. } = new_house()
    expect map_to(wei, jd, fiction, [stories]) fails e and e.kind is :not_found
    map_to(wei, jd, fiction, [legends, novels, legends])
    expect own_ids(wei, jd, fiction) == [legends, novels]

    retire(wei, jd, legends)
    expect map_to(wei, jd, wuxia, [legends]) fails e and e.message.contains("has been retired")
    map_to(wei, jd, fiction, [novels, legends])
  })
}

test "a mapping has at most 50 categories, counting retired ones and not duplicates" {
  play(() => {
    (chief, too_long) =
      (signed_in("chief"), "A mapping can have at most 50 categories, counting retired ones.")
    (store, subject) = (add_store(chief, "T"), add_subject(chief, "X", "Xianxia"))
    ids = List.filled_by(51, at => add_category(chief, store, "C{at + 1}", "分类"))
    expect map_to(chief, store, subject, ids) fails e and e.message == too_long
    expect chief.send(Server.history.newest(none)).entries.is_empty()
    map_to(chief, store, subject, ids[..50] + [ids[0]])
    expect own_ids(chief, store, subject) == ids[..50]

    retire(chief, store, ids[0])
    expect map_to(chief, store, subject, ids) fails e and e.message == too_long
    map_to(chief, store, subject, [ids[50]] + ids[1..50])
  })
}

test "a mapped category can't be deleted, and a deleted subject or store takes its mappings" {
  play(() => {
    House { chief, jd, fiction, wuxia, novels, legends, .. } = new_house()
    unmapped = Seen.of(heading_of(chief, wuxia))
    map_to(chief, jd, wuxia, [legends])
    deleting = Server.categories.delete(jd, seen_category(chief, jd, legends))
    expect chief.send(deleting) fails e and e.message.contains("Retire it")
    expect chief.send(Server.subjects.delete(unmapped)) fails e and e.code == "changed_elsewhere"
    chief.send(Server.subjects.delete(Seen.of(heading_of(chief, wuxia))))
    expect chief.send(deleting) fails e and e.code == "changed_elsewhere"
    chief.send(Server.categories.delete(jd, seen_category(chief, jd, legends)))

    map_to(chief, jd, fiction, [novels])
    chief.send(deleting_store(chief, jd))
    expect heading_of(chief, fiction).mappings.is_empty()
  })
}

// Each kind of work that can be done in a store, and whether it would be lost with JD or with
// Wuxia.
table Work              | goes_with_jd: Bool | goes_with_wuxia: Bool {
  reorder               | true               | true
  replace               | true               | true
  unmap                 | true               | true
  hand_to_other_subject | true               | true
  hand_to_other_store   | true               | true
  map_in_other_store    | false              | true
  map_other_subject     | true               | false
  add_category          | true               | false
  rename_category       | true               | false
  retire_category       | true               | false
  delete_category       | true               | false
  add_to_other_store    | false              | false
}

test "a deletion is refused exactly when it would take work that the chief hasn't seen" {
  set_time_limit(3m)
  play(() => {
    House { chief, wei, jd, dangdang, fiction, wuxia, novels, legends, stories } = new_house()
    poems = add_category(wei, jd, "3", "Poems")
    map_to(wei, jd, wuxia, [novels, legends])
    work = each(Work.all)
    (deleting, is_at_risk) = if each(true, false) {
      (deleting_store(chief, jd), work.goes_with_jd)
    } else {
      (Server.subjects.delete(Seen.of(heading_of(chief, wuxia))), work.goes_with_wuxia)
    }

    match work {
      :reorder => map_to(wei, jd, wuxia, [legends, novels])
      :replace => map_to(wei, jd, wuxia, [novels, poems])
      :unmap => map_to(wei, jd, wuxia, [])
      :hand_to_other_subject => {
        map_to(wei, jd, wuxia, [])
        map_to(wei, jd, fiction, [novels, legends])
      }
      :hand_to_other_store => {
        map_to(wei, jd, wuxia, [])
        map_to(chief, dangdang, wuxia, [stories])
      }
      :map_in_other_store => map_to(chief, dangdang, wuxia, [stories])
      :map_other_subject => map_to(wei, jd, fiction, [novels])
      :add_category => _ = add_category(wei, jd, "4", "Plays")
      :rename_category => relabel(wei, jd, poems, Label { code: "3", name: "Verse" })
      :retire_category => retire(wei, jd, poems)
      :delete_category => wei.send(Server.categories.delete(jd, seen_category(wei, jd, poems)))
      :add_to_other_store => _ = add_category(chief, dangdang, "2", "Plays")
    }

    if is_at_risk {
      expect chief.send(deleting) fails e and e.code == "changed_elsewhere"
    } else {
      chief.send(deleting)
    }
  })
}

test "of two people who map a subject at once, one is saved and the other is refused" {
  play(() => {
    house = new_house()
    (clients, ids) = ([house.chief, house.wei], [house.novels, house.legends])
    replies = simulate(
      only: [],
      () => tasks.map_index(2, i => clients[i].post_call(first_mapping(house, ids[i]))),
    )
    winner = replies.find_where(reply => reply.status() == 200) else panic("neither was saved")
    expect replies[1 - winner].contains("changed_elsewhere")
    expect own_ids(house.wei, house.jd, house.wuxia) == [ids[winner]]
  })
}

test "a mapping is saved though the server crashes or its disk fails, and outlasts a restart" {
  set_time_limit(5m)
  play(() => {
    house = new_house()
    same_call = house.wei.with_header("idempotency-key", "first-mapping")
    _ = simulate(() => same_call.post_call(first_mapping(house, house.novels)))
    same_call.send(first_mapping(house, house.novels))
    kill()
    start([])
    expect own_ids(house.wei, house.jd, house.wuxia) == [house.novels]
  })
}

// ## Through the page

fn open_wuxia(house: House) -> BrowserTab {
  tab = house.wei.open_tab("/subjects?open={house.wuxia}")
  tab.click("Map Wuxia in JD")
  tab
}

test "a specialist maps a subject in their own store, and then lets it borrow again"
    with test_tabs {
  play(() => {
    house = new_house()
    map_to(house.wei, house.jd, house.fiction, [house.novels])
    tab = open_wuxia(house)
    expect tab.is_visible("With no category of its own, it borrows Novels (1).")
    for typed in ["nov", "no such category", "leg"] { pick(tab, category_search, typed) }
    tab.focus("Move Legends")
    for key in ["space", "up", "space"] { tab.press(key) }
    tab.click("Save")
    shown = css(".listings :is(strong, .tag, .trail, .fit)")
    expect tab.texts(shown).join("; ") == "Dangdang; Unmapped; JD; Legends; Novels; Exact"
    expect not tab.is_visible("Map Wuxia in Dangdang")

    tab.click("Map Wuxia in JD")
    for button in ["Remove Legends", "Remove Novels", "Save"] { tab.click(button) }
    expect tab.texts(shown).join("; ") == "Dangdang; Unmapped; JD; Novels; from Fiction; Borrowed"
  })
}

test "a mapping isn't saved without a category that's typed but not picked" with test_tabs {
  play(() => {
    ann = chief_with_sample()
    (cb, b1) = (store_coded(ann, "CB"), subject_coded(ann, "B1"))
    tab = ann.open_tab("/subjects?open={b1}")
    for button in ["Map Chinese history in Cloud Books", "Remove Imperial China"] {
      tab.click(button)
    }

    tab.type(category_search, "5100")
    tab.click("Save")
    expect own_ids(ann, cb, b1) == [category_coded(ann, cb, "2100")]
    expect tab.is_visible("Pick one of the suggestions, or clear the search.")
    pick(tab, category_search, "5100")
    tab.click("Save")
    expect own_ids(ann, cb, b1) == [category_coded(ann, cb, "5100")]
  })
}

test "a save doesn't replace someone else's until the specialist has been shown it" with test_tabs {
  play(() => {
    house = new_house()
    tab = open_wuxia(house)
    pick(tab, category_search, "Legends")
    map_to(house.chief, house.jd, house.wuxia, [house.novels])
    tab.click("Save")
    expect becomes_true(
      15s,
      () => tab.is_visible("Someone has just changed this mapping to Novels (1)."),
    )
    expect own_ids(house.wei, house.jd, house.wuxia) == [house.novels]
    tab.click("Save")
    expect own_ids(house.wei, house.jd, house.wuxia) == [house.legends]
  })
}

test "a specialist is told if the category was retired, or the store taken away, meanwhile"
    with test_tabs {
  play(() => {
    house = new_house()
    tab = open_wuxia(house)
    pick(tab, category_search, "Legends")
    retire(house.chief, house.jd, house.legends)
    tab.click("Save")
    expect tab.is_visible("“Legends” has been retired. Choose another category.")
    assign(house.chief, house.jd, [])
    tab.click("Save")
    expect tab.is_visible("This store isn't assigned to you. Ask the chief cataloger.")
  })
}

test "what a specialist has chosen outlasts an outage" with test_tabs {
  play(() => {
    house = new_house()
    tab = open_wuxia(house)
    pick(tab, category_search, "Legends")
    tab.set_network(:offline)
    tab.click("Save")
    wait(2m)
    expect tab.is_visible("Remove Legends")
    tab.set_network(:ok)
    wait(1m)
    tab.click("Save")
    expect own_ids(house.wei, house.jd, house.wuxia) == [house.legends]
  })
}

test "a specialist is told if the subject that they're mapping is deleted" with test_tabs {
  play(() => {
    house = new_house()
    tab = house.wei.open_tab(each("/subjects?open={house.wuxia}", "/stores/{house.jd}"))
    tab.click("Map Wuxia in JD")
    house.chief.send(Server.subjects.delete(Seen.of(heading_of(house.chief, house.wuxia))))
    expect becomes_true(15s, () => tab.is_visible("That subject has been deleted."))
  })
}

test "a retired category isn't offered" with test_tabs {
  play(() => {
    house = new_house()
    retire(house.wei, house.jd, house.novels)
    tab = open_wuxia(house)
    tab.type(category_search, "e")
    expect tab.texts(css("[role=option] strong")) == ["Legends"]
  })
}

test "a deletion doesn't take a mapping that was changed while the chief was being asked"
    with test_tabs {
  play(() => {
    House { chief, wei, jd, wuxia, novels, legends, .. } = new_house()
    map_to(wei, jd, wuxia, [novels])
    button = each("Delete subject", "Delete store")
    tab = chief.open_tab(
      if button == "Delete store" { "/stores/{jd}" } else { "/subjects?open={wuxia}" }
    )
    tab.click(button)
    map_to(wei, jd, wuxia, [legends])
    tab.click("Delete")
    expect own_ids(wei, jd, wuxia) == [legends]

    // The page has caught up by now, so the chief can go ahead.
    wait(15s)
    for target in [button, "Delete"] { tab.click(target) }
    expect own_ids(wei, jd, wuxia) fails e and e.kind is :not_found
  })
}

test "a specialist who chooses one category too many is told the limit" with test_tabs {
  play(() => {
    House { wei, jd, wuxia, .. } = new_house()
    map_to(wei, jd, wuxia, List.filled_by(50, at => add_category(wei, jd, "C{at}", "分类")))
    tab = wei.open_tab("/subjects?open={wuxia}")
    tab.click("Map Wuxia in JD")
    pick(tab, category_search, "Legends")
    tab.click("Save")
    expect tab.is_visible("A mapping can have at most 50 categories, counting retired ones.")
  })
}
