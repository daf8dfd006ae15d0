import calls { Edit, Seen }
import tasks
import test_tabs { css }
import server/scenarios { becomes_true, kill, start, wait }
import ./helpers/accounts { accept, give_role, id_of, invited, rename, send_invitation, signed_in }
import ./helpers/houses { House, chief_with_sample, new_house }
import ./helpers/isbns { jianghu }
import ./helpers/pages { category_search, history_lines, pick }
import ./helpers/requests {
  add_book, add_category, add_store, add_subject, assign, deleting_store, edit_book, editing,
  heading_of, map_to, moving, relabel, retire, store_coded,
}
import ./main { play }
import ./people
import ./stores { Settings }
import ./subjects

with scenarios, test_tabs

// A new house starts with this entry.
const gave_jd = "Chief cataloger gave the store JD (JD) to wei"

test "the history says who did what, and leaves out a save that changed nothing" {
  play(() => {
    House { chief, wei, jd, fiction, wuxia, novels, legends, .. } = new_house()
    expect history_lines(wei) == [gave_jd]
    for _ in 0..2 { map_to(wei, jd, wuxia, [legends, novels]) }
    map_to(chief, jd, wuxia, [])
    for is_retired in [true, true, false] { retire(wei, jd, novels, is_retired) }
    _ = chief.send(moving(chief, wuxia, none))
    for _ in 0..2 { _ = chief.send(moving(chief, wuxia, fiction)) }
    chief.send(Server.subjects.delete(Seen.of(heading_of(chief, wuxia))))
    seen = chief.send(Server.stores.one(jd)).settings
    _ = chief.send(Server.stores.update(jd, Edit.of(seen, Settings { ..seen, cap: 5 })))
    chief.send(deleting_store(chief, jd))

    expect history_lines(wei) == [
      "Chief cataloger deleted the store JD (JD)",
      "Chief cataloger changed the cap in JD (JD) from 2 to 5",
      "Chief cataloger deleted the subject Wuxia (F1)",
      "Chief cataloger moved Wuxia (F1) beneath Fiction (F)",
      "Chief cataloger moved Wuxia (F1) to the top of the tree",
      "wei restored Novels (1) in JD (JD)",
      "wei retired Novels (1) in JD (JD)",
      "Chief cataloger removed the mapping of Wuxia (F1) in JD (JD)",
      "Before: Legends (2) · Novels (1)",
      "wei mapped Wuxia (F1) to Legends (2) · Novels (1) in JD (JD)",
      gave_jd,
    ]
  })
}

test "the history says who turned a mapped category into another" {
  play(() => {
    House { wei, jd, wuxia, novels, .. } = new_house()
    map_to(wei, jd, wuxia, [novels])
    for _ in 0..2 {
      relabel(wei, jd, novels, Label { code: "9", name: "Cookery" })
    }

    shown = history_lines(wei)
    expect shown.size == 3 and shown[0] == "wei changed Novels (1) to Cookery (9) in JD (JD)"
  })
}

test "a change between two categories with one name can be seen" {
  play(() => {
    House { chief, wei, jd, wuxia, .. } = new_house()
    map_to(wei, jd, wuxia, [add_category(wei, jd, "19", "其他")])
    tab = wei.open_tab("/subjects?open={wuxia}")
    tab.click("Map Wuxia in JD")
    map_to(chief, jd, wuxia, [add_category(wei, jd, "29", "其他")])
    expect becomes_true(
      15s,
      () => tab.is_visible("Someone has just changed this mapping to 其他 (29)."),
    )
    expect history_lines(wei)[..2]
      == ["Chief cataloger mapped Wuxia (F1) to 其他 (29) in JD (JD)", "Before: 其他 (19)"]
  })
}

test "a mapping is saved and recorded once, whatever the network does" {
  play(() => {
    wei = new_house().wei
    tab = wei.open_tab("/gaps")
    tab.click("Map Fiction in JD")
    pick(tab, category_search, "Novels")
    tab.set_network(each(:lost_request(1), :lost_reply(1), :repeat(5s)))
    tab.click("Save")
    wait(45s)
    expect not tab.is_visible("Edit mapping")
    expect history_lines(wei) == ["wei mapped Fiction (F) to Novels (1) in JD (JD)", gave_jd]
  })
}

test "older changes go on from where the first page ends" {
  play(() => {
    House { wei, jd, novels, .. } = new_house()
    for turn in 0..51 { retire(wei, jd, novels, is_retired: turn % 2 == 0) }
    tab = wei.open_tab("/history")
    expect tab.count(css(".history li")) == 50
    tab.click("Older changes")
    expect tab.texts(css(".history .named")) == ["wei retired Novels (1) in JD (JD)", gave_jd]
  })
}

test "the history says who gave an invitee a store, and whose demotion of a chief took it away" {
  play(() => {
    (ann, (bo, bo_id)) = (signed_in("chief"), invited("bo", :chief))
    code = send_invitation(bo, "wei", :specialist)
    store = add_store(bo, "T", specialist_ids: [id_of(bo, "wei")])
    expect history_lines(ann) == ["bo gave the store T (T) to wei"]

    give_role(ann, bo_id, :colleague)
    expect accept(code) fails e and e.code == "bad-link"
    expect ann.send(Server.stores.one(store)).specialists.is_empty()
    expect history_lines(ann)
      == ["Chief cataloger took the store T (T) from wei", "bo gave the store T (T) to wei"]
    expect not ann.post_call(Server.history.newest(none)).contains("@")
  })
}

type Loss = settings | demotion | disabling | second_invitation | withdrawal | chief_disabled

test "each way of losing a store is recorded once for each store, with the name at the time" {
  play(() => {
    (ann, (bo, bo_id)) = (signed_in("chief"), invited("bo", :chief))
    bo.send(Server.people.invite("王伟", "wei@example.com", :specialist))
    wei_id = id_of(bo, "wei")
    ids = [add_store(bo, "T", specialist_ids: [wei_id]), add_store(bo, "U")]
    for id in ids { assign(bo, id, [wei_id, wei_id]) }
    match each(Loss.all) {
      :settings => {
        for id in ids { assign(ann, id, []) }
      }
      :demotion => give_role(ann, wei_id, :colleague)
      :disabling => ann.send(Server.people.set_disabled(wei_id, true))
      :second_invitation => _ = send_invitation(ann, "wei", :chief)
      :withdrawal => ann.send(Server.people.withdraw(wei_id))
      :chief_disabled => ann.send(Server.people.set_disabled(bo_id, true))
    }

    expect history_lines(ann) == [
      "Chief cataloger took the store U (U) from 王伟",
      "Chief cataloger took the store T (T) from 王伟",
      "bo gave the store U (U) to 王伟",
      "bo gave the store T (T) to 王伟",
    ]
  })
}

test "a deleted subject's one entry lists the mappings that went with it" {
  play(() => {
    ann = signed_in("chief")
    (v, u, t) = (add_store(ann, "V"), add_store(ann, "U"), add_store(ann, "T"))
    fiction = add_subject(ann, "F", "Fiction")
    x = add_subject(ann, "X", "Xianxia", fiction)
    (scifi, wuxia) = (add_category(ann, t, "1010", "科幻"), add_category(ann, t, "1020", "武侠"))
    map_to(ann, t, x, [wuxia, scifi])
    map_to(ann, u, x, [add_category(ann, u, "7", "小说")])
    map_to(ann, v, fiction, [add_category(ann, v, "8", "文学")])
    retire(ann, t, scifi)
    earlier = history_lines(ann)

    ann.send(Server.subjects.delete(Seen.of(heading_of(ann, x))))
    shown = history_lines(ann)
    expect shown[..3] == [
      "Chief cataloger deleted the subject Xianxia (X)",
      "Its mapping in T (T): 武侠 (1020) · 科幻 (1010)",
      "Its mapping in U (U): 小说 (7)",
    ]
    expect shown[3..] == earlier
  })
}

test "a long entry is shown whole, on a desktop and on a phone" {
  set_time_limit(2m)
  play(() => {
    ann = signed_in("chief")
    store = add_store(ann, "The Cape Bookshop of Kaohsiung")
    subject = add_subject(ann, "X", "Xianxia")
    ids = List.filled_by(12, at => add_category(ann, store, "{1000 + at}", "Martial arts"))
    map_to(ann, store, subject, ids + [add_category(ann, store, "W", "w".repeat(200))])
    map_to(ann, store, subject, ids)
    ann.send(Server.subjects.delete(Seen.of(heading_of(ann, subject))))

    tab = ann.open_tab("/history")
    tab.resize(each(375, 1280), 800)
    for line in ["1) .named > span", "1) small", "2) .named > span", "2) small"] {
      expect not tab.overflows_horizontally(css(".history li:nth-child({line}"))
    }

    expect not tab.overflows_horizontally(css("html"))
  })
}

// ## Renaming someone

test "an entry keeps its author's name, and a renaming has an entry of its own" {
  play(() => {
    (ann, (wei, wei_id)) = (chief_with_sample(), invited("wei", :specialist))
    add_book(wei, jianghu, "江湖", "A12")
    edit_book(wei, jianghu, "江湖", "A13")
    for _ in 0..2 { rename(ann, wei_id, "Lin") }
    edit_book(wei, jianghu, "江湖", "A14")
    if each(false, true) {
      kill()
      start([])
    }

    expect history_lines(ann) == [
      "Lin changed the subjects of 江湖 (9787000000025) to Mystery (A14)",
      "Before: Historical fiction (A13)",
      "Chief cataloger renamed wei to Lin",
      "wei changed the subjects of 江湖 (9787000000025) to Historical fiction (A13)",
      "Before: Wuxia (A12)",
      "Chief cataloger loaded the sample",
    ]
    expect not ann.post_call(Server.history.newest(none)).contains("@")
    expect ann.open_tab("/history?lang=zh").is_visible("Chief cataloger 将wei改名为Lin")
  })
}

test "a chief who renames themselves does so under their old name" {
  play(() => {
    ann = chief_with_sample()
    rename(ann, id_of(ann, "chief"), "Ann")
    _ = send_invitation(ann, "xu", :specialist)
    rename(ann, id_of(ann, "xu"), "徐")
    ann.send(Server.people.withdraw(id_of(ann, "xu")))
    expect history_lines(ann) == [
      "Ann renamed xu to 徐",
      "Chief cataloger renamed Chief cataloger to Ann",
      "Chief cataloger loaded the sample",
    ]
  })
}

test "an entry has the name from just before or just after a renaming that comes at once" {
  play(() => {
    (ann, (wei, wei_id)) = (chief_with_sample(), invited("wei", :specialist))
    add_book(wei, jianghu, "江湖", "A12")
    seen = people.Details { name: "wei", role: :specialist }
    both = [
      ann.new_call(Server.people.update(wei_id, Edit.of(seen, people.Details {
        ..seen,
        name: "Lin",
      }))),
      wei.new_call(editing(wei, jianghu, "江湖", "A13")),
    ]

    _ = simulate(only: [], () => tasks.map_index(2, i => both[i].send()))
    authors = ann.send(Server.history.newest(none)).entries[..2].map(it => it.author)
    expect authors == ["Lin", "Chief cataloger"] or authors == ["Chief cataloger", "wei"]
  })
}

test "a second invitation renames someone with no entry, and an edit's entries have the old name" {
  play(() => {
    ann = chief_with_sample()
    cb = store_coded(ann, "CB")
    ann.send(Server.people.invite("Wei", "wei@example.com", :specialist))
    id = id_of(ann, "wei")
    assign(ann, cb, [id])
    ann.send(Server.people.invite("Lin", "wei@example.com", :specialist))
    earlier: List<Text> = [
      "Chief cataloger gave the store Cloud Books (CB) to Wei",
      "Chief cataloger loaded the sample",
    ]
    expect ann.send(Server.stores.one(cb)).specialists == ["Lin"] and history_lines(ann) == earlier

    seen = people.Details { name: "Lin", role: :specialist }
    wanted = people.Details { name: "Xu", role: :colleague }
    _ = ann.send(Server.people.update(id, Edit.of(seen, wanted)))
    expect history_lines(ann)[..2] == [
      "Chief cataloger renamed Lin to Xu",
      "Chief cataloger took the store Cloud Books (CB) from Lin",
    ]
    expect history_lines(ann)[2..] == earlier
  })
}
