import calls { Edit }
import test_tabs { BrowserTab, css, role }
import server/scenarios { TestClient, anonymous, becomes_true, kill, start, wait }
import ../share/labels { Label }
import ./helpers/houses { Press, new_press }
import ./helpers/isbns { chahua, jianghu, xinghai }
import ./helpers/pages { card, history_lines }
import ./helpers/requests {
  add_book, add_category, category_coded, confirming, delete_book, deleting_store, discarding,
  edit_book, make_batch, map_to, race, relabel, retire, send_due, standings, store_coded,
  subject_coded,
}
import ./main { play }
import ./stores { Settings }

with scenarios, test_tabs

fn file_rows(client: TestClient, store_id: Str, id: Str) -> List<Text> {
  client.send(Server.batches.file(store_id, id)).lines()[1..].map(line => Text(line))
}

test "a batch's file has its due books, which are only sent once it's confirmed" {
  play(() => {
    Press { ann, bo, cb, gb, .. } = new_press()
    unsent: List<Text> = [
      "星海 not_sent:  > 01.03.41 01.52",
      "江湖 not_sent:  > 01.03",
      "远行 no_category:  > ",
    ]
    expect standings(bo, gb) == unsent
    (id, in_cb) = (make_batch(ann, gb), standings(bo, cb))
    expect bo.send(Server.batches.file(gb, id))
      == [
        "\u{feff}ISBN,Title,Rank,Category code,Category\r\n",
        "9787000000018,星海,1,01.03.41,科幻与奇幻\r\n",
        "9787000000018,星海,2,01.52,自然科学\r\n",
        "9787000000025,江湖,1,01.03,小说\r\n",
      ].join("")
    expect anonymous().send(Server.batches.file(gb, id)) fails e and e.kind is :signed_out
    expect standings(bo, gb) == unsent

    ann.send(confirming(gb, id))
    expect standings(bo, gb)[..2]
      == ["星海 up_to_date: 01.03.41 01.52 > 01.03.41 01.52", "江湖 up_to_date: 01.03 > 01.03"]
    expect standings(bo, cb) == in_cb and in_cb[..2].all(line => line.contains("not_sent"))
    expect make_batch(ann, gb) fails e and e.message == "No book is due for this store."
  })
}

test "a status follows the codes, and not the names" {
  play(() => {
    Press { ann, wei, bo, cb, .. } = new_press()
    (novels, martial_arts) = (category_coded(wei, cb, "1100"), category_coded(wei, cb, "1120"))
    send_due(wei, cb)
    sent: List<Text> = [
      "星海 up_to_date: 1110 1100 4100 > 1110 1100 4100",
      "江湖 up_to_date: 1120 > 1120",
    ]
    expect standings(wei, cb)[..2] == sent
    retire(wei, cb, novels)
    expect standings(wei, cb)[..2] == ["星海 changed: 1110 1100 4100 > 1110 4100 4000", sent[1]]
    retire(wei, cb, novels, is_retired: false)
    expect standings(wei, cb)[..2] == sent
    relabel(wei, cb, martial_arts, Label { code: "1120", name: "新武侠" })
    expect standings(wei, cb)[..2] == sent
    edit_book(bo, jianghu, "武林", "A12")
    expect standings(wei, cb)[1] == "武林 up_to_date: 1120 > 1120"

    relabel(wei, cb, martial_arts, Label { code: "1121", name: "新武侠" })
    expect standings(wei, cb)[..2] == [sent[0], "武林 changed: 1120 > 1121"]
    seen = ann.send(Server.stores.one(cb)).settings
    _ = ann.send(Server.stores.update(cb, Edit.of(seen, Settings { ..seen, cap: 4 })))
    expect standings(wei, cb)[0] == "星海 changed: 1110 1100 4100 > 1110 1100 4100 4000"
  })
}

test "a batch keeps its books as they were, even through a restart" {
  play(() => {
    Press { wei, bo, cb, .. } = new_press()
    id = make_batch(wei, cb)
    first = wei.send(Server.batches.file(cb, id))
    map_to(wei, cb, subject_coded(wei, "A12"), [category_coded(wei, cb, "1130")])
    edit_book(bo, xinghai, "星河", "A111 D1")
    relabel(wei, cb, category_coded(wei, cb, "1110"), Label { code: "1110", name: "科学幻想" })
    expect wei.send(Server.batches.open(cb))
      is some(Summary { size: 2, outdated: 1, deleted: 0, .. })
    expect wei.send(Server.batches.file(cb, id)) == first
    kill()
    start([])
    expect wei.send(Server.batches.file(cb, id)) == first

    wei.send(confirming(cb, id))
    expect standings(wei, cb)[..2]
      == ["星河 up_to_date: 1110 1100 4100 > 1110 1100 4100", "江湖 changed: 1120 > 1130"]
    expect history_lines(wei)[0] == "wei sent Cloud Books (CB) 2 books"
    expect file_rows(wei, cb, make_batch(wei, cb)) == ["9787000000025,江湖,1,1130,侦探推理"]
    expect wei.send(Server.batches.file(cb, id)) fails e
      and e.message == "That batch has been closed."
  })
}

test "a book that has no category isn't due, and keeps what was sent" {
  play(() => {
    ann = new_press().ann
    ink = store_coded(ann, "INK")
    send_due(ann, ink)
    sent: List<Text> = ["星海 up_to_date: SCIFI > SCIFI", "江湖 up_to_date: WUXIA > WUXIA"]
    expect standings(ann, ink)[..2] == sent
    retire(ann, ink, category_coded(ann, ink, "WUXIA"))
    expect standings(ann, ink)[1] == "江湖 changed: WUXIA > NOVEL"
    retire(ann, ink, category_coded(ann, ink, "NOVEL"))
    expect standings(ann, ink)[1] == "江湖 no_category: WUXIA > "
    expect make_batch(ann, ink) fails e and e.message == "No book is due for this store."
    retire(ann, ink, category_coded(ann, ink, "WUXIA"), is_retired: false)
    expect standings(ann, ink)[..2] == sent
  })
}

test "only a store's specialists or a chief make or close its batch, and only once" {
  play(() => {
    Press { ann, wei, bo, cb, gb } = new_press()
    (history_before, unsent) = (history_lines(ann), standings(ann, cb))
    expect make_batch(bo, cb) fails e and e.kind is :forbidden
    expect make_batch(wei, gb) fails e and e.kind is :forbidden
    (first, for_gb) = (make_batch(wei, cb), make_batch(ann, gb))
    expect make_batch(wei, cb) fails e and e.message == "This store already has an open batch."
    for call in [confirming(cb, first), discarding(cb, first)] {
      expect bo.send(call) fails e and e.kind is :forbidden
    }

    for call in [confirming(gb, for_gb), discarding(gb, for_gb)] {
      expect wei.send(call) fails e and e.kind is :forbidden
    }

    ann.send(discarding(cb, first))
    second = make_batch(ann, cb)
    for call in [confirming(cb, first), discarding(cb, first), confirming(cb, for_gb)] {
      expect wei.send(call) fails e and e.message == "That batch has been closed."
    }

    expect standings(ann, cb) == unsent and history_lines(ann) == history_before
    expect ann.send(Server.batches.open(cb))?.id == second
  })
}

test "confirming skips a deleted book, even if it's been added again" {
  play(() => {
    Press { ann, wei, bo, cb, gb } = new_press()
    edit_book(bo, jianghu, "江湖", "A13")
    send_due(ann, gb)
    id = make_batch(wei, cb)
    first = file_rows(bo, cb, id)
    delete_book(ann, xinghai)
    add_book(bo, xinghai, "星海", "A111 D1")
    expect wei.send(Server.batches.open(cb))
      is some(Summary { size: 2, outdated: 0, deleted: 1, .. })
    expect file_rows(bo, cb, id) == first

    wei.send(confirming(cb, id))
    expect standings(wei, cb)[..2]
      == ["星海 not_sent:  > 1110 1100 4100", "江湖 up_to_date: 1100 > 1100"]
    expect standings(wei, gb)[..2]
      == ["星海 not_sent:  > 01.03.41 01.52", "江湖 up_to_date: 01.03.51 > 01.03.51"]
    expect history_lines(wei)[0] == "wei sent Cloud Books (CB) 1 book"
  })
}

test "a store goes with its batch and its sendings, unless those have changed since the screen was drawn" {
  play(() => {
    Press { ann, wei, bo, cb, gb } = new_press()
    send_due(ann, gb)
    (in_gb, before_sending) = (standings(ann, gb), deleting_store(ann, cb))
    send_due(wei, cb)
    expect ann.send(before_sending) fails e and e.code == "changed_elsewhere"
    add_book(bo, chahua, "茶话", "F11")
    before_batch = deleting_store(ann, cb)
    make_batch(wei, cb)
    expect ann.send(before_batch) fails e and e.code == "changed_elsewhere"

    ann.send(deleting_store(ann, cb))
    expect ann.send(Server.batches.open(cb)) is none and standings(ann, gb)[..3] == in_gb
  })
}

test "only a cell that starts like a formula gets an apostrophe" {
  play(() => {
    Press { ann, bo, gb, .. } = new_press()
    ids = [add_category(ann, gb, "-1", "@home"), add_category(ann, gb, "007", "+1")]
    map_to(ann, gb, subject_coded(ann, "F2"), ids)
    edit_book(bo, xinghai, "=1+1", "D1")
    edit_book(bo, jianghu, `a, -"b"`, "A12")
    expect file_rows(bo, gb, make_batch(ann, gb)) == [
      "9787000000018,'=1+1,1,01.52,自然科学",
      `9787000000025,"a, -""b""",1,01.03,小说`,
      "9787000000032,远行,1,'-1,'@home",
      "9787000000032,远行,2,007,'+1",
    ]
  })
}

test "of two people who make or close a batch at once, only one does" {
  set_time_limit(2m)
  play(() => {
    Press { ann, wei, cb, .. } = new_press()
    _ = race((ann, Server.batches.make(cb)), (wei, Server.batches.make(cb)))
    id = ann.send(Server.batches.open(cb))?.id else panic("one was made")
    was_sent = race((ann, discarding(cb, id)), (wei, confirming(cb, id))) == 1
    expect standings(ann, cb)[..2].all(line => line.contains("up_to_date") == was_sent)
    expect history_lines(ann).count(line => line.contains(" sent ")) == if was_sent { 1 } else { 0 }
  })
}

test "a batch is recorded whole and once, though the server crashes or its disk fails" {
  set_time_limit(5m)
  play(() => {
    Press { wei, cb, .. } = new_press()
    (call, same_call) =
      (confirming(cb, make_batch(wei, cb)), wei.with_header("idempotency-key", "first"))
    _ = simulate(() => same_call.post_call(call))
    kill()
    start([])
    was_sent = wei.send(Server.batches.open(cb)) is none
    expect standings(wei, cb)[..2].all(line => line.contains("up_to_date") == was_sent)
    same_call.send(call)
    expect standings(wei, cb)[..2].all(line => line.contains("up_to_date"))
    expect history_lines(wei).count(line => line.contains(" sent ")) == 1
  })
}

// ## Through the page

fn counts(tab: BrowserTab) -> Text { tab.texts(css(".stats :is(dt, dd)")).join(" ") }

test "a specialist sends a batch, which a colleague can only download" {
  play(() => {
    Press { wei, bo, cb, .. } = new_press()
    tab = wei.open_tab("/stores")
    expect tab.texts(css(".due"))
      == ["2 books are due", "2 books are due", "2 books are due", "3 books are due"]
    tab.click(css("[aria-label='Cloud Books'] .due"))
    expect counts(tab) == "No category 1 Not sent 2 Up to date 0 Changed 0"
    tab.click("Make a batch")
    expect tab.is_visible("An open batch of 2 books")
      and tab.is_visible("No book has other codes now.")
    map_to(wei, cb, subject_coded(wei, "A12"), [category_coded(wei, cb, "1130")])
    expect becomes_true(15s, () => tab.is_visible("1 book has other codes now."))

    other = bo.open_tab("/stores/{cb}?tab=books")
    expect other.texts(css(".batch button")) == ["Download"]
    other.click("Download")
    saved = copy other.downloads()[0]
    expect saved.name.starts_with("CB-") and other.has_text(css(".batch"), saved.name)
    expect saved.body.starts_with("\u{feff}ISBN,") and saved.body.ends_with("江湖,1,1120,武侠\r\n")

    tab.click("Confirm as sent")
    tab.click("It was sent")
    expect counts(tab) == "No category 1 Not sent 0 Up to date 1 Changed 1"
    expect tab.is_visible("1 book is due")
    tab.click("Filter by Status")
    tab.click(role(:checkbox, "Changed"))
    tab.press("escape")
    expect tab.texts(css("tbody td")) == ["江湖", jianghu, "Changed", "1120", "1130"]
    tab.click("江湖")
    expect card(tab, "Cloud Books", ".standing > *, .code")
      == ["Changed", "Last sent: 1120", "1130"]
    expect card(tab, "Green Bamboo", ".standing > *") == ["Not sent"]
    tab.click("Stores")
    expect tab.texts(css(".due"))[..2] == ["1 book is due", "2 books are due"]
  })
}

test "a batch that takes another's place isn't confirmed by a press that was meant for the first" {
  play(() => {
    Press { ann, wei, cb, .. } = new_press()
    (tab, office) = (wei.open_tab("/stores/{cb}?tab=books"), ann.open_tab("/stores/{cb}?tab=books"))
    tab.click("Make a batch")
    if each(false, true) { tab.click("Confirm as sent") }
    wait(15s)
    for button in ["Discard batch", "Discard", "Make a batch"] { office.click(button) }
    wait(15s)
    expect not tab.is_visible("It was sent")  // A question goes with its batch.
    for button in ["Confirm as sent", "It was sent"] { tab.click(button) }
    expect tab.screen().contains("has changed since")
    expect counts(tab) == "No category 1 Not sent 2 Up to date 0 Changed 0"
    expect wei.send(Server.batches.open(cb)) is not none
  })
}

test "a store's books and its batch are in Chinese too" {
  play(() => {
    Press { ann, wei, cb, .. } = new_press()
    tab = wei.open_tab("/stores/{cb}?tab=books&lang=zh")
    tab.click("生成批次")
    delete_book(ann, xinghai)
    expect becomes_true(15s, () => tab.is_visible("其中 1 本图书已被删除。"))
    for button in ["确认已发送", "已发送"] { tab.click(button) }
    expect counts(tab) == "无分类 1 未发送 0 已是最新 1 有变动 0"
    expect tab.is_visible("没有待发送的图书") and tab.is_disabled("生成批次")
    tab.click("变更记录")
    expect tab.texts(css(".history .named > span"))[0] == "wei 向云端书城 (CB)发送了 1 本图书"
  })
}
