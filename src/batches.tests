import calls { Edit }
import test_tabs
import extra/data_table { Query }
import server/scenarios { TestClient, anonymous, kill, start }
import ../share/labels { Label }
import ./books {
  Press, add_book, chahua, delete_book, edit_book, jianghu, new_press, race, xinghai,
}
import ./categories { add_category, relabel, retire }
import ./history { lines }
import ./main { play }
import ./mappings { map_to }
import ./sample { category_coded, store_coded, subject_coded }
import ./statuses
import ./stores { Settings, deleting_store }

with scenarios, test_tabs

pub fn make_batch(client: TestClient, store_id: Str) -> ignorable Text {
  client.send(Server.batches.make(store_id))
}

fn confirming(store_id: Str, id: Text) -> calls.ExportCall<()> {
  Server.batches.confirm(store_id, Seen.of(id))
}

pub fn discarding(store_id: Str, id: Text) -> calls.ExportCall<()> {
  Server.batches.discard(store_id, Seen.of(id))
}

pub fn send_due(client: TestClient, store_id: Str) {
  client.send(confirming(store_id, make_batch(client, store_id)))
}

// Returns a line for each book, with its status, the codes that were sent, and today's.
fn standings(client: TestClient, store_id: Str) -> List<Text> {
  client.send(Server.statuses.of_store(store_id, Query {})).page.rows.map(row => {
    Standing { status, sent, today } = row.standing
    "{row.title} {status.name}: {sent.join(" ")} > {today.join(" ")}"
  })
}

fn file_rows(client: TestClient, store_id: Str, id: Str) -> List<Text> {
  client.send(Server.batches.file(store_id, id)).lines()[1..].map(line => Text(line))
}

test "a batch's file has its due books, which are only sent once it's confirmed" {
  play(() => {
    Press { ann, bo, cb, gb, .. } = new_press()
    unsent: List<Text> = [
      "星海 not_sent:  > 01.03.41 01.52",
      "江湖 not_sent:  > 01.03",
      "远行 no_category:  > ",
    ]
    expect standings(bo, gb) == unsent
    (id, in_cb) = (make_batch(ann, gb), standings(bo, cb))
    expect bo.send(Server.batches.file(gb, id))
      == [
        "\u{feff}ISBN,Title,Rank,Category code,Category\r\n",
        "9787000000018,星海,1,01.03.41,科幻与奇幻\r\n",
        "9787000000018,星海,2,01.52,自然科学\r\n",
        "9787000000025,江湖,1,01.03,小说\r\n",
      ].join("")
    expect anonymous().send(Server.batches.file(gb, id)) fails e and e.kind is :signed_out
    expect standings(bo, gb) == unsent

    ann.send(confirming(gb, id))
    expect standings(bo, gb)[..2]
      == ["星海 up_to_date: 01.03.41 01.52 > 01.03.41 01.52", "江湖 up_to_date: 01.03 > 01.03"]
    expect standings(bo, cb) == in_cb and in_cb[..2].all(line => line.contains("not_sent"))
    expect make_batch(ann, gb) fails e and e.message == "No book is due for this store."
  })
}

test "a status follows the codes, and not the names" {
  play(() => {
    Press { ann, wei, bo, cb, .. } = new_press()
    (novels, martial_arts) = (category_coded(wei, cb, "1100"), category_coded(wei, cb, "1120"))
    send_due(wei, cb)
    sent: List<Text> = [
      "星海 up_to_date: 1110 1100 4100 > 1110 1100 4100",
      "江湖 up_to_date: 1120 > 1120",
    ]
    expect standings(wei, cb)[..2] == sent
    retire(wei, cb, novels)
    expect standings(wei, cb)[..2] == ["星海 changed: 1110 1100 4100 > 1110 4100 4000", sent[1]]
    retire(wei, cb, novels, is_retired: false)
    expect standings(wei, cb)[..2] == sent
    relabel(wei, cb, martial_arts, Label { code: "1120", name: "新武侠" })
    expect standings(wei, cb)[..2] == sent
    edit_book(bo, jianghu, "武林", "A12")
    expect standings(wei, cb)[1] == "武林 up_to_date: 1120 > 1120"

    relabel(wei, cb, martial_arts, Label { code: "1121", name: "新武侠" })
    expect standings(wei, cb)[..2] == [sent[0], "武林 changed: 1120 > 1121"]
    seen = ann.send(Server.stores.one(cb)).settings
    _ = ann.send(Server.stores.update(cb, Edit.of(seen, Settings { ..seen, cap: 4 })))
    expect standings(wei, cb)[0] == "星海 changed: 1110 1100 4100 > 1110 1100 4100 4000"
  })
}

test "a batch keeps its books as they were, even through a restart" {
  play(() => {
    Press { wei, bo, cb, .. } = new_press()
    id = make_batch(wei, cb)
    first = wei.send(Server.batches.file(cb, id))
    map_to(wei, cb, subject_coded(wei, "A12"), [category_coded(wei, cb, "1130")])
    edit_book(bo, xinghai, "星河", "A111 D1")
    relabel(wei, cb, category_coded(wei, cb, "1110"), Label { code: "1110", name: "科学幻想" })
    expect wei.send(Server.batches.open(cb))
      is some(Summary { size: 2, outdated: 1, deleted: 0, .. })
    expect wei.send(Server.batches.file(cb, id)) == first
    kill()
    start([])
    expect wei.send(Server.batches.file(cb, id)) == first

    wei.send(confirming(cb, id))
    expect standings(wei, cb)[..2]
      == ["星河 up_to_date: 1110 1100 4100 > 1110 1100 4100", "江湖 changed: 1120 > 1130"]
    expect lines(wei)[0] == "wei sent Cloud Books (CB) 2 books"
    expect file_rows(wei, cb, make_batch(wei, cb)) == ["9787000000025,江湖,1,1130,侦探推理"]
    expect wei.send(Server.batches.file(cb, id)) fails e
      and e.message == "That batch has been closed."
  })
}

test "a book that has no category isn't due, and keeps what was sent" {
  play(() => {
    ann = new_press().ann
    ink = store_coded(ann, "INK")
    send_due(ann, ink)
    sent: List<Text> = ["星海 up_to_date: SCIFI > SCIFI", "江湖 up_to_date: WUXIA > WUXIA"]
    expect standings(ann, ink)[..2] == sent
    retire(ann, ink, category_coded(ann, ink, "WUXIA"))
    expect standings(ann, ink)[1] == "江湖 changed: WUXIA > NOVEL"
    retire(ann, ink, category_coded(ann, ink, "NOVEL"))
    expect standings(ann, ink)[1] == "江湖 no_category: WUXIA > "
    expect make_batch(ann, ink) fails e and e.message == "No book is due for this store."
    retire(ann, ink, category_coded(ann, ink, "WUXIA"), is_retired: false)
    expect standings(ann, ink)[..2] == sent
  })
}

test "only a store's specialists or a chief make or close its batch, and only once" {
  play(() => {
    Press { ann, wei, bo, cb, gb } = new_press()
    (history_before, unsent) = (lines(ann), standings(ann, cb))
    expect make_batch(bo, cb) fails e and e.kind is :forbidden
    expect make_batch(wei, gb) fails e and e.kind is :forbidden
    (first, for_gb) = (make_batch(wei, cb), make_batch(ann, gb))
    expect make_batch(wei, cb) fails e and e.message == "This store already has an open batch."
    for call in [confirming(cb, first), discarding(cb, first)] {
      expect bo.send(call) fails e and e.kind is :forbidden
    }

    for call in [confirming(gb, for_gb), discarding(gb, for_gb)] {
      expect wei.send(call) fails e and e.kind is :forbidden
    }

    ann.send(discarding(cb, first))
    second = make_batch(ann, cb)
    for call in [confirming(cb, first), discarding(cb, first), confirming(cb, for_gb)] {
      expect wei.send(call) fails e and e.message == "That batch has been closed."
    }

    expect standings(ann, cb) == unsent and lines(ann) == history_before
    expect ann.send(Server.batches.open(cb))?.id == second
  })
}

test "confirming skips a deleted book, even if it's been added again" {
  play(() => {
    Press { ann, wei, bo, cb, gb } = new_press()
    edit_book(bo, jianghu, "江湖", "A13")
    send_due(ann, gb)
    id = make_batch(wei, cb)
    first = file_rows(bo, cb, id)
    delete_book(ann, xinghai)
    add_book(bo, xinghai, "星海", "A111 D1")
    expect wei.send(Server.batches.open(cb))
      is some(Summary { size: 2, outdated: 0, deleted: 1, .. })
    expect file_rows(bo, cb, id) == first

    wei.send(confirming(cb, id))
    expect standings(wei, cb)[..2]
      == ["星海 not_sent:  > 1110 1100 4100", "江湖 up_to_date: 1100 > 1100"]
    expect standings(wei, gb)[..2]
      == ["星海 not_sent:  > 01.03.41 01.52", "江湖 up_to_date: 01.03.51 > 01.03.51"]
    expect lines(wei)[0] == "wei sent Cloud Books (CB) 1 book"
  })
}

test "a store goes with its batch and its sendings, unless those have changed since the screen was drawn" {
  play(() => {
    Press { ann, wei, bo, cb, gb } = new_press()
    send_due(ann, gb)
    (in_gb, before_sending) = (standings(ann, gb), deleting_store(ann, cb))
    send_due(wei, cb)
    expect ann.send(before_sending) fails e and e.code == "changed_elsewhere"
    add_book(bo, chahua, "茶话", "F11")
    before_batch = deleting_store(ann, cb)
    make_batch(wei, cb)
    expect ann.send(before_batch) fails e and e.code == "changed_elsewhere"

    ann.send(deleting_store(ann, cb))
    expect ann.send(Server.batches.open(cb)) is none and standings(ann, gb)[..3] == in_gb
  })
}

test "only a cell that starts like a formula gets an apostrophe" {
  play(() => {
    Press { ann, bo, gb, .. } = new_press()
    ids = [add_category(ann, gb, "-1", "@home"), add_category(ann, gb, "007", "+1")]
    map_to(ann, gb, subject_coded(ann, "F2"), ids)
    edit_book(bo, xinghai, "=1+1", "D1")
    edit_book(bo, jianghu, `a, -"b"`, "A12")
    expect file_rows(bo, gb, make_batch(ann, gb)) == [
      "9787000000018,'=1+1,1,01.52,自然科学",
      `9787000000025,"a, -""b""",1,01.03,小说`,
      "9787000000032,远行,1,'-1,'@home",
      "9787000000032,远行,2,007,'+1",
    ]
  })
}

test "of two people who make or close a batch at once, only one does" {
  set_time_limit(2m)
  play(() => {
    Press { ann, wei, cb, .. } = new_press()
    _ = race((ann, Server.batches.make(cb)), (wei, Server.batches.make(cb)))
    id = ann.send(Server.batches.open(cb))?.id else panic("one was made")
    was_sent = race((ann, discarding(cb, id)), (wei, confirming(cb, id))) == 1
    expect standings(ann, cb)[..2].all(line => line.contains("up_to_date") == was_sent)
    expect lines(ann).count(line => line.contains(" sent ")) == if was_sent { 1 } else { 0 }
  })
}

test "a batch is recorded whole and once, though the server crashes or its disk fails" {
  set_time_limit(5m)
  play(() => {
    Press { wei, cb, .. } = new_press()
    (call, same_call) =
      (confirming(cb, make_batch(wei, cb)), wei.with_header("idempotency-key", "first"))
    _ = simulate(() => same_call.post_call(call))
    kill()
    start([])
    was_sent = wei.send(Server.batches.open(cb)) is none
    expect standings(wei, cb)[..2].all(line => line.contains("up_to_date") == was_sent)
    same_call.send(call)
    expect standings(wei, cb)[..2].all(line => line.contains("up_to_date"))
    expect lines(wei).count(line => line.contains(" sent ")) == 1
  })
}
