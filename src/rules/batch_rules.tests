// These break each rule on purpose, as state.tests does.
import ../helpers/breaking { house_with_book, refusal_in, unless }
import ../helpers/isbns { jianghu, xinghai }
import ../helpers/rows { book_row, label }
import ../history { Event }
import ../roles { Role }
import ../state { Batch, BatchBook, Listed, Sending }

fn listed(code: Str, book_id: Str = "book") -> BatchBook {
  BatchBook { book_id, title: "星海", categories: [Listed { code, name: "Novels" }] }
}

fn make(edit db: State, store_id: Str, id: Str = "batch", book_id: Str = "book") {
  db.batches.put(store_id, Batch { id, made_at: Moment.epoch(), author_id: "wei" })
  db.batch_books.put((store_id, xinghai), listed("1", book_id))
}

fn close(edit db: State, store_id: Str) {
  db.batches.remove(store_id)
  db.batch_books.remove((store_id, xinghai))
}

fn record(edit db: State, store_id: Str, code: Text) {
  db.sendings.put((store_id, xinghai), Sending { codes: [code] })
}

fn house_with_batch(store_id: Str = "jd", book_id: Str = "book") -> State {
  var db = house_with_book()
  make(edit db, store_id, book_id: book_id)
  db
}

test "specialists make and close batches only for the stores assigned to them" (role: Role) {
  rule = "specialists make and close batches only for the stores assigned to them"
  store_id = each("jd", "dangdang")
  outcome = unless(role is :chief or (role is :specialist and store_id == "jd"), rule)
  expect refusal_in(house_with_book(), role, [], db => make(edit db, store_id)) == outcome
  expect refusal_in(house_with_batch(store_id), role, [], db => close(edit db, store_id)) == outcome
}

test "an open batch never changes" {
  (rule, before) = ("an open batch never changes", house_with_batch())
  expect refusal_in(before, :chief, [], db => make(edit db, "jd", id: "another")) == rule
  expect refusal_in(before, :chief, [], db => db.batch_books.remove(("jd", xinghai))) == rule
  key: InStore = ("jd", each(xinghai, jianghu))
  expect refusal_in(before, :chief, [], db => db.batch_books.put(key, listed("2"))) == rule
}

const sending_rule = "only a confirmed batch is recorded as sent, and the record stays"

fn confirming(before: State, store: Str, code: Text) -> Text? {
  refusal_in(before, :chief, [:sent_batch(label(store), 1)], db => {
    record(edit db, "jd", code)
    close(edit db, "jd")
  })
}

test "a sending has the codes of a batch that's just been confirmed, for the same book" {
  expect confirming(house_with_batch(), "JD", "1") is none
  expect confirming(house_with_batch(), "JD", "2") == sending_rule
  expect confirming(house_with_batch(), "DD", "1") == sending_rule
  expect confirming(house_with_batch("dangdang"), "JD", "1") == sending_rule
  expect confirming(house_with_batch(book_id: "deleted"), "JD", "1") == sending_rule
  events: List<Event> = [:sent_batch(label("JD"), 1)]
  expect refusal_in(house_with_batch(), :chief, events, db => record(edit db, "jd", "1"))
    == sending_rule
}

const owner_rule = "no sending or batch outlives what it belongs to"

fn delete_jd(edit db: State) {
  _ = db.categories.remove_range(:under("jd"))
  db.stores.remove("jd")
}

test "a sending goes with its book or its store, and no sooner" {
  var before = house_with_book()
  record(edit before, "jd", "1")
  expect refusal_in(before, :chief, [], db => db.sendings.remove(("jd", xinghai))) == sending_rule

  events: List<Event> = [:deleted_store(label("JD")), :deleted_book(xinghai, "星海", [label("F1")])]
  (way, is_removed) = (each(0..3), each(false, true))
  expect refusal_in(before, :chief, events, db => {
    match way {
      0 => delete_jd(edit db)
      1 => db.books.remove(xinghai)
      else => db.books.put(xinghai, book_row(["wuxia"], id: "twin"))
    }

    if is_removed { db.sendings.remove(("jd", xinghai)) }
  }) == unless(is_removed, owner_rule)
}

test "a batch has a store, and its books go with it" {
  events: List<Event> = [:deleted_store(label("JD"))]
  expect refusal_in(house_with_book(), :chief, [], db => make(edit db, "gone")) == owner_rule
  expect refusal_in(house_with_batch(), :chief, events, db => delete_jd(edit db)) == owner_rule
  expect refusal_in(house_with_batch(), :chief, [], db => db.batches.remove("jd")) == owner_rule
}
