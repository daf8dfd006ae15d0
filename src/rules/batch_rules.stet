// How batches, and the records of what was sent, may change.
import server/saved_state { Tx }
import ../state { InStore, State }

pub fn enforce(before: State, after: State, edit tx: Tx) {
  batches_stay_as_made = tx.keeps_rule("an open batch never changes", keeps_batches(before, after))
  proved require batches_stay_as_made

  sendings_are_confirmed = tx.keeps_rule(
    "only a confirmed batch is recorded as sent, and the record stays",
    keeps_sendings(before, after),
  )
  proved require sendings_are_confirmed
}

// A batch's books come as it's made and go as it's closed, and nothing else happens to them.
fn keeps_batches(before: State, after: State) -> Bool {
  after.batches.all_changes(before.batches, (_, was, now) => was is none or now is none)
    and after.batch_books.all_changes(before.batch_books, ((store_id, _), was, now) => {
      (was is none and not before.batches.has(store_id) and after.batches.has(store_id))
        or (now is none and not after.batches.has(store_id))
    })
}

fn keeps_sendings(before: State, after: State) -> Bool {
  after.sendings.all_changes(before.sendings, (key, _, now) => {
    sending = now else return is_deleted(before, after, key)
    before.batch_books.get(key) is some(listed)
      and listed.codes() == sending.codes
      and after.book_behind(key.1, listed) is not none
      and is_confirmed(before, after, key.0)
  })
}

fn is_deleted(before: State, after: State, key: InStore) -> Bool {
  not after.stores.has(key.0) or after.books.get(key.1)?.id != before.books.get(key.1)?.id
}

// The store's batch has just been closed, and the history says that it was sent.
fn is_confirmed(before: State, after: State, store_id: Str) -> Bool {
  store = after.stores.get(store_id)?.label else return false
  before.batches.has(store_id)
    and not after.batches.has(store_id)
    and not after.history.all_changes(before.history, (_, _, entry) => {
      entry?.event is not some(:sent_batch(named, _)) or named != store
    })
}

// `State.invariants` asks this, since it holds of all the rows.
pub fn have_owners(before: State, after: State) -> Bool {
  State { stores, books, sendings, batches, batch_books, .. } = after
  sendings.all_changes(before.sendings, (key, _, row) => {
    row is none or (stores.has(key.0) and books.has(key.1))
  })
    and batches.all_changes(before.batches, (id, _, row) => row is none or stores.has(id))
    and stores.all_changes(before.stores, (id, _, row) => {
      row is not none or (sendings.count_under(id) == 0 and not batches.has(id))
    })
    and books.all_changes(before.books, (isbn, was, now) => {
      was is none
        or now?.id == was?.id
        or stores.all().keys().all(id => not sendings.has((id, isbn)))
    })
    and batch_books.all_changes(
      before.batch_books,
      (key, _, row) => row is none or batches.has(key.0),
    )
    and batches.all_changes(before.batches, (id, _, row) => {
      row is not none or batch_books.count_under(id) == 0
    })
}
