// The requests that scenes make, each sent as a screen that's up to date would send it. A helper
// whose name ends in -ing only returns its call, so that a test can send it late or in a race.
import calls { Edit, Seen }
import tasks
import extra/data_table { Query }
import server/scenarios { TestClient }
import ../../share/labels { Label }
import ../batches
import ../books { Book }
import ../categories { Category }
import ../mappings
import ../state { Cap }
import ../statuses { Standing }
import ../stores { Settings }
import ../subjects { Heading }

// Sends both calls at once, expects just one to be accepted, and returns which.
pub fn race<A: Owned, B: Owned>(
  first: (TestClient, calls.ExportCall<A>),
  second: (TestClient, calls.ExportCall<B>),
) -> Int {
  replies = simulate(only: [], () => tasks.map_index(2, i => {
    if i == 0 { first.0.post_call(first.1) } else { second.0.post_call(second.1) }
  }))

  winner = replies.find_where(reply => reply.status() == 200) else panic("neither was accepted")
  expect 400 <= replies[1 - winner].status() < 500
  winner
}

// ## Subjects

pub fn subject_coded(client: TestClient, code: Str) -> Text {
  client.send(Server.subjects.outline()).first_where(it => it.label.code == code)?.id
    else panic("there's no such subject")
}

pub fn add_subject(chief: TestClient, code: Str, name: Str, parent_id: Text? = none) -> Text {
  chief.send(Server.subjects.add(subjects.Details { label: Label { code, name }, parent_id }))
}

pub fn heading_of(client: TestClient, id: Str) -> Heading {
  client.send(Server.subjects.one(id))?.heading else panic("there's no such subject")
}

pub fn moving(client: TestClient, id: Str, parent_id: Text?) -> calls.ExportCall<subjects.Details> {
  seen = heading_of(client, id).details
  Server.subjects.update(id, Edit.of(seen, subjects.Details { ..seen, parent_id }))
}

// ## Stores

pub fn store_coded(client: TestClient, code: Str) -> Text {
  client.send(Server.stores.list()).first_where(it => it.settings.label.code == code)?.id
    else panic("there's no such store")
}

pub fn add_store(
  chief: TestClient,
  name: Str,
  cap: Cap = 3,
  specialist_ids: List<Text> = [],
) -> Text {
  chief.send(Server.stores.add(Settings { label: Label { code: name, name }, cap, specialist_ids }))
}

pub fn assign(client: TestClient, id: Str, specialist_ids: List<Text>) {
  seen = client.send(Server.stores.one(id)).settings
  _ = client.send(Server.stores.update(id, Edit.of(seen, Settings { ..seen, specialist_ids })))
}

pub fn deleting_store(chief: TestClient, id: Str) -> calls.ExportCall<()> {
  Server.stores.delete(id, Seen.of(chief.send(Server.stores.contents(id))))
}

// ## Categories and mappings

pub fn category_coded(client: TestClient, store_id: Str, code: Str) -> Text {
  client.send(Server.categories.list(store_id)).first_where(it => it.label.code == code)?.id
    else panic("there's no such category")
}

pub fn add_category(client: TestClient, store_id: Str, code: Str, name: Str) -> Text {
  client.send(Server.categories.add(store_id, Label { code, name }))
}

pub fn seen_category(client: TestClient, store_id: Str, id: Str) -> Seen<Category> {
  listed = client.send(Server.categories.list(store_id))
  Seen.of(listed.first_where(it => it.id == id) else panic("there's no such category"))
}

pub fn retire(client: TestClient, store_id: Str, id: Str, is_retired: Bool = true) {
  client.send(
    Server.categories.set_retired(store_id, seen_category(client, store_id, id), is_retired)
  )
}

pub fn relabel(client: TestClient, store_id: Str, id: Str, label: Label) {
  seen = seen_category(client, store_id, id).value.label
  _ = client.send(Server.categories.update(store_id, id, Edit.of(seen, label)))
}

pub fn own_ids(client: TestClient, store_id: Str, subject_id: Str) -> List<Text> {
  client.send(Server.mappings.worksheet(store_id, subject_id)).own.map(it => it.id)
}

pub fn map_to(client: TestClient, store_id: Str, subject_id: Str, ids: List<Text>) {
  seen = Seen.of(own_ids(client, store_id, subject_id))
  client.send(Server.mappings.set(store_id, subject_id, seen, ids))
}

// ## Books and batches

// `codes` has the subjects' codes, with spaces between them.
pub fn details_of(client: TestClient, title: Str, codes: Str) -> books.Details {
  books.Details {
    title,
    subject_ids: codes.words().list().map(code => subject_coded(client, code)),
  }
}

pub fn add_book(client: TestClient, isbn: Str, title: Str, codes: Str) -> ignorable Text {
  client.send(Server.books.add(isbn, details_of(client, title, codes)))
}

pub fn saved_book(client: TestClient, isbn: Str) -> Book {
  client.send(Server.statuses.of_book(isbn)).book
}

pub fn editing(
  client: TestClient,
  isbn: Str,
  title: Str,
  codes: Str,
) -> calls.ExportCall<books.Details> {
  change = Edit.of(saved_book(client, isbn).details, details_of(client, title, codes))
  Server.books.update(isbn, change)
}

pub fn edit_book(client: TestClient, isbn: Str, title: Str, codes: Str) {
  _ = client.send(editing(client, isbn, title, codes))
}

pub fn delete_book(client: TestClient, isbn: Str) {
  client.send(Server.books.delete(Seen.of(saved_book(client, isbn))))
}

pub fn make_batch(client: TestClient, store_id: Str) -> ignorable Text {
  client.send(Server.batches.make(store_id))
}

pub fn confirming(store_id: Str, id: Text) -> calls.ExportCall<()> {
  Server.batches.confirm(store_id, Seen.of(id))
}

pub fn discarding(store_id: Str, id: Text) -> calls.ExportCall<()> {
  Server.batches.discard(store_id, Seen.of(id))
}

pub fn send_due(client: TestClient, store_id: Str) {
  client.send(confirming(store_id, make_batch(client, store_id)))
}

// Returns a line for each book, with its status, the codes that were sent, and today's.
pub fn standings(client: TestClient, store_id: Str) -> List<Text> {
  client.send(Server.statuses.of_store(store_id, Query {})).page.rows.map(row => {
    Standing { status, sent, today } = row.standing
    "{row.title} {status.name}: {sent.join(" ")} > {today.join(" ")}"
  })
}
