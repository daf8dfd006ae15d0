// What the server saves, and what's true of all its rows. The rules about how they may change are
// in src/rules/. Rows are held in memory, and each change is synced to a log on disk before the
// reply is sent.
import server/members
import server/saved_state
import server/store
import ../share/book_limits { Title, max_subjects }
import ../share/characters
import ../share/labels { Label, text_key, visible_key }
import ./history { Event, Moved }
import ./isbn { is_valid }
import ./roles { Role }
import ./rules/batch_rules
import ./rules/history_rules
import ./rules/invitation_rules
import ./rules/limit_rules
import ./rules/permission_rules
import ./rules/text_rules

pub type UserName = Text
  where not it.is_blank() and it.char_count() <= 100, "Enter a name of up to 100 characters."

// An older code may have invisible characters. Each table's `lookalike` index finds its row by
// what can be seen of it, so that it isn't given a new twin.
fn lookalike_key(code: labels.Code) -> Text? {
  if is_all_visible(code) or labels.clean_code(code).is_empty() { none } else { visible_key(code) }
}

pub fn is_all_visible(code: labels.Code) -> Bool { characters.without_invisible(code) == code }

pub data Subject { label: Label, parent_id: Text? }

pub data SubjectIndexes {
  code: store.Index<Text>,
  lookalike: store.Index<Text>,
  parent: store.Index<Text>,
}

pub SubjectIndexes is store.Indexes<Text, Subject> {
  fn add_keys(edit self, _id: Text, subject: Subject) {
    @code.add_unique(text_key(subject.label.code))
    if lookalike_key(subject.label.code) is some(seen) { @lookalike.add(seen) }
    if subject.parent_id is some(parent_id) { @parent.add(parent_id) }
  }
}

// How many categories a store lets one book have.
pub type Cap = Int where it >= 1, "Enter a whole number, 1 or more."

pub data Store { label: Label, cap: Cap, specialist_ids: List<Text> }
pub data StoreIndexes { code: store.Index<Text>, lookalike: store.Index<Text> }

pub StoreIndexes is store.Indexes<Text, Store> {
  fn add_keys(edit self, _id: Text, row: Store) {
    @code.add_unique(text_key(row.label.code))
    if lookalike_key(row.label.code) is some(seen) { @lookalike.add(seen) }
  }
}

// A row that belongs to a store has that store's id first in its key.
pub type InStore = (Text, Text)

pub data Category { label: Label, is_retired: Bool = false }
pub data CategoryIndexes { code: store.Index<InStore>, lookalike: store.Index<InStore> }

pub CategoryIndexes is store.Indexes<InStore, Category> {
  fn add_keys(edit self, key: InStore, category: Category) {
    @code.add_unique((key.0, text_key(category.label.code)))
    if lookalike_key(category.label.code) is some(seen) { @lookalike.add((key.0, seen)) }
  }
}

// One subject's categories in one store, with the best first. Its key is the store and the subject.
pub data Mapping { category_ids: List<Text> }
pub data MappingIndexes { subject: store.Index<Text>, category: store.Index<Text> }

pub MappingIndexes is store.Indexes<InStore, Mapping> {
  fn add_keys(edit self, key: InStore, mapping: Mapping) {
    claim every id: Text { @subject.has(id) == ((old @subject).has(id) or id == key.1) }
    claim every id: Text {
      @category.has(id) == ((old @category).has(id) or mapping.category_ids.has(id))
    }

    @subject.add(key.1)
    for id in mapping.category_ids { @category.add(id) }
  }
}

// A book's key is its ISBN. `id` tells it from an earlier one that had that ISBN and was deleted.
pub data Book { id: Text, title: Title, subject_ids: List<Text> }
pub data BookIndexes { subject: store.Index<Text> }

pub BookIndexes is store.Indexes<Text, Book> {
  fn add_keys(edit self, _isbn: Text, book: Book) {
    claim every id: Text {
      @subject.has(id) == ((old @subject).has(id) or book.subject_ids.has(id))
    }

    for id in book.subject_ids { @subject.add(id) }
  }
}

// The codes that a store was last sent for a book. Its key is the store and the ISBN.
pub data Sending { codes: List<Text> }

// A store's open batch. Its key is the store.
pub data Batch { id: Text, made_at: Moment, author_id: Text }

// A book as it was when its batch was made. Its key is the store and the ISBN.
pub data BatchBook { book_id: Text, title: Text, categories: List<Listed> }
pub data Listed { code: Text, name: Text }

pub fn BatchBook.codes(self) -> List<Text> { @categories.map(it => it.code) }

// `moved` is empty unless a subject's books were moved. There may be thousands, so they aren't in
// the event, which is sent with each page of the history.
pub data HistoryEntry {
  at: Moment,
  author_id: Text,
  author: Text? = none,  // Their name at the time. An older entry has none, and uses `first_names`.
  event: Event,
  moved: Moved = Moved {},
}

pub data HistoryIndexes { author: store.Index<Text> }

pub HistoryIndexes is store.Indexes<Text, HistoryEntry> {
  fn add_keys(edit self, _id: Text, entry: HistoryEntry) { @author.add(entry.author_id) }
}

// Everyone who is signed in may read all of these rows, so none is private.
pub type State {
  // By user id. Show these to others, and not email addresses.
  pub names: store.Table<Text, UserName> = store.Table(),
  pub subjects: store.Table<Text, Subject, store.InMemory, SubjectIndexes> = store.Table(),
  pub stores: store.Table<Text, Store, store.InMemory, StoreIndexes> = store.Table(),
  pub categories: store.Table<InStore, Category, store.InMemory, CategoryIndexes> = store.Table(),
  pub mappings: store.Table<InStore, Mapping, store.InMemory, MappingIndexes> = store.Table(),
  pub history: store.Table<Text, HistoryEntry, store.InMemory, HistoryIndexes> = store.Table(),

  // By the id of someone who hasn't accepted yet, the id of the chief who last invited them. An
  // invitation from before this was kept has no row.
  pub inviters: store.Table<Text, Text> = store.Table(),

  pub books: store.Table<Text, Book, store.InMemory, BookIndexes> = store.Table(),
  pub sendings: store.Table<InStore, Sending> = store.Table(),
  pub batches: store.Table<Text, Batch> = store.Table(),
  pub batch_books: store.Table<InStore, BatchBook> = store.Table(),

  // By user id, the name that someone had until they were first renamed. A renaming from before
  // this was kept doesn't count.
  pub first_names: store.Table<Text, UserName> = store.Table(),
}

pub State is store.Tables

pub fn State.stores_by_code(self) -> List<(Text, Store)> { @stores.all_by(it => it.code).to_list() }

// These take a clean code.
pub fn State.subject_with_code(self, code: Str) -> Text? {
  key = text_key(code)
  if @subjects.find(it => it.code, key) is some((id, _)) { return id }
  @subjects.all_with_key(it => it.lookalike, key).keys().first()
}

pub fn State.store_with_code(self, code: Str) -> Text? {
  key = text_key(code)
  if @stores.find(it => it.code, key) is some((id, _)) { return id }
  @stores.all_with_key(it => it.lookalike, key).keys().first()
}

pub fn State.category_with_code(self, store_id: Str, code: Str) -> Text? {
  key: InStore = (store_id, text_key(code))
  if @categories.find(it => it.code, key) is some(((_, id), _)) { return id }
  @categories.all_with_key(it => it.lookalike, key).keys().first().map(((_, id)) => id)
}

pub fn State.mapped_ids(self, store_id: Str, subject_id: Str) -> List<Text> {
  claim result == (@mappings.row((store_id, subject_id))?.category_ids else [])
  claim if @is_linked() {
    every id in result { @categories.row((store_id, id)) is not none }
  }

  @mappings.get((store_id, subject_id))?.category_ids else []
}

pub fn State.is_active(self, store_id: Str, category_id: Str) -> Bool {
  @categories.get((store_id, category_id)) is some(category) and not category.is_retired
}

// Returns a batch's book as it is now, or none if it's been deleted.
pub fn State.book_behind(self, isbn: Str, listed: BatchBook) -> Book? {
  book = try @books.get(isbn)
  if book.id == listed.book_id { book } else { none }
}

pub const database = saved_state.Database<State>.new()

// Users sign in with an email address that they've shown is theirs. Their session is in a cookie.
pub const store_options: saved_state.Options = saved_state.Options {
  members: members.Options {
    token_transport: :cookie,
    names: :confirmed_emails,
    top_role: Role.chief.rank(),  // A chief cataloger who leaves can then be disabled by another.
  },
}

pub State is saved_state.Stored {
  keeps_members = true
  keeps_jobs = true
  staff_role = Role.chief.rank()  // An export that takes `Staff` is for chief catalogers alone.

  // This runs after every change, whichever mutation made it. If a rule is broken, nothing is
  // saved, and the first such rule is the one that's reported.
  fn rules(before: State, after: State, edit tx: saved_state.Tx) {
    // A new table won't compile until it's listed here, as a reminder to give it rules.
    State {
      names: _,
      subjects: _,
      stores: _,
      categories: _,
      mappings: _,
      history: _,
      inviters: _,
      books: _,
      sendings: _,
      batches: _,
      batch_books: _,
      first_names: _,
    } = after

    // The `proved require` lines in src/rules/ have to be proved of each mutation. Stet only passes
    // them on through a function that has such a line itself.
    proved require true

    permission_rules.enforce(before, after, edit tx)
    invitation_rules.enforce(before, after, edit tx)
    text_rules.enforce(before, after, edit tx)
    limit_rules.enforce(before, after, edit tx)
    history_rules.enforce(before, after, edit tx)
    batch_rules.enforce(before, after, edit tx)
  }

  // These hold of all the rows, so a release also tests them on the rows that it starts with.
  fn invariants(before: State, after: State, edit checks: saved_state.Checks) {
    State { subjects, stores, categories, mappings, books, .. } = after

    is_tree = subjects.all_changes(before.subjects, (id, _, _) => {
      if subjects.has(id) {
        after.level(id) is not none
      } else {
        subjects.count_by(it => it.parent, id) == 0
      }
    })

    checks.guard_rule("the subjects are a tree", is_tree)

    has_store = categories.all_changes(
      before.categories,
      (key, _, row) => row is none or stores.has(key.0),
    )
      and stores.all_changes(
        before.stores,
        (id, _, row) => row is not none or categories.count_under(id) == 0,
      )
    checks.guard_rule("a category's store exists", has_store)

    is_joined = mappings.all_changes(
      before.mappings,
      (key, _, row) => row is none or after.is_sound_mapping(key),
    )
    checks.guard_rule("a mapping joins a subject to its store's categories, each once", is_joined)

    none_left = subjects.all_changes(
      before.subjects,
      (id, _, row) => row is not none or mappings.count_by(it => it.subject, id) == 0,
    )
      and categories.all_changes(
        before.categories,
        (key, _, row) => row is not none or mappings.count_by(it => it.category, key.1) == 0,
      )
    checks.guard_rule("no mapping outlives its subject or its categories", none_left)

    are_well_formed = books.all_changes(before.books, (isbn, _, row) => {
      ids = row?.subject_ids else return true
      is_valid(isbn) and 1 <= ids.size <= max_subjects and Set.of(ids).size == ids.size
    })

    checks.guard_rule("a book has a valid ISBN and 1 to 20 subjects, each once", are_well_formed)

    have_subjects = books.all_changes(before.books, (_, _, row) => {
      row is not some(book) or book.subject_ids.all(id => subjects.has(id))
    })
      and subjects.all_changes(
        before.subjects,
        (id, _, row) => row is not none or books.count_by(it => it.subject, id) == 0,
      )
    books_have_subjects = checks.keeps_rule("a book's subjects exist", have_subjects)
    proved require books_have_subjects

    checks.guard_rule(
      "no sending or batch outlives what it belongs to",
      batch_rules.have_owners(before, after),
    )

    // The guards above already refuse all that this does, but the proof of a start can't follow
    // them.
    checks.guard_rule(
      "the first rows are linked",
      before.subjects.size() > 0 or after.has_every_link(),
    )
    proved require if before.is_linked() and checks.have_passed() { after.is_linked() }
  }
}

// Every subject's parent exists, and so does every category in a mapping. The invariants' guards
// are proved to keep this true, so a claim that a request is accepted may rest on it.
pub spec fn State.is_linked(self) -> Bool {
  has_parents = every id: Text {
    if @subjects.row(id)?.parent_id is some(parent_id) { @subjects.row(parent_id) is not none }
  }

  has_parents and every key: InStore {
    if @mappings.row(key) is some(mapping) {
      every id in mapping.category_ids { @categories.row((key.0, id)) is not none }
    }
  }
}

pub proof fn new_state_is_linked() { claim State {}.is_linked() }

fn State.has_every_link(self) -> Bool {
  claim if result { @is_linked() }

  @subjects.all().values().all(row => row.parent_id is not some(id) or @subjects.has(id))
    and @mappings.all()
      .to_list()
      .all(((key, row)) => row.category_ids.all(id => @categories.has((key.0, id))))
}

fn State.is_sound_mapping(self, key: InStore) -> Bool {
  (store_id, subject_id) = key
  ids = @mapped_ids(store_id, subject_id)
  @subjects.has(subject_id)
    and ids.all(id => @categories.has((store_id, id)))
    and 0 < ids.size
    and Set.of(ids).size == ids.size
}

// A subject at the top is at level 1. This is none if it doesn't lead up to the top. A climb that
// takes more steps than there are subjects is going round a loop.
pub fn State.level(self, subject_id: Str) -> Int? {
  var id: Text = subject_id
  for steps in 0..@subjects.size() {
    subject = try @subjects.get(id)
    id = subject.parent_id else return steps + 1
  }

  none
}
