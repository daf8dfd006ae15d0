// Rows, for the tests that build a State by hand and run no server.
import server/saved_state { Tx }
import ../../share/labels { Label }
import ../roles { Role }
import ../state { Book, Mapping, State, Store, Subject }

pub fn label(code: Str) -> Label { Label { code, name: "Name of {code}" } }

pub fn subject_row(code: Str, parent_id: Text? = none) -> Subject {
  Subject { label: label(code), parent_id }
}

pub fn store_row(code: Str, specialist_ids: List<Text> = []) -> Store {
  Store { label: label(code), cap: 2, specialist_ids }
}

pub fn book_row(subject_ids: List<Text>, id: Text = "book") -> Book {
  Book { id, title: "星海", subject_ids }
}

pub fn map(edit db: State, store_id: Str, subject_id: Str, category_ids: List<Text>) {
  db.mappings.put((store_id, subject_id), Mapping { category_ids })
}

// A change that Ann makes as a chief.
pub fn chief_tx() -> Tx {
  saved_state.fake_tx("ann", Moment.epoch(), Role.chief.rank())
}
