// A made-up crosswalk, which the chief cataloger can load into an empty app to try it out.
import calls
import server/backend { Staff, Tx }
import ../share/labels { Label }
import ./history
import ./limits
import ./pasting
import ./state { Cap, Mapping, State, Store }

const subject_rows: Str = embed "sample/subjects.tsv"
const cloud_books_rows: Str = embed "sample/cloud_books.tsv"
const green_bamboo_rows: Str = embed "sample/green_bamboo.tsv"
const inkwell_rows: Str = embed "sample/inkwell.tsv"
const cape_rows: Str = embed "sample/cape.tsv"

// Each of the `mappings` is a subject's code and then its categories' codes, with commas between
// one mapping and the next.
data SampleStore {
  label: Label,
  cap: Cap,
  category_rows: Text,
  mappings: Text,
  retired: List<Text> = [],
}

const sample_stores = [
  SampleStore {
    label: Label { code: "CB", name: "云端书城", english: "Cloud Books" },
    cap: 3,
    category_rows: cloud_books_rows,
    mappings: """
      A 1000, A1 1100, A11 1110 1100, A112 1140, A12 1120 1140, A14 1130, A2 1200, B 2000,
      B1 2100, C 3000, C1 3100, D 4000, D1 4100 4000, E 5000, E1 5100, F1 6100
      """,
    retired: ["1140"],
  },
  SampleStore {
    label: Label { code: "GB", name: "青竹书店", english: "Green Bamboo" },
    cap: 2,
    category_rows: green_bamboo_rows,
    mappings: """
      A1 01.03, A11 01.03.41, A13 01.03.51, A2 01.05, A3 01.05, B 01.36, C 01.41, D 01.52,
      E1 01.07, E2 01.07, F11 01.10
      """,
  },
  SampleStore {
    label: Label { code: "INK", name: "墨池阅读", english: "Inkwell Reader" },
    cap: 1,
    category_rows: inkwell_rows,
    mappings: "A1 NOVEL, A11 SCIFI, A111 FUTURE, A12 WUXIA, A21 CLASSIC, B HISTORY, D2 FUTURE",
    retired: ["FUTURE"],
  },
  SampleStore {
    label: Label { code: "TCB", name: "海角書屋", english: "The Cape Bookshop" },
    cap: 5,
    category_rows: cape_rows,
    mappings: "A LIT, A1 GEN LIT, B HUM, C KID, D SCI, D1 SCI, E ART, F LIF",
  },
]

export mutation load(_chief: Staff, edit db: State, edit tx: Tx) {
  if db.subjects.size() > 0 or db.stores.size() > 0 {
    fail calls.invalid("The sample can only be loaded while there are no subjects or stores.")
  }

  _ = pasting.insert_subjects(edit db, edit tx, subject_rows)
  for sample in sample_stores {
    invariant every id: Text {
      if db.stores.row(id) is some(row) { row.specialist_ids.is_empty() }
    }

    insert_store(edit db, edit tx, sample)
  }

  history.record(edit db, edit tx, :loaded_sample)
}

fn insert_store(edit db: State, edit tx: Tx, sample: SampleStore) {
  claim if (old db).is_linked() { db.is_linked() }
  claim every id: Text {
    if db.stores.row(id) is some(row) {
      row.specialist_ids.is_empty() or (old db).stores.row(id) == row
    }
  }

  store_id = tx.new_id()
  db.stores.insert(store_id, Store { label: sample.label, cap: sample.cap, specialist_ids: [] })
  _ = pasting.insert_categories(edit db, edit tx, store_id, sample.category_rows)
  for mapping in sample.mappings.split(',') {
    codes = mapping.words().list()
    subject_id = db.subject_with_code(codes[0]) else panic("the sample has that subject")
    category_ids = codes[1..].map(code => category_id(db, store_id, code))
    if category_ids.size > limits.max_categories { panic("the sample's mappings are short") }
    db.mappings.insert((store_id, subject_id), Mapping { category_ids })
  }

  for code in sample.retired {
    key = (store_id, category_id(db, store_id, code))
    _ = db.categories.update(key, category => { category.is_retired = true })
  }
}

fn category_id(db: State, store_id: Str, code: Str) -> Text {
  claim db.categories.row((store_id, result)) is not none

  db.category_with_code(store_id, code) else panic("the sample has that category")
}
