// The sentences that have values in them. The rest are written where they're shown, in `translate`.

import messages

pub table Words                             | text: Literal? {
  delete_question(name: Text)               | `Delete “{name}”?`
  cap(count: Int)                           | `Up to {count, plural, one {# category} other {# categories}} a book`
  retire_question(name: Text)               | `Retire “{name}”?`
  edit_named(name: Text)                    | `Edit {name}`
  retire_named(name: Text)                  | `Retire {name}`
  restore_named(name: Text)                 | `Restore {name}`
  delete_named(name: Text)                  | `Delete {name}`
  pasted(added: Int, skipped: Int)          | `Added {added}.{skipped, plural, =0 {} one { Skipped # that was already there.} other { Skipped # that were already there.}}`
  remove_named(name: Text)                  | `Remove {name}`
  copy_for(store: Text)                     | `Copy the categories for {store}`
  places_used(count: Int, cap: Int)         | `{count} of {cap} allowed`
  mapped_for(subject: Text)                 | `For {subject}`
  borrowed_for(subject: Text, lender: Text) | `For {subject}, from {lender}`
}

pub Words is translated
