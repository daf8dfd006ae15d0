// The sentences that have values in them. The rest are written where they're shown, in `translate`.

import messages
import ../../src/resolving { Fit }

pub table Words                                      | text: Literal? {
  delete_question(name: Text)                        | `Delete “{name}”?`
  cap(count: Int)                                    | `Up to {count, plural, one {# category} other {# categories}} a book`
  retire_question(name: Text)                        | `Retire “{name}”?`
  edit_named(name: Text)                             | `Edit {name}`
  retire_named(name: Text)                           | `Retire {name}`
  restore_named(name: Text)                          | `Restore {name}`
  delete_named(name: Text)                           | `Delete {name}`
  pasted(added: Int, skipped: Int)                   | `Added {added}.{skipped, plural, =0 {} one { Skipped # that was already there.} other { Skipped # that were already there.}}`
  enable_named(name: Text)                           | `Enable {name}`
  disable_named(name: Text)                          | `Disable {name}`
  remove_named(name: Text)                           | `Remove {name}`
  copy_for(store: Text)                              | `Copy the categories for {store}`
  places_used(count: Int, cap: Int)                  | `{count} of {cap} allowed`
  mapped_for(subject: Text)                          | `For {subject}`
  borrowed_for(subject: Text, lender: Text)          | `For {subject}, from {lender}`
  lent_by(lender: Text)                              | `from {lender}`
  subject_in_store(subject: Text, store: Text)       | `{subject} in {store}`
  map_in_store(subject: Text, store: Text)           | `Map {subject} in {store}`
  changed_meanwhile(count: Int, names: Text)         | `Someone has just {count, plural, =0 {removed this mapping} other {changed this mapping to {names}}}.`
  fallback(count: Int, names: Text)                  | `With no category of its own, it {count, plural, =0 {is unmapped} other {borrows {names}}}.`
  mappings_go_too(count: Int)                        | `{count, plural, =0 {It has no mappings} one {Its mapping in one store goes too} other {Its mappings in # stores go too}}.`
  retire_detail(count: Int)                          | `{count, plural, =0 {No subject is} one {# subject is} other {# subjects are}} mapped to it. No book will get it until it is restored.`
  whole_branch(size: Int)                            | `{size, plural, one {# subject} other {Whole branch of #}}`
  gap_count(count: Int)                              | `{count, plural, one {# gap} other {# gaps}}`
  gap_pages(store: Text)                             | `Pages of gaps in {store}`
  with_retired(count: Int)                           | `{count, plural, one {# mapping has} other {# mappings have}} a retired category`
  fit_count(fit: Fit, count: Int)                    | `{count, number} {fit, select, exact {exact} borrowed {borrowed} other {unmapped}}`
  it_was(names: Text)                                | `Before: {names}`
  lost_mapping(store: Text, names: Text)             | `Its mapping in {store}: {names}`
  subjects_changed_meanwhile(names: Text)            | `Someone has just changed this book's subjects to {names}.`
  moved_meanwhile(parent: Text)                      | `Someone has just moved this subject beneath {parent}.`
  assigned_meanwhile(count: Int, names: Text)        | `{count, plural, =0 {This store now has no specialist} one {This store's specialist is now {names}} other {This store's specialists are now {names}}}.`
  last_sent(codes: Text)                             | `Last sent: {codes}`
  due(count: Int)                                    | `{count, plural, =0 {No books are} one {# book is} other {# books are}} due`
  open_batch(size: Int)                              | `An open batch of {size, plural, one {# book} other {# books}}`
  outdated(count: Int)                               | `{count, plural, =0 {No book has} one {# book has} other {# books have}} other codes now.`
  deleted_since(count: Int)                          | `{count, plural, one {# book has} other {# books have}} since been deleted.`
  sent_question(store: Text)                         | `Was this batch sent to {store}?`
  books_have_it(count: Int)                          | `{count, plural, =0 {No book has} one {# book has} other {# books have}} this subject.`
  choose_replacement(subject: Text)                  | `Choose the subject that takes the place of {subject}.`
  will_move(count: Int, from: Text, to: Text)        | `{count, plural, =0 {No books} one {# book} other {# books}} will move from {from} to {to}.`

  // In the history, each of these follows someone's name.
  mapped(subject: Text, store: Text, names: Text)    | `mapped {subject} to {names} in {store}`
  unmapped(subject: Text, store: Text)               | `removed the mapping of {subject} in {store}`
  retired(category: Text, store: Text)               | `retired {category} in {store}`
  restored(category: Text, store: Text)              | `restored {category} in {store}`
  relabeled(before: Text, after: Text, store: Text)  | `changed {before} to {after} in {store}`
  changed_cap(store: Text, before: Int, after: Int)  | `changed the cap in {store} from {before} to {after}`
  assigned(store: Text, name: Text)                  | `gave the store {store} to {name}`
  unassigned(store: Text, name: Text)                | `took the store {store} from {name}`
  moved(subject: Text, parent: Text)                 | `moved {subject} beneath {parent}`
  moved_to_top(subject: Text)                        | `moved {subject} to the top of the tree`
  deleted_subject(subject: Text)                     | `deleted the subject {subject}`
  deleted_store(store: Text)                         | `deleted the store {store}`
  changed_book(title: Text, isbn: Text, names: Text) | `changed the subjects of {title} ({isbn}) to {names}`
  deleted_book(title: Text, isbn: Text)              | `deleted the book {title} ({isbn})`
  moved_books(count: Int, from: Text, to: Text)      | `moved {count, plural, one {# book} other {# books}} from {from} to {to}`
  sent_batch(store: Text, count: Int)                | `sent {store} {count, plural, one {# book} other {# books}}`
  renamed(before: Text, after: Text)                 | `renamed {before} to {after}`
  loaded_sample                                      | `loaded the sample`
}

pub Words is translated
