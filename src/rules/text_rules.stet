// What a code, a name or a title may have in it. These aren't a `where` on their types, since older
// rows may break them, and still have to be read. So each only tests the part that's new.
import server/saved_state { Tx }
import ../../share/characters { looks_blank }
import ../../share/labels { Label }
import ../state { State, is_all_visible }

pub fn enforce(before: State, after: State, edit tx: Tx) {
  // The forms leave it to this rule to refuse a control character, so it has a message.
  tx.guard_rule(
    "a code or a name is one line",
    all_new_in_labels(before, after, label => label, it => it.is_one_line()),
    message: "A code or a name can't have a tab, a line break or another control character.",
  )

  are_visible = all_new_in_labels(before, after, label => label.code, is_all_visible)
  tx.guard_rule("a new code has no invisible character", are_visible)

  can_be_seen = all_new_in_labels(before, after, label => label.name, it => not looks_blank(it))
    and after.books.all_new_values(before.books, book => book.title, it => not looks_blank(it))
    and after.names.all_new_values(before.names, name => name, it => not looks_blank(it))
  tx.guard_rule("no new title or name is blank", can_be_seen)
}

// Tests each value that one part of a label is given, in a subject, a store or a category.
fn all_new_in_labels<T: Copy + Owned + Equal>(
  before: State,
  after: State,
  part_of: fn(Label) -> T,
  passes: fn(T) -> Bool,
) -> Bool {
  after.subjects.all_new_values(before.subjects, row => part_of(row.label), passes)
    and after.stores.all_new_values(before.stores, row => part_of(row.label), passes)
    and after.categories.all_new_values(before.categories, row => part_of(row.label), passes)
}
