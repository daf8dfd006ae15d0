import messages
import ../../share/labels { Label }

with Intl = messages.English {}

// Returns an event of each kind, with `label` in each place where one can go.
fn events_about(label: Label) -> List<Event> {
  other = Label { code: "X", name: "X" }
  [
    :mapped(label, other, [], [other]),
    :mapped(other, label, [], [other]),
    :mapped(other, other, [], [label]),
    :mapped(label, other, [other], []),
    :mapped(other, label, [other], []),
    :retired(label, other),
    :retired(other, label),
    :restored(label, other),
    :restored(other, label),
    :relabeled(label, other, other),
    :relabeled(other, label, other),
    :relabeled(other, other, label),
    :changed_cap(label, 1, 2),
    :assigned(label, "id", "Wei"),
    :unassigned(label, "id", "Wei"),
    :moved(label, none),
    :moved(label, other),
    :moved(other, label),
    :deleted_subject(label),
    :deleted_mapped_subject(label, []),
    :deleted_store(label),
    :sent_batch(label, 2),
    :moved_books(label, other, 2),
    :moved_books(other, label, 2),
    :changed_book("9787000000018", "星海", [other], [label]),
    :changed_book(label.code, label.name, [other], [other]),
    :deleted_book(label.code, label.name, [other]),
  ]
}

test "entries about different things never read the same, even if they share their names" {
  label = Label { code: "19", name: "其他", english: each("", "Other") }
  twins = events_about(Label { ..label, code: "29" })
  for at, event in events_about(label) { expect describe(event) != describe(twins[at]) }
}
