// Ways to walk the tree of subjects.
import calls
import fields
import ../share/labels { Label }
import ./state { State, Subject }

// A subject in its place in the tree. One at the top has a depth of 0.
pub data Node { key id: Text, parent_id: Text?, label: Label, depth: Int }
pub Node is fields.Fields

// Returns every subject, each followed by all that's beneath it. Siblings go in order of their
// codes.
pub fn outline(db: State) -> List<Node> {
  var children = Map<Text?, List<Node>>()
  for row in db.subjects.all_by(it => it.code).reversed() {
    subject = row.value()
    node = Node { id: row.key(), parent_id: subject.parent_id, label: subject.label, depth: 0 }
    children.get_or_insert(subject.parent_id, []).push(node)
  }

  var nodes = List<Node>(), waiting = children.swap_remove(none) else []
  while waiting.pop() is some(node) {
    for child in children.swap_remove(node.id) else [] {
      waiting.push(Node { ..child, depth: node.depth + 1 })
    }

    nodes.push(node)
  }

  nodes
}

pub fn subject(db: State, id: Str) -> Subject {
  db.subjects.get(id) else fail calls.not_found("That subject has been deleted.")
}

pub fn has_children(db: State, id: Str) -> Bool { db.subjects.count_by(it => it.parent, id) > 0 }

// Returns the ids of a subject, its parent, and so on to the top of the tree.
pub fn lineage(db: State, id: Str) -> List<Text> {
  claim result.size > 0 and result[0] == id
  claim every i in 0..result.size { db.subjects.row(result[i])?.parent_id == result.get(i + 1) }

  var ids: List<Text> = [id]
  while db.subjects.get(ids[ids.size - 1])?.parent_id is some(parent_id) { ids.push(parent_id) }
  ids
}

// Returns the labels of a subject's ancestors, from the top down.
pub fn broader_labels(db: State, id: Str) -> List<Label> {
  lineage(db, id)[1..].reversed().map(ancestor_id => subject(db, ancestor_id).label)
}
