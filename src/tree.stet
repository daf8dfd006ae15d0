// Ways to walk the tree of subjects.
import ../share/labels { Label }
import ./state { State }

// A subject in its place in the tree. One at the top has a depth of 0.
pub data Node { key id: Text, parent_id: Text?, label: Label, depth: Int }

// Returns every subject, each followed by all that's beneath it. Siblings go in order of their
// codes.
pub fn outline(db: State) -> List<Node> {
  var children = Map<Text?, List<Node>>()
  for row in db.subjects.all_by(it => it.code).reversed() {
    subject = row.value()
    node = Node { id: row.key(), parent_id: subject.parent_id, label: subject.label, depth: 0 }
    children.get_or_insert(subject.parent_id, []).push(node)
  }

  var nodes = List<Node>(), waiting = children.swap_remove(none) else []
  while waiting.pop() is some(node) {
    for child in children.swap_remove(node.id) else [] {
      waiting.push(Node { ..child, depth: node.depth + 1 })
    }

    nodes.push(node)
  }

  nodes
}
