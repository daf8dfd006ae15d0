// Ways to walk the tree of subjects.
import calls
import fields
import ../share/labels { Label }
import ./brief { parent_of }
import ./state { State, Subject }

// A subject in its place in the tree. One at the top has a depth of 0.
pub data Node { key id: Text, parent_id: Text?, label: Label, depth: Int }
pub Node is fields.Fields

// Whether `node` may come next in an outline. It's at the top, or else it's one deeper than its
// parent, whose branch hasn't ended.
pub spec fn may_follow(db: State, earlier: [Node], node: Node) -> Bool {
  parent_id = parent_of(db, node.id) else return node.depth == 0
  any at in 0..earlier.size {
    earlier[at].id == parent_id
      and earlier[at].depth + 1 == node.depth
      and every i in at + 1..earlier.size { earlier[i].depth >= node.depth }
  }
}

spec fn has_no_repeats(nodes: [Node]) -> Bool {
  every i in 0..nodes.size {
    every j in 0..i { nodes[j].id != nodes[i].id }
  }
}

pub spec fn lists(nodes: [Node], id: Text) -> Bool {
  any node in nodes { node.id == id }
}

pub spec fn has_parents(db: State, nodes: [Node]) -> Bool {
  every node in nodes { node.parent_id == parent_of(db, node.id) }
}

pub spec fn is_outline(db: State, nodes: [Node]) -> Bool {
  has_no_repeats(nodes) and every i in 0..nodes.size {
    0 <= nodes[i].depth <= i and may_follow(db, nodes[..i], nodes[i])
  }
}

// Whether the node `at` is the one at `top`, or is in the run of deeper ones that follows that.
pub spec fn is_in_run(nodes: [Node], top: Int, at: Int) -> Bool {
  0 <= top <= at < nodes.size and every i in top + 1..at + 1 { nodes[i].depth > nodes[top].depth }
}

pub spec fn parent_position(db: State, nodes: [Node], at: Size) -> Size? {
  require is_outline(db, nodes) and at < nodes.size
  claim if result is some(parent) {
    parent < at
      and parent_of(db, nodes[at].id) == nodes[parent].id
      and nodes[at].depth == nodes[parent].depth + 1
      and is_in_run(nodes, parent, at)
  } else {
    parent_of(db, nodes[at].id) is none and nodes[at].depth == 0
  }

  nodes[..at].find_where(node => parent_of(db, nodes[at].id) == node.id)
}

// In an outline, a subject's branch is just the run that starts with it.
pub proof fn branch_is_run(db: State, nodes: [Node], top: Size, at: Size, steps: Int) {
  require is_outline(db, nodes) and top < nodes.size and at < nodes.size and at <= steps
  decreases at
  claim brief.reaches_within(db, nodes[at].id, nodes[top].id, steps) == is_in_run(nodes, top, at)

  if parent_position(db, nodes, at) is some(parent) {
    branch_is_run(db, nodes, top, parent, steps - 1)
  }
}

// Returns how many subjects are in the branch that starts at `top`.
pub fn branch_size(db: State, nodes: [Node], top: Size) -> Size {
  proved require is_outline(db, nodes) and top < nodes.size
  claim 1 <= result <= nodes.size - top
  claim every i in 0..nodes.size {
    brief.is_in_branch(db, nodes[i].id, nodes[top].id) == (top <= i < top + result)
  }

  prove every i in 0..nodes.size {
    brief.is_in_branch(db, nodes[i].id, nodes[top].id) == is_in_run(nodes, top, i)
  } by {
    branch_is_run(db, nodes, top, i, brief.max_steps)
  }

  later = nodes[top + 1..]
  1 + (later.find_where(it => it.depth <= nodes[top].depth) else later.size)
}

// Returns every subject, each followed by all that's beneath it. Siblings go in order of their
// codes.
pub fn outline(db: State) -> List<Node> {
  claim is_outline(db, result)
  claim every node in result { db.subjects.row(node.id) is not none }
  claim has_parents(db, result)

  // It has each subject at the top, and all the children of any subject that it has.
  claim every id: Text {
    if db.subjects.row(id) is some(row) and not lists(result, id) {
      row.parent_id is some(parent_id) and not lists(result, parent_id)
    }
  }

  var children = by_parent(db)
  var nodes = List<Node>(), waiting = children.swap_remove(none) else []
  while waiting.pop() is some(node) {
    invariant is_grouped(db, children)
    invariant is_outline(db, nodes)
    invariant has_parents(db, nodes) and has_parents(db, waiting)

    // Any waiting node could come next, and the deepest does, so the others' branches stay open.
    invariant has_no_repeats(waiting)
    invariant every it in waiting { 0 <= it.depth <= nodes.size and not lists(nodes, it.id) }
    invariant every it in waiting { may_follow(db, nodes, it) }
    invariant every i in 0..waiting.size {
      every j in 0..i { waiting[j].depth <= waiting[i].depth }
    }

    // A group leaves `children` as it starts to wait, so no subject comes twice, and none is lost.
    invariant not children.has(none)
    invariant every it in nodes { not children.has(it.id) }
    invariant every it in nodes {
      db.subjects.row(it.id) is some(row) and not children.has(row.parent_id)
    }

    invariant every it in waiting {
      db.subjects.row(it.id) is some(row) and not children.has(row.parent_id)
    }

    invariant every id: Text {
      if db.subjects.row(id) is some(row) {
        children.has(row.parent_id) or lists(waiting, id) or lists(nodes, id)
      }
    }

    prove every it in waiting {
      it.depth <= node.depth and may_follow(db, nodes + [node], it)
    }

    narrower = children.swap_remove(node.id) else []
    prove every child in narrower { parent_of(db, child.id) == node.id }
    deeper = narrower.map(child => Node { ..child, depth: node.depth + 1 })
    nodes.push(node)
    prove every it in deeper { may_follow(db, nodes, it) }
    waiting.append(deeper)
  }

  nodes
}

// Whether each list has just the children of its key, once each.
spec fn is_grouped(db: State, children: Map<Text?, List<Node>>) -> Bool {
  every parent_id, group in children { are_children(db, parent_id, group) }
}

spec fn are_children(db: State, parent_id: Text?, group: [Node]) -> Bool {
  has_no_repeats(group)
    and has_parents(db, group)
    and every node in group { node.depth == 0 }
    and every id: Text {
      lists(group, id) == (db.subjects.row(id) is some(row) and row.parent_id == parent_id)
    }
}

// Returns each subject's children, with the last code first.
fn by_parent(db: State) -> Map<Text?, List<Node>> {
  claim is_grouped(db, result)
  claim every id: Text {
    if db.subjects.row(id) is some(row) { result.has(row.parent_id) }
  }

  last_code_first(db).group_by(node => node.parent_id)
}

fn last_code_first(db: State) -> List<Node> {
  claim has_no_repeats(result)
  claim every node in result {
    node.depth == 0 and db.subjects.row(node.id) is some(row) and row.parent_id == node.parent_id
  }

  claim every id: Text {
    if db.subjects.row(id) is not none { lists(result, id) }
  }

  // A proof knows that a Map has no id twice, which it doesn't know of an index.
  rows = db.subjects.all_by(it => it.code).reversed().to_map()
  rows.map((id, row) => Node { id, parent_id: row.parent_id, label: row.label, depth: 0 })
}

pub fn subject(db: State, id: Str) -> Subject {
  db.subjects.get(id) else fail calls.not_found("That subject has been deleted.")
}

pub fn has_children(db: State, id: Str) -> Bool { db.subjects.count_by(it => it.parent, id) > 0 }

// Returns the ids of a subject, its parent, and so on to the top of the tree.
pub fn lineage(db: State, id: Str) -> List<Text> {
  claim result.size > 0 and result[0] == id
  claim every i in 0..result.size { db.subjects.row(result[i])?.parent_id == result.get(i + 1) }

  var ids: List<Text> = [id]
  while db.subjects.get(ids[ids.size - 1])?.parent_id is some(parent_id) { ids.push(parent_id) }
  ids
}

// Returns the labels of a subject's ancestors, from the top down.
pub fn broader_labels(db: State, id: Str) -> List<Label> {
  claim if db.is_linked() { succeeds }

  lineage(db, id)[1..].reversed().map(ancestor_id => subject(db, ancestor_id).label)
}

// Returns the labels of these subjects, leaving out any that has been deleted.
pub fn subject_labels(db: State, ids: [Text]) -> List<Label> {
  claim if every id in ids { db.subjects.row(id) is not none } {
    result.size == ids.size
      and every i in 0..ids.size { db.subjects.row(ids[i])?.label == result[i] }
  }

  ids.filter_map(id => db.subjects.get(id)?.label)
}
