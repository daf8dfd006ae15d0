// The house's tree of subjects.
import messages { translate }
import extra/tree_view
import extra/viewers/trees
import ../../src/subjects
import ../../src/tree { Node }
import ./layout { Shell }
import ./names { name_of }

view SubjectsScreen() at "/" in Shell {
  live nodes = await Server.subjects.outline()

  <title>{translate("Subjects")}</title>
  <h1>{translate("Subjects")}</h1>
  if @nodes.is_empty() {
    <p class="empty">{translate("There are no subjects yet.")}</p>
  } else {
    <SubjectTree nodes={@nodes}/>
  }
}

view SubjectTree(nodes: List<Node>) {
  live outline = trees.from_records(nodes, tree_item, node => node.parent_id)
  live branches = tree_view.tree(@outline)

  <tree_view.Rows tree={@branches} label={translate("Subjects")}/>
}

fn tree_item(node: Node) -> trees.Item {
  trees.Item {
    id: node.id,
    label: name_of(node.label),
    detail: node.label.code,
    starts_open: node.depth == 0,
  }
}
