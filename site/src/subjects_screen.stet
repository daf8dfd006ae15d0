// The house's tree of subjects.
import icons { Icon }
import messages { translate }
import extra/tree_view
import extra/viewers/trees
import ../../src/account
import ../../src/subjects
import ../../src/tree { Node }
import ./book_subjects { SubjectSearch }
import ./layout { Shell }
import ./names { name_of }
import ./paste_button { PasteButton }
import ./subject_form { NewSubject }
import ./subject_panel { SubjectPanel }

view SubjectsScreen(edit open: Text = "") at "/subjects" in Shell {
  live me = await Server.account.me()
  live nodes = await Server.subjects.outline()
  live subject = await Server.subjects.one(@open)
  var is_adding = false

  <title>{translate("Subjects")}</title>
  <header>
    <hgroup>
      <h1>{translate("Subjects")}</h1>
      <p>{translate("The house's own headings, from the broadest to the narrowest.")}</p>
    </hgroup>
    if @me.is_chief {
      <PasteButton into={:subjects}/>
      <button class="primary" on.click={@is_adding = true}>
        <Icon name={icons.plus}/>{translate("Add subject")}
      </button>
    }
  </header>
  if @nodes.is_empty() {
    <p class="empty">{translate("There are no subjects yet.")}</p>
  } else {
    <div class="two-panes">
      <SubjectTree nodes={@nodes} selected={@open} on.select={@open = value}/>
      if @subject is some(subject) {
        <SubjectPanel
          key={subject.heading.id}
          subject={subject}
          nodes={@nodes}
          is_chief={@me.is_chief}
          on.select={@open = value}
        />
      } else if @open.is_empty() {
        <p class="empty">{translate("Choose a subject to see where each store files it.")}</p>
      } else if not @nodes.any(node => node.id == @open) {
        <p class="empty">{translate("That subject has been deleted.")}</p>
      }
    </div>
  }
  if @is_adding {
    <NewSubject
      nodes={@nodes}
      parent_id={none}
      on.add={@open = value}
      on.close={@is_adding = false}
    />
  }
}

view SubjectTree(nodes: List<Node>, selected: Str, on.select: Text) {
  var search = ""
  live outline = trees.from_records(nodes, tree_item, node => node.parent_id)
  live branches = tree_view.tree(
    @outline,
    selected: selected,
    selects_branches: true,
    on.select: on.select(value),
  )

  <div class="card stack side-pane">
    <SubjectSearch typed={edit @search} on.pick={on.select(value.id)}/>
    <tree_view.Rows class="subject-tree" tree={@branches} label={translate("Subjects")}/>
  </div>
}

fn tree_item(node: Node) -> trees.Item {
  trees.Item {
    id: node.id,
    label: name_of(node.label),
    detail: node.label.code,
    starts_open: node.depth == 0,
  }
}
