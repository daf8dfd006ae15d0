// The dialogs that add a subject, and that rename or move one.
import editing { Draft }
import messages { translate }
import widgets/combobox
import ../../share/label_search
import ../../share/labels { Label }
import ../../src/subjects { Details, Heading }
import ../../src/tree { Node }
import ./forms { ChangedMeanwhile, FormDialog, LabelFields, SaveOrCancel }
import ./names { name_and_code, name_of }
import ./words { say }

pub view NewSubject(nodes: List<Node>, parent_id: Text?, on.add: Text, on.close) {
  var draft = Draft<Details>.blank().preset((edit new) => new.parent_id.set(parent_id))

  <FormDialog title={translate("New subject")} on.close={on.close()}>
    <form
      edits={edit @draft}
      key={parent_id else ""}
      on.submit={
        id = await Server.subjects.add(form)
        on.add(id)
        on.close()
      }
    >
      <LabelFields label={edit @draft.label}/>
      <ParentField nodes={nodes} saved_id={parent_id} parent_id={edit @draft.parent_id}/>
      <SaveOrCancel on.cancel={on.close()}/>
    </form>
  </FormDialog>
}

// `parent` is the broader subject that's saved.
pub view SubjectEditor(nodes: List<Node>, heading: Heading, parent: Label?, on.close) {
  var draft = Draft.of(heading.details)

  <FormDialog title={translate("Edit subject")} on.close={on.close()}>
    <form
      edits={edit @draft}
      key={heading.id}
      on.submit={
        await Server.subjects.update(heading.id, form)
        on.close()
      }
    >
      <LabelFields label={edit @draft.label}/>
      <ChangedMeanwhile saved={heading.details.parent_id}>
        if parent is some(label) {
          {say(:moved_meanwhile(name_and_code(label)))}
        } else {
          {translate("Someone has just moved this subject to the top of the tree.")}
        }
      </ChangedMeanwhile>
      <ParentField
        nodes={nodes}
        saved_id={heading.details.parent_id}
        parent_id={edit @draft.parent_id}
      />
      <p class="muted">
        {translate(
          "A subject moves with its whole branch, which then borrows from its new ancestors."
        )}
      </p>
      <SaveOrCancel on.cancel={on.close()}/>
    </form>
  </FormDialog>
}

view ParentField(nodes: List<Node>, saved_id: Text?, edit parent_id: Draft<Text?>) {
  var typed = ""

  // Without `form-part`, Stet would tell of someone else's change by quoting the id.
  <div form-part={edit @parent_id}>
    <label>
      {translate("Broader subject")}
      <combobox.SelectField
        value={edit @parent_id}
        options={label_search.suggest(nodes, @typed, node => node.label).map(option_for)}
        saved={nodes.first_where(node => node.id == saved_id).map(option_for)}
        placeholder={translate("None: it's at the top")}
        on.search={@typed = value}
      />
    </label>
  </div>
}

fn option_for(node: Node) -> combobox.Option {
  combobox.Option { value: node.id, label: "{node.label.code} {name_of(node.label)}" }
}
