// The dialogs that add a category, and that rename one.
import editing { Draft }
import messages { translate }
import ../../share/labels { Label }
import ../../src/categories { Category }
import ./forms { FormDialog, LabelFields, SaveOrCancel }

pub view NewCategory(store_id: Text, on.close) {
  var draft = Draft<Label>.blank()

  <FormDialog title={translate("New category")} on.close={on.close()}>
    <form
      edits={edit @draft}
      key={store_id}
      on.submit={
        _ = await Server.categories.add(store_id, form)
        on.close()
      }
    >
      <LabelFields label={edit @draft}/>
      <SaveOrCancel on.cancel={on.close()}/>
    </form>
  </FormDialog>
}

pub view CategoryEditor(store_id: Text, category: Category, on.close) {
  var draft = Draft.of(category.label)

  <FormDialog title={translate("Edit category")} on.close={on.close()}>
    <form
      edits={edit @draft}
      key={category.id}
      on.submit={
        await Server.categories.update(store_id, category.id, form)
        on.close()
      }
    >
      <LabelFields label={edit @draft}/>
      <SaveOrCancel on.cancel={on.close()}/>
    </form>
  </FormDialog>
}
