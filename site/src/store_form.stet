// The dialogs that add a store, and that change its settings.
import editing { Draft }
import locale
import messages { translate }
import router
import ../../src/people
import ../../src/stores { Settings, Storefront }
import ./forms { ChangedMeanwhile, FormDialog, LabelFields, SaveOrCancel }
import ./layout { Field }
import ./words { say }

pub view NewStore(on.close) {
  var draft = Draft<Settings>.blank()

  <FormDialog title={translate("New store")} on.close={on.close()}>
    <form
      edits={edit @draft}
      key={1}
      on.submit={
        id = await Server.stores.add(form)
        router.push("/stores/{id}")
      }
    >
      <StoreFields settings={edit @draft}/>
      <SaveOrCancel on.cancel={on.close()}/>
    </form>
  </FormDialog>
}

pub view StoreEditor(store: Storefront, on.close) {
  var draft = Draft.of(store.settings)

  <FormDialog title={translate("Store settings")} on.close={on.close()}>
    <form
      edits={edit @draft}
      key={store.id}
      on.submit={
        await Server.stores.update(store.id, form)
        on.close()
      }
    >
      <StoreFields settings={edit @draft}/>
      <ChangedMeanwhile saved={store.settings.specialist_ids}>
        {say(:assigned_meanwhile(store.specialists.size, locale.list(store.specialists)))}
      </ChangedMeanwhile>
      <SaveOrCancel on.cancel={on.close()}/>
    </form>
  </FormDialog>
}

view StoreFields(edit settings: Draft<Settings>) {
  live everyone = Server.people.list()

  <LabelFields label={edit @settings.label}/>
  <Field
    label={translate("Most categories for one book")}
    type="number"
    value={edit @settings.cap}
    required
  />
  <fieldset>
    <legend>{translate("Assigned specialists")}</legend>
    if @everyone is some(everyone) {
      specialists =
        everyone.filter(person => person.details.role is :specialist and not person.is_disabled)
      for person in specialists {
        <label>
          <input type="checkbox" value={person.id} checked={edit @settings.specialist_ids}/>
          "{person.details.name} ({person.email})"
        </label>
      }
      if specialists.is_empty() {
        <p class="muted">
          {translate("There are no store specialists yet. Invite them under People.")}
        </p>
      }
    }
  </fieldset>
}
