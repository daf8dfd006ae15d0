// The dialogs that invite someone, and that change their name or their role.
import editing { Draft }
import messages { translate }
import ../../src/people { Person }
import ../../src/roles { Role }
import ./forms { FormDialog, SaveOrCancel }
import ./layout { Field, role_name }

pub view Invitation(on.close) {
  <FormDialog title={translate("Invite someone")} on.close={on.close()}>
    <form
      on.submit={
        await Server.people.invite(form)
        on.close()
      }
    >
      <Field label={translate("Their name")} name="name" required autocomplete="off"/>
      <Field
        label={translate("Their email")}
        name="email"
        type="email"
        required
        autocomplete="off"
      />
      <label>
        {translate("Their role")}
        <select name="role">
          for role in Role.all key role { <option value={role}>{role_name(role)}</option> }
        </select>
      </label>
      <p class="muted">{translate("They'll be mailed a link to choose a password.")}</p>
      <SaveOrCancel on.cancel={on.close()}/>
    </form>
  </FormDialog>
}

pub view PersonEditor(person: Person, on.close) {
  var draft = Draft.of(person.details)

  <FormDialog title={person.email} on.close={on.close()}>
    <form
      edits={edit @draft}
      key={person.id}
      on.submit={
        await Server.people.update(person.id, form)
        on.close()
      }
    >
      <Field label={translate("Their name")} value={edit @draft.name} required/>
      <label>
        {translate("Their role")}
        <select value={edit @draft.role} disabled={person.is_self}>
          for role in Role.all key role { <option value={role}>{role_name(role)}</option> }
        </select>
      </label>
      <p class="muted">
        {translate("A chief cataloger can demote or disable any other, including you.")}
      </p>
      <SaveOrCancel on.cancel={on.close()}/>
    </form>
  </FormDialog>
}
