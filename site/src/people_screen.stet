// The chief cataloger's list of accounts. For anyone else the query is refused.
import avatar { Avatar }
import fields
import icons { Icon }
import messages { translate }
import extra/data_table { DataTable }
import ../../src/people { Person }
import ./layout { IconButton, Shell, role_name }
import ./person_form { Invitation, PersonEditor }
import ./words { say }

data Row { person: Person, role: Text, status: Text }
Row is fields.Fields

fn row_for(person: Person) -> Row {
  Row { person, role: role_name(person.details.role), status: status_of(person) }
}

fn status_of(person: Person) -> Text {
  if person.is_disabled { return translate("Disabled") }
  if person.is_invited { translate("Invited") } else { translate("Active") }
}

fn columns() -> List<data_table.Column> {
  [
    data_table.column("person.details.name", translate("Person")),
    data_table.column("person.email", translate("Email")),
    data_table.column("role", translate("Role"), filter: true),
    data_table.column("status", translate("Status")),
    data_table.actions_column(translate("Actions"), width: 128),
  ]
}

view PeopleScreen() at "/people" in Shell {
  live everyone = await Server.people.list()
  live table = data_table.table(@everyone.map(row_for), row => row.person.id, columns())
  var is_inviting = false

  <title>{translate("People")}</title>
  <header>
    <hgroup>
      <h1>{translate("People")}</h1>
      <p>
        {translate("Everyone here can look up books. Assign specialists in each store's settings.")}
      </p>
    </hgroup>
    <button class="primary" on.click={@is_inviting = true}>
      <Icon name={icons.user_plus}/>{translate("Invite someone")}
    </button>
  </header>
  <DataTable table={@table} label={translate("People")}>
    view cell(row, field) {
      match field {
        "person.details.name" => <span class="person">
          <Avatar name={row.person.details.name}/>{row.person.details.name}
        </span>
        "status" => <span
          class="status"
          class.success={not (row.person.is_disabled or row.person.is_invited)}
        >
          {row.status}
        </span>
        "actions" => <PersonButtons person={row.person}/>
        else => "{@table.cell_text(row, field)}"
      }
    }
  </DataTable>
  if @is_inviting { <Invitation on.close={@is_inviting = false}/> }
}

view PersonButtons(person: Person) {
  var is_editing = false

  <div>
    <IconButton label={say(:edit_named(person.email))} on.click={@is_editing = true}>
      <Icon name={icons.pencil}/>
    </IconButton>
    if person.is_disabled {
      <IconButton
        label={say(:enable_named(person.email))}
        on.click={await Server.people.set_disabled(person.id, false)}
      >
        <Icon name={icons.user_check}/>
      </IconButton>
    } else if not person.is_self {
      <IconButton
        label={say(:disable_named(person.email))}
        on.click={await Server.people.set_disabled(person.id, true)}
      >
        <Icon name={icons.user_x}/>
      </IconButton>
    }
    if person.is_invited {
      <IconButton
        label={say(:delete_named(person.email))}
        on.click={await Server.people.withdraw(person.id)}
      >
        <Icon name={icons.trash_2}/>
      </IconButton>
    }
  </div>
  if @is_editing {
    <PersonEditor person={person} on.close={@is_editing = false}/>
  }
}
