// The advisers' list of accounts. For anyone else the query is refused, and they get the error
// page.
import fields
import icons { Icon }
import extra/data_table
import widgets/menus
import widgets/toasts
import ../../src/account
import ../../src/people { Invitation, Person }
import ../../src/roles { Role }
import ./layout { Field, FormButtons, FormDialog, Shell }
import ./list_dialogs { DialogList, ReportDialog }

// A table sorts and searches by these fields.
data Line { id: Text, name: Text, email: Text, role: Text, account: Text }

Line is fields.Fields

fn Line.new(person: Person) -> Line {
  Line {
    id: person.id,
    name: person.name,
    email: person.email,
    role: title(person.role),
    account: if person.is_disabled {
      "Disabled"
    } else if person.is_invited {
      "Invited"
    } else {
      "Active"
    },
  }
}

table title(role: Role) -> Str {
  :student => "Student"
  :adviser => "Adviser"
  :admin   => "Admin"
}

view PeopleScreen() at "/people" in Shell {
  live everyone = await Server.people.list()
  live is_admin = await Server.account.is_admin()
  live lines = @everyone.map(person => Line(person))
  live columns = [
    data_table.column("name", "Name"),
    data_table.column("email", "Email"),
    data_table.column("role", "Role"),
    data_table.column("account", "Account"),
    data_table.actions_column("Actions"),
  ]
  live table = data_table.table(@lines, line => line.id, @columns, default_sort: "name")
  var is_inviting = false
  var withdrawn: List<Invitation> = []

  <title>"People"</title>
  <header>
    <h1>"People"</h1>
    <button class="primary" on.click={@is_inviting = true}>"Invite someone"</button>
  </header>
  <div class="stack">
    <div><data_table.Search table={@table}/></div>
    <data_table.Table table={@table} label="People">
      view cell(line, field) {
        if field != "actions" {
          "{@table.cell_text(line, field)}"
        } else if @everyone.first_where(it => it.id == line.id and it.may_change) is some(person) {
          <PersonMenu
            person={person}
            is_admin={@is_admin}
            on.set_role={@withdrawn += await Server.people.set_role(person.id, value)}
            on.set_disabled={@withdrawn += await Server.people.set_disabled(person.id, value)}
          />
        }
      }
    </data_table.Table>
    <data_table.Footer table={@table}/>
  </div>
  if @is_inviting {
    <InviteDialog is_admin={@is_admin} on.close={@is_inviting = false}/>
  }
  if not @withdrawn.is_empty() {
    <WithdrawnDialog withdrawn={@withdrawn} on.close={@withdrawn = []}/>
  }
}

view PersonMenu(person: Person, is_admin: Bool, on.set_role: Role, on.set_disabled: Bool) {
  <menus.Menu class="ghost icon small" aria-label="Change {person.email}">
    view label() { <Icon name={icons.ellipsis}/> }
    for role in Role.all.filter(it => is_admin and it != person.role) key role {
      <menus.MenuItem on.click={await on.set_role(role)}>"Make {role.name}"</menus.MenuItem>
    }
    <menus.MenuItem on.click={await on.set_disabled(not person.is_disabled)}>
      if person.is_disabled { "Enable" } else { "Disable" }
    </menus.MenuItem>
    if person.is_invited {
      <menus.MenuItem on.click={Server.people.withdraw(person.id)}>
        "Withdraw invitation"
      </menus.MenuItem>
    }
  </menus.Menu>
}

view InviteDialog(is_admin: Bool, on.close) {
  <FormDialog title="Invite someone" on.close={on.close()}>
    <form
      on.submit={
        await Server.people.invite(form)
        toasts.show("The invitation is on its way.", kind: :success)
        on.close()
      }
    >
      <Field label="Their name" name="name" required autofocus autocomplete="off"/>
      <Field label="Their email" name="email" type="email" required autocomplete="off"/>
      <label>
        "Their role"
        <select name="role">
          for role in Role.all.filter(it => is_admin or it is :student) key role {
            <option value={role}>{title(role)}</option>
          }
        </select>
      </label>
      if is_admin {
        <p class="muted">
          "An adviser sees every film and its notes. An admin is an adviser who also gives out roles, and can demote or disable you."
        </p>
      }
      <FormButtons label="Invite" on.cancel={on.close()}/>
    </form>
  </FormDialog>
}

view WithdrawnDialog(withdrawn: List<Invitation>, on.close) {
  <ReportDialog
    title="{withdrawn.size.with_noun("invitation was", "invitations were")} withdrawn"
    starts_on_done={true}
    on.close={on.close()}
  >
    <p>
      "An admin who is disabled or demoted could get back in by an invitation to be an adviser or an admin. Send again only those that you trust."
    </p>
    <DialogList aria-label="Invitations that were withdrawn">
      for i, invitation in withdrawn key i { <WithdrawnRow invitation={invitation}/> }
    </DialogList>
  </ReportDialog>
}

view WithdrawnRow(invitation: Invitation) {
  var is_sent = false

  <li>
    <div>"{invitation.name} " <small>"{invitation.email} · {title(invitation.role)}"</small></div>
    if @is_sent {
      <span class="badge success" role="status">"Invited"</span>
    } else {
      <button
        type="button"
        class="small"
        aria-label="Invite {invitation.email} again"
        on.click={
          await Server.people.invite(invitation.name, invitation.email, invitation.role)
          @is_sent = true
        }
      >
        "Invite again"
      </button>
    }
  </li>
}
