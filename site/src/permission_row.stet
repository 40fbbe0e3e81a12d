// One permission, under its item.
import calls
import icons { Icon }
import widgets/dialog
import ../../share/coverage { Scope }
import ../../share/details { Terms }
import ../../src/items { ShownPermission }
import ../../src/permissions
import ./permission_forms { PermissionEditor }
import ./wording

pub view PermissionRow(permission: ShownPermission, may_change: Bool) {
  live grantor = permission.terms.grantor
  live decision = calls.deciding_on(permission)
  var is_editing = false

  fn withdraw(question: Str, answer: Str) {
    if await dialog.confirm(
      question,
      detail: "Any clearance to come that depends on it will be reopened.",
      accept: answer,
      is_destructive: true,
    ) {
      await Server.permissions.withdraw(@decision.seen)
    }
  }

  <div class="permission">
    <div class="row">
      <h4>"Permission from {wording.source(permission.terms, permission.under)}"</h4>
      if may_change and permission.under is some(name) {
        <button
          class="ghost small end"
          aria-label="Take off {name}"
          on.click={await withdraw("Take {name} off this item?", "Take it off")}
        >
          "Take off"
        </button>
      } else if may_change {
        <button
          class="ghost small end"
          aria-label="Edit the permission from {@grantor}"
          on.click={@is_editing = true}
        >
          "Edit"
        </button>
        <button
          class="ghost small"
          aria-label="Withdraw the permission from {@grantor}"
          on.click={await withdraw("Withdraw the permission from {@grantor}?", "Withdraw it")}
        >
          "Withdraw"
        </button>
      }
    </div>
    <ScopeFacts scope={permission.terms.scope}/>
    <Conditions text={permission.terms.conditions}/>
  </div>
  if @is_editing {
    <PermissionEditor permission={permission} on.close={@is_editing = false}/>
  }
}

// An agreement's terms, apart from any item.
pub view TermsFacts(terms: Terms) {
  <h4>"Permission from {terms.grantor}"</h4>
  <ScopeFacts scope={terms.scope}/>
  <Conditions text={terms.conditions}/>
}

pub view ScopeFacts(scope: Scope) {
  <ul class="facts">
    <li><Icon name={icons.globe}/>{wording.territories(scope.territories)}</li>
    <li><Icon name={icons.projector}/>{wording.showings(scope.showings)}</li>
    <li><Icon name={icons.calendar}/>{wording.period(scope)}</li>
  </ul>
}

pub view Conditions(text: Str) {
  if not text.is_blank() { <p class="conditions typed">"Conditions: {text}"</p> }
}
