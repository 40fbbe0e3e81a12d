// One permission, under its item.
import calls
import widgets/dialog
import ../../src/items { ShownPermission }
import ../../src/permissions
import ./permission_forms { PermissionEditor }
import ./terms_facts { Conditions, ScopeFacts }
import ./wording

pub view PermissionRow(permission: ShownPermission, may_change: Bool) {
  live grantor = permission.terms.grantor
  live decision = calls.deciding_on(permission)
  var is_editing = false

  fn withdraw(question: Str, answer: Str) {
    if await dialog.confirm(
      question,
      detail: "Any clearance to come that depends on it will be reopened.",
      accept: answer,
      is_destructive: true,
    ) {
      await Server.permissions.withdraw(@decision.seen)
    }
  }

  <div class="permission">
    <div class="row">
      <h4>"Permission from {wording.source(permission.terms, permission.under)}"</h4>
      if may_change and permission.under is some(name) {
        <button
          class="ghost small end"
          aria-label="Take off {name}"
          on.click={await withdraw("Take {name} off this item?", "Take it off")}
        >
          "Take off"
        </button>
      } else if may_change {
        <button
          class="ghost small end"
          aria-label="Edit the permission from {@grantor}"
          on.click={@is_editing = true}
        >
          "Edit"
        </button>
        <button
          class="ghost small"
          aria-label="Withdraw the permission from {@grantor}"
          on.click={await withdraw("Withdraw the permission from {@grantor}?", "Withdraw it")}
        >
          "Withdraw"
        </button>
      }
    </div>
    <ScopeFacts scope={permission.terms.scope}/>
    <Conditions text={permission.terms.conditions}/>
  </div>
  if @is_editing {
    <PermissionEditor permission={permission} on.close={@is_editing = false}/>
  }
}
