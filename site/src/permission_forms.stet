// The forms in which an adviser records a permission, and corrects one.
import calls
import editing { Draft }
import widgets/combobox
import widgets/toasts
import ../../share/coverage { Showing, Territories }
import ../../share/details { Terms }
import ../../share/territory { Territory }
import ../../share/text_limits { Name }
import ../../src/items { ShownItem, ShownPermission }
import ../../src/permissions
import ./agreement_choice { AgreementChoice }
import ./layout { Field, FormButtons, FormDialog, LongField }
import ./territory_options

pub view RecordButton(item: ShownItem) {
  live title = item.details.title
  live decision = calls.deciding_on(item)
  var is_open = false

  <button
    class="small record"
    aria-label="Record a permission for {@title}"
    on.click={@is_open = true}
  >
    "Record a permission"
  </button>
  if @is_open {
    <NewPermissionDialog item={item} seen={@decision.seen} on.close={@is_open = false}/>
  }
}

view NewPermissionDialog(item: ShownItem, seen: calls.Seen<ShownItem>, on.close) {
  var draft = Draft<Terms>.blank().preset((edit new) => {
    if Name.of(item.details.holder) is some(holder) { new.grantor.set(holder) }
  })

  <FormDialog title="Permission for {item.details.title}" on.close={on.close()}>
    <AgreementChoice key="{item.film_id}/{item.number}" item={item} on.close={on.close()}>
      <form
        edits={edit @draft}
        key={item.number}
        on.submit={
          await Server.permissions.record(seen, form)
          toasts.show("The permission has been recorded.", kind: :success)
          on.close()
        }
      >
        <TermsFields terms={edit @draft}/>
        <FormButtons label="Record permission" on.cancel={on.close()}/>
      </form>
    </AgreementChoice>
  </FormDialog>
}

pub view PermissionEditor(permission: ShownPermission, on.close) {
  var draft = Draft.of(permission.terms)

  <FormDialog title="Correct this permission" on.close={on.close()}>
    <form
      edits={edit @draft}
      key={permission.number}
      on.submit={
        ShownPermission { film_id, item_number, number, .. } = permission
        await Server.permissions.correct(film_id, item_number, number, form)
        on.close()
      }
    >
      <TermsFields terms={edit @draft}/>
      <p class="muted">"A clearance to come is reopened if this leaves it uncovered."</p>
      <FormButtons label="Save" on.cancel={on.close()}/>
    </form>
  </FormDialog>
}

pub view TermsFields(edit terms: Draft<Terms>, autofocus: Bool = true) {
  <Field
    label="Granted by"
    value={edit @terms.grantor}
    required
    autofocus={autofocus}
    autocomplete="off"
  />
  <TerritoriesField chosen={edit @terms.scope.territories}/>
  <fieldset class="choices" form-part={edit @terms.scope.showings}>
    <legend>"Kinds of showing"</legend>
    for showing in Showing.all {
      <label>
        <input type="checkbox" value={showing.name} checked={edit @terms.scope.showings}/>
        {showing.label}
      </label>
    }
  </fieldset>
  <div class="field-pair">
    <Field label="First day" type="date" value={edit @terms.scope.first_day} required/>
    <Field label="Last day, if it ends" type="date" value={edit @terms.scope.last_day}/>
  </div>
  <LongField
    label="Conditions, which the student sees"
    value={edit @terms.conditions}
    placeholder="A credit line, or the agreement's reference"
  />
}

view TerritoriesField(edit chosen: Draft<Territories>) {
  var typed = ""
  live listed = @chosen.value() else []

  // `set` takes only a valid value, and the person may have removed every country.
  fn choose(take territories: List<Territory>) {
    if Territories.of(territories) is some(valid) { @chosen.set(valid) } else { @chosen.clear() }
  }

  <div class="labeled" form-part={edit @chosen}>
    <label for="territories">"Countries"</label>
    <combobox.MultiSelect
      id="territories"
      placeholder="A country, EU or Worldwide"
      chosen={@listed.map(territory_options.option)}
      options={territory_options.matching_with_union(@typed)}
      on.search={@typed = value}
      on.change={choose(territory_options.territories(value))}
    />
  </div>
}
