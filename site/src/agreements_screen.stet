// The school's standing agreements, as a table. Advisers have a link to it.
import editing { Draft }
import fields
import icons { Icon }
import router
import extra/data_table
import ../../share/details { Terms }
import ../../src/agreements
import ./layout { Field, FormButtons, FormDialog, Shell, TwoLines }
import ./permission_forms { TermsFields }
import ./wording

// A table searches by these fields.
data Line {
  id: Text,
  name: Text,
  grantor: Text,
  countries: Text,
  showings: Text,
  period: Text,
  is_withdrawn: Bool,
  has_expired: Bool,
}

Line is fields.Fields

view AgreementsScreen() at "/agreements" in Shell {
  live listed = await Server.agreements.list()
  live lines = @listed.map(agreement => Line {
    id: agreement.id,
    name: agreement.name,
    grantor: agreement.terms.grantor,
    countries: wording.territories(agreement.terms.scope.territories),
    showings: wording.showings(agreement.terms.scope.showings),
    period: wording.period(agreement.terms.scope),
    is_withdrawn: agreement.is_withdrawn,
    has_expired: agreement.has_expired,
  })

  // The server's order is the one to keep.
  live columns = [
    data_table.column("name", "Agreement", sortable: false, cell_class: "wrap"),
    data_table.column("grantor", "Granted by", sortable: false, cell_class: "wrap"),
    data_table.column("countries", "Where", sortable: false, cell_class: "wrap", also_shows: [
      "showings",
    ]),
    data_table.column("period", "When", sortable: false),
    data_table.column("is_withdrawn", "Status", sortable: false, cell_class: "card-top"),
  ]
  live table = data_table.table(@lines, line => line.id, @columns)
  var is_adding = false

  <title>"Agreements"</title>
  <header>
    <hgroup>
      <h1>"Agreements"</h1><p>"Standing deals, with the first to run out at the top."</p>
    </hgroup>
    <button class="primary" on.click={@is_adding = true}>
      <Icon name={icons.plus}/>"Record an agreement"
    </button>
  </header>
  <div><data_table.Search table={@table}/></div>
  <data_table.Table table={@table} label="Agreements" empty="No agreement has been recorded yet.">
    view cell(line, field) {
      match field {
        "name" => <a class="row-link" href="/agreements/{line.id}">{line.name}</a>
        "countries" => <TwoLines first={line.countries} second={line.showings}/>
        "is_withdrawn" => <AgreementBadge
          is_withdrawn={line.is_withdrawn}
          has_expired={line.has_expired}
        />
        else => "{@table.cell_text(line, field)}"
      }
    }
  </data_table.Table>
  <data_table.Footer table={@table}/>
  if @is_adding { <NewAgreementDialog on.close={@is_adding = false}/> }
}

pub view AgreementBadge(is_withdrawn: Bool, has_expired: Bool) {
  if is_withdrawn {
    <span class="badge">"Withdrawn"</span>
  } else if has_expired {
    <span class="badge warning">"Expired"</span>
  } else {
    <span class="badge success">"In force"</span>
  }
}

view NewAgreementDialog(on.close) {
  var draft = Draft<Terms>.blank()

  <FormDialog title="Record an agreement" on.close={on.close()}>
    <form
      edits={edit @draft}
      key="new"
      on.submit={
        id = await Server.agreements.record(form)
        router.push("/agreements/{id}")
      }
    >
      <Field
        label="Name, which can't be changed later"
        name="name"
        required
        autofocus
        autocomplete="off"
      />
      <TermsFields terms={edit @draft} autofocus={false}/>
      <p class="muted">
        "A student sees the name and the terms on each of their items that has it."
      </p>
      <FormButtons label="Record agreement" on.cancel={on.close()}/>
    </form>
  </FormDialog>
}
