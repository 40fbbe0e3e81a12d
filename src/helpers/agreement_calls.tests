// The calls that an adviser's page makes about agreements.
import calls { ExportCall }
import server/scenarios { TestClient }
import ../../share/details { Terms }
import ../agreements { ShownAgreement }
import ../amendments { Preview }
import ../items { ShownItem }
import ../model/agreement { Amendment }
import ./samples { tern_terms }

// Returns its id.
pub fn record_agreement(adviser: TestClient, name: Str, terms: Terms = tern_terms()) -> Text {
  adviser.send(Server.agreements.record(name, terms))
}

pub fn agreement_names(adviser: TestClient) -> List<Text> {
  adviser.send(Server.agreements.list()).map(it => Text(it.name))
}

pub fn shown_agreement(adviser: TestClient, id: Str) -> ShownAgreement {
  copy (adviser.send(Server.agreements.list()).first_where(it => it.id == id)
    else panic("not listed"))
}

pub fn apply_to(adviser: TestClient, id: Str, chosen: List<ShownItem>) {
  adviser.send(Server.agreements.apply(id, shown_agreement(adviser, id).revision, chosen))
}

pub fn previewed(adviser: TestClient, id: Str, amendment: Amendment) -> Preview {
  adviser.send(Server.amendments.preview(id, shown_agreement(adviser, id).terms, amendment))
}

pub fn confirming(preview: Preview) -> ExportCall<()> {
  Preview { agreement, amendment, reopenings } = preview
  shown = reopenings.map(it => copy it.id)
  Server.amendments.confirm(agreement.id, agreement.revision, amendment, shown)
}

pub fn amend(adviser: TestClient, id: Str, amendment: Amendment) {
  adviser.send(confirming(previewed(adviser, id, amendment)))
}
