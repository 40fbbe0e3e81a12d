// The school's standing agreements, which only advisers may list or record.
import calls
import server/backend { Tx, User }
import ../share/details { Terms }
import ../share/text_limits { Name }
import ./access
import ./model/agreement { Agreement }
import ./state { State }

// An agreement as an adviser saw it.
pub data ShownAgreement {
  key id: Text,
  revision: Int,
  name: Text,
  terms: Terms,
  is_withdrawn: Bool,
}

pub fn ShownAgreement.new(id: Str, saved: Agreement) -> ShownAgreement {
  Agreement { name, terms, revision, .. } = saved
  ShownAgreement { id, revision, name, terms, is_withdrawn: not saved.is_in_force() }
}

// Those in force come first, by their last day with the endless last, and then the withdrawn. Ties
// go by name.
export query list(user: User, db: State) -> List<ShownAgreement> {
  rows = access.agreements(db, user.role).all().to_list().sorted_by(((_, saved)) => {
    last_day = if saved.is_in_force() { saved.terms.scope.last_day } else { none }
    (
      not saved.is_in_force(),
      last_day is none,
      last_day?.start_of_day() else Moment.epoch(),
      saved.name_key(),
    )
  })

  rows.map(((id, saved)) => ShownAgreement(id, saved))
}

// Returns the new agreement's id.
export mutation record(edit db: State, edit tx: Tx, name: Name, terms: Terms) -> Text {
  recorded = Agreement { name, terms }
  if access.agreements(db, tx.role).find(it => it.name, recorded.name_key()) is not none {
    fail calls.invalid("An agreement that's in force already has that name.", field: "name")
  }

  id = tx.new_id()
  db.add_agreement(id, recorded)
  id
}
