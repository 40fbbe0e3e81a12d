// The school's agreements, as they're saved.
part of state

pub type Agreements = store.Table<Text, Agreement, store.InMemory, AgreementIndexes>

// A withdrawn agreement gives up its name.
pub data AgreementIndexes { name: store.Index<Text> }

pub AgreementIndexes is store.Indexes<Text, Agreement> {
  fn add_keys(edit self, _id: Text, agreement: Agreement) {
    if agreement.is_in_force() { @name.add_unique(agreement.name_key()) }
  }
}

// Only advisers may know what agreements there are, so main.stet says who may call this.
pub fn State.secret_agreements(self) -> read Agreements { @agreements }

pub fn State.add_agreement(edit self, id: Str, take agreement: Agreement) {
  @agreements.insert(id, agreement)
}

pub fn State.put_agreement(edit self, id: Str, take agreement: Agreement) {
  @agreements.put(id, agreement)
}

// The ids of the films in which an agreement has ever been applied, oldest first.
pub fn State.films_under(self, agreement_id: Str) -> List<Text> {
  claim every i in 0..result.size {
    every j in 0..i { result[i] != result[j] }
  }

  claim every id: Text {
    @film(id)?.has_agreement(agreement_id) != true or result.has(id)
  }

  @films.all_with_key(it => it.agreement, agreement_id).keys()
}

pub spec fn State.agreement(self, id: Str) -> Agreement? { @agreements.row(id).map(it => copy it) }

fn keep_agreement_rules(before: State, after: State, edit tx: saved_state.Tx) {
  State { films, agreements, .. } = after
  is_adviser = tx.role >= Role.adviser.rank()

  for_advisers = agreements.all_changes(before.agreements, (_, _, _) => is_adviser)
  kept_for_advisers = tx.keeps_rule("only an adviser records or changes an agreement", for_advisers)
  proved require kept_for_advisers

  same_deals = agreements.all_changes(before.agreements, (_, old_row, new_row) => {
    old_row is not some(was)
      or (new_row is some(row)
        and was.withdrawn_at is none
        and row.name == was.name
        and row.revision > was.revision)
  })

  kept_same_deals = tx.keeps_rule(
    "an agreement keeps its name, counts its changes, and is final once withdrawn",
    same_deals,
  )
  proved require kept_same_deals

  // An item can part from its agreement by a change to either.
  in_step = films.all_changes(
    before.films,
    (_, _, new_row) => new_row is not some(row) or follows_agreements(inside(row), agreements),
  )
    and agreements.all_changes(before.agreements, (id, _, _) => {
      films.all_with_key(it => it.agreement, id).keys().all(film_id => {
        films.get(film_id) is not some(row) or follows_agreements(inside(row), agreements)
      })
    })

  tx.guard_rule("every item that has an agreement has its present terms", in_step)

  // The proof goes from one change to the next, and `starts_in_step` begins it.
  proved require if before.is_in_step() { after.is_in_step() }
}

// Whether each permission in force that's under an agreement says just what that says now.
fn follows_agreements(film: Film, agreements: Agreements) -> Bool {
  film.items.all(item => item.permissions.all(permission => {
    permission.withdrawn_on is not none
      or permission.agreement is not some(tag)
      or (agreements.get(tag.id) is some(agreement)
        and agreement.withdrawn_at is none
        and agreement.name == tag.name
        and agreement.terms == permission.terms)
  }))
}
