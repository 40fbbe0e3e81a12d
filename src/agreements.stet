// The school's standing agreements, which only advisers may list, record or apply.
import calls { CallError }
import server/backend { Tx, User }
import ../share/details { Terms }
import ../share/text_limits { Name }
import ./access
import ./filing
import ./items { ShownItem }
import ./model/agreement { Agreement }
import ./model/item { AgreementTag }
import ./state { State }

// An agreement as an adviser saw it.
pub data ShownAgreement {
  key id: Text,
  revision: Int,
  name: Text,
  terms: Terms,
  is_withdrawn: Bool,
}

pub fn ShownAgreement.new(id: Str, saved: Agreement) -> ShownAgreement {
  Agreement { name, terms, revision, .. } = saved
  ShownAgreement { id, revision, name, terms, is_withdrawn: not saved.is_in_force() }
}

// Those in force come first, by their last day with the endless last, and then the withdrawn. Ties
// go by name.
export query list(user: User, db: State) -> List<ShownAgreement> {
  rows = access.agreements(db, user.role).all().to_list().sorted_by(((_, saved)) => {
    last_day = if saved.is_in_force() { saved.terms.scope.last_day } else { none }
    (
      not saved.is_in_force(),
      last_day is none,
      last_day?.start_of_day() else Moment.epoch(),
      saved.name_key(),
    )
  })

  rows.map(((id, saved)) => ShownAgreement(id, saved))
}

// Returns the new agreement's id.
export mutation record(edit db: State, edit tx: Tx, name: Name, terms: Terms) -> Text {
  recorded = Agreement { name, terms }
  if access.agreements(db, tx.role).find(it => it.name, recorded.name_key()) is not none {
    fail calls.invalid("An agreement that's in force already has that name.", field: "name")
  }

  id = tx.new_id()
  db.add_agreement(id, recorded)
  id
}

// `revision` and `chosen` are as the adviser saw them. A refusal leaves every film as it was.
export mutation apply(
  edit db: State,
  edit tx: Tx,
  id: Text,
  revision: Int,
  chosen: List<ShownItem>,
) {
  saved = as_seen(db, tx, id, revision)
  if chosen.is_empty() { fail calls.invalid("Tick at least one item.") }
  var by_film = Map<Text, List<ShownItem>>()
  for seen in chosen { by_film.get_or_insert(seen.film_id, []).push(seen) }

  var changes = List<Text>()
  for film_id, seen in by_film { changes.append(changes_to(db, tx, film_id, seen)) }
  if not changes.is_empty() { fail out_of_date("Nothing was applied. {changes.join(" ")}") }

  tag = AgreementTag { id, name: saved.name }
  for film_id, seen in by_film {
    var open = access.film_to_change(db, tx, film_id, :adviser)
    reached = open.film.apply_agreement(seen.map(it => it.number), tag, saved.terms, tx.now)
    if reached.is_empty() { continue }
    titles = reached.map(it => Text("“{it.title}”")).join(", ")
    filing.save(edit db, edit tx, open, "Applied the agreement “{saved.name}” to {titles}.")
  }
}

// Gives a sentence for each of a film's items that has been edited or cut since it was seen.
fn changes_to(db: State, tx: Tx, film_id: Str, chosen: [ShownItem]) -> List<Text> {
  film = access.film_to_change(db, tx, film_id, :adviser).film
  var found = List<Text>()
  for seen in chosen {
    item = film.items.get(seen.number) else fail calls.not_found()
    if seen == ShownItem(film_id, seen.number, item) { continue }
    how = if item.is_in_film() or seen.is_cut { "edited" } else { "cut" }
    found.push("“{seen.details.title}”, in {film.details.title}, has been {how} since you saw it.")
  }

  found
}

pub fn in_force(db: State, rank: Int, id: Str) -> Agreement {
  saved = access.agreement(db, rank, id)
  if not saved.is_in_force() { fail calls.invalid("The agreement has been withdrawn.") }
  saved
}

// Refuses an agreement that's withdrawn, or isn't at the revision that the adviser saw.
pub fn as_seen(db: State, tx: Tx, id: Str, revision: Int) -> Agreement {
  saved = in_force(db, tx.role, id)
  if saved.revision != revision {
    fail out_of_date("The agreement has changed since you saw it. Check its terms, and try again.")
  }

  saved
}

// This has the code that `Seen.check_unchanged` gives.
pub fn out_of_date(message: Str) -> CallError {
  calls.invalid(message).with_code("changed_elsewhere")
}
