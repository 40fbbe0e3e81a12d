// The school's standing agreements, which only advisers may list, record or apply.
import calls { CallError }
import unicode
import server/backend { Now, Tx, User }
import server/members { Members }
import ../share/details { Terms }
import ../share/text_limits { Name }
import ./access
import ./account
import ./filing
import ./items { ShownItem }
import ./model/agreement { Agreement }
import ./model/calendar { Stamp }
import ./model/item { AgreementTag, Item }
import ./state { database, State }

// An agreement as an adviser saw it.
pub data ShownAgreement {
  key id: Text,
  revision: Int,
  name: Text,
  terms: Terms,
  is_withdrawn: Bool,
  has_expired: Bool,
}

pub fn ShownAgreement.new(id: Str, saved: Agreement, now: Moment) -> ShownAgreement {
  Agreement { name, terms, revision, .. } = saved
  (is_withdrawn, has_expired) = (not saved.is_in_force(), saved.has_expired(now))
  ShownAgreement { id, revision, name, terms, is_withdrawn, has_expired }
}

// Those in force come first, by their last day with the endless last, and then the withdrawn. Ties
// go by name.
export query list(user: User, db: State, now: Now) -> List<ShownAgreement> {
  rows = access.agreements(db, user.role).all().to_list().sorted_by(((_, saved)) => {
    last_day = if saved.is_in_force() { saved.terms.scope.last_day } else { none }
    (
      not saved.is_in_force(),
      last_day is none,
      last_day?.start_of_day() else Moment.epoch(),
      saved.name_key(),
    )
  })

  rows.map(((id, saved)) => ShownAgreement(id, saved, now))
}

pub data UsingItem { key number: Int, title: Text, is_cut: Bool }
pub data UsingFilm { key id: Text, title: Text, student: Text, items: List<UsingItem> }

// `is_on_own_film` says that another adviser has to correct or withdraw it.
pub data AgreementPage { agreement: ShownAgreement, films: List<UsingFilm>, is_on_own_film: Bool }

export query one(user: User, db: State, now: Now, id: Text) -> AgreementPage {
  saved = access.agreement(db, user.role, id)
  var films = List<UsingFilm>(), is_on_own_film = false
  for film_id in db.films_under(id) {
    open = access.film(db, user, film_id)
    var items = List<UsingItem>()
    for number, item in open.film.items {
      if relies_on(item, id, saved) {
        items.push(UsingItem { number, title: item.details.title, is_cut: not item.is_in_film() })
      }
    }

    if items.is_empty() { continue }
    student = account.name_of(db, open.student_id)
    films.push(UsingFilm { id: film_id, title: open.film.details.title, student, items })
    if open.side is :student { is_on_own_film = true }
  }

  AgreementPage { agreement: ShownAgreement(id, saved, now), films, is_on_own_film }
}

// Whether the item has the agreement, or had it when that was withdrawn.
fn relies_on(item: Item, id: Str, saved: Agreement) -> Bool {
  ended = saved.withdrawn_at else return item.has_agreement(id)
  item.permissions.any(it => it.agreement?.id == id and it.withdrawn_on == Stamp.at(ended))
}

pub data Candidate { item: ShownItem, film_title: Text, student: Text }

// `revision` is the agreement's, to pass to `apply`.
pub data Candidates { revision: Int, found: List<Candidate>, has_more: Bool }

const max_candidates = 200

// Finds items that the agreement could be applied to. A query that takes the State can't read the
// accounts, so this fetches both.
export query search(user: User, id: Text, text: Text) -> Candidates {
  candidates(user, database.state(), database.members(), id, text)
}

pub fn candidates(user: User, db: State, accounts: Members, id: Str, text: Str) -> Candidates {
  (revision, wanted) = (in_force(db, user.role, id).revision, unicode.name_key(text))
  var found = List<Candidate>()
  for film_id in access.films_to_search(db, accounts, user) {
    open = access.film(db, user, film_id)
    film_title = open.film.details.title
    is_wanted_film = mentions(film_title, wanted)
    for number, item in open.film.items {
      is_wanted = is_wanted_film
        or mentions(item.details.title, wanted)
        or mentions(item.details.holder, wanted)
      if not is_wanted or not item.is_in_film() or item.has_agreement(id) { continue }
      if found.size == max_candidates { return Candidates { revision, found, has_more: true } }
      student = account.name_of(db, open.student_id)
      found.push(Candidate { item: ShownItem(film_id, number, item), film_title, student })
    }
  }

  Candidates { revision, found, has_more: false }
}

fn mentions(text: Str, wanted_key: Str) -> Bool { unicode.name_key(text).contains(wanted_key) }

// Returns the new agreement's id.
export mutation record(edit db: State, edit tx: Tx, name: Name, terms: Terms) -> Text {
  recorded = Agreement { name, terms }
  if access.agreements(db, tx.role).find(it => it.name, recorded.name_key()) is not none {
    fail calls.invalid("An agreement that's in force already has that name.", field: "name")
  }

  id = tx.new_id()
  db.add_agreement(id, recorded)
  id
}

// `revision` and `chosen` are as the adviser saw them. A refusal leaves every film as it was.
export mutation apply(
  edit db: State,
  edit tx: Tx,
  id: Text,
  revision: Int,
  chosen: List<ShownItem>,
) {
  claim if succeeds { (old db).agreement(id)?.revision == revision }

  saved = as_seen(db, tx, id, revision)
  if chosen.is_empty() { fail calls.invalid("Tick at least one item.") }
  var by_film = Map<Text, List<ShownItem>>()
  for seen in chosen { by_film.get_or_insert(seen.film_id, []).push(seen) }

  var changes = List<Text>()
  for film_id, seen in by_film { changes.append(changes_to(db, tx, film_id, seen)) }
  if not changes.is_empty() { fail out_of_date("Nothing was applied. {changes.join(" ")}") }

  tag = AgreementTag { id, name: saved.name }
  spec untouched = db
  for film_id, seen in by_film {
    invariant db.is_advised_since(untouched, tx.now)
    invariant every other: Text {
      not _rest.has(other) or identical(db.films.row(other), untouched.films.row(other))
    }

    var open = access.film_to_change(db, tx, film_id, :adviser)
    reached = open.film.apply_agreement(seen.map(it => it.number), tag, saved.terms, tx.now)
    if reached.is_empty() { continue }
    titles = reached.map(it => Text("“{it.title}”")).join(", ")
    filing.save(edit db, edit tx, open, "Applied the agreement “{saved.name}” to {titles}.")
  }
}

// Gives a sentence for each of a film's items that has been edited or cut since it was seen.
fn changes_to(db: State, tx: Tx, film_id: Str, chosen: [ShownItem]) -> List<Text> {
  film = access.film_to_change(db, tx, film_id, :adviser).film
  var found = List<Text>()
  for seen in chosen {
    item = film.items.get(seen.number) else fail calls.not_found()
    if seen == ShownItem(film_id, seen.number, item) { continue }
    how = if item.is_in_film() or seen.is_cut { "edited" } else { "cut" }
    found.push("“{seen.details.title}”, in {film.details.title}, has been {how} since you saw it.")
  }

  found
}

pub fn in_force(db: State, rank: Int, id: Str) -> Agreement {
  saved = access.agreement(db, rank, id)
  if not saved.is_in_force() { fail calls.invalid("The agreement has been withdrawn.") }
  saved
}

// Refuses an agreement that's withdrawn, or isn't at the revision that the adviser saw.
pub fn as_seen(db: State, tx: Tx, id: Str, revision: Int) -> Agreement {
  saved = in_force(db, tx.role, id)
  if saved.revision != revision {
    fail out_of_date("The agreement has changed since you saw it. Check its terms, and try again.")
  }

  saved
}

// This has the code that `Seen.check_unchanged` gives.
pub fn out_of_date(message: Str) -> CallError {
  calls.invalid(message).with_code("changed_elsewhere")
}
