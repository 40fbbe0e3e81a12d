// Who may see and do what. Queries and mutations get their rows from these functions, and don't
// test the user themselves. The claims spell out the ranks, so that they also check `is_adviser`.
import calls
import time { Date }
import server/backend { Tx, User }
import server/members { Members }
import server/private_rows { Private }
import server/store
import ./model/agreement { Agreement }
import ./model/film { Film }
import ./roles { Role }
import ./state { Agreements, Entry, Note, State }

// The part that someone plays for one film.
pub type Side = student | adviser

// Returns none for someone who has nothing to do with the film.
fn side_of(user_id: Str, rank: Int, student_id: Str) -> Side? {
  // Nobody advises on their own film, whatever their role.
  claim (result == some(:student)) == (user_id == student_id)
  claim (result == some(:adviser)) == (user_id != student_id and rank >= Role.adviser.rank())

  if user_id == student_id { return :student }
  if roles.is_adviser(rank) { :adviser } else { none }
}

// A film, as opened by someone who may see it.
pub data OpenFilm { id: Text, student_id: Text, side: Side, film: Film }

pub fn read_film(db: State, user_id: Str, rank: Int, id: Str) -> OpenFilm? {
  claim if result is not none {
    db.films.row(id) is some(row) and (row.owner == user_id or rank >= Role.adviser.rank())
  }

  stored = try db.films.get(id)
  side = try side_of(user_id, rank, stored.owner)
  film = try stored.read(private_rows.read_as(stored.owner))
  OpenFilm { id, student_id: stored.owner, side, film }
}

// A stranger is told that there's no such film, so that they can't learn what exists.
pub fn film(db: State, user: User, id: Str) -> OpenFilm {
  read_film(db, user.id, user.role, id) else fail calls.not_found()
}

// Opens a film for a change that only one side may make.
pub fn film_to_change(db: State, tx: Tx, id: Str, side: Side) -> OpenFilm {
  open = read_film(db, tx.user_id, tx.role, id) else fail calls.not_found()
  if open.side != side { fail calls.forbidden(only_for(side)) }
  open
}

table only_for(side: Side) -> Str {
  :student => "Only the film's student can do that."
  :adviser => "Only a rights adviser can do that, and not on their own film."
}

// An adviser sees every film, and a student sees their own. The newest comes first.
pub fn map_films<T: Owned>(db: State, user: User, summarize: fn(OpenFilm) -> T) -> List<T> {
  if not roles.is_adviser(user.role) { return map_own_films(db, user, summarize) }
  open_each(db, user, db.films.all().reversed().keys(), summarize)
}

pub fn map_own_films<T: Owned>(db: State, user: User, summarize: fn(OpenFilm) -> T) -> List<T> {
  open_each(db, user, db.films.all_with_key(it => it.student, user.id).reversed().keys(), summarize)
}

// They're opened one at a time, since even one student's could be too much for one request.
fn open_each<T: Owned>(
  db: State,
  user: User,
  ids: [Text],
  summarize: fn(OpenFilm) -> T,
) -> List<T> {
  ids.filter_map(id => read_film(db, user.id, user.role, id).map(open => summarize(open)))
}

// The ids of the advisees' films that have a screening on `today` or later. It's none for a
// student. Open them one at a time, as `open_each` does.
pub fn films_to_advise(db: State, accounts: Members, user: User, today: Date) -> List<Text>? {
  if not roles.is_adviser(user.role) { return none }
  db.films
    .all_by(it => it.last_day)
    .from(today)
    .filter_map(row => advisees_film(accounts, user, row.key(), row.value().owner))
}

// The ids of all of the advisees' films, newest first.
pub fn films_to_search(db: State, accounts: Members, user: User) -> List<Text> {
  db.films.all()
    .reversed()
    .filter_map(row => advisees_film(accounts, user, row.key(), row.value().owner))
}

// Gives back the film's id if it's an advisee's. Those are everyone else who isn't disabled.
fn advisees_film(accounts: Members, user: User, take film_id: Text, student_id: Str) -> Text? {
  if student_id == user.id or is_disabled(accounts, student_id) { none } else { film_id }
}

pub fn is_disabled(accounts: Members, user_id: Str) -> Bool {
  accounts.get(user_id)?.disabled == true
}

pub fn check_may_add_film(user: User) {
  if roles.is_adviser(user.role) { fail calls.forbidden("Only a student can add a film.") }
}

// Gives a page of a film's history, newest first.
pub fn read_history(
  db: State,
  user: User,
  film_id: Str,
  cursor: Str,
  size: Int,
) -> store.Page<Entry> {
  claim if succeeds {
    db.films.row(film_id) is some(row)
      and (row.owner == user.id or user.role >= Role.adviser.rank())
  }

  reader = private_rows.read_as(film(db, user, film_id).student_id)
  db.history.all()
    .under(film_id)
    .reversed()
    .page(cursor, size, (_, stored) => { stored.read(reader).map(entry => copy entry) })
}

// ## Agreements

// A student is refused before anything is looked up, so they can't learn what exists.
pub fn agreements(db: State, rank: Int) -> read Agreements {
  from db

  claim succeeds == (rank >= Role.adviser.rank())

  if not roles.is_adviser(rank) { fail calls.forbidden("Only a rights adviser can do that.") }
  db.secret_agreements()
}

pub fn agreement(db: State, rank: Int, id: Str) -> Agreement {
  agreements(db, rank).get(id) else fail calls.not_found()
}

// Opens a film for a change to a whole agreement. It's none if no item there has the agreement.
pub fn film_to_amend(db: State, user_id: Str, rank: Int, id: Str, agreement_id: Str) -> OpenFilm? {
  open = read_film(db, user_id, rank, id) else fail calls.not_found()
  if not open.film.has_agreement(agreement_id) { return none }
  if open.side is :student {
    fail calls.forbidden(
      "This agreement is on an item of your own film, so another adviser has to do that."
    )
  }

  open
}

// ## Notes

pub data OpenNote { id: Text, author_id: Text, note: Note }

// The oldest comes first.
pub fn read_notes(db: State, user: User, film_id: Str) -> List<OpenNote> {
  claim if succeeds {
    user.role >= Role.adviser.rank() and db.films.row(film_id) is some(row) and row.owner != user.id
  }

  if film(db, user, film_id).side is :student { fail calls.forbidden(only_for(:adviser)) }
  db.secret_notes().all().under(film_id).to_list().map((((_, id), stored)) => OpenNote {
    id,
    author_id: stored.owner,
    note: stored.read(private_rows.read_as(stored.owner)) else panic("its owner can read it"),
  })
}

pub fn check_may_delete_note(db: State, tx: Tx, film_id: Str, id: Str) {
  _ = film_to_change(db, tx, film_id, :adviser)
  stored =
    db.secret_notes().get((film_id, id)) else fail calls.not_found("That note has been deleted.")
  if stored.owner != tx.user_id { fail calls.forbidden("Only its author can delete a note.") }
}
