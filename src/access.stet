// Who may see and do what. Queries and mutations get their rows from these functions, and don't
// test the user themselves.
import calls
import server/backend { Tx, User }
import server/private_rows { Private }
import ./model/film { Film }
import ./roles { Role }
import ./state { State }

// The part that someone plays for one film.
pub type Side = student | adviser

// Returns none for someone who has nothing to do with the film.
fn side_of(user_id: Str, rank: Int, student_id: Str) -> Side? {
  // Nobody advises on their own film, whatever their role.
  claim (result == some(:student)) == (user_id == student_id)
  claim (result == some(:adviser)) == (user_id != student_id and rank >= Role.adviser.rank())

  if user_id == student_id { return :student }
  if rank >= Role.adviser.rank() { :adviser } else { none }
}

// A film, as opened by someone who may see it.
pub data OpenFilm { id: Text, student_id: Text, side: Side, film: Film }

pub fn read_film(db: State, user_id: Str, rank: Int, id: Str) -> OpenFilm? {
  claim if result is not none {
    db.films.row(id) is some(row) and (row.owner == user_id or rank >= Role.adviser.rank())
  }

  stored = try db.films.get(id)
  side = try side_of(user_id, rank, stored.owner)
  film = try stored.read(private_rows.read_as(stored.owner))
  OpenFilm { id, student_id: stored.owner, side, film }
}

// A stranger is told that there's no such film, so that they can't learn what exists.
pub fn film(db: State, user: User, id: Str) -> OpenFilm {
  read_film(db, user.id, user.role, id) else fail calls.not_found()
}

// Opens a film for a change that only one side may make.
pub fn film_to_change(db: State, tx: Tx, id: Str, side: Side) -> OpenFilm {
  open = read_film(db, tx.user_id, tx.role, id) else fail calls.not_found()
  if open.side != side { fail calls.forbidden(only_for(side)) }
  open
}

table only_for(side: Side) -> Str {
  :student => "Only the film's student can do that."
  :adviser => "Only a rights adviser can do that, and not on their own film."
}

// An adviser sees every film, and a student sees their own. The newest comes first.
pub fn films(db: State, user: User) -> List<OpenFilm> {
  ids = if user.role >= Role.adviser.rank() {
    db.films.all().keys()
  } else {
    db.films.all_with_key(it => it.student, user.id).keys()
  }

  ids.reversed().filter_map(id => read_film(db, user.id, user.role, id))
}

pub fn check_may_add_film(user: User) {
  if user.role >= Role.adviser.rank() { fail calls.forbidden("Only a student can add a film.") }
}
