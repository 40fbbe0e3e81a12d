// Adding films, and listing them.
import server/backend { Tx, User }
import server/private_rows { Private }
import ./access
import ./account
import ./model/film { Film }
import ./state { State }

pub type FilmDetails = film.FilmDetails

pub data FilmSummary { key id: Text, details: FilmDetails, student: Text }

export query list(user: User, db: State) -> List<FilmSummary> {
  access.films(db, user).map(open => FilmSummary {
    id: open.id,
    details: open.film.details,
    student: account.name_of(db, open.student_id),
  })
}

// Returns the new film's id.
export mutation add(user: User, edit db: State, edit tx: Tx, details: FilmDetails) -> Text {
  access.check_may_add_film(user)
  id = tx.new_id()
  db.films.insert(id, Private(tx.user_id, Film { details }))
  id
}
