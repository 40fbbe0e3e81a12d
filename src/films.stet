// Films themselves, apart from what they borrow and where they play.
import calls { Edit }
import server/backend { Tx, User }
import server/private_rows { Private }
import ../share/details { FilmDetails }
import ./access { Side }
import ./account
import ./filing
import ./model/film { Film }
import ./state { State }

pub data FilmSummary { key id: Text, details: FilmDetails, student: Text }

export query list(user: User, db: State) -> List<FilmSummary> {
  access.films(db, user).map(open => FilmSummary {
    id: open.id,
    details: open.film.details,
    student: account.name_of(db, open.student_id),
  })
}

// `side` is the part that the user plays, which tells the page what to offer.
pub data FilmPage { id: Text, details: FilmDetails, student: Text, side: Side, is_empty: Bool }

export query one(user: User, db: State, id: Text) -> FilmPage {
  open = access.film(db, user, id)
  FilmPage {
    id,
    details: open.film.details,
    student: account.name_of(db, open.student_id),
    side: open.side,
    is_empty: open.film.is_empty(),
  }
}

// Returns the new film's id.
export mutation add(user: User, edit db: State, edit tx: Tx, details: FilmDetails) -> Text {
  access.check_may_add_film(user)
  id = tx.new_id()
  db.films.insert(id, Private(tx.user_id, Film { details }))
  id
}

export mutation update(
  edit db: State,
  edit tx: Tx,
  id: Text,
  change: Edit<FilmDetails>,
) -> FilmDetails {
  var open = access.film_to_change(db, tx, id, :student)
  open.film.details = change.over(open.film.details)
  filing.save(edit db, open)
  open.film.details
}

// This is for a film that was added by mistake.
export mutation delete(edit db: State, edit tx: Tx, id: Text) {
  if not access.film_to_change(db, tx, id, :student).film.is_empty() {
    fail calls.invalid("This film has a record at the rights desk, so it can't be deleted.")
  }

  db.films.remove(id)
}
