// Films themselves, apart from what they borrow and where they play.
import calls { Edit }
import server/backend { Now, Tx, User }
import server/private_rows { Private }
import ../share/details { FilmDetails }
import ./access { Side }
import ./account
import ./filing
import ./model/film { Film }
import ./screenings { ScreeningSummary }
import ./state { State }

// These leave out items that were cut, and screenings that are over, declined or withdrawn.
pub data FilmCounts { items: Int, without_permission: Int, upcoming: Int }

fn FilmCounts.new(film: Film, now: Moment) -> FilmCounts {
  in_film = film.items.filter(item => item.is_in_film())
  FilmCounts {
    items: in_film.size,
    without_permission: in_film.count(item => not item.permissions.any(it => it.is_in_force())),
    upcoming: film.screenings.count(it => not it.is_over(now) and not it.status.is_off()),
  }
}

pub data FilmSummary { key id: Text, title: Text, student: Text, counts: FilmCounts }

export query list(user: User, db: State, now: Now) -> List<FilmSummary> {
  access.map_films(db, user, open => FilmSummary {
    id: open.id,
    title: open.film.details.title,
    student: account.name_of(db, open.student_id),
    counts: FilmCounts(open.film, now),
  })
}

pub data OwnFilm {
  key id: Text,
  details: FilmDetails,
  counts: FilmCounts,
  upcoming: List<ScreeningSummary>,
}

export query mine(user: User, db: State, now: Now) -> List<OwnFilm> {
  access.map_own_films(db, user, open => OwnFilm {
    id: open.id,
    details: open.film.details,
    counts: FilmCounts(open.film, now),
    upcoming: screenings.summaries(open, now).filter(it => not it.is_over),
  })
}

// `side` is the part that the user plays, which tells the page what to offer.
pub data FilmPage { id: Text, details: FilmDetails, student: Text, side: Side, is_empty: Bool }

export query one(user: User, db: State, id: Text) -> FilmPage {
  open = access.film(db, user, id)
  FilmPage {
    id,
    details: open.film.details,
    student: account.name_of(db, open.student_id),
    side: open.side,
    is_empty: open.film.is_empty(),
  }
}

// Returns the new film's id.
export mutation add(user: User, edit db: State, edit tx: Tx, details: FilmDetails) -> Text {
  access.check_may_add_film(user)
  id = tx.new_id()
  db.films.insert(id, Private(tx.user_id, Film { details }))
  id
}

export mutation update(
  edit db: State,
  edit tx: Tx,
  id: Text,
  change: Edit<FilmDetails>,
) -> FilmDetails {
  var open = access.film_to_change(db, tx, id, :student)
  saved = copy open.film.details
  details = change.over(saved)
  if details == saved { return details }

  open.film.details = details
  what: Text = if details.title == saved.title {
    "Edited the logline."
  } else {
    "Renamed the film from “{saved.title}” to “{details.title}”."
  }

  filing.save(edit db, edit tx, open, what)
  details
}

// This is for a film that was added by mistake.
export mutation delete(edit db: State, edit tx: Tx, id: Text) {
  if not access.film_to_change(db, tx, id, :student).film.is_empty() {
    fail calls.invalid("This film has a record at the rights desk, so it can't be deleted.")
  }

  db.films.remove(id)
}
