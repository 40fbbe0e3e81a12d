// Saves a film that a mutation has changed, along with all that follows from the change.
import server/backend { Tx }
import server/private_rows { Private }
import ./access { OpenFilm }
import ./state { Entry, State }
import ./status_mail

// `what` says what the user did, as a sentence for the film's history.
pub fn save(edit db: State, edit tx: Tx, open: OpenFilm, what: Str) {
  claim if succeeds {
    db.film(open.id) is some(saved) and identical(saved, open.film)
  }

  claim if succeeds { db.films.row(open.id)?.owner == open.student_id }
  claim db.films.differs_only_at(old db.films, open.id)

  was = access.film_to_change(db, tx, open.id, open.side).film
  db.films.put(open.id, Private(open.student_id, open.film))

  // An empty film can still be deleted, so it has no history to leave behind.
  if open.film.is_empty() { return }

  record(edit db, edit tx, open, what)
  for number, screening in open.film.screenings {
    if was.screenings.get(number)?.status == screening.status { continue }
    status_mail.queue(edit tx, open, number)
    if screening.status is :reopened {
      record(edit db, edit tx, open, "That reopened the clearance for {screening.request.event}.")
    }
  }
}

fn record(edit db: State, edit tx: Tx, open: OpenFilm, text: Str) {
  entry = Entry { text, user_id: tx.user_id, at: tx.now }
  db.history.insert((open.id, db.history.count_under(open.id)), Private(open.student_id, entry))
}
