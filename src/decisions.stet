// An adviser's answer to a request.
import calls { Seen }
import server/backend { Tx }
import ../share/status { Status }
import ../share/text_limits { Remark }
import ./access { OpenFilm }
import ./account
import ./filing
import ./model/screening { Decision }
import ./screenings { Review }
import ./state { State }

export mutation clear(edit db: State, edit tx: Tx, seen: Seen<Review>, remark: Remark) {
  claim if succeeds { is_decided_as_seen(old db, db, seen.value, :cleared) }

  save_clearance(edit db, edit tx, open_as_seen(db, tx, seen), seen.value, remark)
}

// The caller has checked that `open` is as the adviser saw it.
pub fn save_clearance(edit db: State, edit tx: Tx, take open: OpenFilm, seen: Review, remark: Str) {
  open.film.clear(seen.screening.number, decision(db, tx, seen), remark, tx.now)
  event = screenings.event(open, seen.screening)
  filing.save(edit db, edit tx, open, "Cleared {event}. {remark}".trim())
}

export mutation decline(edit db: State, edit tx: Tx, seen: Seen<Review>, remark: Remark) {
  claim if succeeds { is_decided_as_seen(old db, db, seen.value, :declined) }

  var open = open_as_seen(db, tx, seen)
  open.film.decline(seen.value.screening.number, decision(db, tx, seen.value), remark, tx.now)
  event = screenings.event(open, seen.value.screening)
  filing.save(edit db, edit tx, open, "Declined {event}. {remark}".trim())
}

// The list is at the revision that the adviser sent, and just the screening that they named
// changes.
spec fn is_decided_as_seen(before: State, after: State, seen: Review, outcome: Status) -> Bool {
  was = before.film(seen.screening.film_id) else return false
  film = after.film(seen.screening.film_id) else return false
  decided = film.screenings.get(seen.screening.number) else return false
  was.list_revision == seen.list_revision
    and identical(film.items, was.items)
    and decided.status == outcome
    and decided.decision?.list_revision == seen.list_revision
    and decided.decision?.student_name == seen.student
    and after.films.differs_only_at(before.films, seen.screening.film_id)
    and film.screenings.size == was.screenings.size
    and every i in 0..was.screenings.size {
      i == seen.screening.number or identical(film.screenings[i], was.screenings[i])
    }
}

// Refuses if the film's list, title or student's name, or the screening's status, isn't what the
// adviser was shown.
fn open_as_seen(db: State, tx: Tx, seen: Seen<Review>) -> OpenFilm {
  open = access.film_to_change(db, tx, seen.value.screening.film_id, :adviser)
  current = screenings.review(db, open, seen.value.screening.number)
  message = if current.list_revision != seen.value.list_revision {
    "The film's list has changed since you saw it. Look through it again before you decide."
  } else if current.student != seen.value.student {
    "The student's name has changed since you saw it. Check it before you decide."
  } else {
    "Someone has just changed this screening or its film. See where it stands before you decide."
  }

  seen.check_unchanged(current, message: message)
  open
}

// This keeps what the adviser sent, so that `State.rules` can compare it for itself.
fn decision(db: State, tx: Tx, seen: Review) -> Decision {
  Review { film_title, student, list_revision, .. } = seen
  Decision(tx.user_id, film_title, list_revision, account.name_of(db, tx.user_id), student)
}
