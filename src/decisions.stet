// An adviser's answer to a request.
import calls { Seen }
import server/backend { Tx }
import ../share/text_limits { Remark }
import ./access { OpenFilm }
import ./filing
import ./model/screening { Decision }
import ./screenings { Review }
import ./state { State }

export mutation clear(edit db: State, edit tx: Tx, seen: Seen<Review>, remark: Remark) {
  var open = open_as_seen(db, tx, seen)
  open.film.clear(seen.value.screening.number, decision(tx, seen), remark, tx.now)
  event = screenings.event(open, seen.value.screening)
  filing.save(edit db, edit tx, open, "Cleared {event}. {remark}".trim())
}

export mutation decline(edit db: State, edit tx: Tx, seen: Seen<Review>, remark: Remark) {
  var open = open_as_seen(db, tx, seen)
  open.film.decline(seen.value.screening.number, decision(tx, seen), remark, tx.now)
  event = screenings.event(open, seen.value.screening)
  filing.save(edit db, edit tx, open, "Declined {event}. {remark}".trim())
}

// Refuses if the film's list or title, or the screening's status, isn't what the adviser was shown.
fn open_as_seen(db: State, tx: Tx, seen: Seen<Review>) -> OpenFilm {
  open = access.film_to_change(db, tx, seen.value.screening.film_id, :adviser)
  current = screenings.review(open, seen.value.screening.number)
  message = if current.list_revision != seen.value.list_revision {
    "The film's list has changed since you saw it. Look through it again before you decide."
  } else {
    "Someone has just changed this screening or its film. See where it stands before you decide."
  }

  seen.check_unchanged(current, message: message)
  open
}

// This keeps the revision that the adviser sent, so that `State.rules` can compare it for itself.
fn decision(tx: Tx, seen: Seen<Review>) -> Decision {
  Review { film_title, list_revision, .. } = seen.value
  Decision { adviser_id: tx.user_id, film_title, list_revision }
}
