// Clearing every request that's ready in one go.
import server/backend { Staff, Tx }
import ../share/text_limits { Remark }
import ../share/verdicts { gap_titles }
import ./access { OpenFilm }
import ./decisions
import ./model/film_rules { People }
import ./screenings { Review }
import ./state { State }

// A request that wasn't cleared. `position` is in the list that was sent.
pub data Left { key position: Int, reason: Text }

pub data Outcome { cleared: Int, left: List<Left> }

// `listed` is what the dialog showed. Each is cleared by the function that its own page uses.
export mutation clear(
  _: Staff,
  edit db: State,
  edit tx: Tx,
  listed: List<Review>,
  remark: Remark,
) -> Outcome {
  claim if succeeds { has_only_cleared(old db, db, tx.user_id, tx.now) }
  claim if succeeds { touches_only(old db, db, listed, remark) }

  // Those would hold if nothing were ever cleared, or if the answer were made up.
  claim if succeeds {
    every seen in listed { not is_due(old db, old tx, seen) or is_cleared(db, seen) }
  }

  claim if succeeds {
    result.cleared + result.left.size == listed.size and every i in 0..listed.size {
      result.left.any(it => it.position == i) or is_cleared(db, listed[i])
    }
  }

  var left = List<Left>()
  spec untouched = db
  for position, seen in listed {
    invariant has_only_cleared(untouched, db, tx.user_id, tx.now)
    invariant touches_only(untouched, db, listed, remark)
    invariant every i in 0..position {
      is_cleared(db, listed[i])
        or (left.any(it => it.position == i) and not is_due(untouched, old tx, listed[i]))
    }

    open = access.film_to_change(db, tx, seen.screening.film_id, :adviser)
    if reason_to_leave(db, tx, open, seen) is some(reason) {
      left.push(Left { position, reason })
    } else {
      decisions.save_clearance(edit db, edit tx, open, seen, remark)
    }
  }

  Outcome { cleared: listed.size - left.size, left }
}

// Each film is as it was, or is someone else's and has had requests cleared that were ready.
spec fn has_only_cleared(before: State, after: State, user_id: Str, now: Moment) -> Bool {
  every id: Text {
    identical(after.films.row(id), before.films.row(id))
      or (before.films.row(id) is some(row)
        and after.films.row(id)?.owner == row.owner
        and row.owner != user_id
        and before.film(id) is some(was)
        and after.film(id) is some(film)
        and film_rules.only_clears(was, film, now, People {
          user_id,
          user_name: before.names.row(user_id) else "",
          student_name: before.names.row(row.owner) else "",
        }))
  }
}

// A request that has changed was listed, with its film as it stood, and now has the adviser's
// message.
spec fn touches_only(before: State, after: State, listed: [Review], remark: Str) -> Bool {
  every id: Text {
    every number: Int {
      screening = after.film(id)?.screenings.get(number)
      identical(screening, before.film(id)?.screenings.get(number))
        or (screening?.remark == remark
          and listed.any(
            seen => seen.screening.film_id == id
              and seen.screening.number == number
              and is_as_seen(before, seen)
          ))
    }
  }
}

// The film's list and title, and its student's name, are those that the adviser saw.
spec fn is_as_seen(db: State, seen: Review) -> Bool {
  row = db.films.row(seen.screening.film_id) else return false
  film = db.film(seen.screening.film_id) else return false
  seen.list_revision == film.list_revision
    and seen.film_title == film.details.title
    and seen.student == (db.names.row(row.owner) else "")
}

// It's on the desk and ready, and its film is as the adviser saw it.
spec fn is_due(db: State, tx: Tx, seen: Review) -> Bool {
  row = db.films.row(seen.screening.film_id) else return false
  film = db.film(seen.screening.film_id) else return false
  is_as_seen(db, seen)
    and not access.is_disabled(tx.members, row.owner)
    and film.screenings.get(seen.screening.number) is some(screening)
    and film_rules.is_ready(film.items, screening, tx.now)
}

spec fn is_cleared(db: State, seen: Review) -> Bool {
  db.film(seen.screening.film_id)?.screenings.get(seen.screening.number)?.status == :cleared
}

// Gives none if the request is still ready, and its film is as the adviser saw it.
fn reason_to_leave(db: State, tx: Tx, open: OpenFilm, seen: Review) -> Text? {
  current = screenings.review(db, open, seen.screening.number)
  screening = open.film.screenings[seen.screening.number]
  match screening.status {
    :withdrawn => return "It's withdrawn."
    :declined => return "It has been declined."
    :cleared => return "It has already been cleared."
    :waiting | :reopened => {}
  }

  if screening.is_over(tx.now) { return "Its dates have passed." }
  if access.is_disabled(tx.members, open.student_id) { return "Its student has been disabled." }
  if not open.film.is_ready(screening, tx.now) {
    gaps = gap_titles(open.film.findings_for(screening, tx.now))
    return match gaps {
      [] => "It has no items to judge, so it needs a closer look."
      [only] => "It now has a gap: “{only}”."
      [first, ..] => "It now has {gaps.size} gaps, starting with “{first}”."
    }
  }

  if current.list_revision != seen.list_revision {
    return "The film's list has changed since you saw it."
  }

  if current.film_title != seen.film_title {
    return "The film's title has changed since you saw it."
  }

  if current.student != seen.student { return "The student's name has changed since you saw it." }
  none
}
