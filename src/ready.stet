// Clearing every request that's ready in one go.
import server/backend { Staff, Tx }
import ../share/text_limits { Remark }
import ./access { OpenFilm }
import ./decisions
import ./screenings { Review }
import ./state { State }

// A request that wasn't cleared. `position` is in the list that was sent.
pub data Left { key position: Int, reason: Text }

pub data Outcome { cleared: Int, left: List<Left> }

// `listed` is what the dialog showed. Each is cleared by the function that its own page uses.
export mutation clear(
  _: Staff,
  edit db: State,
  edit tx: Tx,
  listed: List<Review>,
  remark: Remark,
) -> Outcome {
  var left = List<Left>()
  for position, seen in listed {
    open = access.film_to_change(db, tx, seen.screening.film_id, :adviser)
    if reason_to_leave(db, tx, open, seen) is some(reason) {
      left.push(Left { position, reason })
    } else {
      decisions.save_clearance(edit db, edit tx, open, seen, remark)
    }
  }

  Outcome { cleared: listed.size - left.size, left }
}

// Gives none if the request is still ready, and is just as the adviser saw it.
fn reason_to_leave(db: State, tx: Tx, open: OpenFilm, seen: Review) -> Text? {
  current = screenings.review(db, open, seen.screening.number)
  screening = open.film.screenings[seen.screening.number]
  match screening.status {
    :withdrawn => return "It's withdrawn."
    :declined => return "It has been declined."
    :cleared => return "It has already been cleared."
    :waiting | :reopened => {}
  }

  if screening.is_over(tx.now) { return "Its dates have passed." }
  if access.is_disabled(tx.members, open.student_id) { return "Its student has been disabled." }
  if not open.film.is_ready(screening, tx.now) {
    gaps = open.film.findings_for(screening, tx.now).filter(it => it.verdict is :gap(_))
    return match gaps {
      [] => "It has no items to judge, so it needs a closer look."
      [only] => "It now has a gap: “{only.details.title}”."
      [first, ..] => "It now has {gaps.size} gaps, starting with “{first.details.title}”."
    }
  }

  if current == seen { return none }
  decisions.what_changed(seen, current)
}
