// The adviser's desk: every screening that's still to come, and the items that hold them up.
import server/backend { Now, User }
import server/members { Members }
import ../share/coverage { Occasion }
import ./access { OpenFilm }
import ./account
import ./items { ShownItem }
import ./model/calendar { today }
import ./screenings { Review, ScreeningSummary }
import ./state { database, State }

// A request that's ready has `ready`, which is what to send back to clear it.
pub data DeskEntry { screening: ScreeningSummary, film_title: Text, student: Text, ready: Review? }

// A screening that's waiting for a permission.
pub data Need { key number: Int, event: Text, occasion: Occasion }

// An item that falls short for at least one request that needs a decision. Only the soonest few
// are listed, since a film with many items and requests would otherwise swamp the desk.
pub data Chase { item: ShownItem, film_title: Text, needs: List<Need>, later_needs: Int }

const max_needs = 3

// Each list has the most urgent first.
pub data Desk { entries: List<DeskEntry> = [], chases: List<Chase> = [] }

// A query that takes the State can't read the accounts, so this fetches both.
export query overview(user: User, now: Now) -> Desk? {
  for_user(user, database.state(), database.members(), now)
}

// Gives none to a student, who has no desk.
pub fn for_user(user: User, db: State, accounts: Members, now: Now) -> Desk? {
  var desk = Desk {}

  // No country's day ends later than Worldwide's.
  for id in try access.films_to_advise(db, accounts, user, today(now, :worldwide)) {
    open = access.film(db, user, id)
    upcoming = screenings.summaries(open, now).filter(it => not it.is_over)
    student = account.name_of(db, open.student_id)
    for screening in upcoming {
      is_ready = open.film.is_ready(open.film.screenings[screening.number], now)
      ready = if is_ready { some(screenings.review(db, open, screening.number)) } else { none }
      desk.entries.push(DeskEntry {
        screening,
        film_title: open.film.details.title,
        student,
        ready,
      })
    }

    desk.chases.append(chases(open, upcoming.filter(it => it.status.needs_decision())))
  }

  desk.entries.sort_by(entry => entry.screening.occasion.first_day)
  desk.chases.sort_by(chase => chase.needs[0].occasion.first_day)
  desk
}

fn chases(open: OpenFilm, undecided: [ScreeningSummary]) -> List<Chase> {
  var found = List<Chase>()
  for number, item in open.film.items {
    held_up = undecided.filter(it => item.falls_short(it.occasion))
    if held_up.is_empty() { continue }
    soonest = held_up[..min(held_up.size, max_needs)]
    found.push(Chase {
      item: ShownItem(open.id, number, item),
      film_title: open.film.details.title,
      later_needs: held_up.size - soonest.size,
      needs: soonest.map(it => Need { number: it.number, event: it.event, occasion: it.occasion }),
    })
  }

  found
}
