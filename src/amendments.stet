// Correcting or withdrawing an agreement. The adviser is shown what that would reopen, and then
// confirms it.
import calls
import server/backend { Now, Tx, User }
import ../share/coverage { Occasion }
import ../share/details { Terms }
import ../share/status { Status }
import ./access { OpenFilm }
import ./account
import ./agreements { ShownAgreement }
import ./filing
import ./model/agreement { Agreement, Amendment }
import ./model/film_rules
import ./model/item { AgreementTag }
import ./model/room
import ./state { State }

pub data ScreeningId { film_id: Text, number: Int }

// A clearance that would be reopened.
pub data Reopening {
  id: ScreeningId,
  film_title: Text,
  student: Text,
  event: Text,
  occasion: Occasion,
}

// `amendment` is what there is to confirm. The soonest screening comes first.
pub data Preview { agreement: ShownAgreement, amendment: Amendment, reopenings: List<Reopening> }

// `seen` is the terms that the adviser was looking at, which someone else may have corrected since.
export query preview(
  user: User,
  db: State,
  now: Now,
  id: Text,
  seen: Terms,
  wanted: Amendment,
) -> Preview {
  claim if succeeds and wanted is :correct(typed) {
    db.agreement(id) is some(present)
      and result.agreement.revision == present.revision
      and result.amendment is :correct(terms)
      and agreement.is_merge(terms, present.terms, seen, typed)
  }

  saved = agreements.in_force(db, user.role, id)
  amendment: Amendment = match wanted {
    :correct(typed) => :correct(
      agreement.merged(saved.terms, seen, typed) else fail agreements.out_of_date(
        "The agreement has changed since you saw it, and its last day would now be before its first. Check its dates."
      )
    )
    :withdraw => :withdraw
  }

  Preview {
    agreement: ShownAgreement(id, saved, now),
    reopenings: rehearse_or_refuse(db, user.id, user.role, id, saved, amendment, now),
    amendment,
  }
}

// Makes the change on a copy of each film, so that what's foretold can't differ from the real one.
// It refuses an adviser whose own film has the agreement, and a correction that has no room.
// Otherwise it returns the clearances that would be reopened, soonest first.
fn rehearse_or_refuse(
  db: State,
  user_id: Str,
  rank: Int,
  id: Str,
  saved: Agreement,
  amendment: Amendment,
  now: Moment,
) -> List<Reopening> {
  changes_nothing = saved.is_unchanged_by(amendment)
  var found = List<Reopening>(), bytes = 0
  for film_id in db.films_under(id) {
    // Each film is opened even if nothing changes, since that's what refuses the adviser's own.
    var open = access.film_to_amend(db, user_id, rank, film_id, id) else continue
    if changes_nothing { continue }

    statuses = open.film.screenings.map(it => it.status)
    open.film.amend_agreement(AgreementTag { id, name: saved.name }, amendment, now)
    if amendment is :correct(_) {
      bytes += room.permission_bytes(open.film.items)
      room.check_agreement(bytes)
    }

    found.append(reopenings(db, open, statuses))
  }

  found.sorted_by(it => it.occasion.first_day)
}

// `statuses` are those that the film's screenings had before it was amended.
fn reopenings(db: State, amended: OpenFilm, statuses: [Status]) -> List<Reopening> {
  var found = List<Reopening>()
  for number, screening in amended.film.screenings {
    if screening.status == statuses[number] { continue }
    found.push(Reopening {
      id: ScreeningId { film_id: amended.id, number },
      film_title: amended.film.details.title,
      student: account.name_of(db, amended.student_id),
      event: screening.request.event,
      occasion: screening.request.occasion,
    })
  }

  found
}

// `revision` and `shown` are from the preview. It's one change, so it reaches every film or none.
export mutation confirm(
  edit db: State,
  edit tx: Tx,
  id: Text,
  revision: Int,
  amendment: Amendment,
  shown: List<ScreeningId>,
) {
  claim if succeeds { (old db).agreement(id)?.revision == revision }
  claim if succeeds and (old db).is_in_step() { db.is_in_step() }
  claim if succeeds and amendment is :correct(terms) {
    db.agreement(id)?.terms == terms or db.agreement(id)?.terms == (old db).agreement(id)?.terms
  }

  saved = agreements.as_seen(db, tx, id, revision)

  // The films may have changed since the preview, so this asks again whether there's room, too.
  current = rehearse_or_refuse(db, tx.user_id, tx.role, id, saved, amendment, tx.now)
  if Set.of(current.map(it => copy it.id)) != Set.of(shown) {
    fail agreements.out_of_date(
      "The screenings that this would reopen have changed since you saw them."
    )
  }

  if saved.is_unchanged_by(amendment) { return }

  did = if amendment is :withdraw { "Withdrew" } else { "Corrected" }
  film_ids = db.films_under(id)
  spec untouched = db
  db.put_agreement(id, saved.amended(amendment, tx.now))
  for done, film_id in film_ids {
    invariant db.is_advised_since(untouched, tx.now)
    invariant every i in done..film_ids.size {
      identical(db.films.row(film_ids[i]), untouched.films.row(film_ids[i]))
    }

    invariant if untouched.is_in_step() {
      every other: Text { film_ids[done..].has(other) or db.is_film_in_step(other) }
    }

    var open = access.film_to_amend(db, tx.user_id, tx.role, film_id, id) else continue
    open.film.amend_agreement(AgreementTag { id, name: saved.name }, amendment, tx.now)
    prove untouched.film(film_id) is some(was) and film_rules.adviser_may(was, open.film, tx.now)
    prove untouched.films.row(film_id)?.owner == open.student_id
    spec so_far = db
    filing.save(edit db, edit tx, open, "{did} the agreement “{saved.name}”.")
    proof state.advises_one_more(untouched, so_far, db, film_id, tx.now)
  }
}
