// A film's screenings: checking one, asking about it, and showing where it stands.
import calls { Seen }
import time { Date }
import server/backend { Now, Tx, User }
import ../share/coverage { Occasion }
import ../share/details { Request }
import ../share/status { Status }
import ../share/verdicts { Finding, gap_count }
import ./access { OpenFilm, Side }
import ./account
import ./filing
import ./items { ListedItem }
import ./model/calendar { today }
import ./model/film { Film }
import ./model/findings
import ./model/item
import ./state { State }

// A screening as someone saw it. Its request never changes, so that's left out.
pub data ShownScreening { film_id: Text, number: Int, status: Status, since: Moment }

// All that an adviser's decision depends on.
pub data Review { screening: ShownScreening, film_title: Text, student: Text, list_revision: Int }

pub data ScreeningReport {
  review: Review,
  side: Side,
  request: Request,
  remark: Text,
  decided_by: Text,     // the adviser's name at the decision, or "" if there's none
  decided_for: Text,    // the student's name then
  former_title: Text?,  // the film's title at that decision, if it has changed since
  is_over: Bool,
  is_too_late_to_ask: Bool,
  cleared_through: Date?,
  findings: List<Finding>,
  cut_items: List<ListedItem>,  // those whose permissions the user may change from this page
}

// A screening as a row in a list.
pub data ScreeningSummary {
  film_id: Text,
  key number: Int,
  event: Text,
  occasion: Occasion,
  status: Status,
  is_over: Bool,
  cleared_through: Date?,
  gap_count: Int,
}

// Says what would fall short, without asking anyone.
export query try_out(user: User, db: State, film_id: Text, occasion: Occasion) -> List<Finding> {
  claim if succeeds {
    db.film(film_id) is some(film) and findings.is_check_of(result, film.items, occasion)
  }

  findings.check(access.film(db, user, film_id).film.items, occasion)
}

export query one(user: User, db: State, now: Now, film_id: Text, number: Int) -> ScreeningReport {
  claim if succeeds {
    db.film(film_id) is some(film) and is_report_on(result, film, number, now)
  }

  claim if succeeds { result.review.screening.film_id == film_id }

  open = access.film(db, user, film_id)
  screening = open.film.screenings.get(number) else fail calls.not_found()
  decision = screening.decision
  decided_title = decision?.film_title
  found = open.film.findings_for(screening, now)
  may_advise = open.side is :adviser and screening.is_live(now)
  ScreeningReport {
    review: review(db, open, number),
    side: open.side,
    request: screening.request,
    remark: screening.remark,
    decided_by: decision?.adviser_name else account.name_of(db, decision?.adviser_id else ""),
    decided_for: decision?.student_name else account.name_of(db, open.student_id),
    former_title: if decided_title != open.film.details.title { decided_title } else { none },
    is_over: screening.is_over(now),
    is_too_late_to_ask: screening.is_too_late_to_ask(now),
    cleared_through: screening.cleared_through(now),
    cut_items: found
      .filter(it => may_advise and it.is_cut)
      .map(it => items.listed(film_id, it.number, open.film.items[it.number])),
    findings: found,
  }
}

// The revision that an adviser sends back comes with the very list that it stands for. A letter of
// clearance is printed from the same report.
spec fn is_report_on(report: ScreeningReport, film: Film, number: Int, now: Moment) -> Bool {
  screening = film.screenings.get(number) else return false
  occasion = screening.request.occasion
  list = if occasion.last_day < today(now, occasion.territory) {
    item.as_on(film.items, occasion.last_day, occasion.territory)
  } else {
    film.items
  }

  report.review.list_revision == film.list_revision
    and report.review.screening.number == number
    and report.review.screening.status == screening.status
    and report.request == screening.request
    and (screening.decision?.adviser_name is not some(adviser) or report.decided_by == adviser)
    and (screening.decision?.student_name is not some(student) or report.decided_for == student)
    and findings.is_check_of(report.findings, list, occasion)
}

export query list(user: User, db: State, now: Now, film_id: Text) -> List<ScreeningSummary> {
  summaries(access.film(db, user, film_id), now)
}

// The soonest comes first.
pub fn summaries(open: OpenFilm, now: Moment) -> List<ScreeningSummary> {
  var rows = List<ScreeningSummary>()
  for number, screening in open.film.screenings {
    rows.push(ScreeningSummary {
      film_id: open.id,
      number,
      event: screening.request.event,
      occasion: screening.request.occasion,
      status: screening.status,
      is_over: screening.is_over(now),
      cleared_through: screening.cleared_through(now),
      gap_count: gap_count(open.film.findings_for(screening, now)),
    })
  }

  rows.sorted_by(row => row.occasion.first_day)
}

pub fn review(db: State, open: OpenFilm, number: Int) -> Review {
  Review {
    screening: shown(open, number),
    film_title: open.film.details.title,
    student: account.name_of(db, open.student_id),
    list_revision: open.film.list_revision,
  }
}

fn shown(open: OpenFilm, number: Int) -> ShownScreening {
  screening = open.film.screenings.get(number) else fail calls.not_found()
  ShownScreening { film_id: open.id, number, status: screening.status, since: screening.since }
}

pub fn event(open: OpenFilm, screening: ShownScreening) -> Text {
  open.film.screenings[screening.number].request.event
}

// Returns the new screening's number.
export mutation ask(edit db: State, edit tx: Tx, film_id: Text, request: Request) -> Int {
  var open = access.film_to_change(db, tx, film_id, :student)
  number = open.film.ask(request, tx.now)
  filing.save(edit db, edit tx, open, "Asked about {request.event}.")
  number
}

export mutation withdraw(edit db: State, edit tx: Tx, seen: Seen<ShownScreening>) {
  var open = access.film_to_change(db, tx, seen.value.film_id, :student)
  seen.check_unchanged(shown(open, seen.value.number))
  open.film.withdraw_screening(seen.value.number, tx.now)
  filing.save(edit db, edit tx, open, "Withdrew the request for {event(open, seen.value)}.")
}

export mutation ask_again(edit db: State, edit tx: Tx, seen: Seen<ShownScreening>) {
  var open = access.film_to_change(db, tx, seen.value.film_id, :student)
  seen.check_unchanged(shown(open, seen.value.number))
  open.film.ask_again(seen.value.number, tx.now)
  filing.save(edit db, edit tx, open, "Asked again about {event(open, seen.value)}.")
}
