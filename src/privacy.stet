// Proves that what a student reads doesn't depend on the advisers' notes. Each proof makes a call,
// swaps all of the notes for any others, and makes the call again. Nothing calls this code.
import calls { CallError }
import error
import server/backend { Now, Tx, User }
import server/members { Members }
import ../share/coverage { Occasion }
import ../share/details { Terms }
import ../share/text_limits { NoteText }
import ../share/verdicts { Finding }
import ./account
import ./agreements { AgreementPage, Candidates, ShownAgreement }
import ./amendments { Preview }
import ./desk { Desk }
import ./films { FilmPage, FilmSummary, OwnFilm }
import ./history { HistoryPage }
import ./items { ListedItem }
import ./model/agreement { Amendment }
import ./notes { Notebook, Subject }
import ./reach { Reach }
import ./roles { Role }
import ./screenings { ScreeningReport, ScreeningSummary }
import ./state { Notes, State }

// A refusal can give a secret away too, so it's compared like a reply.
type Outcome = replied(Reply) | refused(CallError) | failed(error.Error)

fn outcome(call: fn() -> Reply fails CallError | error.Error) -> Outcome {
  :replied(call() catch failure {
    return match failure {
      CallError(e) => :refused(e)
      error.Error(e) => :failed(e)
    }
  })
}

type Reply =
  | done
  | text(Text)
  | agreements(List<ShownAgreement>)
  | agreement(AgreementPage)
  | candidates(Candidates)
  | preview(Preview)
  | desk(Desk?)
  | films(List<FilmSummary>)
  | own_films(List<OwnFilm>)
  | film(FilmPage)
  | history(HistoryPage)
  | items(List<ListedItem>)
  | notes(Notebook)
  | reach(Reach)
  | findings(List<Finding>)
  | report(ScreeningReport)
  | screenings(List<ScreeningSummary>)

// ## Queries

// Every query that reads films or takes the State, apart from the notes' own. Add a case for each
// new one.
pub type Query =
  | my_name
  | agreements
  | agreement(id: Text)
  | search(accounts: Members, id: Text, text: Text)
  | preview(id: Text, seen: Terms, wanted: Amendment)
  | desk(Members)
  | films
  | own_films
  | film
  | history(before: Text?)
  | items
  | reach
  | try_out(Occasion)
  | screening(number: Int)
  | screenings

fn ask(db: State, user: User, now: Now, film_id: Text, query: Query) -> Reply {
  match query {
    :my_name => Reply.text(account.my_name(user, db))
    :agreements => :agreements(agreements.list(user, db, now))
    :agreement(id) => :agreement(agreements.one(user, db, now, id))
    :search(accounts, id, text) => :candidates(agreements.candidates(user, db, accounts, id, text))
    :preview(id, seen, wanted) => :preview(amendments.preview(user, db, now, id, seen, wanted))
    :desk(accounts) => :desk(desk.for_user(user, db, accounts, now))
    :films => :films(films.list(user, db, now))
    :own_films => :own_films(films.mine(user, db, now))
    :film => :film(films.one(user, db, film_id))
    :history(before) => :history(history.list(user, db, film_id, before))
    :items => :items(items.list(user, db, film_id))
    :reach => :reach(reach.for_today(user, db, now, film_id))
    :try_out(occasion) => :findings(screenings.try_out(user, db, film_id, occasion))
    :screening(number) => :report(screenings.one(user, db, now, film_id, number))
    :screenings => :screenings(screenings.list(user, db, now, film_id))
  }
}

pub fn notes_change_no_query(
  edit db: State,
  take other_notes: Notes,
  user: User,
  now: Now,
  film_id: Text,
  query: Query,
) -> ProofOnly<Bool> fails nothing {
  claim result

  first = outcome(() => ask(db, user, now, film_id, query))
  db.replace_notes(other_notes)
  second = outcome(() => ask(db, user, now, film_id, query))
  proof_only(identical(first, second))
}

// ## The notes' own calls

pub type NoteCall = list | add(about: Subject?, text: NoteText) | delete(id: Text)

fn call_notes(edit db: State, edit tx: Tx, user: User, film_id: Text, call: NoteCall) -> Reply {
  match call {
    :list => return :notes(notes.list(user, db, film_id))
    :add(about, text) => notes.add(edit db, edit tx, film_id, about, text)
    :delete(id) => notes.delete(edit db, edit tx, film_id, id)
  }

  :done
}

// A student is refused, even one who has become an adviser, and in words that don't depend on
// notes.
pub fn notes_are_refused_alike(
  edit db: State,
  edit tx: Tx,
  take other_notes: Notes,
  user: User,
  film_id: Text,
  call: NoteCall,
) -> ProofOnly<Bool> fails nothing {
  claim result

  // The server passes one caller as both.
  if tx.user_id != user.id or tx.role != user.role { return proof_only(true) }

  // This doesn't ask access.stet, or a mistake there would change the claim along with the code.
  is_own_film = db.films.get(film_id)?.owner == user.id
  if user.role >= Role.adviser.rank() and not is_own_film { return proof_only(true) }

  first = outcome(() => call_notes(edit db, edit tx, user, film_id, call))
  db.replace_notes(other_notes)
  second = outcome(() => call_notes(edit db, edit tx, user, film_id, call))
  proof_only(first is :refused(_) and identical(first, second))
}
