// What the server saves, and the rules that it follows. Rows are held in memory, and each change is
// synced to a log on disk before the reply is sent. Each part has one subject.
part state/films
part state/notes
part state/agreements
part state/agreement_proofs
part state/allowance

import system
import time { Date }
import server/members
import server/private_rows { Private }
import server/saved_state
import server/store
import ../share/coverage { Occasion }
import ../share/details { ItemDetails }
import ../share/status { Status }
import ../share/text_limits { NoteText }
import ./model/agreement { Agreement }
import ./model/film { Film }
import ./model/film_rules { Change, People }
import ./model/findings
import ./roles { Role }

pub type UserName = Text
  where not it.is_blank() and it.char_count() <= 100, "Enter a name of up to 100 characters."

pub type State {
  // By user id. Show these to others, and not email addresses.
  pub names: store.Table<Text, UserName> = store.Table(),

  // By id. A film's owner is its student.
  pub films: store.Table<Text, Private<Film>, store.InMemory, FilmIndexes> = store.Table(),

  // By film and id. A note's owner is its author.
  notes: store.Table<(Text, Text), Private<Note>> = store.Table(),

  // By film and position. An entry's owner is the film's student.
  pub history: store.Table<(Text, Int), Private<Entry>> = store.Table(),

  // By id.
  agreements: Agreements = store.Table(),

  // The news that's waiting for a disabled student. By student, film, screening and its revision.
  pub held_mail: store.Table<(Text, Text, Int, Int), Status> = store.Table(),
}

pub State is store.Tables

pub const database = saved_state.Database<State>.new()

// Users sign in with an email address that they've shown is theirs. Their session is in a cookie.
pub const store_options: saved_state.Options = saved_state.Options {
  members: members.Options {
    token_transport: :cookie,
    names: :confirmed_emails,
    top_role: Role.admin.rank(),  // so that an admin who leaves can be removed by another
  },

  // A change to an agreement rewrites all of its films, and mustn't be refused for their size.
  max_change_bytes: system.no_limit,
}

pub State is saved_state.Stored {
  keeps_members = true
  keeps_jobs = true
  staff_role = Role.adviser.rank()  // The lowest rank for an export that takes `Staff`.

  // This runs after every change, whichever mutation, job or sign-up made it. If a rule is broken,
  // nothing is saved. Each `proved require` has `stet prove` show that no change can break it.
  fn rules(before: State, after: State, edit tx: saved_state.Tx) {
    State { names, films, notes, history, agreements, held_mail } = after
    is_adviser = tx.role >= Role.adviser.rank()

    only_own_name = names.all_changes(before.names, (member_id, _, _) => member_id == tx.user_id)
    kept = tx.keeps_rule("only an adviser can set someone else's name", only_own_name or is_adviser)
    proved require kept

    own_notes = notes.all_changes(before.notes, ((film_id, _), old_row, new_row) => {
      is_adviser
        and films.get(film_id)?.owner != tx.user_id
        and (old_row is not some(was) or was.owner == tx.user_id)
        and (new_row is not some(is_now) or is_now.owner == tx.user_id)
    })

    kept_own_notes = tx.keeps_rule("a note is changed only by the adviser who wrote it", own_notes)
    proved require kept_own_notes

    same_notes = notes.all_changes(before.notes, (_, was, row) => was is none or row is none)
    kept_same_notes = tx.keeps_rule("a note is never edited", same_notes)
    proved require kept_same_notes

    no_trace = notes.all_changes(before.notes, (_, _, _) => {
      names.all_changes(before.names, (_, _, _) => false)
        and films.all_changes(before.films, (_, _, _) => false)
        and history.all_changes(before.history, (_, _, _) => false)
        and agreements.all_changes(before.agreements, (_, _, _) => false)
        and held_mail.all_changes(before.held_mail, (_, _, _) => false)
    })

    kept_no_trace = tx.keeps_rule("a note leaves no trace in another table", no_trace)
    proved require kept_no_trace

    history_is_fixed = history.all_old_rows(before.history, _ => false)
    kept_history_is_fixed = tx.keeps_rule("a film's history is never rewritten", history_is_fixed)
    proved require kept_history_is_fixed

    in_own_name = films.all_new_values(before.films, row => row.owner, id => id == tx.user_id)
    kept_in_own_name = tx.keeps_rule("nobody puts a film in someone else's name", in_own_name)
    proved require kept_in_own_name

    only_own_films = films.all_old_rows(before.films, row => row.owner == tx.user_id or is_adviser)
    kept_only_own_films = tx.keeps_rule("a student changes only their own films", only_own_films)
    proved require kept_only_own_films

    same_student = films.all_changes(before.films, (_, old_row, new_row) => {
      old_row is not some(was) or was.owner == (new_row?.owner else tx.user_id)
    })

    kept_same_student =
      tx.keeps_rule("a film stays with its student, and nobody else deletes it", same_student)
    proved require kept_same_student

    by_student = all_film_changes(before, after, tx, it => it.leaves_list_to_student())
    kept_by_student =
      tx.keeps_rule("only its student changes a film's list, or asks to screen it", by_student)
    proved require kept_by_student

    by_adviser = all_film_changes(before, after, tx, it => it.leaves_permissions_to_adviser())
    kept_by_adviser =
      tx.keeps_rule("only an adviser records a permission, and not on their own film", by_adviser)
    proved require kept_by_adviser

    same_works = all_film_changes(before, after, tx, it => it.keeps_licensed_items())
    kept_same_works =
      tx.keeps_rule("a permission is never carried over to a different work", same_works)
    proved require kept_same_works

    decisions = all_film_changes(before, after, tx, it => it.leaves_decisions_to_adviser())
    kept_decisions = tx.keeps_rule("only an adviser decides, and not on their own film", decisions)
    proved require kept_decisions

    licensed = all_film_changes(before, after, tx, it => it.clears_only_licensed())
    kept_licensed =
      tx.keeps_rule("a screening is cleared only if one permission covers each item", licensed)
    proved require kept_licensed

    current_list = all_film_changes(before, after, tx, it => it.clears_only_from_current_list())
    kept_current_list = tx.keeps_rule("no screening is cleared from an outdated list", current_list)
    proved require kept_current_list

    reopened = all_film_changes(before, after, tx, it => it.reopens_for_new_item())
    kept_reopened = tx.keeps_rule("adding an item reopens the clearances to come", reopened)
    proved require kept_reopened

    with_cause = all_film_changes(before, after, tx, it => it.reopens_only_with_cause())
    kept_with_cause =
      tx.keeps_rule("a clearance is reopened only by a new item or a gap", with_cause)
    proved require kept_with_cause

    still_licensed = all_film_changes(before, after, tx, it => it.leaves_no_unlicensed_clearance())
    kept_still_licensed =
      tx.keeps_rule("no clearance to come outlives a permission that it needs", still_licensed)
    proved require kept_still_licensed

    same_events = all_film_changes(before, after, tx, it => it.keeps_screenings())
    kept_same_events =
      tx.keeps_rule("a screening stays the same event, and is final once it's over", same_events)
    proved require kept_same_events

    on_record = all_film_changes(before, after, tx, it => it.keeps_record())
    kept_on_record = tx.keeps_rule("a list's record is never backdated or rewritten", on_record)
    proved require kept_on_record

    within_room = all_film_changes(before, after, tx, it => it.corrects_within_room())
    kept_within_room = tx.keeps_rule("no correction makes a film too large to use", within_room)
    proved require kept_within_room

    same_wording = all_film_changes(before, after, tx, it => it.keeps_past_wording())
    kept_same_wording = tx.keeps_rule("a past screening keeps its items' wording", same_wording)
    proved require kept_same_wording

    playing = all_film_changes(before, after, tx, it => it.keeps_playing_items())
    kept_playing = tx.keeps_rule("an item that has played isn't edited during the run", playing)
    proved require kept_playing

    in_time = all_film_changes(before, after, tx, it => it.asks_in_time())
    kept_in_time = tx.keeps_rule("no screening is asked for after its first day", in_time)
    proved require kept_in_time

    requests = all_film_changes(before, after, tx, it => it.leaves_requests_to_student())
    kept_requests = tx.keeps_rule("only its student withdraws or renews a request", requests)
    proved require kept_requests

    signed = all_film_changes(before, after, tx, it => it.signs_decisions())
    kept_signed =
      tx.keeps_rule("a decision names its own adviser, the student and the film's title", signed)
    proved require kept_signed

    for_advisers = agreements.all_changes(before.agreements, (_, _, _) => is_adviser)
    kept_for_advisers =
      tx.keeps_rule("only an adviser records or changes an agreement", for_advisers)
    proved require kept_for_advisers

    same_deals = agreements.all_changes(before.agreements, (_, old_row, new_row) => {
      old_row is not some(was)
        or (new_row is some(row)
          and was.withdrawn_at is none
          and row.name == was.name
          and row.revision > was.revision)
    })

    kept_same_deals = tx.keeps_rule(
      "an agreement keeps its name, counts its changes, and is final once withdrawn",
      same_deals,
    )
    proved require kept_same_deals

    // An item can part from its agreement by a change to either.
    in_step = films.all_changes(
      before.films,
      (_, _, new_row) => new_row is not some(row) or follows_agreements(inside(row), agreements),
    )
      and agreements.all_changes(before.agreements, (id, _, _) => {
        films.all_with_key(it => it.agreement, id).keys().all(film_id => {
          films.get(film_id) is not some(row) or follows_agreements(inside(row), agreements)
        })
      })

    tx.guard_rule("every item that has an agreement has its present terms", in_step)
    if not tx.skips_proof {
      proved require if before.is_in_step() { after.is_in_step() }
    }

    // No mutation tests this one, so it has a message, and refuses with 409.
    has_room = films.all_changes(before.films, (_, was, row) => fits_allowance(after, was, row))
    tx.guard_rule(
      "a student's films stay within their allowance",
      has_room,
      message: "You've used up your allowance of films, items and screenings, so that can't be saved.",
    )
  }
}
