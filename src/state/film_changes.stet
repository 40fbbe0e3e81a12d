// The rules about what's inside a film. model/film_rules.stet spells out each one.
part of state

// Who may change a list, and how.
fn keep_list_rules(before: State, after: State, edit tx: saved_state.Tx) {
  by_student = all_film_changes(before, after, tx, it => it.leaves_list_to_student())
  kept_by_student =
    tx.keeps_rule("only its student changes a film's list, or asks to screen it", by_student)
  proved require kept_by_student

  by_adviser = all_film_changes(before, after, tx, it => it.leaves_permissions_to_adviser())
  kept_by_adviser =
    tx.keeps_rule("only an adviser records a permission, and not on their own film", by_adviser)
  proved require kept_by_adviser

  same_works = all_film_changes(before, after, tx, it => it.keeps_licensed_items())
  kept_same_works =
    tx.keeps_rule("a permission is never carried over to a different work", same_works)
  proved require kept_same_works
}

// When a screening is cleared, and when that's reopened.
fn keep_clearance_rules(before: State, after: State, edit tx: saved_state.Tx) {
  decisions = all_film_changes(before, after, tx, it => it.leaves_decisions_to_adviser())
  kept_decisions = tx.keeps_rule("only an adviser decides, and not on their own film", decisions)
  proved require kept_decisions

  licensed = all_film_changes(before, after, tx, it => it.clears_only_licensed())
  kept_licensed =
    tx.keeps_rule("a screening is cleared only if one permission covers each item", licensed)
  proved require kept_licensed

  current_list = all_film_changes(before, after, tx, it => it.clears_only_from_current_list())
  kept_current_list = tx.keeps_rule("no screening is cleared from an outdated list", current_list)
  proved require kept_current_list

  reopened = all_film_changes(before, after, tx, it => it.reopens_for_new_item())
  kept_reopened = tx.keeps_rule("adding an item reopens the clearances to come", reopened)
  proved require kept_reopened

  with_cause = all_film_changes(before, after, tx, it => it.reopens_only_with_cause())
  kept_with_cause = tx.keeps_rule("a clearance is reopened only by a new item or a gap", with_cause)
  proved require kept_with_cause

  still_licensed = all_film_changes(before, after, tx, it => it.leaves_no_unlicensed_clearance())
  kept_still_licensed =
    tx.keeps_rule("no clearance to come outlives a permission that it needs", still_licensed)
  proved require kept_still_licensed
}

// What stays on record, so that a screening can be judged as of its own days.
fn keep_record_rules(before: State, after: State, edit tx: saved_state.Tx) {
  same_events = all_film_changes(before, after, tx, it => it.keeps_screenings())
  kept_same_events =
    tx.keeps_rule("a screening stays the same event, and is final once it's over", same_events)
  proved require kept_same_events

  on_record = all_film_changes(before, after, tx, it => it.keeps_record())
  kept_on_record = tx.keeps_rule("a list's record is never backdated or rewritten", on_record)
  proved require kept_on_record

  within_room = all_film_changes(before, after, tx, it => it.corrects_within_room())
  kept_within_room = tx.keeps_rule("no correction makes a film too large to use", within_room)
  proved require kept_within_room

  same_wording = all_film_changes(before, after, tx, it => it.keeps_past_wording())
  kept_same_wording = tx.keeps_rule("a past screening keeps its items' wording", same_wording)
  proved require kept_same_wording

  playing = all_film_changes(before, after, tx, it => it.keeps_playing_items())
  kept_playing = tx.keeps_rule("an item that has played isn't edited during the run", playing)
  proved require kept_playing
}

// Who may ask and when, and whose names the answer has.
fn keep_request_rules(before: State, after: State, edit tx: saved_state.Tx) {
  in_time = all_film_changes(before, after, tx, it => it.asks_in_time())
  kept_in_time = tx.keeps_rule("no screening is asked for after its first day", in_time)
  proved require kept_in_time

  requests = all_film_changes(before, after, tx, it => it.leaves_requests_to_student())
  kept_requests = tx.keeps_rule("only its student withdraws or renews a request", requests)
  proved require kept_requests

  signed = all_film_changes(before, after, tx, it => it.signs_decisions())
  kept_signed =
    tx.keeps_rule("a decision names its own adviser, the student and the film's title", signed)
  proved require kept_signed
}

// Tests each film that changed. One counts as empty before it's added and after it's removed.
fn all_film_changes(
  before: State,
  after: State,
  tx: saved_state.Tx,
  rule: fn(Change) -> Bool,
) -> Bool {
  after.films.all_changes(before.films, (_, old_row, new_row) => match (old_row, new_row) {
    (some(was), some(row)) => rule(change(after, tx, was.owner, inside(was), inside(row)))
    (none, some(row)) => rule(change(after, tx, row.owner, emptied(inside(row)), inside(row)))
    (some(was), none) => rule(change(after, tx, was.owner, inside(was), emptied(inside(was))))
    (none, none) => true
  })
}

fn change(
  db: State,
  tx: saved_state.Tx,
  student_id: Str,
  take before: Film,
  take after: Film,
) -> Change {
  Change {
    before,
    after,
    now: tx.now,
    people: People {
      user_id: tx.user_id,
      user_name: db.names.get(tx.user_id) else "",
      student_name: db.names.get(student_id) else "",
    },
    is_by_student: tx.user_id == student_id,
    is_by_adviser: tx.user_id != student_id and tx.role >= Role.adviser.rank(),
  }
}

fn emptied(film: Film) -> Film { Film { ..film, items: [], screenings: [] } }
