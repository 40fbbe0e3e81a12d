// What the server saves, and the rules that it follows. Rows are held in memory, and each change is
// synced to a log on disk before the reply is sent.
import system
import time { Date }
import server/members
import server/private_rows { Private }
import server/saved_state
import server/store
import ../share/coverage { Occasion }
import ../share/details { ItemDetails }
import ../share/status { Status }
import ../share/text_limits { NoteText }
import ./model/agreement { Agreement }
import ./model/film { Film }
import ./model/film_rules { Change, People }
import ./model/findings
import ./roles { Role }

pub type UserName = Text
  where not it.is_blank() and it.char_count() <= 100, "Enter a name of up to 100 characters."

// An adviser's note on a film, or on one of its items. The student may edit that into another work,
// so `item_details` is what it said at the time. The first releases didn't save that.
pub data Note {
  item_number: Int?,
  item_details: ItemDetails? = none,
  text: NoteText,
  written_at: Moment,
}

// A line of a film's history.
pub data Entry { text: Text, user_id: Text, at: Moment }

// `last_day` is that of a film's last screening, so that the desk can skip earlier years' films.
// `agreement` has the id of each one that has ever been applied in the film.
pub data FilmIndexes {
  student: store.Index<Text>,
  last_day: store.Index<Date>,
  agreement: store.Index<Text>,
}

pub FilmIndexes is store.Indexes<Text, Private<Film>> {
  fn add_keys(edit self, _id: Text, stored: Private<Film>) {
    claim every id: Text { not inside(stored).has_agreement(id) or @agreement.has(id) }

    @student.add(stored.owner)
    days = stored.read_for_index(@last_day).screenings.map(it => it.request.occasion.last_day)
    if days.max() is some(day) { @last_day.add(day) }
    ids = stored.read_for_index(@agreement).agreement_ids()
    for done, id in ids {
      invariant every i in 0..done { @agreement.has(ids[i]) }

      @agreement.add(id)
    }
  }
}

// A withdrawn agreement gives up its name.
pub data AgreementIndexes { name: store.Index<Text> }

pub AgreementIndexes is store.Indexes<Text, Agreement> {
  fn add_keys(edit self, _id: Text, agreement: Agreement) {
    if agreement.is_in_force() { @name.add_unique(agreement.name_key()) }
  }
}

pub type State {
  // By user id. Show these to others, and not email addresses.
  pub names: store.Table<Text, UserName> = store.Table(),

  // By id. A film's owner is its student.
  pub films: store.Table<Text, Private<Film>, store.InMemory, FilmIndexes> = store.Table(),

  // By film and id. A note's owner is its author.
  notes: store.Table<(Text, Text), Private<Note>> = store.Table(),

  // By film and position. An entry's owner is the film's student.
  pub history: store.Table<(Text, Int), Private<Entry>> = store.Table(),

  // By id.
  agreements: Agreements = store.Table(),

  // The news that's waiting for a disabled student. By student, film, screening and its revision.
  pub held_mail: store.Table<(Text, Text, Int, Int), Status> = store.Table(),
}

pub State is store.Tables

pub type Notes = store.Table<(Text, Text), Private<Note>>

// Even a count of the notes is secret, so this is the only way to read their table, and main.stet
// says who may call it.
pub fn State.secret_notes(self) -> read Notes { @notes }

pub fn State.add_note(edit self, key: (Text, Text), take note: Private<Note>) {
  @notes.insert(key, note)
}

pub fn State.remove_note(edit self, key: (Text, Text)) { @notes.remove(key) }

pub type Agreements = store.Table<Text, Agreement, store.InMemory, AgreementIndexes>

// Only advisers may know what agreements there are, so main.stet says who may call this too.
pub fn State.secret_agreements(self) -> read Agreements { @agreements }

pub fn State.add_agreement(edit self, id: Str, take agreement: Agreement) {
  @agreements.insert(id, agreement)
}

pub fn State.put_agreement(edit self, id: Str, take agreement: Agreement) {
  @agreements.put(id, agreement)
}

// The ids of the films in which an agreement has ever been applied, oldest first.
pub fn State.films_under(self, agreement_id: Str) -> List<Text> {
  claim every i in 0..result.size {
    every j in 0..i { result[i] != result[j] }
  }

  claim every id: Text {
    @film(id)?.has_agreement(agreement_id) != true or result.has(id)
  }

  @films.all_with_key(it => it.agreement, agreement_id).keys()
}

// This is for the proofs in privacy.stet.
pub fn State.replace_notes(edit self, take notes: Notes) { @notes = notes }

// This is for claims. Code gets a film from access.stet.
pub spec fn State.film(self, id: Str) -> Film? {
  stored = try @films.row(id)
  stored.read(private_rows.read_as(stored.owner))
}

pub spec fn State.agreement(self, id: Str) -> Agreement? { @agreements.row(id).map(it => copy it) }

// What a loop over films keeps true: each is as it was, or has had one change that an adviser may
// make.
pub spec fn State.is_advised_since(self, before: State, now: Moment) -> Bool {
  every id: Text {
    match (before.films.row(id), @films.row(id)) {
      (some(was), some(row)) => identical(row, was)
        or (row.owner == was.owner and film_rules.adviser_may(inside(was), inside(row), now))
      (none, none) => true
      else => false
    }
  }
}

pub proof fn advises_one_more(before: State, so_far: State, after: State, id: Text, now: Moment) {
  require so_far.is_advised_since(before, now) and after.films.differs_only_at(so_far.films, id)
  require after.films.row(id)?.owner == before.films.row(id)?.owner
  require before.film(id) is some(was)
    and after.film(id) is some(film)
    and film_rules.adviser_may(was, film, now)

  claim after.is_advised_since(before, now)
}

// Every item that has an agreement has its present terms, and none has one that's withdrawn.
pub spec fn State.is_in_step(self) -> Bool {
  every id: Text { @is_film_in_step(id) }
}

pub spec fn State.is_film_in_step(self, id: Str) -> Bool {
  @film(id) is not some(film) or follows_agreements(film, @agreements)
}

// An earlier release's data has no agreements either.
pub proof fn starts_in_step(db: State) {
  require every id: Text {
    db.film(id) is not some(film)
      or film.items.all(item => item.permissions.all(it => it.agreement is none))
  }

  claim db.is_in_step()
}

// No report on a screening to come relies on a deal that has ended, or on terms that it has lost.
pub proof fn no_item_outlives_its_deal(db: State, film_id: Text, i: Int, occasion: Occasion) {
  require db.is_in_step()

  claim if db.film(film_id) is some(film)
      and findings.check(film.items, occasion) returns found
      and found.get(i)?.verdict is some(:covered(terms, some(name))) {
    any id: Text {
      db.agreement(id) is some(deal)
        and deal.name == name
        and deal.terms == terms
        and deal.withdrawn_at is none
        and deal.terms.scope.covers(occasion)
    }
  }
}

pub const database = saved_state.Database<State>.new()

// Users sign in with an email address that they've shown is theirs. Their session is in a cookie.
pub const store_options: saved_state.Options = saved_state.Options {
  members: members.Options {
    token_transport: :cookie,
    names: :confirmed_emails,
    top_role: Role.admin.rank(),  // so that an admin who leaves can be removed by another
  },

  // A change to an agreement rewrites all of its films, and mustn't be refused for their size.
  max_change_bytes: system.no_limit,
}

pub State is saved_state.Stored {
  keeps_members = true
  keeps_jobs = true
  staff_role = Role.adviser.rank()  // The lowest rank for an export that takes `Staff`.

  // This runs after every change, whichever mutation, job or sign-up made it. If a rule is broken,
  // nothing is saved. Each `proved require` has `stet prove` show that no change can break it.
  fn rules(before: State, after: State, edit tx: saved_state.Tx) {
    State { names, films, notes, history, agreements, held_mail } = after
    is_adviser = tx.role >= Role.adviser.rank()

    only_own_name = names.all_changes(before.names, (member_id, _, _) => member_id == tx.user_id)
    kept = tx.keeps_rule("only an adviser can set someone else's name", only_own_name or is_adviser)
    proved require kept

    own_notes = notes.all_changes(before.notes, ((film_id, _), old_row, new_row) => {
      is_adviser
        and films.get(film_id)?.owner != tx.user_id
        and (old_row is not some(was) or was.owner == tx.user_id)
        and (new_row is not some(is_now) or is_now.owner == tx.user_id)
    })

    kept_own_notes = tx.keeps_rule("a note is changed only by the adviser who wrote it", own_notes)
    proved require kept_own_notes

    same_notes = notes.all_changes(before.notes, (_, was, row) => was is none or row is none)
    kept_same_notes = tx.keeps_rule("a note is never edited", same_notes)
    proved require kept_same_notes

    no_trace = notes.all_changes(before.notes, (_, _, _) => {
      names.all_changes(before.names, (_, _, _) => false)
        and films.all_changes(before.films, (_, _, _) => false)
        and history.all_changes(before.history, (_, _, _) => false)
        and agreements.all_changes(before.agreements, (_, _, _) => false)
        and held_mail.all_changes(before.held_mail, (_, _, _) => false)
    })

    kept_no_trace = tx.keeps_rule("a note leaves no trace in another table", no_trace)
    proved require kept_no_trace

    history_is_fixed = history.all_old_rows(before.history, _ => false)
    kept_history_is_fixed = tx.keeps_rule("a film's history is never rewritten", history_is_fixed)
    proved require kept_history_is_fixed

    in_own_name = films.all_new_values(before.films, row => row.owner, id => id == tx.user_id)
    kept_in_own_name = tx.keeps_rule("nobody puts a film in someone else's name", in_own_name)
    proved require kept_in_own_name

    only_own_films = films.all_old_rows(before.films, row => row.owner == tx.user_id or is_adviser)
    kept_only_own_films = tx.keeps_rule("a student changes only their own films", only_own_films)
    proved require kept_only_own_films

    same_student = films.all_changes(before.films, (_, old_row, new_row) => {
      old_row is not some(was) or was.owner == (new_row?.owner else tx.user_id)
    })

    kept_same_student =
      tx.keeps_rule("a film stays with its student, and nobody else deletes it", same_student)
    proved require kept_same_student

    by_student = all_film_changes(before, after, tx, it => it.leaves_list_to_student())
    kept_by_student =
      tx.keeps_rule("only its student changes a film's list, or asks to screen it", by_student)
    proved require kept_by_student

    by_adviser = all_film_changes(before, after, tx, it => it.leaves_permissions_to_adviser())
    kept_by_adviser =
      tx.keeps_rule("only an adviser records a permission, and not on their own film", by_adviser)
    proved require kept_by_adviser

    same_works = all_film_changes(before, after, tx, it => it.keeps_licensed_items())
    kept_same_works =
      tx.keeps_rule("a permission is never carried over to a different work", same_works)
    proved require kept_same_works

    decisions = all_film_changes(before, after, tx, it => it.leaves_decisions_to_adviser())
    kept_decisions = tx.keeps_rule("only an adviser decides, and not on their own film", decisions)
    proved require kept_decisions

    licensed = all_film_changes(before, after, tx, it => it.clears_only_licensed())
    kept_licensed =
      tx.keeps_rule("a screening is cleared only if one permission covers each item", licensed)
    proved require kept_licensed

    current_list = all_film_changes(before, after, tx, it => it.clears_only_from_current_list())
    kept_current_list = tx.keeps_rule("no screening is cleared from an outdated list", current_list)
    proved require kept_current_list

    reopened = all_film_changes(before, after, tx, it => it.reopens_for_new_item())
    kept_reopened = tx.keeps_rule("adding an item reopens the clearances to come", reopened)
    proved require kept_reopened

    with_cause = all_film_changes(before, after, tx, it => it.reopens_only_with_cause())
    kept_with_cause =
      tx.keeps_rule("a clearance is reopened only by a new item or a gap", with_cause)
    proved require kept_with_cause

    still_licensed = all_film_changes(before, after, tx, it => it.leaves_no_unlicensed_clearance())
    kept_still_licensed =
      tx.keeps_rule("no clearance to come outlives a permission that it needs", still_licensed)
    proved require kept_still_licensed

    same_events = all_film_changes(before, after, tx, it => it.keeps_screenings())
    kept_same_events =
      tx.keeps_rule("a screening stays the same event, and is final once it's over", same_events)
    proved require kept_same_events

    on_record = all_film_changes(before, after, tx, it => it.keeps_record())
    kept_on_record = tx.keeps_rule("a list's record is never backdated or rewritten", on_record)
    proved require kept_on_record

    within_room = all_film_changes(before, after, tx, it => it.corrects_within_room())
    kept_within_room = tx.keeps_rule("no correction makes a film too large to use", within_room)
    proved require kept_within_room

    same_wording = all_film_changes(before, after, tx, it => it.keeps_past_wording())
    kept_same_wording = tx.keeps_rule("a past screening keeps its items' wording", same_wording)
    proved require kept_same_wording

    playing = all_film_changes(before, after, tx, it => it.keeps_playing_items())
    kept_playing = tx.keeps_rule("an item that has played isn't edited during the run", playing)
    proved require kept_playing

    in_time = all_film_changes(before, after, tx, it => it.asks_in_time())
    kept_in_time = tx.keeps_rule("no screening is asked for after its first day", in_time)
    proved require kept_in_time

    requests = all_film_changes(before, after, tx, it => it.leaves_requests_to_student())
    kept_requests = tx.keeps_rule("only its student withdraws or renews a request", requests)
    proved require kept_requests

    signed = all_film_changes(before, after, tx, it => it.signs_decisions())
    kept_signed =
      tx.keeps_rule("a decision names its own adviser, the student and the film's title", signed)
    proved require kept_signed

    for_advisers = agreements.all_changes(before.agreements, (_, _, _) => is_adviser)
    kept_for_advisers =
      tx.keeps_rule("only an adviser records or changes an agreement", for_advisers)
    proved require kept_for_advisers

    same_deals = agreements.all_changes(before.agreements, (_, old_row, new_row) => {
      old_row is not some(was)
        or (new_row is some(row)
          and was.withdrawn_at is none
          and row.name == was.name
          and row.revision > was.revision)
    })

    kept_same_deals = tx.keeps_rule(
      "an agreement keeps its name, counts its changes, and is final once withdrawn",
      same_deals,
    )
    proved require kept_same_deals

    // An item can part from its agreement by a change to either.
    in_step = films.all_changes(
      before.films,
      (_, _, new_row) => new_row is not some(row) or follows_agreements(inside(row), agreements),
    )
      and agreements.all_changes(before.agreements, (id, _, _) => {
        films.all_with_key(it => it.agreement, id).keys().all(film_id => {
          films.get(film_id) is not some(row) or follows_agreements(inside(row), agreements)
        })
      })

    tx.guard_rule("every item that has an agreement has its present terms", in_step)
    if not tx.skips_proof {
      proved require if before.is_in_step() { after.is_in_step() }
    }

    // No mutation tests this one, so it has a message, and refuses with 409.
    has_room = films.all_changes(before.films, (_, was, row) => fits_allowance(after, was, row))
    tx.guard_rule(
      "a student's films stay within their allowance",
      has_room,
      message: "You've used up your allowance of films, items and screenings, so that can't be saved.",
    )
  }
}

// Whether each permission in force that's under an agreement says just what that says now.
fn follows_agreements(film: Film, agreements: Agreements) -> Bool {
  film.items.all(item => item.permissions.all(permission => {
    permission.withdrawn_on is not none
      or permission.agreement is not some(tag)
      or (agreements.get(tag.id) is some(agreement)
        and agreement.withdrawn_at is none
        and agreement.name == tag.name
        and agreement.terms == permission.terms)
  }))
}

// The desk reads everyone's films at once, so one student mustn't be able to swamp it. This leaves
// room for a film that has reached all of its own limits.
const max_records_per_student = 2_000

// A change that adds nothing always fits, so a student who has no room can still cut and withdraw.
fn fits_allowance(after: State, old_row: Private<Film>?, new_row: Private<Film>?) -> Bool {
  row = new_row else return true
  if old_row is some(was) and inside(row).record_count() <= inside(was).record_count() {
    return true
  }

  own_films = after.films.all_with_key(it => it.student, row.owner)
  own_films.map(it => inside(it.value()).record_count()).sum() <= max_records_per_student
}

// Tests each film that changed. One counts as empty before it's added and after it's removed.
fn all_film_changes(
  before: State,
  after: State,
  tx: saved_state.Tx,
  rule: fn(Change) -> Bool,
) -> Bool {
  after.films.all_changes(before.films, (_, old_row, new_row) => match (old_row, new_row) {
    (some(was), some(row)) => rule(change(after, tx, was.owner, inside(was), inside(row)))
    (none, some(row)) => rule(change(after, tx, row.owner, emptied(inside(row)), inside(row)))
    (some(was), none) => rule(change(after, tx, was.owner, inside(was), emptied(inside(was))))
    (none, none) => true
  })
}

fn change(
  db: State,
  tx: saved_state.Tx,
  student_id: Str,
  take before: Film,
  take after: Film,
) -> Change {
  Change {
    before,
    after,
    now: tx.now,
    people: People {
      user_id: tx.user_id,
      user_name: db.names.get(tx.user_id) else "",
      student_name: db.names.get(student_id) else "",
    },
    is_by_student: tx.user_id == student_id,
    is_by_adviser: tx.user_id != student_id and tx.role >= Role.adviser.rank(),
  }
}

fn inside(stored: Private<Film>) -> Film {
  stored.read(private_rows.read_as(stored.owner)) else panic("its owner can read it")
}

fn emptied(film: Film) -> Film { Film { ..film, items: [], screenings: [] } }
