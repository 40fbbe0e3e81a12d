// What the server saves, and the rules that it follows. Rows are held in memory, and each change is
// synced to a log on disk before the reply is sent.
import time { Date }
import server/members
import server/private_rows { Private }
import server/saved_state
import server/store
import ../share/text_limits { NoteText }
import ./model/calendar
import ./model/film { Film }
import ./model/film_rules
import ./roles { Role }

pub type UserName = Text
  where not it.is_blank() and it.char_count() <= 100, "Enter a name of up to 100 characters."

// An adviser's note on a film, or on one of its items.
pub data Note { item_number: Int?, text: NoteText, written_at: Moment }

// A line of a film's history.
pub data Entry { text: Text, user_id: Text, at: Moment }

// `last_day` is that of a film's last screening, so that the desk can skip earlier years' films.
pub data FilmIndexes { student: store.Index<Text>, last_day: store.Index<Date> }

pub FilmIndexes is store.Indexes<Text, Private<Film>> {
  fn add_keys(edit self, _id: Text, stored: Private<Film>) {
    @student.add(stored.owner)
    days = stored.read_for_index(@last_day).screenings.map(it => it.request.occasion.last_day)
    if days.max() is some(day) { @last_day.add(day) }
  }
}

pub type State {
  // By user id. Show these to others, and not email addresses.
  pub names: store.Table<Text, UserName> = store.Table(),

  // By id. A film's owner is its student.
  pub films: store.Table<Text, Private<Film>, store.InMemory, FilmIndexes> = store.Table(),

  // By film and id. A note's owner is its author.
  pub notes: store.Table<(Text, Text), Private<Note>> = store.Table(),

  // By film and position. An entry's owner is the film's student.
  pub history: store.Table<(Text, Int), Private<Entry>> = store.Table(),
}

pub State is store.Tables

pub const database = saved_state.Database<State>.new()

// Users sign in with an email address that they've shown is theirs. Their session is in a cookie.
pub const store_options: saved_state.Options = saved_state.Options {
  members: members.Options {
    token_transport: :cookie,
    names: :confirmed_emails,
    top_role: Role.admin.rank(),  // so that an admin who leaves can be removed by another
  },
}

pub State is saved_state.Stored {
  keeps_members = true
  keeps_jobs = true
  staff_role = Role.adviser.rank()  // The lowest rank for an export that takes `Staff`.

  // This runs after every change, whichever mutation, job or sign-up made it. If a rule is broken,
  // nothing is saved.
  fn rules(before: State, after: State, edit tx: saved_state.Tx) {
    State { names, films, notes, history } = after
    is_adviser = tx.role >= Role.adviser.rank()
    today = calendar.today(tx.now)

    only_own_name = names.all_changes(before.names, (member_id, _, _) => member_id == tx.user_id)
    tx.guard_rule("only an adviser can set someone else's name", only_own_name or is_adviser)

    own_notes = notes.all_changes(before.notes, ((film_id, _), old_row, new_row) => {
      is_adviser
        and films.get(film_id)?.owner != tx.user_id
        and (old_row is not some(was) or was.owner == tx.user_id)
        and (new_row is not some(is_now) or is_now.owner == tx.user_id)
    })

    tx.guard_rule("a note is changed only by the adviser who wrote it", own_notes)

    history_is_fixed = history.all_old_rows(before.history, _ => false)
    tx.guard_rule("a film's history is never rewritten", history_is_fixed)

    in_own_name = films.all_new_values(before.films, row => row.owner, id => id == tx.user_id)
    tx.guard_rule("nobody puts a film in someone else's name", in_own_name)

    only_own_films = films.all_old_rows(before.films, row => row.owner == tx.user_id or is_adviser)
    tx.guard_rule("a student changes only their own films", only_own_films)

    by_student = all_film_changes(before, after, (owner, was, is_now) => {
      owner == tx.user_id or film_rules.keeps_list(was, is_now)
    })

    tx.guard_rule("only its student changes a film's list, or asks to screen it", by_student)

    by_adviser = all_film_changes(before, after, (owner, was, is_now) => {
      (is_adviser and owner != tx.user_id) or film_rules.keeps_permissions(was, is_now)
    })

    tx.guard_rule("only an adviser records a permission, and not on their own film", by_adviser)

    same_works = all_film_changes(before, after, (_, was, is_now) => {
      film_rules.keeps_licensed_items(was, is_now)
    })

    tx.guard_rule("a permission is never carried over to a different work", same_works)

    decided_by_adviser = all_film_changes(before, after, (owner, was, is_now) => {
      (is_adviser and owner != tx.user_id) or film_rules.decides_nothing(was, is_now)
    })

    tx.guard_rule("only an adviser decides, and not on their own film", decided_by_adviser)

    licensed = all_film_changes(before, after, (_, was, is_now) => {
      film_rules.clears_only_licensed(was, is_now)
    })

    tx.guard_rule("a screening is cleared only if one permission covers each item", licensed)

    current_list = all_film_changes(before, after, (_, was, is_now) => {
      film_rules.clears_only_from_current_list(was, is_now)
    })

    tx.guard_rule("no screening is cleared from an outdated list", current_list)

    reopened = all_film_changes(before, after, (_, was, is_now) => {
      film_rules.reopens_for_new_item(was, is_now, today)
    })

    tx.guard_rule("adding an item reopens the clearances to come", reopened)

    still_licensed = all_film_changes(before, after, (_, was, is_now) => {
      film_rules.leaves_no_unlicensed_clearance(was, is_now, today)
    })

    tx.guard_rule("no clearance to come outlives a permission that it needs", still_licensed)

    same_events = all_film_changes(before, after, (_, was, is_now) => {
      film_rules.keeps_screenings(was, is_now, today)
    })

    tx.guard_rule("a screening stays the same event, and is final once it's over", same_events)
  }
}

// Tests each film that changed, giving `rule` its student's id, and the film before and after. A
// film counts as empty before it's added and after it's removed.
fn all_film_changes(before: State, after: State, rule: fn(Text, Film, Film) -> Bool) -> Bool {
  after.films.all_changes(before.films, (_, old_row, new_row) => match (old_row, new_row) {
    (some(was), some(is_now)) => rule(was.owner, inside(was), inside(is_now))
    (none, some(added)) => rule(added.owner, emptied(inside(added)), inside(added))
    (some(removed), none) => rule(removed.owner, inside(removed), emptied(inside(removed)))
    (none, none) => true
  })
}

fn inside(stored: Private<Film>) -> Film {
  stored.read(private_rows.read_as(stored.owner)) else panic("its owner can read it")
}

fn emptied(film: Film) -> Film { Film { details: film.details } }
