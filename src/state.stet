// What the server saves, and the rules that it follows. Rows are held in memory, and each change is
// synced to a log on disk before the reply is sent. Each part has one subject and its rules.
part state/films
part state/film_changes
part state/notes
part state/agreements
part state/agreement_proofs
part state/allowance
part state/held_mail

import json { Json }
import system
import time { Date }
import server/members
import server/private_rows { Private }
import server/saved_state
import server/store
import ../share/coverage { Occasion }
import ../share/details { ItemDetails }
import ../share/status { Status }
import ../share/text_limits { NoteText }
import ./model/agreement { Agreement }
import ./model/film { Film }
import ./model/film_rules { Change, People }
import ./model/findings
import ./roles { Role }

pub type UserName = Text
  where not it.is_blank() and it.char_count() <= 100, "Enter a name of up to 100 characters."

pub type State {
  // By user id. Show these to others, and not email addresses.
  pub names: store.Table<Text, UserName> = store.Table(),

  // By id. A film's owner is its student.
  pub films: store.Table<Text, Private<Film>, store.InMemory, FilmIndexes> = store.Table(),

  // By film and id. A note's owner is its author.
  notes: store.Table<(Text, Text), Private<Note>> = store.Table(),

  // By film and position. An entry's owner is the film's student.
  pub history: store.Table<(Text, Int), Private<Entry>> = store.Table(),

  // By id.
  agreements: Agreements = store.Table(),

  // The news that's waiting for a disabled student.
  held_mail: HeldMail = store.Table(),
}

pub State is store.Tables

pub const database = saved_state.Database<State>.new()

// Users sign in with an email address that they've shown is theirs. Their session is in a cookie.
pub const store_options: saved_state.Options = saved_state.Options {
  members: members.Options {
    token_transport: :cookie,
    names: :confirmed_emails,
    top_role: Role.admin.rank(),  // so that an admin who leaves can be removed by another
  },

  // A change to an agreement rewrites all of its films, and mustn't be refused for their size.
  max_change_bytes: system.no_limit,
}

pub State is saved_state.Stored {
  keeps_members = true
  keeps_jobs = true
  staff_role = Role.adviser.rank()  // The lowest rank for an export that takes `Staff`.

  // This runs after every change, whichever mutation, job or sign-up made it. If a rule is broken,
  // nothing is saved. Each `proved require` has `stet prove` show that no change can break it.
  fn rules(before: State, after: State, edit tx: saved_state.Tx) {
    // This one stays here, since a function without a `proved require` line of its own wouldn't
    // pass those of the functions below on to each change.
    is_adviser = tx.role >= Role.adviser.rank()
    only_own_name = after.names.all_changes(before.names, (id, _, _) => id == tx.user_id)
    kept = tx.keeps_rule("only an adviser can set someone else's name", only_own_name or is_adviser)
    proved require kept

    keep_note_rules(before, after, edit tx)
    keep_history_rules(before, after, edit tx)
    keep_owner_rules(before, after, edit tx)
    keep_list_rules(before, after, edit tx)
    keep_clearance_rules(before, after, edit tx)
    keep_record_rules(before, after, edit tx)
    keep_request_rules(before, after, edit tx)
    keep_agreement_rules(before, after, edit tx)
    keep_allowance_rules(before, after, edit tx)
  }
}
